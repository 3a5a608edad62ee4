// The staff's overview of a season.
import test_tabs { css }
import server/scenarios
import ../share/pay { Terms }
import ./engines
import ./helpers {
  book, busy_railway, date_of, engine_details, hire_engine, open_railway, record, signed_in,
}
import ./main { play }

with scenarios

test "staff see what the season costs, and the most wasteful engine first" with test_tabs {
  play(() => {
    railway = busy_railway()
    (manager, clerk, season_id) = (railway.manager, railway.clerk, railway.season_id)

    // Bess is short of her guarantee, but her bookings cover it. Vera has a single dear day unused.
    bess_terms = Terms { daily_fee: 250.50, minimum_days: 3, maximum_days: 9 }
    bess = railway.hire_bess(bess_terms)
    book(clerk, bess, ["02-06", "02-07", "03-06", "03-07", "03-13"])
    for date in ["02-06", "02-07"] { record(clerk, bess, date, :worked) }
    vera_terms = Terms { daily_fee: 1000, minimum_days: 1, maximum_days: 2 }
    _ = hire_engine(manager, season_id, engine_details("Vera", railway.bo_id), vera_terms)

    tab = clerk.open_tab("/")
    expect tab.texts(css(".stats dd")) == [
      "£901", "3 days worked",
      "£2,450.50", "5 days short of the guarantees",
      "£3,351.50", "£3,852.50 if every booked day runs",
      "£1,800", "3 days neither worked nor booked",
    ]
    expect tab.texts(css(".unused-engines h3, .amount"))
      == ["7802 Vera", "£1,000 for 1 unused day", "7802 Jenny", "£800 for 2 unused days"]
    expect tab.texts(css("tbody td:not(:first-child)")).chunks(9).map(row => row.join(" ")) == [
      "£250.50 3 2 3 0 0 £501 £250.50 £751.50",
      "£400 4 1 1 2 1 £400 £1,200 £1,600",
      "£1,000 1 0 0 0 0 £0 £1,000 £1,000",
    ]
    expect not tab.is_visible("Hire an engine")
  })
}

test "no screen says that an unused day has been paid, even in a closed season" with test_tabs {
  is_closed = each(false, true)
  play(() => {
    var railway = open_railway()
    if is_closed { railway.close_on(date_of("06-08")) }
    card = railway.ann.open_tab("/")
    expect card.has_text(css(".my-engine"), "£0 paid")
    expect card.is_visible("5 guaranteed but unused")
    expect card.attribute(css(".gauge"), "aria-label")
      == "0 worked, 0 booked, 5 guaranteed but unused, 3 spare"

    overview = railway.clerk.open_tab("/")
    expect overview.texts(css(".stats dt")).last() == "Guaranteed but unused"
    expect overview.texts(css(".unused-engines h2"))
      == [if is_closed { "Guaranteed but unused" } else { "Paying for without using" }]
    expect not overview.screen().lower_ascii().contains("paid")
  })
}

test "a manager hires an engine, after a mistake in its terms" with test_tabs {
  play(() => {
    railway = open_railway()
    bess = railway.manager.send(Server.engines.add(engine_details("Bess", railway.bo_id)))
    tab = railway.manager.open_tab("/")
    tab.click("Hire an engine")
    expect tab.texts(css("dialog option")) == ["Choose an engine", "7802 Bess (bo)"]
    tab.type(css("dialog select"), bess)
    tab.type("Daily fee (£)", "325.50")
    tab.type("Minimum days", "20")
    tab.type("Maximum days", "10")
    tab.click("Hire it")
    expect tab.is_visible("The minimum can't be more than the maximum.")
    tab.type("Maximum days", "30")
    expect tab.is_visible("With no faults, the season will cost from £6,510 to £9,765.")
    tab.click("Hire it")
    expect railway.bo.open_tab("/").is_visible("£325.50 a day, for 20 to 30 days")
  })
}

test "a new railway's manager is told where to begin" with test_tabs {
  play(() => {
    expect signed_in("admin").open_tab("/").is_visible("Invite the owners")
  })
}
