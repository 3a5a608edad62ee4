import calls { Edit }
import test_tabs { css }
import time { Date }
import server/scenarios
import ../share/pay { Terms }
import ./helpers {
  book, busy_railway, date_of, engine_details, hire_engine, open_railway, record, season_details,
  usual_terms,
}
import ./main { play }
import ./people
import ./seasons { SeasonDetails }

with scenarios

const figures = ".stats dt, .stats dd"

test "an owner sees what their engine has earned, and what the guarantee adds" with test_tabs {
  play(() => {
    tab = busy_railway().ann.open_tab("/")
    expect tab.is_visible("£400 a day, for 5 to 8 days")
    expect tab.texts(css(figures)) == [
      "Fees earned", "£400", "1 day worked",
      "Guarantee top-up", "£1,200", "3 days short of the guarantee",
      "Due if the season ended now", "£1,600",
    ]
    expect tab.texts(css("figcaption span"))
      == ["1 worked", "1 booked", "2 guaranteed but unused", "4 spare", "4 days guaranteed"]
    expect tab.count(css(".gauge .cell")) == 8 and tab.count(css(".gauge .unused")) == 2
    expect (tab.attribute(css(".gauge .post"), "style") else "").contains("50")
    expect tab.is_visible("Next out on Sat 6 Mar")
  })
}

test "an owner's screen follows the clerk, past the guarantee" with test_tabs {
  play(() => {
    railway = open_railway()
    tab = railway.ann.open_tab("/")
    expect tab.texts(css(".total dd")) == ["£2,000"] and tab.is_visible("No days are booked ahead.")

    worked = ["02-01", "02-02", "02-03", "02-04", "02-05", "02-06"]
    book(railway.clerk, railway.jenny, worked + ["02-07", "03-01"])
    for date in worked { record(railway.clerk, railway.jenny, date, :worked) }
    expect scenarios.becomes_true(15s, () => tab.is_visible("6 days worked"))
    expect tab.texts(css(".stats dd")) == [
      "£2,400", "6 days worked", "£0", "The guarantee is met",
      "£2,400", "£3,200 if every booked day runs",
    ]
    expect tab.is_visible("Next out on Mon 1 Mar")
  })
}

test "an owner sees only their own hires, and picks among those seasons" with test_tabs {
  play(() => {
    railway = open_railway()
    expect railway.bo.open_tab("/").has_text(css(".empty"), "Your engines will be here")

    manager = railway.manager
    summer = manager.send(Server.seasons.add(season_details("Summer", "06-01", "08-31")))
    _ = manager.send(Server.seasons.add(season_details("Autumn", "09-01", "10-31")))
    _ = railway.hire_bess()
    _ = hire_engine(manager, summer, engine_details("Clara", railway.ann_id), usual_terms)
    tab = railway.ann.open_tab("/")
    expect tab.texts(css("h2")) == ["7802 Jenny"]
      and tab.texts(css("option")) == ["Summer", "Spring"]
    tab.type("Season", summer)
    expect tab.texts(css("h2")) == ["7802 Clara"]
  })
}

test "whoever buys an engine can't see the seller's terms" {
  play(() => {
    railway = open_railway()
    sale = Edit.of(engine_details("Jenny", railway.ann_id), engine_details("Jenny", railway.bo_id))
    _ = railway.manager.send(Server.engines.update(railway.jenny.engine_id, sale))
    expect railway.bo.send(Server.overview.season(railway.season_id)).hires.is_empty()
    expect railway.ann.send(Server.overview.season(railway.season_id)).hires.size == 1
    expect railway.manager.send(Server.people.set_role(railway.ann_id, :clerk)) fails e
      and e.message == access.staff_cannot_own
  })
}

test "the largest hire, of every day in a leap year, is booked and shown" with test_tabs {
  play(() => {
    railway = open_railway()
    (first_day, last_day) =
      (Date { year: 2028, month: 1, day: 1 }, Date { year: 2028, month: 12, day: 31 })
    season_id =
      railway.manager.send(Server.seasons.add(SeasonDetails { name: "2028", first_day, last_day }))
    terms = Terms { daily_fee: 100_000, minimum_days: 366, maximum_days: 366 }
    hire = hire_engine(railway.manager, season_id, engine_details("Bess", railway.bo_id), terms)
    railway.clerk.send(Server.log.book(hire, first_day.through(last_day), ""))
    tab = railway.bo.open_tab("{hire.address()}")
    expect tab.texts(css(".total dd")) == ["£36,600,000"]
      and tab.count(css(".month .is-booked")) == 366

    // A printout has only the rows that are on the screen.
    expect tab.count(css("tbody tr")) == 366
  })
}

test "the first screen stays on the season that's running, and then moves on" {
  (next, open) = (season_from("09-01"), season_from("01-02"))
  var closed = season_from("01-01")
  closed.closed_on = date_of("01-01")
  expect current([next, open, closed], date_of("08-31")) == open
  expect current([next, open, closed], date_of("09-01")) == next
  expect current([next, closed], date_of("03-01")) == next
  expect current([closed], date_of("03-01")) == closed
}

fn season_from(first: Str) -> Season {
  Season { id: first, details: season_details(first, first, first), closed_on: none }
}
