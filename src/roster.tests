// The clerk's roster.
import test_tabs { css }
import server/scenarios
import ./helpers { book, busy_railway, date_of, open_railway, statuses, worked_railway }
import ./main { play }
import ./overview

with scenarios

test "the roster shows each engine's days on their dates, and books a free one" with test_tabs {
  play(() => {
    railway = busy_railway()
    tab = railway.clerk.open_tab("/roster")
    expect tab.is_visible("2 unused · 6 left to book") and tab.count(css("th.slot")) == 31
    tab.click("Previous month")

    // The first column names the engine, so the 7th of the month is in the 8th.
    expect tab.name_of(css("td:nth-child(8) button"))
      == "Jenny on Sun 7 Feb: Lost to an engine fault"
    expect tab.count(css("td .mark")) == 4 and tab.count(css("th.slot")) == 28
    tab.click("Book Jenny on Sat 20 Feb")
    tab.click("Book 1 day")
    expect tab.is_visible("Jenny on Sat 20 Feb: Booked")
      and tab.is_visible("1 unused · 5 left to book")
  })
}

test "a clerk records the days that have come, oldest first" with test_tabs {
  play(() => {
    railway = open_railway()
    bess = railway.hire_bess()
    book(railway.clerk, bess, ["03-01", "03-02"])
    book(railway.clerk, railway.jenny, ["02-28"])
    tab = railway.clerk.open_tab("/roster")
    expect tab.texts(css(".to-record .when")) == ["Sun 28 Feb", "Mon 1 Mar"]
    tab.click("Worked: Bess on Mon 1 Mar")
    tab.click("Didn't run: Jenny on Sun 28 Feb")
    tab.click(css("input[value=canceled]"))
    tab.click("Record it")
    expect tab.is_visible("The log is up to date.")
    expect statuses(railway.bo, bess) == [:worked, :booked]
    expect statuses(railway.ann, railway.jenny) == [:canceled]
  })
}

test "an engine at its maximum has no day to book, and an owner has no roster" with test_tabs {
  play(() => {
    railway = open_railway()
    book(railway.clerk, railway.jenny, [
      "04-01", "04-02", "04-03", "04-04", "04-05", "04-06", "04-07", "04-08",
    ])
    tab = railway.clerk.open_tab("/roster")
    expect tab.is_visible("At its maximum") and tab.count(css(".free")) == 0
    expect railway.ann.send(Server.overview.roster(none)) fails e and e.kind is :forbidden
  })
}

test "a closed season's roster can be read, and offers nothing to change" with test_tabs {
  play(() => {
    var railway = worked_railway()
    railway.close_on(date_of("06-08"))
    tab = railway.clerk.open_tab("/roster?month=2027-02")
    expect tab.is_visible("Spring · closed on 8 June 2027") and not tab.is_visible("To record")
    expect tab.count(css(".roster td button")) == 2 and tab.is_visible("Jenny on Sun 7 Feb: Worked")

    tab.click("Jenny on Sat 6 Feb: Worked")
    expect tab.texts(css(".timeline strong")) == ["Booked", "Worked"]
    expect tab.count(css("dialog :is(a, button, input, textarea)")) == 1
    tab.click("Close")
  })
}
