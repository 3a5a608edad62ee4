// The screen for one engine's season.
import test_tabs { css }
import server/scenarios
import ./helpers { busy_railway, open_railway }
import ./main { play }

with scenarios

test "an owner reads their statement, their calendar and their log" with test_tabs {
  play(() => {
    tab = busy_railway().ann.open_tab("/")
    tab.click("Open the log of Jenny")
    expect tab.texts(css(".statement dt, .statement dd")) == [
      "Minimum agreed", "5 days", "Less days lost to faults", "1 day", "Guaranteed", "4 days",
      "1 day worked at £400", "£400", "3 days of top-up at £400", "£1,200", "Total", "£1,600",
    ]
    expect tab.texts(css(".statement p")) == [
      "The railway canceled 2 days, which doesn't lower the guarantee.",
      "If every booked day runs, the top-up falls to £800, since those days earn fees instead.",
    ]

    expect tab.texts(css(".months h3"))
      == ["January 2027", "February 2027", "March 2027", "April 2027", "May 2027"]
    expect tab.texts(css(".month .is-canceled")) == ["13", "14"]
    expect tab.texts(css(".month .is-fault")) == ["7"]

    // January begins on a Friday, so it has seven headings and four blanks before its first date.
    expect tab.texts(css(".months > :first-child .month > :nth-child(12)")) == ["1"]

    expect tab.texts(css("tbody td")).chunks(5).map(row => row.join("|")) == [
      "Sat 6 Feb|Worked|Green timetable||£400",
      "Sun 7 Feb|Lost to an engine fault|Green timetable|Leaking tubes|",
      "Sat 13 Feb|Canceled by the railway|Green timetable|Snow|",
      "Sun 14 Feb|Canceled by the railway|Green timetable|Snow|",
      "Sat 6 Mar|Booked|Green timetable||",
    ]
  })
}

test "an empty log says so, and its address is no use to another owner" with test_tabs {
  play(() => {
    railway = open_railway()
    address = "{railway.jenny.address()}"
    expect railway.ann.open_tab(address).is_visible("No days have been booked yet.")
    tab = railway.bo.open_tab(address)
    expect tab.is_visible("There's no such hire.") and not tab.received_text().contains("Jenny")
  })
}
