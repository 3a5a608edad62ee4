// The screen for one engine's season.
import test_tabs { css }
import server/scenarios { becomes_true, wait }
import ../share/pay { Status, Terms }
import ./helpers {
  book, busy_railway, invited, open_day, open_railway, record, removal, spreadsheet, statuses,
  usual_terms,
}
import ./hires
import ./main { play }
import ./overview

with scenarios

test "an owner reads their statement, their calendar and their log" with test_tabs {
  play(() => {
    tab = busy_railway().ann.open_tab("/")
    tab.click("Open the log of Jenny")
    expect tab.texts(css(".statement dt, .statement dd")) == [
      "Minimum agreed", "5 days", "Less days lost to faults", "1 day", "Guaranteed", "4 days",
      "1 day worked at £400", "£400", "3 days of top-up at £400", "£1,200", "Total", "£1,600",
    ]
    expect tab.texts(css(".statement p")) == [
      "The railway canceled 2 days, which doesn't lower the guarantee.",
      "If every booked day runs, the top-up falls to £800, since those days earn fees instead.",
    ]

    expect tab.texts(css(".months h3"))
      == ["January 2027", "February 2027", "March 2027", "April 2027", "May 2027"]
    expect tab.texts(css(".month .is-canceled")) == ["13", "14"]
    expect tab.texts(css(".month .is-fault")) == ["7"]

    // January begins on a Friday, so it has seven headings and four blanks before its first date.
    expect tab.texts(css(".months > :first-child .month > :nth-child(12)")) == ["1"]

    expect tab.texts(css("tbody td")).chunks(5).map(row => row.join("|")) == [
      "Sat 6 Feb|Worked|Green timetable||£400",
      "Sun 7 Feb|Lost to an engine fault|Green timetable|Leaking tubes|",
      "Sat 13 Feb|Canceled by the railway|Green timetable|Snow|",
      "Sun 14 Feb|Canceled by the railway|Green timetable|Snow|",
      "Sat 6 Mar|Booked|Green timetable||",
    ]
  })
}

test "an empty log says so, and its address is no use to another owner" with test_tabs {
  play(() => {
    railway = open_railway()
    address = "{railway.jenny.address()}"
    expect railway.ann.open_tab(address).is_visible("No days have been booked yet.")
    tab = railway.bo.open_tab(address)
    expect tab.is_visible("There's no such hire.") and not tab.received_text().contains("Jenny")
  })
}

test "a clerk corrects a day, seeing what it costs, and the owner can trace it" with test_tabs {
  play(() => {
    railway = busy_railway()
    tab = railway.clerk.open_tab("{railway.jenny.address()}")
    tab.click("Sat 13 Feb: Canceled by the railway")
    expect tab.texts(css("dialog fieldset label"))
      == ["Worked", "Canceled by the railway", "Lost to an engine fault"]
    tab.click(css("input[value=worked]"))
    expect tab.texts(css(".effect")) == ["The total due would stay at £1,600."]
    tab.click(css("input[value=fault]"))
    expect tab.texts(css(".effect"))
      == ["The guarantee would go from 4 to 3 days. The total due would go from £1,600 to £1,200."]
    tab.click("Record it")
    expect tab.is_visible("Say what the fault was, since it lowers the guarantee.")
    tab.type("What was the fault?", "Frozen injector")
    tab.click("Record it")
    expect tab.texts(css(".total dd")) == ["£1,200"] and tab.count(css("dialog")) == 0

    owner = open_day(railway.ann, railway.jenny, "02-13")
    expect owner.texts(css(".timeline p"))
      == ["Booked", "Canceled by the railway: Snow", "Lost to an engine fault: Frozen injector"]
    expect not owner.is_visible("Record it")
  })
}

test "a clerk whose note is too long is told the limit, and can shorten it" with test_tabs {
  play(() => {
    railway = busy_railway()
    tab = open_day(railway.clerk, railway.jenny, "02-13")
    tab.click(css("input[value=fault]"))
    tab.type("What was the fault?", "é".repeat(501))
    tab.click("Record it")
    expect tab.is_visible("Keep it to 500 characters.")
    tab.type("What was the fault?", "é".repeat(500))
    tab.click("Record it")
    expect statuses(railway.ann, railway.jenny)[2] is :fault
  })
}

test "a booking that's removed stays in the owner's list of changes" with test_tabs {
  play(() => {
    railway = busy_railway()
    tab = open_day(railway.clerk, railway.jenny, "03-06")
    tab.click("Booked by mistake")
    tab.click("Remove it")
    expect statuses(railway.ann, railway.jenny) == [:worked, :fault, :canceled, :canceled]

    owner = railway.ann.open_tab("{railway.jenny.address()}")
    owner.click("Latest changes")
    expect owner.texts(css("tbody td:not(:first-child)"))[..8] == [
      "Sat 6 Mar", "Booking removed", "", "cy",
      "Sun 14 Feb", "Canceled by the railway", "Snow", "cy",
    ]
  })
}

test "a clerk is stopped once if a colleague has just recorded the same day" with test_tabs {
  play(() => {
    railway = busy_railway()
    tab = open_day(railway.clerk, railway.jenny, "03-06")
    tab.click(css("input[value=canceled]"))
    tab.hide()
    record(railway.manager, railway.jenny, "03-06", :fault, "Hot axle box")
    tab.show()
    tab.click("Record it")
    expect tab.has_text(css("body"), "has changed since")
    expect statuses(railway.ann, railway.jenny)[4] is :fault
  })
}

test "adding a note doesn't undo a colleague's correction" with test_tabs {
  play(() => {
    railway = busy_railway()
    tab = open_day(railway.clerk, railway.jenny, "02-13")
    record(railway.manager, railway.jenny, "02-13", :worked)
    expect becomes_true(15s, () => tab.texts(css("dialog .entry .badge")) == ["Worked"])
    tab.type("Note for the owner", "Smith drove.")
    tab.click("Record it")
    expect tab.has_text(css("body"), "has changed since")
    tab.click("Record it")
    day = copy railway.ann.send(Server.overview.hire(railway.jenny)).hire.days[2]
    expect (day.status, day.note) == (Status.worked, "Smith drove.")
  })
}

test "whatever happens under an open form, a status changes only to one that was chosen"
    with test_tabs {
  set_time_limit(5m)
  (opened_on, corrected) = (each(Status.all), each(Status.all))
  chosen = each(none, some(Status.canceled))
  play(() => {
    railway = open_railway()
    (manager, jenny) = (railway.manager, railway.jenny)

    // Today can have any status.
    book(manager, jenny, ["03-01"])
    record(manager, jenny, "03-01", opened_on, "First")
    tab = open_day(railway.clerk, jenny, "03-01")
    record(manager, jenny, "03-01", corrected, "Second")
    expect becomes_true(15s, () => tab.texts(css("dialog blockquote")) == ["Second"])
    wait(1s)
    if chosen is some(status) { tab.click(css("input[value={status.name}]")) }
    tab.type(css("dialog textarea"), "Third")
    for _ in 0..2 { tab.click("Record it") }
    expect tab.count(css("dialog")) == 0 and statuses(railway.ann, jenny) == [chosen else corrected]
  })
}

test "an owner downloads their log, with amounts that add up to the total" with test_tabs {
  play(() => {
    railway = busy_railway()
    record(railway.clerk, railway.jenny, "02-14", :canceled, "=1+1")
    tab = railway.ann.open_tab("{railway.jenny.address()}")
    tab.click("More")
    expect not tab.is_visible("Propose new terms")
    tab.press("escape")
    expect spreadsheet(tab) == [
      "Date|Entry|Duty|Note|Amount (£)",
      "2027-02-06|Worked|Green timetable||400.00",
      "2027-02-07|Lost to an engine fault|Green timetable|Leaking tubes|",
      "2027-02-13|Canceled by the railway|Green timetable|Snow|",
      "2027-02-14|Canceled by the railway|Green timetable|'=1+1|",
      "2027-03-06|Booked|Green timetable||",
      "|Guarantee top-up||3 days short of the 4 guaranteed|1200.00",
      "|Total so far|||1600.00",
      "|Paid|||0.00",
      "|Owed||£400 is payable|400.00",
    ]
    expect tab.downloads()[0].name == "Jenny, Spring.csv"
  })
}

test "a manager removes a hire that was a mistake" with test_tabs {
  play(() => {
    railway = open_railway()
    tab = railway.manager.open_tab("{railway.jenny.address()}")
    tab.click("More")
    tab.click("Remove this hire")
    tab.click("Remove it")
    expect tab.is_visible("No engines are hired for this season.")
  })
}

test "an old screen can't remove a hire that a colleague has since put right" with test_tabs {
  play(() => {
    railway = open_railway()
    (tab, colleague) =
      (railway.manager.open_tab("{railway.jenny.address()}"), invited("di", :manager).0)
    tab.click("More")
    tab.click("Remove this hire")
    tab.hide()
    corrected = Terms { ..usual_terms, daily_fee: 450 }
    colleague.send(removal(colleague, railway.jenny))
    colleague.send(Server.hires.add(railway.season_id, railway.jenny.engine_id, corrected))
    tab.show()
    tab.click("Remove it")
    expect railway.ann.send(Server.overview.season(none)).hires.map(hire => hire.terms)
      == [corrected]
    expect tab.has_text(css("body"), "has changed since")
  })
}
