// The search boxes above the tables.
import test_tabs { BrowserTab, css }
import server/scenarios { wait }
import ./helpers {
  book, busy_railway, challenge, open_railway, paying, record, three_hires, voiding, work,
}
import ./main { play }
import ./challenges

with scenarios, test_tabs

// The cells in one column of the rows that a search leaves.
fn found(tab: BrowserTab, search: Str, column: Int = 1) -> List<Text> {
  tab.type(css("input[type=search]"), search)
  wait(1s)
  tab.texts(css("tbody td:nth-child({column})"))
}

test "a day is found as it's written in the log" {
  play(() => {
    railway = open_railway()
    (clerk, jenny) = (railway.clerk, railway.jenny)
    book(clerk, jenny, ["02-06", "02-07"])
    record(clerk, jenny, "02-06", :worked)
    record(clerk, jenny, "02-07", :fault, "Tubes")
    _ = challenge(railway.ann, jenny, "02-07", :worked)
    tab = railway.ann.open_tab("{jenny.address()}")
    for search in ["Sun", "7 Feb", "sun 7 feb", "2027-02-07"] {
      expect (search, found(tab, search)) == (search, ["Sun 7 Feb"])
    }
  })
}

test "a day and its month find just that day, or a note that names it" {
  play(() => {
    railway = open_railway()
    (clerk, jenny) = (railway.clerk, railway.jenny)
    book(clerk, jenny, ["02-04", "02-14", "02-20", "02-21", "03-04"])
    record(clerk, jenny, "02-20", :worked, "4 trips, for £400")
    record(clerk, jenny, "02-21", :canceled, "Ran on 4 February instead.")
    tab = railway.ann.open_tab("{jenny.address()}")
    expect found(tab, "4 Feb") == ["Thu 4 Feb", "Sun 21 Feb"]
    expect found(tab, "Feb trips") == ["Sat 20 Feb"]
    _ = found(tab, "5 Feb")
    expect tab.count(css("tbody .row-link")) == 0
    expect not tab.is_visible("No days have been booked yet.")
    tab.click("Latest changes")
    expect found(tab, "4 Feb", column: 2) == ["Sun 21 Feb", "Thu 4 Feb"]
  })
}

test "whatever a cell shows, searching for it finds its row" {
  set_time_limit(3m)
  table = each("Day by day", "Latest changes", "Settled challenges", "Payments")
  play(() => {
    railway = busy_railway()
    (ann, jenny) = (railway.ann, railway.jenny)
    ann.send(Server.challenges.withdraw(challenge(ann, jenny, "02-13", :worked)))
    _ = challenge(ann, jenny, "02-07", :worked)
    tab = ann.open_tab("{jenny.address()}")
    match table {
      "Settled challenges" => tab.visit("/challenges")
      "Payments" => {
        railway.manager.send(paying(jenny, 12.50, "02-08", "Cheque of 7 Feb"))
        railway.manager.send(voiding(railway.manager, jenny, reason: "Sent on 9 Feb"))
        railway.manager.send(paying(jenny, 400, "02-20", "BACS 0220"))
        tab.visit("/payments")
      }
      else => tab.click(table)
    }

    rows = tab.texts(css("tbody tr"))
    columns = tab.count(css("tbody td")) / rows.size
    var missed = List<Text>()
    for at, cell in tab.texts(css("tbody td")) {
      _ = found(tab, cell)
      if not tab.texts(css("tbody tr")).has(rows[at / columns]) { missed.push(cell) }
    }

    expect missed == []
  })
}

test "a payment is found by what a bank statement says of it" {
  play(() => {
    (railway, _, bess) = three_hires()
    manager = railway.manager
    manager.send(paying(railway.jenny, 500, "02-07", "Cheque 104"))
    manager.send(paying(railway.jenny, 104, "02-17", "Cheque 105"))
    manager.send(paying(bess, 1600, "01-27", "Cheque 1040"))
    tab = railway.clerk.open_tab("/payments")
    for (search, references) in [
      ("Cheque 104", "Cheque 104"),
      (" cheque 104", "Cheque 104"),
      ("104", "Cheque 105|Cheque 104|Cheque 1040"),
      ("7 Feb", "Cheque 104"),
      ("500 Feb", "Cheque 104"),
      ("1,600", "Cheque 1040"),
      ("1600.00", "Cheque 1040"),
      ("Bess", "Cheque 1040"),
    ] {
      expect (search, found(tab, search, column: 5).join("|")) == (search, references)
    }
  })
}

test "a payment is found by the words of its row, and by a date in brackets" {
  play(() => {
    railway = open_railway()
    mayflower = railway.hire_from_ann("Mayflower")
    work(railway.clerk, mayflower, ["02-06", "02-13"])
    railway.manager.send(paying(mayflower, 400, "02-20", "Invoice 3"))
    railway.manager.send(paying(mayflower, 100, "02-17", "BACS (7 Feb)"))
    tab = railway.ann.open_tab("/payments")
    expect found(tab, "Invoice 3 Mayflower", column: 5) == ["Invoice 3"]
    for search in ["7 Feb", "Feb 7", "BACS 7 Feb"] {
      expect (search, found(tab, search, column: 5)) == (search, ["BACS (7 Feb)"])
    }
  })
}

// Ann's page for Jenny, who has five days on "Diagram 2".
fn diagram_log() -> BrowserTab {
  railway = open_railway()
  (clerk, jenny) = (railway.clerk, railway.jenny)
  book(clerk, jenny, ["02-06", "02-07", "02-17", "02-20", "02-21"], duty: "Diagram 2")
  record(clerk, jenny, "02-06", :canceled, "Flooding at the junction")
  record(clerk, jenny, "02-20", :canceled, "Gala moved (12 Feb)")
  record(clerk, jenny, "02-21", :canceled, "Gala moved to 13-14 Feb")
  railway.ann.open_tab("{jenny.address()}")
}

test "a day is found by the words of its row, and by a date after a bracket or a dash" {
  play(() => {
    tab = diagram_log()
    expect found(tab, "Diagram 2 junction") == ["Sat 6 Feb"]
    expect found(tab, "12 Feb") == ["Sat 20 Feb"]
    expect found(tab, "14 Feb") == ["Sun 21 Feb"]
  })
}

test "a date finds just its day in the log and its changes, however it's written" {
  play(() => {
    tab = diagram_log()
    searches = ["7 Feb", "Feb 7", "7 February"]
    for search in searches {
      expect (search, found(tab, search)) == (search, ["Sun 7 Feb"])
    }

    tab.click("Latest changes")
    for search in searches {
      expect (search, found(tab, search, column: 2)) == (search, ["Sun 7 Feb"])
    }
  })
}

test "a date finds just its day in the settled challenges" {
  play(() => {
    railway = open_railway()
    (ann, jenny, dates) = (railway.ann, railway.jenny, ["02-06", "02-07", "02-17"])
    work(railway.clerk, jenny, dates)
    for date in dates {
      ann.send(Server.challenges.withdraw(challenge(ann, jenny, date, :canceled)))
    }

    tab = ann.open_tab("/challenges")
    for search in ["7 February 2027", "Feb 7"] {
      expect (search, found(tab, search)) == (search, ["7 February 2027"])
    }

    expect found(tab, "February").size == 3
  })
}
