// The search boxes above the tables.
import test_tabs { BrowserTab, css }
import server/scenarios { wait }
import ./helpers {
  book, busy_railway, challenge, open_railway, paying, record, three_hires, voiding,
}
import ./main { play }
import ./challenges

with scenarios, test_tabs

// The cells in one column of the rows that a search leaves.
fn found(tab: BrowserTab, search: Str, column: Int = 1) -> List<Text> {
  tab.type(css("input[type=search]"), search)
  wait(1s)
  tab.texts(css("tbody td:nth-child({column})"))
}

test "a day is found as it's written in the log" {
  play(() => {
    railway = open_railway()
    (clerk, jenny) = (railway.clerk, railway.jenny)
    book(clerk, jenny, ["02-06", "02-07"])
    record(clerk, jenny, "02-06", :worked)
    record(clerk, jenny, "02-07", :fault, "Tubes")
    _ = challenge(railway.ann, jenny, "02-07", :worked)
    tab = railway.ann.open_tab("{jenny.address()}")
    for search in ["Sun", "7 Feb", "sun 7 feb", "2027-02-07"] {
      expect (search, found(tab, search)) == (search, ["Sun 7 Feb"])
    }
  })
}

test "a day and its month find just that day, or a note that names it" {
  play(() => {
    railway = open_railway()
    (clerk, jenny) = (railway.clerk, railway.jenny)
    book(clerk, jenny, ["02-04", "02-14", "02-20", "02-21", "03-04"])
    record(clerk, jenny, "02-20", :worked, "4 trips, for £400")
    record(clerk, jenny, "02-21", :canceled, "Ran on 4 February instead.")
    tab = railway.ann.open_tab("{jenny.address()}")
    expect found(tab, "4 Feb") == ["Thu 4 Feb", "Sun 21 Feb"]
    expect found(tab, "Feb trips") == ["Sat 20 Feb"]
    _ = found(tab, "5 Feb")
    expect tab.count(css("tbody .row-link")) == 0
    expect not tab.is_visible("No days have been booked yet.")
    tab.click("Latest changes")
    expect found(tab, "4 Feb", column: 2) == ["Sun 21 Feb", "Thu 4 Feb"]
  })
}

test "whatever a cell shows, searching for it finds its row" {
  set_time_limit(3m)
  table = each("Day by day", "Latest changes", "Settled challenges", "Payments")
  play(() => {
    railway = busy_railway()
    (ann, jenny) = (railway.ann, railway.jenny)
    ann.send(Server.challenges.withdraw(challenge(ann, jenny, "02-13", :worked)))
    _ = challenge(ann, jenny, "02-07", :worked)
    tab = ann.open_tab("{jenny.address()}")
    match table {
      "Settled challenges" => tab.visit("/challenges")
      "Payments" => {
        railway.manager.send(paying(jenny, 12.50, "02-08", "Cheque of 7 Feb"))
        railway.manager.send(voiding(railway.manager, jenny, reason: "Sent on 9 Feb"))
        railway.manager.send(paying(jenny, 400, "02-20", "BACS 0220"))
        tab.visit("/payments")
      }
      else => tab.click(table)
    }

    rows = tab.texts(css("tbody tr"))
    columns = tab.count(css("tbody td")) / rows.size
    var missed = List<Text>()
    for at, cell in tab.texts(css("tbody td")) {
      _ = found(tab, cell)
      if not tab.texts(css("tbody tr")).has(rows[at / columns]) { missed.push(cell) }
    }

    expect missed == []
  })
}

test "a payment is found by what a bank statement says of it" {
  play(() => {
    (railway, _, bess) = three_hires()
    manager = railway.manager
    manager.send(paying(railway.jenny, 500, "02-07", "Cheque 104"))
    manager.send(paying(railway.jenny, 104, "02-17", "Cheque 105"))
    manager.send(paying(bess, 1600, "01-27", "Cheque 1040"))
    tab = railway.clerk.open_tab("/payments")
    for (search, references) in [
      ("Cheque 104", "Cheque 104"),
      (" cheque 104", "Cheque 104"),
      ("104", "Cheque 105|Cheque 104|Cheque 1040"),
      ("7 Feb", "Cheque 104"),
      ("500 Feb", "Cheque 104"),
      ("1,600", "Cheque 1040"),
      ("1600.00", "Cheque 1040"),
      ("Bess", "Cheque 1040"),
    ] {
      expect (search, found(tab, search, column: 5).join("|")) == (search, references)
    }
  })
}
