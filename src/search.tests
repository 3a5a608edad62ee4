// The search boxes above the tables.
import test_tabs { BrowserTab, css }
import server/scenarios { wait }
import ./helpers { book, busy_railway, challenge, open_railway, record }
import ./main { play }
import ./challenges

with scenarios, test_tabs

// The cells in one column of the rows that a search leaves.
fn found(tab: BrowserTab, search: Str, column: Int = 1) -> List<Text> {
  tab.type(css("input[type=search]"), search)
  wait(1s)
  tab.texts(css("tbody td:nth-child({column})"))
}

test "a day is found as it's written in the log" {
  play(() => {
    railway = open_railway()
    (clerk, jenny) = (railway.clerk, railway.jenny)
    book(clerk, jenny, ["02-06", "02-07"])
    record(clerk, jenny, "02-06", :worked)
    record(clerk, jenny, "02-07", :fault, "Tubes")
    _ = challenge(railway.ann, jenny, "02-07", :worked)
    tab = railway.ann.open_tab("{jenny.address()}")
    for search in ["Sun", "7 Feb", "sun 7 feb", "2027-02-07"] {
      expect (search, found(tab, search)) == (search, ["Sun 7 Feb"])
    }
  })
}

test "a day and its month find just that day, or a note that names it" {
  play(() => {
    railway = open_railway()
    (clerk, jenny) = (railway.clerk, railway.jenny)
    book(clerk, jenny, ["02-04", "02-14", "02-20", "02-21", "03-04"])
    record(clerk, jenny, "02-20", :worked, "4 trips, for £400")
    record(clerk, jenny, "02-21", :canceled, "Ran on 4 February instead.")
    tab = railway.ann.open_tab("{jenny.address()}")
    expect found(tab, "4 Feb") == ["Thu 4 Feb", "Sun 21 Feb"]
    expect found(tab, "Feb trips") == ["Sat 20 Feb"]
    _ = found(tab, "5 Feb")
    expect tab.count(css("tbody .row-link")) == 0
    expect not tab.is_visible("No days have been booked yet.")
    tab.click("Latest changes")
    expect found(tab, "4 Feb", column: 2) == ["Sun 21 Feb", "Thu 4 Feb"]
  })
}

test "whatever a cell shows, searching for it finds its row" {
  set_time_limit(3m)
  table = each("Day by day", "Latest changes", "Settled challenges")
  play(() => {
    railway = busy_railway()
    (ann, jenny) = (railway.ann, railway.jenny)
    ann.send(Server.challenges.withdraw(challenge(ann, jenny, "02-13", :worked)))
    _ = challenge(ann, jenny, "02-07", :worked)
    is_log = table != "Settled challenges"
    tab = ann.open_tab(if is_log { "{jenny.address()}" } else { "/challenges" })
    if is_log { tab.click(table) }

    rows = tab.texts(css("tbody tr"))
    columns = tab.count(css("tbody td")) / rows.size
    var missed = List<Text>()
    for at, cell in tab.texts(css("tbody td")) {
      _ = found(tab, cell)
      if not tab.texts(css("tbody tr")).has(rows[at / columns]) { missed.push(cell) }
    }

    expect missed == []
  })
}
