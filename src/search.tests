// The search boxes above the tables.
import test_tabs { BrowserTab, css }
import server/scenarios { wait }
import ./helpers { book, challenge, open_railway, record }
import ./main { play }

with scenarios, test_tabs

// The cells in one column of the rows that a search leaves.
fn found(tab: BrowserTab, search: Str, column: Int = 1) -> List<Text> {
  tab.type(css("input[type=search]"), search)
  wait(1s)
  tab.texts(css("tbody td:nth-child({column})"))
}

test "a day is found as it's written in the log" {
  play(() => {
    railway = open_railway()
    (clerk, jenny) = (railway.clerk, railway.jenny)
    book(clerk, jenny, ["02-06", "02-07"])
    record(clerk, jenny, "02-06", :worked)
    record(clerk, jenny, "02-07", :fault, "Tubes")
    _ = challenge(railway.ann, jenny, "02-07", :worked)
    tab = railway.ann.open_tab("{jenny.address()}")
    for search in ["Sun", "7 Feb", "sun 7 feb", "2027-02-07"] {
      expect (search, found(tab, search)) == (search, ["Sun 7 Feb"])
    }
  })
}
