// The search boxes above the tables.
import random
import test_tabs { BrowserTab, css }
import time { Date }
import server/scenarios
import ./challenges
import ./helpers {
  book, busy_railway, challenge, date_of, open_railway, paying, pick, record, search_table,
  three_hires, voiding, work, worked_railway,
}
import ./main { play }

with scenarios, test_tabs

test "a day is found as it's written in the log" {
  play(() => {
    railway = open_railway()
    (clerk, jenny) = (railway.clerk, railway.jenny)
    book(clerk, jenny, ["02-06", "02-07"])
    record(clerk, jenny, "02-06", :worked)
    record(clerk, jenny, "02-07", :fault, "Tubes")
    _ = challenge(railway.ann, jenny, "02-07", :worked)
    tab = railway.ann.open_tab("{jenny.address()}")
    for search in ["Sun", "7 Feb", "sun 7 feb", "2027-02-07"] {
      expect (search, search_table(tab, search)) == (search, ["Sun 7 Feb"])
    }
  })
}

test "a day and its month find just that day, or a note that names it" {
  play(() => {
    railway = open_railway()
    (clerk, jenny) = (railway.clerk, railway.jenny)
    book(clerk, jenny, ["02-04", "02-14", "02-20", "02-21", "03-04"])
    record(clerk, jenny, "02-20", :worked, "4 trips, for £400")
    record(clerk, jenny, "02-21", :canceled, "Ran on 4 February instead.")
    tab = railway.ann.open_tab("{jenny.address()}")
    expect search_table(tab, "4 Feb") == ["Thu 4 Feb", "Sun 21 Feb"]
    expect search_table(tab, "Feb trips") == ["Sat 20 Feb"]
    _ = search_table(tab, "5 Feb")
    expect tab.count(css("tbody .row-link")) == 0
    expect not tab.is_visible("No days have been booked yet.")
    tab.click("Latest changes")
    expect search_table(tab, "4 Feb", column: 2) == ["Sun 21 Feb", "Thu 4 Feb"]
  })
}

test "whatever a cell shows, searching for it finds its row" {
  set_time_limit(3m)
  table = each("Day by day", "Latest changes", "Settled challenges", "Payments")
  play(() => {
    railway = busy_railway()
    (ann, jenny) = (railway.ann, railway.jenny)
    ann.send(Server.challenges.withdraw(challenge(ann, jenny, "02-13", :worked)))
    _ = challenge(ann, jenny, "02-07", :worked)
    tab = ann.open_tab("{jenny.address()}")
    match table {
      "Settled challenges" => tab.visit("/challenges")
      "Payments" => {
        railway.manager.send(paying(jenny, 12.50, "02-08", "Cheque of 7 Feb"))
        railway.manager.send(voiding(railway.manager, jenny, reason: "Sent on 9 Feb"))
        railway.manager.send(paying(jenny, 400, "02-20", "BACS 0220"))
        tab.visit("/payments")
      }
      else => tab.click(table)
    }

    rows = tab.texts(css("tbody tr"))
    columns = tab.count(css("tbody td")) / rows.size
    var missed = List<Text>()
    for at, cell in tab.texts(css("tbody td")) {
      _ = search_table(tab, cell)
      if not tab.texts(css("tbody tr")).has(rows[at / columns]) { missed.push(cell) }
    }

    expect missed == []
  })
}

test "a payment is found by what a bank statement says of it" {
  play(() => {
    (railway, _, bess) = three_hires()
    manager = railway.manager
    manager.send(paying(railway.jenny, 500, "02-07", "Cheque 104"))
    manager.send(paying(railway.jenny, 104, "02-17", "Cheque 105"))
    manager.send(paying(bess, 1600, "01-27", "Cheque 1040"))
    tab = railway.clerk.open_tab("/payments")
    for (search, references) in [
      ("Cheque 104", "Cheque 104"),
      (" cheque 104", "Cheque 104"),
      ("104", "Cheque 105|Cheque 104|Cheque 1040"),
      ("7 Feb", "Cheque 104"),
      ("500 Feb", "Cheque 104"),
      ("1,600", "Cheque 1040"),
      ("1600.00", "Cheque 1040"),
      ("Bess", "Cheque 1040"),
    ] {
      expect (search, search_table(tab, search, column: 5).join("|")) == (search, references)
    }
  })
}

test "a payment is found by the words of its row, and by a date in brackets" {
  play(() => {
    railway = open_railway()
    mayflower = railway.hire_from_ann("Mayflower")
    work(railway.clerk, mayflower, ["02-06", "02-13"])
    railway.manager.send(paying(mayflower, 400, "02-20", "Invoice 3"))
    railway.manager.send(paying(mayflower, 100, "02-17", "BACS (7 Feb)"))
    tab = railway.ann.open_tab("/payments")
    expect search_table(tab, "Invoice 3 Mayflower", column: 5) == ["Invoice 3"]
    for search in ["7 Feb", "Feb 7", "BACS 7 Feb"] {
      expect (search, search_table(tab, search, column: 5)) == (search, ["BACS (7 Feb)"])
    }
  })
}

// Ann's page for Jenny, who has five days on "Diagram 2".
fn diagram_log() -> BrowserTab {
  railway = open_railway()
  (clerk, jenny) = (railway.clerk, railway.jenny)
  book(clerk, jenny, ["02-06", "02-07", "02-17", "02-20", "02-21"], duty: "Diagram 2")
  record(clerk, jenny, "02-06", :canceled, "Flooding at the junction")
  record(clerk, jenny, "02-20", :canceled, "Gala moved (12 Feb)")
  record(clerk, jenny, "02-21", :canceled, "Gala moved to 13-14 Feb")
  railway.ann.open_tab("{jenny.address()}")
}

test "a day is found by the words of its row, and by a date after a bracket or a dash" {
  play(() => {
    tab = diagram_log()
    expect search_table(tab, "Diagram 2 junction") == ["Sat 6 Feb"]
    expect search_table(tab, "12 Feb") == ["Sat 20 Feb"]
    expect search_table(tab, "14 Feb") == ["Sun 21 Feb"]
  })
}

test "a date finds just its day in the log and its changes, however it's written" {
  play(() => {
    tab = diagram_log()
    searches = ["7 Feb", "Feb 7", "7 February"]
    for search in searches {
      expect (search, search_table(tab, search)) == (search, ["Sun 7 Feb"])
    }

    tab.click("Latest changes")
    for search in searches {
      expect (search, search_table(tab, search, column: 2)) == (search, ["Sun 7 Feb"])
    }
  })
}

test "a date finds just its day in the settled challenges" {
  play(() => {
    railway = open_railway()
    (ann, jenny, dates) = (railway.ann, railway.jenny, ["02-06", "02-07", "02-17"])
    work(railway.clerk, jenny, dates)
    for date in dates {
      ann.send(Server.challenges.withdraw(challenge(ann, jenny, date, :canceled)))
    }

    tab = ann.open_tab("/challenges")
    for search in ["7 February 2027", "Feb 7"] {
      expect (search, search_table(tab, search)) == (search, ["7 February 2027"])
    }

    expect search_table(tab, "February").size == 3
  })
}

test "a date finds each payment that shows it, even if it's the whole of one's reference" {
  play(() => {
    railway = worked_railway()
    railway.manager.send(paying(railway.jenny, 100, "02-07", "Cheque 104"))
    railway.manager.send(paying(railway.jenny, 100, "02-17", "7 Feb"))
    tab = railway.ann.open_tab("/payments")
    expect search_table(tab, "7 Feb", column: 5) == ["7 Feb", "Cheque 104"]
  })
}

test "a date finds the rows that were recorded, changed or voided on it, if they show that" {
  play(() => {
    var railway = worked_railway()
    jenny = copy railway.jenny
    railway.manager.send(paying(jenny, 100, "02-07", "A"))
    railway.manager.send(paying(jenny, 100, "02-17", "B"))
    railway.skip_to(date_of("03-09"))
    record(railway.clerk, jenny, "02-06", :canceled)
    railway.manager.send(voiding(railway.manager, jenny))

    tab = railway.ann.open_tab("{jenny.address()}")
    _ = search_table(tab, "9 Mar")
    expect tab.count(css("tbody .row-link")) == 0
    tab.click("Latest changes")
    _ = search_table(tab, "9 Mar")
    expect tab.texts(css("[aria-label=Changes] td:nth-child(3)")) == ["Canceled by the railway"]

    tab.click("Payments")
    expect search_table(tab, "9 Mar", column: 5) == ["B"]
    expect search_table(tab, "1 Mar", column: 5) == ["B", "A"]
    expect search_table(tab, "7 Feb", column: 5) == ["A"]
  })
}

// ## Drawn dates, in every table that can be searched

// A date as someone might write it, with whatever is around it.
fn spelling(date: Date, edit rng: random.Rng) -> Text {
  name = time.month_names[date.month - 1]
  short = name.first_bytes(3 + rng.below(name.size - 2))
  month = pick([Text(short), short.lower_ascii(), short.upper_ascii()], edit rng)
  (open, close) = pick(
    [("", ""), ("", ""), ("(", ")"), ("“", "”,"), ("–", "."), ("[", "]:"), ("/", "!")],
    edit rng,
  )
  pick(["{open}{date.day} {month}{close}", "{open}{month} {date.day}{close}"], edit rng)
}

// Each of these days' numbers is in another's, or in the year.
const alike_days = ["01-07", "01-17", "02-01", "02-02", "02-07", "02-17", "02-20", "02-27"]

// Words that are no dates, though they have a number beside something like a month.
const decoys = ["7 janitors", "2 febrile", "£7 Feb", "A2 Feb", "Feb 1,700", "09:17 Jan", "Fe 7"]

// A row has its own date, and a text that names another and is told from the rest by its tag.
data DrawnRow { tag: Text, date: Date, named: Date, text: Text }

fn tags_found(tab: BrowserTab, table: Str, search: Str, rows: [DrawnRow]) -> List<Text> {
  _ = search_table(tab, search)
  shown = tab.texts(css("[aria-label='{table}'] tbody td")).join(" ")
  rows.map(row => row.tag).filter(tag => shown.contains(tag))
}

// Each seed makes 64 searches, and takes several seconds.
type Seed = u8 where it < 12

test "a date finds just the rows that show it, and a row is found by its words" (seed: Seed) {
  set_time_limit(5m)
  play(() => {
    railway = open_railway()
    (clerk, jenny) = (railway.clerk, railway.jenny)
    var rng = random.new(seed), rows = List<DrawnRow>()
    for place, day in alike_days {
      (tag, named) = ("row{Char('a' + u8(place))}", date_of(pick(alike_days, edit rng)))
      text = "{spelling(named, edit rng)} {tag} {pick(decoys, edit rng)}"
      book(clerk, jenny, [day])
      record(clerk, jenny, day, :worked, text)
      clerk.send(Server.challenges.answer(challenge(railway.ann, jenny, day, :fault), false, text))
      railway.manager.send(paying(jenny, 17, day, text))
      rows.push(DrawnRow { tag, date: date_of(day), named, text })
    }

    tab = railway.ann.open_tab("{jenny.address()}")
    for (link, table) in [
      ("Day by day", "The log"),
      ("Latest changes", "Changes"),
      ("Challenges", "Settled challenges"),
      ("Payments", "All payments and refunds"),
    ] {
      tab.click(link)
      for row in rows {
        search = spelling(row.date, edit rng)
        showing = rows.filter(it => it.date == row.date or it.named == row.date).map(it => it.tag)
        expect (table, search, tags_found(tab, table, search, rows)) == (table, search, showing)
        words = pick([copy row.text, "{row.tag} {search}"], edit rng)
        expect (table, words, tags_found(tab, table, words, rows)) == (table, words, [copy row.tag])
      }
    }
  })
}
