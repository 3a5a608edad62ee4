// The screens on a phone, which need a real browser's layout.
import calls { Edit }
import test_tabs { BrowserTab, css }
import time
import server/scenarios { anonymous, checkpoint }
import ../share/pay { Terms }
import ./challenges
import ./engines { EngineDetails }
import ./helpers {
  Railway, book, challenge, date_of, day_address, engine_details, hire_engine, mailed_code,
  open_day, open_railway, paying, record, uneven_railway, usual_terms, voiding,
}
import ./main { play }
import ./people
import ./reset
import ./seasons { SeasonDetails }

with scenarios, test_tabs

const phone_width = 390

const long_name = "Llanfairpwllgwyngyllgogerychwyrndrobwlll"

// Jenny has that name. She has worked on Sat 6 Feb, and has a challenged fault on Sun 7 Feb.
fn railway_with_long_name() -> Railway {
  railway = open_railway()
  (clerk, jenny, ann_id) = (railway.clerk, railway.jenny, railway.ann_id)
  renaming = Edit.of(engine_details("Jenny", ann_id), engine_details(long_name, ann_id))
  _ = railway.manager.send(Server.engines.update(jenny.engine_id, renaming))
  book(clerk, jenny, ["02-06", "02-07"])
  record(clerk, jenny, "02-06", :worked)
  record(clerk, jenny, "02-07", :fault, "Tubes")
  _ = challenge(railway.ann, jenny, "02-07", :worked)
  railway
}

fn is_on_screen(tab: BrowserTab, target: Str) -> Bool {
  boxes = tab.bounding_boxes(target)
  not boxes.is_empty() and boxes.all(box => box.x >= 0 and box.x + box.width <= F64(phone_width))
}

test "a long name and a challenged fault fit on a phone, where the calendars come last" {
  set_time_limit(2m)
  play(() => {
    railway = railway_with_long_name()
    tab = railway.ann.open_tab("{railway.jenny.address()}")
    expect tab.texts(css("main h2")) == ["The season", "How it's worked out", "Payments", "The log"]
    tab.resize(phone_width, 800)
    expect tab.has_text(css("h1"), long_name) and is_on_screen(tab, css("h1 .engine-name"))
    expect tab.texts(css("tbody .badge")) == ["Worked", "Lost to an engine fault", "Challenged"]
    expect is_on_screen(tab, css("tbody .badge"))
    expect not tab.overflows_horizontally(css("html, tbody td"))
    expect tab.texts(css("main h2")) == ["How it's worked out", "Payments", "The log", "The season"]
    tops = tab.bounding_boxes(css("main h2")).map(box => box.y)
    expect tops[0] < tops[1] < tops[2] < tops[3]
  })
}

test "no screen runs off a phone, whatever is in its names and notes" {
  set_time_limit(3m)
  play(() => {
    var railway = railway_with_long_name()
    (clerk, jenny) = (copy railway.clerk, copy railway.jenny)
    railway.edit_season("W".repeat(40), "01-02", "05-31")
    book(clerk, jenny, ["02-13", "02-14"], duty: "W".repeat(60))
    record(clerk, jenny, "02-13", :fault, "W".repeat(500))
    railway.clerk.send(
      Server.challenges.answer(challenge(railway.ann, jenny, "02-13", :worked), false, "No.")
    )
    railway.skip_to(date_of("06-05"))
    record(railway.clerk, jenny, "02-06", :worked, "Late")
    for _ in 0..2 {
      railway.manager.send(paying(jenny, 100, reference: "W".repeat(60)))
    }

    railway.manager.send(voiding(railway.manager, jenny, reason: "W".repeat(500)))

    shared: List<Text> = [
      "/",
      "/challenges",
      "/payments",
      "{jenny.address()}",
      day_address(jenny, "02-07"),
      day_address(jenny, "02-13"),
    ]
    for_staff = shared + ["/roster", "/engines", "/seasons"]
    var too_wide = List<Text>()
    for (client, addresses) in [(railway.ann, shared), (railway.manager, for_staff)] {
      tab = client.open_tab("/")
      tab.resize(phone_width, 800)
      for address in addresses {
        tab.visit(address)
        if tab.overflows_horizontally(css("html, dialog, .card")) { too_wide.push(address) }
      }
    }

    expect too_wide == []
  })
}

test "a day can be moved on a phone, and the longest name fits in the choices and the history" {
  set_time_limit(2m)
  play(() => {
    (railway, _) = uneven_railway()
    engine = EngineDetails { number: "W".repeat(8), name: "W".repeat(40), owner_id: railway.ann_id }
    _ = hire_engine(railway.manager, railway.season_id, engine, usual_terms)
    name = "{engine.number} {engine.name}"
    tab = open_day(railway.clerk, railway.jenny, "03-06")
    tab.resize(phone_width, 800)
    expect is_on_screen(tab, css("dialog button")) and not tab.overflows_horizontally(css("dialog"))
    tab.click("Move to another engine")
    tab.click("{name} · 5 unused days")
    expect is_on_screen(tab, css(".move-form :is(input, .engine-name, button)"))
    expect not tab.overflows_horizontally(css("html, dialog, .move-form"))
    tab.click("Move it")
    expect is_on_screen(tab, css("[data-kind=success]"))
    expect not tab.overflows_horizontally(css("[data-kind=success]"))

    tab.click("Latest changes")
    expect tab.texts(css("tbody td:nth-child(3)")).first() == "Moved to {name}"
    expect not tab.overflows_horizontally(css("html, tbody td"))
    tab.visit(day_address(railway.jenny, "03-06"))
    expect tab.texts(css(".timeline strong")).last() == "Moved to {name}"
    expect not tab.overflows_horizontally(css("html, dialog"))
  })
}

test "the longest names and the largest sums fit on the Payments screen, and so do its forms" {
  set_time_limit(3m)
  play(() => {
    var railway = railway_with_long_name()
    manager = copy railway.manager
    since = checkpoint()
    manager.send(Server.people.invite("W".repeat(100), "di@example.com", :owner))
    code = mailed_code("di", since)
    di = manager.send(Server.people.list()).first_where(it => it.email == "di@example.com")
      else panic("she was just invited")

    // Her hire was in a season that has closed, so all of its guarantee is owed.
    day = time.Date { year: 2026, month: 6, day: 1 }
    gala = manager.send(Server.seasons.add(SeasonDetails {
      name: "W".repeat(40),
      first_day: day,
      last_day: day,
    }))

    engine = EngineDetails { number: "W".repeat(8), name: "W".repeat(40), owner_id: di.id }
    dearest = Terms { daily_fee: 99_999.99, minimum_days: 366, maximum_days: 366 }
    hire = hire_engine(manager, gala, engine, dearest)
    checklists = manager.open_tab("/seasons")
    checklists.resize(phone_width, 800)
    expect checklists.screen().contains("has never chosen a password")
    expect not checklists.overflows_horizontally(css("html, .checklist"))
    anonymous().send(Server.reset.set_password(code, "a-password"))
    railway.season_id = gala
    manager.send(railway.closing_as_seen())
    manager.send(paying(hire, 11_111_111.11, reference: "W".repeat(60)))
    manager.send(paying(railway.jenny, 400))
    record(manager, railway.jenny, "02-06", :canceled)

    tab = manager.open_tab("/payments")
    tab.resize(phone_width, 800)
    tab.click("Pick all that are owed")
    expect tab.texts(css(".everyone dd")) == ["£25,488,885.23", "£400"]
    expect not tab.overflows_horizontally(css("html, nav, .card, .panel, dd, td"))
    expect is_on_screen(tab, css("nav a, .owner-balances :is(input, .badge), .pay-run button"))

    tab.visit("{hire.address()}")
    expect not tab.overflows_horizontally(css("html, .payments :is(dd, td)"))
    tab.click("Record a payment")
    expect not tab.overflows_horizontally(css("dialog"))
    tab.click("Cancel")
    tab.click("Void the payment of £11,111,111.11 on 1 March 2027")
    expect not tab.overflows_horizontally(css("dialog"))
  })
}

test "the staff's links fit in the header at every width" {
  set_time_limit(2m)
  play(() => {
    tab = railway_with_long_name().manager.open_tab("/payments")
    for width in [360, 700, 767, 768, 800, 1024, 1151, 1152] {
      tab.resize(width, 800)
      expect (width, tab.overflows_horizontally(css("html, nav"))) == (width, false)
    }
  })
}
