// The screens on a phone, which need a real browser's layout.
import calls { Edit }
import test_tabs { BrowserTab, css }
import server/scenarios
import ./engines
import ./helpers { Railway, book, challenge, engine_details, open_railway, record }
import ./main { play }
import ./challenges

with scenarios, test_tabs

const phone_width = 390

const long_name = "Llanfairpwllgwyngyllgogerychwyrndrobwlll"

// Jenny has that name. She has worked on Sat 6 Feb, and has a challenged fault on Sun 7 Feb.
fn railway_with_long_name() -> Railway {
  railway = open_railway()
  (clerk, jenny, ann_id) = (railway.clerk, railway.jenny, railway.ann_id)
  renaming = Edit.of(engine_details("Jenny", ann_id), engine_details(long_name, ann_id))
  _ = railway.manager.send(Server.engines.update(jenny.engine_id, renaming))
  book(clerk, jenny, ["02-06", "02-07"])
  record(clerk, jenny, "02-06", :worked)
  record(clerk, jenny, "02-07", :fault, "Tubes")
  _ = challenge(railway.ann, jenny, "02-07", :worked)
  railway
}

fn is_on_screen(tab: BrowserTab, target: Str) -> Bool {
  boxes = tab.bounding_boxes(target)
  not boxes.is_empty() and boxes.all(box => box.x >= 0 and box.x + box.width <= F64(phone_width))
}

test "a long name and a challenged fault fit on a phone, where the calendars come last" {
  set_time_limit(2m)
  play(() => {
    railway = railway_with_long_name()
    tab = railway.ann.open_tab("{railway.jenny.address()}")
    expect tab.texts(css("main h2")) == ["The season", "How it's worked out", "Payments", "The log"]
    tab.resize(phone_width, 800)
    expect tab.has_text(css("h1"), long_name) and is_on_screen(tab, css("h1 .engine-name"))
    expect tab.texts(css("tbody .badge")) == ["Worked", "Lost to an engine fault", "Challenged"]
    expect is_on_screen(tab, css("tbody .badge"))
    expect not tab.overflows_horizontally(css("html, tbody td"))
    expect tab.texts(css("main h2")) == ["How it's worked out", "Payments", "The log", "The season"]
    tops = tab.bounding_boxes(css("main h2")).map(box => box.y)
    expect tops[0] < tops[1] < tops[2] < tops[3]
  })
}

test "no screen runs off a phone, whatever is in its names and notes" {
  set_time_limit(3m)
  play(() => {
    var railway = railway_with_long_name()
    (clerk, jenny) = (copy railway.clerk, copy railway.jenny)
    railway.edit_season("W".repeat(40), "01-02", "05-31")
    book(clerk, jenny, ["02-13", "02-14"], duty: "W".repeat(60))
    record(clerk, jenny, "02-13", :fault, "W".repeat(500))
    railway.clerk.send(
      Server.challenges.answer(challenge(railway.ann, jenny, "02-13", :worked), false, "No.")
    )
    railway.skip_to("06-05")
    record(railway.clerk, jenny, "02-06", :worked, "Late")

    hire = "{jenny.address()}"
    shared: List<Text> = [
      "/",
      "/challenges",
      hire,
      "{hire}?day=2027-02-07",
      "{hire}?day=2027-02-13",
    ]
    for_staff = shared + ["/roster", "/engines", "/seasons"]
    var too_wide = List<Text>()
    for (client, addresses) in [(railway.ann, shared), (railway.manager, for_staff)] {
      tab = client.open_tab("/")
      tab.resize(phone_width, 800)
      for address in addresses {
        tab.visit(address)
        if tab.overflows_horizontally(css("html, dialog, .card")) { too_wide.push(address) }
      }
    }

    expect too_wide == []
  })
}
