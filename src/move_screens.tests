// What the screens offer and show of a move.
import calls { Edit }
import test_tabs { BrowserTab, css }
import server/scenarios { TestClient, becomes_true, kill, start, wait }
import ../share/hire_id { HireId }
import ../share/pay { Terms }
import ./engines { EngineDetails }
import ./helpers {
  Railway, book, engine_details, hire_engine, moving, open_day, record, search_table, statuses,
  uneven_railway, usual_terms,
}
import ./main { play }

with scenarios, test_tabs

// The titles in a day's history, with the oldest first.
fn lines_of(client: TestClient, hire: HireId, date: Str = "03-06") -> List<Text> {
  open_day(client, hire, date).texts(css(".timeline strong"))
}

const offer = "Move to another engine"
const clara_choice = "4566 Clara · 5 unused days"
const no_engine = "There's no engine to move it to."

fn choices(tab: BrowserTab) -> List<Text> { tab.texts(css(".move-form label")) }

test "a clerk moves a day from the roster, once, whatever the network does" {
  play(() => {
    (railway, clara) = uneven_railway()
    tab = railway.clerk.open_tab("/roster")
    tab.click("Jenny on Sun 7 Mar: Booked")
    tab.click(offer)
    expect tab.is_focused(css(".move-form fieldset")) and tab.is_disabled("Move it")
    tab.click(clara_choice)
    tab.set_network(each(:ok, :lost_request(1), :lost_reply(1), :repeat(5s)))
    tab.click("Move it")
    wait(45s)
    expect tab.count(css("dialog")) == 0
    expect tab.is_visible("Clara on Sun 7 Mar: Booked")
    expect tab.is_visible("Book Jenny on Sun 7 Mar")
    expect tab.is_visible("4 unused · 7 left to book")
    expect lines_of(railway.ann, railway.jenny, "03-07") == ["Booked", "Moved to 4566 Clara"]
    expect lines_of(railway.ann, clara, "03-07") == ["Moved from 7802 Jenny"]
  })
}

test "the choices have no entry that day, and go by their unused days and then by name" {
  play(() => {
    (railway, _) = uneven_railway()
    _ = railway.hire_from_ann("Alice", Terms { ..usual_terms, minimum_days: 2 })
    (daisy, edith) = (railway.hire_from_ann("Daisy"), railway.hire_from_ann("Edith"))
    book(railway.clerk, edith, ["03-06"])
    record(railway.clerk, edith, "03-06", :canceled)
    tab = open_day(railway.clerk, railway.jenny, "03-06")
    tab.click(offer)
    expect choices(tab)
      == [clara_choice, "7802 Daisy · 5 unused days", "7802 Alice · 2 unused days"]

    // She's hired last, and has a small letter and a higher number than Clara.
    _ = railway.hire_from_ann("bella")
    book(railway.clerk, daisy, ["04-01", "04-02", "04-03", "04-04"])
    expect becomes_true(
      15s,
      () => choices(tab) == [
        "7802 bella · 5 unused days",
        clara_choice,
        "7802 Alice · 2 unused days",
        "7802 Daisy · 1 unused day",
      ],
    )
  })
}

test "a move is offered only to staff, and only for a booking that's after today" {
  play(() => {
    (railway, _) = uneven_railway()
    Railway { clerk, jenny, .. } = railway
    book(clerk, jenny, ["03-01"])
    record(clerk, jenny, "03-07", :canceled)
    for date in ["02-06", "03-01", "03-07"] {
      tab = open_day(clerk, jenny, date)
      expect tab.is_visible("Record it") and not tab.is_visible(offer)
    }

    expect not open_day(railway.ann, jenny, "03-06").is_visible(offer)
    expect open_day(railway.manager, jenny, "03-06").is_visible(offer)
  })
}

test "an engine at its maximum can't be picked" {
  play(() => {
    (railway, clara) = uneven_railway()
    book(railway.clerk, clara, List.filled_by(8, i => "04-1{i}").map(it => it[..]))
    tab = open_day(railway.clerk, railway.jenny, "03-06")
    tab.click(offer)
    expect tab.is_disabled("4566 Clara · 0 unused days · At its maximum")
    expect tab.is_visible(no_engine)
    tab.click("Cancel")
    expect tab.is_visible("Booked by mistake")
  })
}

test "if the picked engine is booked first, the move is refused, and there's then none to pick" {
  reaches_screen = each(true, false)
  play(() => {
    (railway, clara) = uneven_railway()
    tab = open_day(railway.clerk, railway.jenny, "03-06")
    tab.click(offer)
    tab.click(clara_choice)
    book(railway.manager, clara, ["03-06"])
    if reaches_screen { wait(15s) }
    tab.click("Move it")
    expect tab.is_visible("Clara now has an entry on Sat 6 Mar, so the day wasn't moved.")
    expect tab.is_visible(no_engine) and choices(tab).is_empty() and tab.is_disabled("Move it")
    expect lines_of(railway.clerk, railway.jenny) == ["Booked"]
    expect lines_of(railway.clerk, clara) == ["Booked"]

    tab.click("Cancel")
    tab.click(offer)
    expect tab.is_visible(no_engine)
  })
}

test "a clerk whose move is overtaken by another is told why, and where the day went" {
  play(() => {
    (railway, clara) = uneven_railway()
    daisy = railway.hire_from_ann("Daisy")
    tab = open_day(railway.clerk, railway.jenny, "03-06")
    tab.click(offer)
    tab.click(clara_choice)
    railway.manager.send(moving(railway.manager, railway.jenny, "03-06", daisy))
    tab.click("Move it")
    expect tab.has_text(css("[role=alert]"), "Sat 6 Mar is no longer in the log.")
    expect tab.texts(css(".timeline strong")) == ["Booked", "Moved to 7802 Daisy"]
    expect statuses(railway.ann, clara).is_empty()
  })
}

test "if the entry changes while its dialog is open, a move is refused until it's pressed again" {
  play(() => {
    (railway, clara) = uneven_railway()
    tab = open_day(railway.clerk, railway.jenny, "03-06")
    tab.click(offer)
    tab.click(clara_choice)
    record(railway.manager, railway.jenny, "03-06", :booked, "A driver asked for her")
    expect becomes_true(15s, () => tab.is_visible("A driver asked for her"))
    tab.click("Move it")
    expect tab.has_text(css(".move-form"), "changed") and statuses(railway.ann, clara).is_empty()
    tab.click("Move it")
    expect statuses(railway.ann, clara) == [:booked]
  })
}

test "each history names the other engine, with who moved the day and when, even after a restart" {
  play(() => {
    (railway, clara) = uneven_railway()
    Railway { manager, clerk, ann, jenny, .. } = railway
    wait(1h)
    clerk.send(moving(clerk, jenny, "03-06", clara))
    for client in [copy clerk, copy ann] {
      for (hire, line) in [(jenny, "Moved to 4566 Clara"), (clara, "Moved from 7802 Jenny")] {
        tab = client.open_tab("{hire.address()}")
        tab.click("Latest changes")
        expect tab.texts(css("tbody tr:first-child td"))
          == ["1 Mar 2027, 10:00", "Sat 6 Mar", line, "", "cy"]
      }
    }

    manager.send(moving(manager, clara, "03-06", jenny))
    kill()
    start([])
    expect statuses(ann, jenny).count(it => it is :booked) == 3 and statuses(ann, clara).is_empty()
    for client in [copy clerk, copy ann] {
      expect lines_of(client, jenny) == ["Booked", "Moved to 4566 Clara", "Moved from 4566 Clara"]
      expect lines_of(client, clara) == ["Moved from 7802 Jenny", "Moved to 7802 Jenny"]
    }

    expect open_day(ann, clara, "03-06").texts(css(".timeline small"))
      == ["cy, 1 Mar 2027, 10:00", "Railway manager, 1 Mar 2027, 10:00"]
  })
}

test "only staff read of a move between two owners, even if one of them then buys the other engine" {
  play(() => {
    (railway, _) = uneven_railway()
    Railway { manager, clerk, ann, bo, jenny, .. } = railway
    bess = railway.hire_bess()
    clerk.send(moving(clerk, jenny, "03-06", bess))
    sale = Edit.of(engine_details("Bess", railway.bo_id), engine_details("Bess", railway.ann_id))
    if each(false, true) {
      _ = manager.send(Server.engines.update(bess.engine_id, sale))
    }

    expect lines_of(clerk, jenny) == ["Booked", "Moved to 7802 Bess"]
    expect lines_of(clerk, bess) == ["Moved from 7802 Jenny"]
    expect lines_of(ann, jenny) == ["Booked", "Booking removed"]
    expect lines_of(bo, bess) == ["Booked"]
  })
}

test "a move is found by the other engine, even one whose number and name look like a date" {
  play(() => {
    (railway, _) = uneven_railway()
    engine = EngineDetails { number: "7", name: "Mayflower", owner_id: railway.ann_id }
    mayflower = hire_engine(railway.manager, railway.season_id, engine, usual_terms)
    railway.clerk.send(moving(railway.clerk, railway.jenny, "03-13", mayflower))
    tab = railway.clerk.open_tab("{railway.jenny.address()}")
    tab.click("Latest changes")
    expect search_table(tab, "Moved to 7 Mayflower", column: 2) == ["Sat 13 Mar"]
  })
}
