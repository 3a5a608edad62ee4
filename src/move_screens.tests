// What the screens offer and show of a move.
import calls { Edit }
import test_tabs { BrowserTab, css }
import server/scenarios { TestClient, kill, start, wait }
import ../share/hire_id { HireId }
import ./engines { EngineDetails }
import ./helpers {
  Railway, engine_details, hire_engine, moving, statuses, uneven_railway, usual_terms,
}
import ./main { play }

with scenarios, test_tabs

fn open_day(client: TestClient, hire: HireId, date: Str = "03-06") -> BrowserTab {
  client.open_tab("{hire.address()}?day=2027-{date}")
}

// The titles in a day's history, with the oldest first.
fn lines_of(client: TestClient, hire: HireId, date: Str = "03-06") -> List<Text> {
  open_day(client, hire, date).texts(css(".timeline strong"))
}

test "each history names the other engine, with who moved the day and when, even after a restart" {
  play(() => {
    (railway, clara) = uneven_railway()
    Railway { manager, clerk, ann, jenny, .. } = railway
    wait(1h)
    clerk.send(moving(clerk, jenny, "03-06", clara))
    for client in [copy clerk, copy ann] {
      for (hire, line) in [(jenny, "Moved to 4566 Clara"), (clara, "Moved from 7802 Jenny")] {
        tab = client.open_tab("{hire.address()}")
        tab.click("Latest changes")
        expect tab.texts(css("tbody tr:first-child td"))
          == ["1 Mar 2027, 10:00", "Sat 6 Mar", line, "", "cy"]
      }
    }

    manager.send(moving(manager, clara, "03-06", jenny))
    kill()
    start([])
    expect statuses(ann, jenny).count(it => it is :booked) == 3 and statuses(ann, clara).is_empty()
    for client in [copy clerk, copy ann] {
      expect lines_of(client, jenny) == ["Booked", "Moved to 4566 Clara", "Moved from 4566 Clara"]
      expect lines_of(client, clara) == ["Moved from 7802 Jenny", "Moved to 7802 Jenny"]
    }

    expect open_day(ann, clara).texts(css(".timeline small"))
      == ["cy, 1 Mar 2027, 10:00", "Railway manager, 1 Mar 2027, 10:00"]
  })
}

test "only staff read of a move between two owners, even if one of them then buys the other engine" {
  play(() => {
    (railway, _) = uneven_railway()
    Railway { manager, clerk, ann, bo, jenny, .. } = railway
    details = engine_details("Bess", railway.bo_id)
    bess = hire_engine(manager, railway.season_id, details, usual_terms)
    clerk.send(moving(clerk, jenny, "03-06", bess))
    sale = Edit.of(details, EngineDetails { ..details, owner_id: railway.ann_id })
    if each(false, true) {
      _ = manager.send(Server.engines.update(bess.engine_id, sale))
    }

    expect lines_of(clerk, jenny) == ["Booked", "Moved to 7802 Bess"]
    expect lines_of(clerk, bess) == ["Moved from 7802 Jenny"]
    expect lines_of(ann, jenny) == ["Booked", "Booking removed"]
    expect lines_of(bo, bess) == ["Booked"]
  })
}

test "a move is found by the other engine, even one whose number and name look like a date" {
  play(() => {
    (railway, _) = uneven_railway()
    engine = EngineDetails { number: "7", name: "Mayflower", owner_id: railway.ann_id }
    mayflower = hire_engine(railway.manager, railway.season_id, engine, usual_terms)
    railway.clerk.send(moving(railway.clerk, railway.jenny, "03-13", mayflower))
    tab = railway.clerk.open_tab("{railway.jenny.address()}")
    tab.click("Latest changes")
    tab.type(css("input[type=search]"), "Moved to 7 Mayflower")
    wait(1s)
    expect tab.texts(css("tbody td:nth-child(2)")) == ["Sat 13 Mar"]
  })
}
