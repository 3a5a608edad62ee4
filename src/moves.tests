// Moving a booked day to another engine.
import tasks
import server/scenarios { checkpoint, kill, start }
import ../share/hire_id { HireId }
import ../share/pay { Tally, Terms }
import ./helpers {
  Railway, balance, book, challenge, date_of, moving, news_for, record, refusal, season_details,
  uneven_railway, usual_terms,
}
import ./hires
import ./main { play }
import ./overview { HirePage }
import ./seasons

with scenarios

fn page_of(railway: Railway, hire: HireId) -> HirePage {
  railway.clerk.send(Server.overview.hire(hire))
}

fn pages_of(railway: Railway, hires: [HireId]) -> List<HirePage> {
  hires.map(hire => page_of(railway, hire))
}

test "a move gives the day and its duty to the other engine, and changes no pay" {
  play(() => {
    (railway, clara) = uneven_railway()
    (clerk, jenny, since) = (railway.clerk, railway.jenny, checkpoint())
    record(clerk, jenny, "03-06", :booked, "Jenny needs coal first")
    unused = page_of(railway, clara).hire.outlook
    expect (unused.unused_days, unused.unused_cost) == (5, 1250)
    clerk.send(moving(clerk, jenny, "03-06", clara))

    (giver, taker) = (page_of(railway, jenny).hire, page_of(railway, clara).hire)
    expect giver.tally == Tally { worked: 4, booked: 2 }
    expect not giver.days.any(day => day.date == date_of("03-06"))
    expect taker.days.map(day => (day.date, day.status, day.duty, day.note))
      == [(date_of("03-06"), :booked, "Red timetable", "")]
    expect (taker.outlook.unused_days, taker.outlook.unused_cost) == (4, 1000)
    expect (giver.due.total, taker.due.total) == (2000, 1250)
    expect balance(railway.ann, jenny) == "£1,600 payable, £0 paid, Owed £1,600"
    expect balance(railway.ann, clara) == "£0 payable, £0 paid, Settled £0"
    expect news_for("ann", since).is_empty()
  })
}

test "only staff move a day, only a booking to come, and only to another hire in its season" {
  play(() => {
    (railway, clara) = uneven_railway()
    Railway { manager, clerk, ann, jenny, .. } = railway
    book(clerk, jenny, ["03-01"])
    record(clerk, jenny, "03-07", :canceled)
    summer = manager.send(Server.seasons.add(season_details("Summer", "06-01", "08-31")))
    manager.send(Server.hires.add(summer, clara.engine_id, usual_terms))
    in_summer = HireId { ..clara, season_id: summer }
    before = pages_of(railway, [jenny, clara, in_summer])

    for date in ["02-06", "03-01", "03-07"] {
      expect refusal(clerk, moving(clerk, jenny, date, clara))
        == "Only a booking that's still to come can be moved."
    }

    for to in [copy jenny, copy in_summer] {
      expect refusal(clerk, moving(clerk, jenny, "03-06", to))
        == "Choose another engine that's hired for the same season."
    }

    expect refusal(clerk, moving(clerk, jenny, "03-06", HireId { ..clara, engine_id: "x" }))
      == "There's no such hire."
    expect ann.send(moving(ann, jenny, "03-06", clara)) fails e and e.kind is :forbidden
    expect pages_of(railway, [jenny, clara, in_summer]) == before
  })
}

test "a move can't take a challenged day, or put an engine over its maximum" {
  play(() => {
    (railway, clara) = uneven_railway()
    (clerk, jenny) = (railway.clerk, railway.jenny)
    alice = railway.hire_from_ann("Alice", Terms { daily_fee: 1, minimum_days: 0, maximum_days: 1 })
    clerk.send(moving(clerk, jenny, "03-13", alice))
    _ = challenge(railway.ann, jenny, "03-07", :canceled)
    before = pages_of(railway, [jenny, clara, alice])

    expect refusal(clerk, moving(clerk, jenny, "03-07", clara))
      == "The owner has challenged Sun 7 Mar, so answer that first."
    expect refusal(clerk, moving(clerk, jenny, "03-06", alice))
      == "That would make 2 days booked or worked, and the maximum is 1."
    expect pages_of(railway, [jenny, clara, alice]) == before
  })
}

test "a move is refused if either log has changed on that date since it was seen" {
  change = each("noted", "moved", "moved and back", "booked", "booked and canceled")
  play(() => {
    (railway, clara) = uneven_railway()
    (manager, jenny, daisy) = (railway.manager, railway.jenny, railway.hire_from_ann("Daisy"))
    late_move = moving(railway.clerk, jenny, "03-06", clara)
    if change == "noted" { record(manager, jenny, "03-06", :booked, "Keep this one") }
    if change.starts_with("moved") { manager.send(moving(manager, jenny, "03-06", daisy)) }
    if change == "moved and back" { manager.send(moving(manager, daisy, "03-06", jenny)) }
    if change.starts_with("booked") { book(manager, clara, ["03-06"]) }
    if change == "booked and canceled" { record(manager, clara, "03-06", :canceled) }
    before = pages_of(railway, [jenny, clara, daisy])

    if change == "moved" {
      expect refusal(railway.clerk, late_move) == "Sat 6 Mar is no longer in the log."
    } else if change.starts_with("booked") {
      expect refusal(railway.clerk, late_move)
        == "Clara now has an entry on Sat 6 Mar, so the day wasn't moved."
    } else {
      expect railway.clerk.send(late_move) fails e and e.code == "changed_elsewhere"
    }

    expect pages_of(railway, [jenny, clara, daisy]) == before
  })
}

test "of two moves that race for one day, just one is saved" {
  play(() => {
    (railway, clara) = uneven_railway()
    Railway { manager, clerk, jenny, .. } = railway
    daisy = railway.hire_from_ann("Daisy")
    attempts = [
      clerk.new_call(moving(clerk, jenny, "03-06", clara)),
      manager.new_call(moving(manager, jenny, "03-06", daisy)),
    ]

    simulate(only: [], () => {
      replies = tasks.map_index(2, i => attempts[i].send().status())
      expect replies.sorted() == [200, 404]
      pages = pages_of(railway, [jenny, clara, daisy])
      expect pages.map(page => page.hire.days.any(day => day.date == date_of("03-06")))
        == [false, replies[0] == 200, replies[1] == 200]
      expect pages.sum(page => page.history.count(line => line.date == date_of("03-06"))) == 3
    })
  })
}

test "a move is saved whole and once, through a crash or a failing disk" {
  play(() => {
    (railway, clara) = uneven_railway()
    move = moving(railway.clerk, railway.jenny, "03-06", clara)
    same_call = railway.clerk.with_header("idempotency-key", "first-move")
    _ = simulate(() => same_call.post_call(move))
    same_call.send(move)
    kill()
    start([])
    pages = pages_of(railway, [railway.jenny, clara])
    expect pages.map(page => (page.hire.tally.booked, page.history.size)) == [(2, 12), (1, 1)]
  })
}
