import tasks
import test_tabs { css }
import server/scenarios
import ../share/pay { Terms }
import ./challenges
import ./helpers {
  Railway, booking, busy_railway, challenge, date_of, open_day, propose, record, refusal, removal,
  seen_day, usual_terms,
}
import ./hires
import ./log
import ./main { play }
import ./people
import ./proposals

with scenarios

// Spring is cut short to end on 1 March, Jenny's one booking is taken out, and a week goes by.
fn railway_ready_to_close() -> Railway {
  var railway = busy_railway()
  railway.clerk.send(Server.log.unbook(seen_day(railway.clerk, railway.jenny, "03-06")))
  railway.edit_season("Spring", "01-02", "03-01")
  railway.skip_to(date_of("03-09"))
  railway
}

test "a season closes once its challenge is answered, and its total is then final" with test_tabs {
  play(() => {
    var railway = railway_ready_to_close()
    id = challenge(railway.ann, railway.jenny, "02-07", :canceled)
    tab = railway.manager.open_tab("/seasons")
    expect tab.texts(css(".amount, .checklist li")) == [
      "£1,600 due for 1 engine",
      "The earliest closing is 9 March 2027, seven whole days after its last day, 1 March 2027",
      "Every day is recorded",
      "1 challenge to answer",
    ]
    expect tab.is_disabled("Close Spring")
    expect refusal(railway.manager, railway.closing_as_seen())
      == "Spring can't close with 1 challenge open."

    railway.clerk.send(Server.challenges.answer(id, true, ""))
    tab.reload()
    expect tab.is_disabled("Close Spring")
    railway.skip_to(date_of("03-17"))
    tab.reload()
    tab.click("Close Spring")
    expect tab.has_text(css("dialog"), "The owners will be due £2,000 in all.")
    tab.click("Close it for good")
    expect tab.is_visible("Closed on 17 March 2027")

    owner = open_day(railway.ann, railway.jenny, "02-13")
    expect not owner.is_visible("Challenge this entry")
    owner.click("Close")
    expect owner.texts(css(".total dt, .total dd")) == ["Final total", "£2,000"]
  })
}

test "a season can't close early, with a day unrecorded, or by a clerk" {
  play(() => {
    railway = busy_railway()
    expect refusal(railway.manager, railway.closing_as_seen())
      == "Spring can't close with 1 day still to record."
    record(railway.clerk, railway.jenny, "03-06", :canceled)
    expect refusal(railway.manager, railway.closing_as_seen())
      == "Spring can't close before 8 June 2027, since owners get a week to challenge the log."
    expect refusal(railway.clerk, railway.closing_as_seen()) == "Only a manager can do that."
  })
}

test "a season isn't closed on a total that the manager hasn't seen" {
  play(() => {
    railway = railway_ready_to_close()
    as_it_was = railway.closing_as_seen()

    // New terms change the total without restarting the wait.
    seen = propose(railway.manager, railway.jenny, Terms { ..usual_terms, daily_fee: 900 })
    railway.ann.send(Server.proposals.accept(seen))
    expect railway.manager.send(as_it_was) fails e and e.code == "changed_elsewhere"
  })
}

test "a closed season refuses every change" {
  play(() => {
    railway = railway_ready_to_close()
    (manager, ann, jenny) = (railway.manager, railway.ann, railway.jenny)
    proposal = propose(manager, jenny, Terms { ..usual_terms, daily_fee: 900 })
    (seen, closing) = (seen_day(ann, jenny, "02-07"), railway.closing_as_seen())
    manager.send(closing)

    closed = "Spring is closed, so it can't be changed."
    expect refusal(ann, Server.challenges.raise(seen, :worked, "Too late")) == closed
    expect refusal(ann, Server.proposals.accept(proposal)) == closed
    for call in [
      closing,
      booking(jenny, ["02-20"]),
      Server.log.record(seen, :worked, ""),
      removal(manager, jenny),
      Server.hires.add(railway.season_id, jenny.engine_id, usual_terms),
    ] {
      expect refusal(manager, call) == closed
    }
  })
}

test "if a challenge races the closing, one of them is refused" {
  play(() => {
    railway = railway_ready_to_close()
    seen = seen_day(railway.ann, railway.jenny, "02-07")
    attempts = [
      railway.manager.new_call(railway.closing_as_seen()),
      railway.ann.new_call(Server.challenges.raise(seen, :worked, "Just in time")),
    ]

    simulate(only: [], () => {
      expect tasks.map_index(2, i => attempts[i].send().status()).sorted() == [200, 400]
      after = railway.summary()
      expect after.open_challenges == if after.season.closed_on is none { 1 } else { 0 }
    })
  })
}

test "an old screen can't close a season whose log has changed since, even a week later" {
  play(() => {
    var railway = railway_ready_to_close()
    as_it_was = railway.closing_as_seen()
    record(railway.clerk, railway.jenny, "02-13", :fault, "Frozen")
    railway.skip_to(date_of("03-17"))
    expect railway.manager.send(as_it_was) fails e and e.code == "changed_elsewhere"
  })
}

test "if a correction or a disabling races the closing, the season closes only if it came first" {
  is_correction = each(true, false)
  play(() => {
    railway = railway_ready_to_close()
    seen = seen_day(railway.clerk, railway.jenny, "02-13")
    correction = Server.log.record(seen, :fault, "Frozen")
    disabling = Server.people.set_disabled(railway.ann_id, true)
    attempts = [
      railway.manager.new_call(railway.closing_as_seen()),
      railway.clerk.new_call(if is_correction { correction } else { disabling }),
    ]

    simulate(only: [], () => {
      replies = tasks.map_index(2, i => attempts[i].send().status())
      is_closed = railway.summary().season.closed_on is not none
      expect replies[0] == if is_closed { 200 } else { 400 }
      expect replies[1] == if is_closed and is_correction { 400 } else { 200 }
      expect railway.summary().total == if is_correction and not is_closed { 1200 } else { 1600 }
    })
  })
}
