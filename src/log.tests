import calls { Edit }
import tasks
import server/scenarios { anonymous, kill, start }
import ./helpers {
  book, booking, open_railway, record, refusal, removal, season_details, seen_day, statuses,
}
import ./main { play }
import ./seasons
import ./overview

with scenarios

const eight_days: [Str] = ["02-06", "02-07", "02-13", "02-14", "03-06", "03-07", "03-13", "03-14"]
const over_maximum = "That would make 9 days booked or worked, and the maximum is 8."

test "a booking takes all of its days or none, and says why" {
  play(() => {
    railway = open_railway()
    (clerk, jenny) = (railway.clerk, railway.jenny)
    book(clerk, jenny, ["03-06"])
    expect refusal(clerk, booking(jenny, [])) == "Choose at least one day."
    expect refusal(clerk, booking(jenny, ["03-05", "03-06"]))
      == "Sat 6 Mar is already in this engine's log."
    expect refusal(clerk, booking(jenny, ["03-07", "03-07"]))
      == "Sun 7 Mar is already in this engine's log."
    expect refusal(clerk, booking(jenny, ["05-31", "06-01"])) == "1 June 2027 is outside Spring."
    expect statuses(railway.ann, jenny) == [:booked]
  })
}

test "a lost day frees a place under the maximum, and can't then take it back" {
  play(() => {
    railway = open_railway()
    (clerk, jenny) = (railway.clerk, railway.jenny)
    book(clerk, jenny, eight_days)
    record(clerk, jenny, "02-06", :worked)
    expect refusal(clerk, booking(jenny, ["04-03"])) == over_maximum

    record(clerk, jenny, "02-07", each(:canceled, :fault), "Lost")
    book(clerk, jenny, ["04-03"])
    correcting = Server.log.record(seen_day(clerk, jenny, "02-07"), :worked, "")
    expect refusal(clerk, correcting) == over_maximum
  })
}

test "what can be recorded depends on whether the day has come" {
  play(() => {
    railway = open_railway()
    (clerk, jenny) = (railway.clerk, railway.jenny)
    book(clerk, jenny, ["02-28", "03-01", "03-02"])
    expect refusal(clerk, Server.log.record(seen_day(clerk, jenny, "03-02"), :worked, ""))
      == "Tue 2 Mar hasn't come yet, so it can't have been worked."
    expect refusal(clerk, Server.log.unbook(seen_day(clerk, jenny, "03-01")))
      == "Only a booking that's still to come can be removed."
    record(clerk, jenny, "03-01", :worked)
    record(clerk, jenny, "02-28", :canceled)
    expect refusal(clerk, Server.log.record(seen_day(clerk, jenny, "02-28"), :booked, ""))
      == "Sun 28 Feb has passed, so say what became of it."

    record(clerk, jenny, "03-02", :canceled)
    record(clerk, jenny, "03-02", :booked)
    clerk.send(Server.log.unbook(seen_day(clerk, jenny, "03-02")))
    expect statuses(clerk, jenny) == [:canceled, :worked]
  })
}

test "a clerk's old screen can't overwrite an entry, even one that was changed back" {
  play(() => {
    railway = open_railway()
    (clerk, jenny) = (railway.clerk, railway.jenny)
    book(clerk, jenny, ["03-06"])
    as_it_was = seen_day(clerk, jenny, "03-06")
    record(railway.manager, jenny, "03-06", :canceled)
    record(railway.manager, jenny, "03-06", :booked)
    expect clerk.send(Server.log.record(as_it_was, :canceled, "")) fails e
      and e.code == "changed_elsewhere"
  })
}

test "an owner reads their own log, and can't write in it" {
  play(() => {
    railway = open_railway()
    (ann, jenny) = (railway.ann, railway.jenny)
    book(railway.clerk, jenny, ["02-06", "03-06"])
    for call in [
      booking(jenny, ["02-07"]),
      Server.log.record(seen_day(ann, jenny, "02-06"), :worked, ""),
      Server.log.unbook(seen_day(ann, jenny, "03-06")),
    ] {
      expect ann.send(call) fails e and e.kind is :forbidden
    }

    expect refusal(railway.bo, Server.overview.hire(jenny)) == "There's no such hire."
    expect anonymous().send(Server.overview.hire(jenny)) fails e and e.kind is :signed_out
  })
}

test "a logged day keeps its hire, and keeps its place in the season" {
  play(() => {
    railway = open_railway()
    book(railway.clerk, railway.jenny, ["05-01"])
    expect refusal(railway.manager, removal(railway.manager, railway.jenny))
      == "Days have been booked under this hire, so it has to stay."
    shorter = Edit.of(
      season_details("Spring", "01-02", "05-31"),
      season_details("Spring", "01-02", "04-30"),
    )
    expect refusal(railway.manager, Server.seasons.update(railway.season_id, shorter))
      == "An engine's log has 1 May 2027, so the season has to include it."
  })
}

test "of four bookings that race for the last two days, exactly two are made" {
  play(() => {
    railway = open_railway()
    book(railway.clerk, railway.jenny, eight_days[..6])
    staff = [copy railway.clerk, copy railway.manager]
    simulate(only: [], () => {
      replies = tasks.map_index(4, i => staff[i % 2].post_call(booking(railway.jenny, ["04-1{i}"])))
      expect replies.map(reply => reply.status()).sorted() == [200, 200, 400, 400]
    })

    expect statuses(railway.ann, railway.jenny).size == 8
  })
}

test "a booking is saved whole and once, through a crash or a failing disk" {
  play(() => {
    railway = open_railway()
    same_call = railway.clerk.with_header("idempotency-key", "first-booking")
    _ = simulate(() => same_call.post_call(booking(railway.jenny, ["03-06", "03-07"])))
    book(same_call, railway.jenny, ["03-06", "03-07"])
    kill()
    start([])
    expect railway.ann.send(Server.overview.hire(railway.jenny)).hire.days.map(day => day.revision)
      == [1, 1]
  })
}
