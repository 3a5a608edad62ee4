import calls { Edit, Seen }
import time { Date }
import server/access_test { Customer }
import server/request_search
import server/scenarios { TestClient, anonymous }
import server/two_worlds
import ../share/pay { DailyFee, Terms }
import ./challenges
import ./closing
import ./engines
import ./helpers {
  Railway, book, booking, challenge, date_of, engine_details, hire_engine, id_of, invited, joined,
  moving, open_railway, pay_run, paying, propose, record, refunding, refusal, removal,
  season_details, season_summary, seen_day, signed_in, usual_terms, voiding, work,
}
import ./hires
import ./log
import ./main { play }
import ./overview
import ./people
import ./proposals { Proposal }
import ./roles { Role }
import ./seasons { SeasonDetails }

// This fails if a user can see or change what's another's, or use what's only for staff. It finds
// each export by itself.
test "each route keeps users apart" with scenarios {
  set_time_limit(5m)
  access_test.run(play_in_a_season, set_up_users, [
    :shared("/_calls/account/join"),
    :shared("/_calls/reset/*"),
  ])
}

// The test above lets a `:shared` route send anything. This one plays a scene twice, changing only
// a secret, and fails if any route then sends an outsider something different.
test "only staff can tell what a member's email address is" with scenarios {
  set_time_limit(5m)
  two_worlds.run(play, worlds => {
    (admin, (bo, _)) = (signed_in("admin"), invited("bo"))
    _ = worlds.secretly_either(
      owner: admin,
      outsiders: [bo, anonymous()],
      () => admin.post_call(Server.people.invite("Ann", "ann@example.com", :owner)),
      () => admin.post_call(Server.people.invite("Ann", "amy@example.com", :owner)),
    )
  })
}

test "an owner can't tell what another owner's terms are" with scenarios {
  set_time_limit(5m)
  two_worlds.run(play, worlds => {
    railway = open_railway()
    (manager, season_id) = (railway.manager, railway.season_id)
    bess = manager.send(Server.engines.add(engine_details("Bess", railway.bo_id)))
    better_terms = Terms { daily_fee: 900, minimum_days: 20, maximum_days: 30 }
    _ = worlds.secretly_either(
      owner: railway.bo,
      outsiders: [copy railway.ann, anonymous()],
      () => manager.post_call(Server.hires.add(season_id, bess, usual_terms)),
      () => manager.post_call(Server.hires.add(season_id, bess, better_terms)),
    )
  })
}

test "an owner can't tell what's in another owner's log" with scenarios {
  set_time_limit(5m)
  two_worlds.run(play, worlds => {
    railway = railway_with_two_owners()
    id = challenge(railway.ann, railway.jenny, "02-06", :worked)
    _ = worlds.secretly(
      owner: railway.ann,
      outsiders: [copy railway.bo],
      () => railway.clerk.post_call(Server.challenges.answer(id, true, "Agreed.")),
    )
  })
}

const dearer_terms = Terms { daily_fee: 900, minimum_days: 6, maximum_days: 9 }

// Bo has a hire of his own, with a log, a challenge and a proposal, so every route works for him.
fn railway_with_two_owners() -> Railway {
  railway = open_railway()
  (manager, bo) = (railway.manager, railway.bo)
  bess = railway.hire_bess()
  for hire in [copy railway.jenny, copy bess] { book(railway.clerk, hire, ["02-06", "02-07"]) }
  bo.send(Server.challenges.withdraw(challenge(bo, bess, "02-06", :worked)))
  for fee in [DailyFee(410), DailyFee(420)] {
    seen = propose(manager, bess, Terms { ..usual_terms, daily_fee: fee })
    bo.send(if fee == 410 { Server.proposals.accept(seen) } else { Server.proposals.drop(seen) })
  }

  railway
}

// Bo guesses right in one of the two worlds, and has to get the same refusals in both.
fn guess_at_proposal(railway: Railway) {
  guess = Seen.of(Proposal { hire: railway.jenny, current: usual_terms, proposed: dearer_terms })
  for call in [Server.proposals.accept(guess), Server.proposals.drop(guess)] {
    expect refusal(railway.bo, call) == "There's no such hire."
  }
}

test "an owner can't tell that another has been offered new terms, or what they are"
    with scenarios {
  set_time_limit(5m)
  two_worlds.run(play, worlds => {
    railway = railway_with_two_owners()
    offer = Server.proposals.propose(railway.jenny, Edit.of(usual_terms, dearer_terms))
    _ = worlds.secretly(
      owner: railway.ann,
      outsiders: [copy railway.bo, anonymous()],
      () => railway.manager.post_call(offer),
    )
    guess_at_proposal(railway)
  })
}

test "an owner can't tell whether another accepted new terms" with scenarios {
  set_time_limit(5m)
  two_worlds.run(play, worlds => {
    railway = railway_with_two_owners()
    seen = propose(railway.manager, railway.jenny, dearer_terms)
    _ = worlds.secretly_either(
      owner: railway.ann,
      outsiders: [copy railway.bo, anonymous()],
      () => railway.ann.post_call(Server.proposals.accept(seen)),
      () => railway.ann.post_call(Server.proposals.drop(seen)),
    )
    guess_at_proposal(railway)
  })
}

test "an owner can't tell that another's engine had a fault" with scenarios {
  set_time_limit(5m)
  two_worlds.run(play, worlds => {
    railway = railway_with_two_owners()
    seen = seen_day(railway.clerk, railway.jenny, "02-07")
    _ = worlds.secretly(
      owner: railway.ann,
      outsiders: [copy railway.bo, anonymous()],
      () => railway.clerk.post_call(Server.log.record(seen, :fault, "Tubes")),
    )
    expect refusal(railway.bo, Server.challenges.raise(seen, :worked, "A guess"))
      == "There's no such hire."
  })
}

test "an owner can't tell that a day went to another owner's engine, or came from one"
    with scenarios {
  set_time_limit(5m)
  is_taken_from_bo = each(true, false)
  two_worlds.run(play, worlds => {
    railway = railway_with_two_owners()
    (clerk, jenny) = (railway.clerk, railway.jenny)
    bess = copy railway.bo.send(Server.overview.season(none)).hires[0].id
    (giver, taker) = if is_taken_from_bo { (bess, jenny) } else { (jenny, bess) }
    book(clerk, giver, ["03-06"])
    seen = seen_day(clerk, giver, "03-06")
    plain = if is_taken_from_bo { Server.log.unbook(seen) } else { booking(bess, ["03-06"]) }
    _ = worlds.secretly_either(
      owner: railway.ann,
      outsiders: [copy railway.bo],
      () => clerk.post_call(Server.log.move(seen, taker)),
      () => clerk.post_call(plain),
    )
  })
}

test "an owner can't tell that another has been paid, or that a payment was voided" with scenarios {
  set_time_limit(5m)
  what = each("payment", "run", "void")
  two_worlds.run(play, worlds => {
    railway = railway_with_two_owners()
    (manager, jenny) = (railway.manager, railway.jenny)
    record(railway.clerk, jenny, "02-07", :worked)
    manager.send(paying(jenny, 100))
    secret = match what {
      "payment" => paying(jenny, 50, reference: "BACS 0228")
      "run" => pay_run([(jenny, 300)])
      else => voiding(manager, jenny)
    }

    _ = worlds.secretly(
      owner: railway.ann,
      outsiders: [copy railway.bo, anonymous()],
      () => manager.post_call(secret),
    )
  })
}

test "an owner can't tell that another's week has started again" with scenarios {
  set_time_limit(5m)
  two_worlds.run(play, worlds => {
    railway = railway_with_two_owners()
    railway.edit_season("Spring", "01-02", "02-28")
    scenarios.move_clock(16h)  // past midnight
    seen = seen_day(railway.clerk, railway.jenny, "02-07")
    _ = worlds.secretly(
      owner: railway.ann,
      outsiders: [copy railway.bo],
      () => railway.clerk.post_call(Server.log.record(seen, :canceled, "Snow")),
    )
  })
}

// Each seed takes a minute or two. For a longer search, use request_search.Seed, which has 128.
type SearchSeed = u8 where it < 12

// This sends generated requests, moves the clock and restarts the server. A mutation that lacks a
// refusal would reach a rule or a panic, and answer with a 500.
test "no request breaks a rule" (seed: SearchSeed) with scenarios {
  set_time_limit(20m)
  request_search.run(play_in_a_season, seed, set_up_users)
}

const for_staff: List<Text> = [
  "/_calls/people/*",
  "/_calls/seasons/*",
  "/_calls/closing/*",
  "/_calls/engines/*",
  "/_calls/hires/*",
  "/_calls/overview/destinations",
  "/_calls/overview/roster",
  "/_calls/challenges/answer",
  "/_calls/proposals/propose",
  "/_calls/log/book",
  "/_calls/log/move",
  "/_calls/log/record",
  "/_calls/log/unbook",
  "/_calls/payments/record",
  "/_calls/payments/run",
  "/_calls/payments/void",
]

// What a clerk may use is listed after `except`, so that a route that's added later is refused too.
const only_for_managers = """
  /_calls/* except /_calls/session /_calls/sign_out /_calls/account/* /_calls/reset/*
  /_calls/people/list /_calls/people/invite /_calls/people/withdraw /_calls/people/set_disabled
  /_calls/closing/checklists /_calls/engines/list /_calls/log/* /_calls/overview/*
  /_calls/payments/books /_calls/challenges/answer /_calls/challenges/list
  /_calls/challenges/open_count
  """

// This is called for each of two owners, on one server.
fn set_up_users(name: Str) -> Customer {
  (owner, signed_out, manager) = (joined(name), joined("old-{name}"), signed_in("admin"))
  expect signed_out.post("/_calls/sign_out", "").status() == 204
  ((clerk, _), (leaver, leaver_id)) =
    (invited("clerk-{name}", :clerk), invited("left-{name}", :clerk))

  (_, spare_id) = invited("spare-{name}")
  for role in [Role.manager, Role.clerk] { manager.send(Server.people.set_role(spare_id, role)) }
  run_a_hire(manager, owner, name)
  close_an_old_season(manager, name)
  Customer {
    people: [owner],
    staff: [copy manager, copy clerk],
    staff_only: for_staff,
    refused: [(signed_out, "/_calls/account/me"), (clerk, only_for_managers)],
    leavers: [(leaver, manager.new_call(Server.people.set_disabled(leaver_id, true)))],
  }
}

fn close_an_old_season(manager: TestClient, name: Str) {
  day = Date { year: if name == access_test.names[0] { 2025 } else { 2024 }, month: 6, day: 1 }
  id = manager.send(Server.seasons.add(SeasonDetails {
    name: "Gala",
    first_day: day,
    last_day: day,
  }))

  manager.send(Server.closing.close(Seen.of(season_summary(manager, id))))
}

// Gives the owner a hire that has a log, a proposal, payments, and a challenge at each stage but
// upheld.
fn run_a_hire(manager: TestClient, owner: TestClient, name: Str) {
  season_id = copy manager.send(Server.closing.checklists())[0].summary.season.id
  spare = engine_details("Spare {name}", id_of(manager, name))
  unused = hire_engine(manager, season_id, spare, usual_terms)
  manager.send(removal(manager, unused))

  // A hire that can still be dropped, and a sight of it, let the test try that as everyone.
  manager.send(Server.hires.add(season_id, unused.engine_id, usual_terms))
  _ = manager.send(Server.overview.hire(unused))

  hire = hire_engine(manager, season_id, engine_details(name, id_of(manager, name)), usual_terms)
  book(manager, hire, ["02-06", "02-07", "03-06", "03-07", "03-13"], duty: name)
  relief = hire_engine(
    manager,
    season_id,
    engine_details("Relief {name}", id_of(manager, name)),
    usual_terms,
  )
  _ = manager.send(Server.overview.destinations(hire, date_of("03-13")))
  manager.send(moving(manager, hire, "03-13", relief))
  manager.send(Server.log.unbook(seen_day(manager, relief, "03-13")))
  record(manager, hire, "02-06", :fault, note: name)
  record(manager, hire, "02-07", :canceled, note: name)
  manager.send(
    Server.challenges.answer(challenge(owner, hire, "02-07", :worked, name), false, name)
  )
  owner.send(Server.challenges.withdraw(challenge(owner, hire, "02-06", :worked, name)))
  _ = challenge(owner, hire, "02-06", :canceled, name)
  _ = challenge(owner, hire, "03-07", :fault, name)
  _ = propose(manager, hire, Terms { ..usual_terms, maximum_days: 12 })
  work(manager, hire, ["02-13"])
  manager.send(pay_run([(hire, 400)]))
  work(manager, hire, ["02-14"])
  for _ in 0..2 { manager.send(paying(hire, 100, reference: name)) }
  manager.send(voiding(manager, hire, reason: name))
  record(manager, hire, "02-14", :canceled)
  manager.send(refunding(hire, 50))
  record(manager, hire, "02-14", :worked)
}

fn play_in_a_season(scene: fn()) {
  play(() => {
    _ = signed_in("admin").send(Server.seasons.add(season_details("Spring", "01-02", "05-31")))
    scene()
  })
}
