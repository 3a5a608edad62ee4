// These tests break each rule on purpose. The mutations never do, so nothing else would notice if a
// rule were weakened or removed.
import ../share/pay { Amount, Kind, Status, Terms }
import ../share/stage { Stage }
import ./helpers { date_of, usual_terms }

fn season(first: Str, last: Str) -> Season {
  Season { name: "A season", first_day: date_of(first), last_day: date_of(last) }
}

// A season whose dates were changed today.
fn moved(first: Str, last: Str) -> Season {
  Season { ..season(first, last), dates_changed_on: date_of("03-01") }
}

fn closed(was: Season) -> Season { Season { ..was, closed_on: date_of("03-01") } }

const jenny = HireKey { season_id: "spring", engine_id: "jenny" }
const bess = HireKey { season_id: "spring", engine_id: "bess" }

const offered_terms = Terms { daily_fee: 300, minimum_days: 5, maximum_days: 8 }

fn hire(
  owner_id: Str,
  made_on: Str,
  terms: Terms = usual_terms,
  proposed: Terms? = offered_terms,
) -> Private<Hire> {
  Private(owner_id, Hire { terms, made_on: date_of(made_on), proposed })
}

// Jenny's hire, once new terms have been accepted today.
fn accepted_hire(terms: Terms) -> Private<Hire> {
  earlier: List<ReplacedTerms> = [
    ReplacedTerms { terms: usual_terms, replaced_on: date_of("03-01") },
  ]
  Private("owner", Hire { terms, made_on: date_of("01-01"), earlier })
}

// The user "owner" has two engines, and Jenny has been on hire since January.
pub fn sample_state() -> State {
  var sample = State {}
  sample.seasons.insert("spring", season("01-02", "05-31"))
  for name in ["jenny", "bess"] {
    sample.engines.insert(name, Engine { number: "1", name, livery: :green, owner_id: "owner" })
  }

  sample.hires.insert(jenny, hire("owner", "01-01"))
  sample.seasons.insert("winter", closed(season("01-01", "01-01")))
  write_day(edit sample, "02-06", :worked)
  write_day(edit sample, "03-06", :booked)
  write_day(edit sample, "02-07", :fault)
  put_challenge(edit sample, "rejected", :rejected)
  put_challenge(edit sample, "open", :open)
  sample
}

// The owner says that the fault on 7 February was a cancellation.
const snow = Challenge {
  logged: :fault,
  revision: 1,
  claimed: :canceled,
  reason: "Snow",
  raised_at: Moment.epoch(),
}

fn ending_at(at: Moment) -> rows.Ending { rows.Ending { reply: "", by: "clerk", at } }

fn put_challenge(
  edit db: State,
  id: Str,
  stage: Stage,
  owner_id: Str = "owner",
  reason: Str = "Snow",
) {
  ending = if stage is :open { none } else { some(ending_at(now())) }
  challenge = Challenge { ..snow, reason, stage, ending }
  db.challenges.put((jenny, date_of("02-07"), id), Private(owner_id, challenge))
}

// Writes in Jenny's log and its history, with none of a mutation's checks.
fn write_day(edit db: State, date: Str, status: Status?, by: Str = "clerk") {
  put_entry(edit db, date, status)
  add_line(edit db, date, line(status, by))
}

fn put_entry(edit db: State, date: Str, status: Status?) {
  key = (jenny, date_of(date))
  match status {
    some(new_status) =>
      db.days.put(key, Entry { status: new_status, duty: "", note: note_for(status) })
    none => db.days.remove(key)
  }
}

fn now() -> Moment { date_of("03-01").start_of_day() }

fn note_for(status: Status?) -> Text {
  if status == some(:fault) { "Tubes" } else { "" }
}

fn line(status: Status?, by: Str = "clerk") -> Change {
  Change { status, note: note_for(status), by, at: now() }
}

fn add_line(edit db: State, date: Str, change: Change) {
  db.history.insert((jenny, date_of(date), "{db.history.size()}"), change)
}

// The sample, with more of Jenny's days booked.
fn with_bookings(dates: [Str]) -> State {
  var sample = sample_state()
  for date in dates { write_day(edit sample, date, :booked) }
  sample
}

// Returns the rule that stops someone from making this edit to the sample on 1 March. Each user's
// id is the name of their role.
fn broken_rule(role: Role, start: State? = none, make_edit: fn(edit State)) -> Text? {
  before = start else sample_state()
  var after = copy before
  var tx = saved_state.fake_tx(role.name, now(), role.rank())
  make_edit(edit after)
  saved_state.run_rules(before, after, edit tx)
  tx.broken_rule.map(error => "{error.text()}")
}

test "only staff can set someone else's name" {
  expect broken_rule(:owner, db => db.names.put("owner", "Ann")) is none
  expect broken_rule(:clerk, db => db.names.put("bo", "Bo")) is none
  expect broken_rule(:owner, db => db.names.put("bo", "Bo"))
    == "only staff can set someone else's name"
}

test "only a manager keeps the seasons, and no two share a day" {
  expect broken_rule(:manager, db => db.seasons.put("summer", season("06-01", "08-31"))) is none
  expect broken_rule(:clerk, db => db.seasons.put("summer", season("06-01", "08-31")))
    == "only a manager keeps the seasons and engines"
  expect broken_rule(:manager, db => db.seasons.put("summer", season("05-31", "08-31")))
    == "no two seasons share a day"
}

test "a season can't be stretched over another, or swallow one" {
  var start = sample_state()
  start.seasons.put("gala", season("07-01", "07-02"))
  expect broken_rule(
    :manager,
    start: copy start,
    db => db.seasons.put("spring", moved("01-02", "06-30")),
  ) is none
  stretched = moved("01-02", each("07-01", "08-31"))
  expect broken_rule(:manager, start: start, db => db.seasons.put("spring", stretched))
    == "no two seasons share a day"
}

test "a season runs for 1 to 366 days" {
  (first_day, last_day) = (date_of("06-01"), Date { year: 2028, month: 5, day: 31 })
  longest = Season { name: "A year", first_day, last_day }
  expect broken_rule(:manager, db => db.seasons.put("next", longest)) is none
  too_long = Season { ..longest, last_day: Date { year: 2028, month: 6, day: 1 } }
  expect broken_rule(
    :manager,
    db => db.seasons.put("next", each(too_long, season("06-02", "06-01"))),
  ) == "a season runs for 1 to 366 days"
}

test "every hire has its season and its engine, which are never removed" {
  rule = "every hire has its season and its engine, which are never removed"
  expect broken_rule(:manager, db => db.engines.remove(each("jenny", "bess"))) == rule
  expect broken_rule(:manager, db => db.seasons.remove("spring")) == rule
}

fn drop_bess(edit db: State) {
  db.dropped_hires.put(bess, first_hired_on(db, bess) else panic("she's on hire"))
  db.hires.remove(bess)
}

test "a hire isn't removed from under its log" {
  var start = sample_state()
  start.hires.put(bess, hire("owner", "03-01"))
  expect broken_rule(:manager, start: copy start, drop_bess) is none
  start.days.put((bess, date_of("02-06")), Entry { status: :canceled, duty: "", note: "" })
  expect broken_rule(:manager, start: start, drop_bess) == "every entry is in a hire's season"
}

test "only a manager keeps the engines" {
  engine = Engine { number: "1", name: "Jenny", livery: :blue, owner_id: "owner" }
  expect broken_rule(:manager, db => db.engines.put("jenny", engine)) is none
  expect broken_rule(each(:owner, :clerk), db => db.engines.put("jenny", engine))
    == "only a manager keeps the seasons and engines"
}

test "no engine comes to match another, but a copy that's already saved can be edited" {
  name = each("jenny", " JENNY\u{a0}")
  twin = Engine { number: each("1", " 1"), name, livery: :blue, owner_id: "owner" }
  expect broken_rule(:manager, db => db.engines.put(each("new", "bess"), twin))
    == "no engine comes to match another"
  expect broken_rule(:manager, db => db.engines.put("new", Engine { ..twin, number: "2" })) is none

  var start = sample_state()
  start.engines.put("copy", Engine { ..twin, livery: :green })
  expect broken_rule(:manager, start: start, db => db.engines.put("copy", twin)) is none
}

test "only a manager hires an engine, and from its owner" {
  rule = "only a manager hires an engine, from its owner, or proposes terms"
  expect broken_rule(:manager, db => db.hires.put(bess, hire("owner", "03-01"))) is none
  expect broken_rule(:manager, db => db.hires.put(bess, hire("bo", "03-01"))) == rule
  expect broken_rule(each(:owner, :clerk), db => db.hires.put(bess, hire("owner", "03-01"))) == rule
}

test "the railway is held to a hire" {
  rule = "the railway is held to a hire"
  expect broken_rule(:manager, db => db.hires.remove(jenny)) == rule
  expect broken_rule(:manager, db => db.hires.put(jenny, hire("bo", "01-01"))) == rule
  expect broken_rule(:manager, db => db.hires.put(jenny, hire("owner", "03-01"))) == rule
}

test "a hire can be dropped only for a week, and only if it has never had a day booked" {
  (made_on, was_booked) = (each("02-21", "02-22"), each(true, false))
  var start = sample_state()
  start.hires.put(bess, hire("owner", made_on))
  if was_booked {
    start.history.insert((bess, date_of("03-06"), "0"), line(none))
  }

  broken = broken_rule(:manager, start: start, drop_bess)
  if made_on == "02-22" and not was_booked {
    expect broken is none
  } else {
    expect broken == "the railway is held to a hire"
  }
}

test "terms change only when the owner accepts a proposal" {
  rule = "terms change only when the owner accepts a proposal"
  (accepted, dearer) = (accepted_hire(offered_terms), Terms { ..usual_terms, daily_fee: 999 })
  expect broken_rule(:owner, db => db.hires.put(jenny, accepted)) is none
  expect broken_rule(:manager, db => db.hires.put(jenny, accepted)) == rule
  expect broken_rule(:owner, db => db.hires.put(jenny, hire("owner", "01-01", dearer, none)))
    == rule
  expect broken_rule(:owner, db => db.hires.put(jenny, hire("owner", "01-01", proposed: dearer)))
    == "only a manager hires an engine, from its owner, or proposes terms"
}

test "only its owner or a manager drops a proposal" {
  dropped = hire("owner", "01-01", proposed: none)
  expect broken_rule(each(:owner, :manager), db => db.hires.put(jenny, dropped)) is none
  expect broken_rule(:clerk, db => db.hires.put(jenny, dropped))
    == "only a manager hires an engine, from its owner, or proposes terms"
}

test "a hire has its true date, and keeps the terms that were replaced" {
  rule = "a hire has its true date, and keeps the terms that were replaced"
  expect broken_rule(:manager, db => db.hires.put(bess, hire("owner", each("02-28", "12-31"))))
    == rule
  expect broken_rule(:owner, db => db.hires.put(jenny, hire("owner", "01-01", offered_terms, none)))
    == rule

  var start = sample_state()
  start.hires.put(jenny, accepted_hire(offered_terms))
  expect broken_rule(
    :manager,
    start: start,
    db => db.hires.put(jenny, hire("owner", "01-01", offered_terms, none)),
  ) == rule
}

test "hiring an engine again never gives the railway longer to drop it" {
  rule = "hiring an engine again never gives the railway longer to drop it"
  var start = sample_state()
  start.hires.put(bess, hire("owner", "02-25"))
  expect broken_rule(:manager, start: copy start, db => db.hires.remove(bess)) == rule

  drop_bess(edit start)
  expect broken_rule(:manager, start: copy start, db => db.dropped_hires.remove(bess)) == rule
  expect broken_rule(
    :manager,
    start: copy start,
    db => db.dropped_hires.put(bess, date_of("03-01")),
  ) == rule
  expect broken_rule(:manager, start: copy start, db => db.hires.put(bess, hire("owner", "02-25")))
    is none
  expect broken_rule(:manager, start: start, db => db.hires.put(bess, hire("owner", "03-01")))
    == "a hire has its true date, and keeps the terms that were replaced"
}

test "accepted terms aren't lost by removing their hire" {
  var start = sample_state()
  earlier: List<ReplacedTerms> = [
    ReplacedTerms { terms: usual_terms, replaced_on: date_of("03-01") },
  ]
  start.hires.put(bess, Private("owner", Hire {
    terms: offered_terms,
    made_on: date_of("03-01"),
    earlier,
  }))

  expect broken_rule(:manager, start: start, drop_bess)
    == "a hire has its true date, and keeps the terms that were replaced"
}

test "only staff write in the log, and only in season" {
  expect broken_rule(:clerk, db => write_day(edit db, "05-31", :booked)) is none
  expect broken_rule(:owner, db => write_day(edit db, "05-31", :booked, by: "owner"))
    == "only staff write in the log"

  rule = "every entry is in a hire's season"
  expect broken_rule(:clerk, db => write_day(edit db, each("01-01", "06-01"), :booked)) == rule
  expect broken_rule(:manager, db => db.seasons.put("spring", moved("01-02", "03-05"))) == rule
}

test "a day isn't worked before it comes, or removed afterward" {
  rule = "a day isn't worked before it comes, or removed afterward"
  start = with_bookings(["03-01", "03-02"])
  expect broken_rule(:clerk, start: copy start, db => write_day(edit db, "03-01", :worked)) is none
  expect broken_rule(:clerk, start: start, db => write_day(edit db, "03-02", :worked)) == rule
  expect broken_rule(:clerk, db => write_day(edit db, "03-06", none)) is none
  expect broken_rule(:clerk, db => write_day(edit db, "02-06", none)) == rule
}

test "every change to the log is kept, with who made it" {
  rule = "every change to the log is kept, with who made it"
  expect broken_rule(:clerk, db => db.days.remove((jenny, date_of("03-06")))) == rule
  expect broken_rule(:clerk, db => db.history.remove((jenny, date_of("02-06"), "0"))) == rule
  expect broken_rule(:clerk, db => write_day(edit db, "02-06", :fault, by: "manager")) == rule
}

test "only staff add a line to the history" {
  expect broken_rule(:owner, db => add_line(edit db, "02-07", line(:fault, by: "owner")))
    == "only staff write in the log"
}

test "a line of history says just what became of its entry, and when" {
  rule = "a line of history says just what became of its entry, and when"
  expect broken_rule(:clerk, db => write_day(edit db, "02-06", :fault)) is none
  expect broken_rule(:clerk, db => add_line(edit db, "02-06", line(:worked))) == rule
  expect broken_rule(:clerk, db => add_line(edit db, "02-20", line(none))) == rule

  untrue = each(
    line(:worked),
    line(none),
    Change { ..line(:fault), note: "The owner agreed." },
    Change { ..line(:fault), at: now() - 24h },
  )
  expect broken_rule(:clerk, db => {
    put_entry(edit db, "02-06", :fault)
    add_line(edit db, "02-06", untrue)
  }) == rule
}

// Writes half of a move of 6 March, with none of a mutation's checks.
fn write_half(edit db: State, key: HireKey, entry: Entry?, other_hire: HireKey?) {
  day = date_of("03-06")
  match entry {
    some(it) => db.days.put((key, day), it)
    none => db.days.remove((key, day))
  }

  change = Change { ..line(entry?.status), note: entry?.note else "", other_hire }
  db.history.insert((key, day, "{db.history.size()}"), change)
}

test "a move takes a booking from one engine and gives it to just one other" {
  slip = each(
    "none",
    "kept",
    "lost",
    "shared",
    "duty",
    "note",
    "canceled",
    "taken",
    "unnamed",
    "two lines",
    "another day",
  )
  vera = HireKey { season_id: "spring", engine_id: "vera" }
  var start = sample_state()
  start.engines.put("vera", Engine { number: "2", name: "Vera", livery: :blue, owner_id: "owner" })
  for key in [copy bess, copy vera] { start.hires.put(key, hire("owner", "01-01")) }
  booking = Entry { status: :booked, duty: "", note: "" }
  if slip == "canceled" { write_day(edit start, "03-06", :canceled) }
  if slip == "taken" {
    write_half(edit start, bess, Entry { ..booking, status: :canceled }, none)
  }

  given = match slip {
    "duty" => Entry { ..booking, duty: "Dining" }
    "note" => Entry { ..booking, note: "Was Jenny's" }
    else => booking
  }

  broken = broken_rule(:clerk, start: start, db => {
    if slip != "kept" { write_half(edit db, jenny, none, bess) }
    if slip != "lost" {
      write_half(edit db, bess, given, if slip == "unnamed" { none } else { jenny })
    }

    if slip == "shared" { write_half(edit db, vera, given, jenny) }
    if slip == "two lines" { write_half(edit db, bess, given, jenny) }
    if slip == "another day" { write_day(edit db, "02-06", :canceled) }
  })

  if slip == "none" {
    expect broken is none
  } else {
    expect broken == "a move takes a booking from one engine and gives it to just one other"
  }
}

test "a fault says what it was" {
  note = each("", " ", "Tubes")
  broken = broken_rule(:clerk, db => {
    db.days.put((jenny, date_of("02-06")), Entry { status: :fault, duty: "", note })
    add_line(edit db, "02-06", Change { ..line(:fault), note })
  })

  if note == "Tubes" { expect broken is none } else { expect broken == "a fault says what it was" }
}

test "every entry begins as a booking" {
  expect broken_rule(:clerk, db => write_day(edit db, "02-20", :booked)) is none
  expect broken_rule(:clerk, db => write_day(edit db, "02-20", each(:fault, :canceled, :worked)))
    == "every entry begins as a booking"
}

test "booked and worked days never exceed the maximum" {
  var start = with_bookings(["03-20"])
  write_day(edit start, "02-20", :canceled)
  expect broken_rule(:clerk, start: copy start, db => {
    for day in 10..16 { write_day(edit db, "03-{day}", :booked) }
    write_day(edit db, "03-20", each(:canceled, :fault))
  }) is none

  write_day(edit start, "03-20", :canceled)
  expect broken_rule(:clerk, start: start, db => {
    for day in 10..16 { write_day(edit db, "03-{day}", :booked) }
    write_day(edit db, "02-20", each(:booked, :worked))
  }) == "booked and worked days never exceed the maximum"
}

test "a maximum can't be lowered below the days that are booked or worked" {
  terms = Terms { daily_fee: 400, minimum_days: 1, maximum_days: each(1, 2) }
  var start = sample_state()
  start.hires.put(jenny, hire("owner", "01-01", proposed: terms))
  broken = broken_rule(:owner, start: start, db => db.hires.put(jenny, accepted_hire(terms)))
  if terms.maximum_days == 2 {
    expect broken is none
  } else {
    expect broken == "booked and worked days never exceed the maximum"
  }
}

// The sample, with just one challenge, which is at this stage.
fn with_one_challenge(stage: Stage) -> State {
  var sample = sample_state()
  sample.challenges.remove((jenny, date_of("02-07"), "open"))
  put_challenge(edit sample, "rejected", stage)
  sample
}

test "a challenge is to the entry as it stands, and isn't a repeat" {
  rule = "a challenge is to the entry as it stands, and isn't a repeat"
  expect broken_rule(
    :owner,
    start: with_one_challenge(each(:open, :rejected)),
    db => put_challenge(edit db, "new", :open),
  ) == rule

  different = Private("owner", Challenge { ..snow, claimed: :worked })
  expect broken_rule(
    :owner,
    start: with_one_challenge(:rejected),
    db => db.challenges.put((jenny, date_of("02-07"), "new"), different),
  ) is none

  // Naming another revision doesn't get a repeat through.
  var start = with_one_challenge(:withdrawn)
  untrue = each(
    Challenge { ..snow, revision: 2 },
    Challenge { ..snow, logged: :worked },
    Challenge { ..snow, claimed: :fault },
  )
  expect broken_rule(
    :owner,
    start: copy start,
    db => db.challenges.put((jenny, date_of("02-07"), "new"), Private("owner", untrue)),
  ) == rule
  start.days.remove((jenny, date_of("02-07")))
  expect broken_rule(:owner, start: start, db => put_challenge(edit db, "new", :open)) == rule
}

test "a rejection from before its day stands until that day, and a later one for good" {
  (date, rejected_on) = each(("03-02", "02-28"), ("03-01", "02-28"), ("03-01", "03-01"))
  var start = with_bookings([date])
  write_day(edit start, date, :fault)
  raised = Challenge { ..snow, revision: 2 }
  ending = ending_at(date_of(rejected_on).start_of_day())
  rejected = Challenge { ..raised, stage: :rejected, ending }
  start.challenges.put((jenny, date_of(date), "first"), Private("owner", rejected))
  broken = broken_rule(
    :owner,
    start: start,
    db => db.challenges.put((jenny, date_of(date), "second"), Private("owner", raised)),
  )

  if date == "03-01" and rejected_on == "02-28" {
    expect broken is none
  } else {
    expect broken == "a challenge is to the entry as it stands, and isn't a repeat"
  }
}

test "a rejection has its true time" {
  ending = each(none, some(ending_at(now() + 24h)), some(ending_at(now() - 24h)))
  untrue = Private("owner", Challenge { ..snow, stage: :rejected, ending })
  expect broken_rule(:clerk, db => db.challenges.put((jenny, date_of("02-07"), "open"), untrue))
    == "a rejection has its true time"
}

test "an owner raises or withdraws a challenge, staff answer it, and that's final" {
  rule = "an owner raises or withdraws a challenge, staff answer it, and that's final"
  expect broken_rule(
    :owner,
    start: with_one_challenge(:withdrawn),
    db => put_challenge(edit db, "new", :open),
  ) is none
  expect broken_rule(:clerk, db => put_challenge(edit db, "new", :open, each("owner", "clerk")))
    == rule
  expect broken_rule(:owner, db => put_challenge(edit db, "open", :withdrawn)) is none
  expect broken_rule(:clerk, db => put_challenge(edit db, "open", :withdrawn)) == rule
  expect broken_rule(:clerk, db => put_challenge(edit db, "open", :rejected)) is none
  expect broken_rule(:owner, db => put_challenge(edit db, each("new", "open"), :rejected)) == rule
  expect broken_rule(:clerk, db => put_challenge(edit db, "open", :rejected, reason: "Oops"))
    == rule
  expect broken_rule(:owner, db => put_challenge(edit db, "rejected", each(:open, :withdrawn)))
    == rule
  expect broken_rule(:manager, db => db.challenges.remove((jenny, date_of("02-07"), "open")))
    == rule
}

test "only a day's first few challenges end without an answer" {
  // The sample's day has two already.
  var start = sample_state()
  put_challenge(edit start, "third", :withdrawn)
  expect broken_rule(:owner, start: copy start, db => put_challenge(edit db, "open", :withdrawn))
    is none
  put_challenge(edit start, "fourth", :withdrawn)
  expect broken_rule(:clerk, start: copy start, db => put_challenge(edit db, "open", :rejected))
    is none
  expect broken_rule(:owner, start: start, db => put_challenge(edit db, "open", :withdrawn))
    == "only a day's first few challenges end without an answer"
}

test "a challenged entry changes just when the challenge is upheld" {
  rule = "a challenged entry changes just when the challenge is upheld"
  expect broken_rule(:clerk, db => write_day(edit db, "02-07", :canceled)) == rule
  expect broken_rule(:clerk, db => put_challenge(edit db, "open", :upheld)) == rule

  (stage, status) = (each(Stage.upheld, Stage.rejected), each(Status.canceled, Status.worked))
  broken = broken_rule(:clerk, db => {
    put_challenge(edit db, "open", stage)
    write_day(edit db, "02-07", status)
  })

  if stage is :upheld and status is :canceled {
    expect broken is none
  } else {
    expect broken == rule
  }
}

// The last day that leaves seven whole days before 1 March.
const in_time = "02-21"

// Spring has ended, and Jenny's owner has had just long enough with her log.
fn ready_to_close() -> State {
  var sample = with_one_challenge(:rejected)
  sample.seasons.put("spring", season("01-02", in_time))
  put_entry(edit sample, "03-06", none)
  sample.history.clear()
  add_line(edit sample, "02-07", Change { ..line(:fault), at: date_of(in_time).start_of_day() })
  sample
}

fn close_spring(edit db: State) {
  db.seasons.put("spring", closed(db.seasons.get("spring") else panic("it's in the sample")))
}

test "a season can't close with a challenge open, or a day still to record" {
  (is_answered, is_recorded) = (each(true, false), each(true, false))
  var start = ready_to_close()
  if not is_answered { put_challenge(edit start, "open", :open) }
  if not is_recorded { put_entry(edit start, "02-06", :booked) }
  broken = broken_rule(:manager, start: start, close_spring)
  match (is_answered, is_recorded) {
    (false, _) => expect broken == "a season can't close with a challenge open"
    (true, false) => expect broken == "a season can't close with a day still to record"
    (true, true) => expect broken is none
  }
}

test "a closing has its true date" {
  var start = State {}
  start.seasons.insert("gala", season("02-06", "02-07"))
  untrue = Season { ..season("02-06", "02-07"), closed_on: date_of(each("02-28", "03-02")) }
  expect broken_rule(:manager, start: start, db => db.seasons.put("gala", untrue))
    == "a closing has its true date"
}

const a_week = "a season can't close until each owner has had seven whole days with the final log"

test "a season can't close before its last day, whichever date it's given" {
  (date, rule) = each(("03-01", a_week), ("03-02", "a closing has its true date"))
  var start = State {}
  start.seasons.insert("gala", season("02-28", "03-02"))
  early = Season { ..season("02-28", "03-02"), closed_on: date_of(date) }
  expect broken_rule(:manager, start: start, db => db.seasons.put("gala", early)) == rule
}

test "a season can't close within a week of its last day, a change, an enabling or an invitation" {
  (what, date) =
    (each("last day", "dates", "log", "enabling", "invitation"), each(in_time, "02-22", "03-01"))
  var start = ready_to_close()
  match what {
    "last day" => start.seasons.put("spring", season("01-02", date))
    "dates" => start.seasons.put("spring", Season {
      ..season("01-02", in_time),
      dates_changed_on: date_of(date),
    })
    "log" =>
      add_line(edit start, "02-06", Change { ..line(:worked), at: date_of(date).start_of_day() })
    "invitation" =>
      start.reinvitations.put("owner", WeekRestart { on: date_of(date), hires: [jenny] })
    else => start.enablings.put("owner", WeekRestart { on: date_of(date), hires: [jenny] })
  }

  broken = broken_rule(:manager, start: start, close_spring)
  if date == in_time { expect broken is none } else { expect broken == a_week }
}

test "a season can't close while one of its owners is disabled" {
  var before = ready_to_close(), tx = saved_state.fake_tx("manager", now(), Role.manager.rank())
  owner = members.add_account(edit tx, "ann", members.no_password(), database)
  members.disable(edit tx, owner.id, members.allowed_by_app(), database)
  before.hires.put(jenny, hire(owner.id, "01-01"))
  var after = copy before
  close_spring(edit after)
  saved_state.run_rules(before, after, edit tx)
  expect tx.broken_rule.map(error => "{error.text()}") == a_week
}

test "a season can't close on an owner with no password, unless they were invited for their week" {
  (what, invited_on) =
    (each("last day", "dates", "log", "enabling"), each(none, some("02-20"), some(in_time)))
  var before = ready_to_close(), tx = saved_state.fake_tx("manager", now(), Role.manager.rank())
  id = copy members.add_account(edit tx, "di", members.no_password(), database).id
  before.hires.put(jenny, hire(id, "01-01"))

  // Just one thing is as late as 21 February.
  var spring = season("01-02", if what == "last day" { in_time } else { "02-20" })
  if what == "dates" { spring.dates_changed_on = date_of(in_time) }
  before.seasons.put("spring", spring)
  if what != "log" { before.history.clear() }
  if what == "enabling" {
    before.enablings.put(id, WeekRestart { on: date_of(in_time), hires: [jenny] })
  }

  if invited_on is some(date) {
    before.reinvitations.put(id, WeekRestart { on: date_of(date), hires: [jenny] })
  }

  var after = copy before
  close_spring(edit after)
  saved_state.run_rules(before, after, edit tx)
  if invited_on == in_time {
    expect tx.broken_rule is none
  } else {
    expect tx.broken_rule.map(error => "{error.text()}")
      == "a season can't close on an owner with no password, unless they were invited for their week"
  }
}

test "an invitation is saved with its true date, and stays until an enabling takes its place" {
  rule = "an invitation is saved with its true date, and stays until an enabling takes its place"
  saved = WeekRestart { on: date_of("03-01"), hires: [jenny] }
  expect broken_rule(:clerk, db => db.reinvitations.put("owner", saved)) is none
  expect broken_rule(:owner, db => db.reinvitations.put("owner", saved)) == rule
  untrue = each(WeekRestart { ..saved, on: date_of("06-01") }, WeekRestart { ..saved, hires: [] })
  expect broken_rule(:clerk, db => db.reinvitations.put("owner", untrue)) == rule

  var start = sample_state()
  start.reinvitations.put("owner", saved)
  expect broken_rule(:clerk, start: copy start, db => db.reinvitations.remove("owner")) == rule
  expect broken_rule(:clerk, start: start, db => {
    db.reinvitations.remove("owner")
    db.enablings.put("owner", WeekRestart { on: date_of("03-01"), hires: [jenny] })
  }) is none
}

const truly_dated = "a change of dates or an enabling is saved with its true date"

test "a change of dates is saved with its true date, which a new name leaves alone" {
  var start = sample_state()
  was = Season { ..season("01-02", "05-31"), dates_changed_on: date_of("02-01") }
  start.seasons.put("spring", was)
  true_one = each(moved("01-03", "05-31"), Season { ..was, name: "Renamed" })
  expect broken_rule(:manager, start: copy start, db => db.seasons.put("spring", true_one)) is none
  untrue = each(
    Season { ..was, last_day: date_of("04-30") },
    season("01-02", "05-31"),
    moved("01-02", "05-31"),
  )
  expect broken_rule(:manager, start: start, db => db.seasons.put("spring", untrue)) == truly_dated
}

test "an enabling is saved by staff, with its true date and all of the owner's hires" {
  enabling = WeekRestart { on: date_of("03-01"), hires: [jenny] }
  expect broken_rule(:clerk, db => db.enablings.put("owner", enabling)) is none
  expect broken_rule(:owner, db => db.enablings.put("owner", enabling)) == truly_dated
  untrue =
    each(WeekRestart { ..enabling, on: date_of("02-01") }, WeekRestart { ..enabling, hires: [] })
  expect broken_rule(:clerk, db => db.enablings.put("owner", untrue)) == truly_dated

  var start = sample_state()
  start.enablings.put("owner", enabling)
  expect broken_rule(:manager, start: start, db => db.enablings.remove("owner")) == truly_dated
}

test "nothing in a closed season changes" {
  rule = "nothing in a closed season changes"
  in_winter = HireKey { season_id: "winter", engine_id: "jenny" }
  expect broken_rule(:manager, db => db.seasons.put("winter", season("01-01", "01-01"))) == rule
  expect broken_rule(:manager, db => db.hires.put(in_winter, hire("owner", "03-01"))) == rule

  var ended = sample_state()
  ended.seasons.put("spring", closed(season("01-02", "05-31")))
  expect broken_rule(:clerk, start: copy ended, db => write_day(edit db, "02-06", :fault)) == rule
  expect broken_rule(:clerk, start: copy ended, db => add_line(edit db, "02-06", line(:worked)))
    == rule
  expect broken_rule(:owner, start: ended, db => put_challenge(edit db, "new", :open)) == rule
}

fn payment(kind: Kind, amount: Amount) -> Payment {
  Payment { kind, amount, date: date_of("03-01"), reference: "", by: "manager", at: now() }
}

fn voided(was: Payment, by: Str = "manager", at: Moment? = none) -> Payment {
  Payment { ..was, voiding: rows.Voiding { reason: "A mistake", by, at: at else now() } }
}

// The sample, in which £400 is payable on Jenny, with these saved under the ids "0", "1" and so on.
fn with_payments(payments: [Payment]) -> State {
  var sample = sample_state()
  for id, it in payments { sample.payments.insert((jenny, "{id}"), it) }
  sample
}

const truly_paid = "a manager records a payment truly, and it changes only by being voided once"

test "only a manager records a payment, with their name, the time and a date that has come" {
  paid = payment(:payment, 100)
  expect broken_rule(:manager, db => db.payments.put((jenny, "0"), paid)) is none
  role = each(Role.owner, Role.clerk)
  expect broken_rule(role, db => db.payments.put((jenny, "0"), Payment { ..paid, by: role.name }))
    == truly_paid
  untrue = each(
    Payment { ..paid, by: "clerk" },
    Payment { ..paid, at: now() - 1h },
    Payment { ..paid, date: date_of("03-02") },
    voided(paid),
  )
  expect broken_rule(:manager, db => db.payments.put((jenny, "0"), untrue)) == truly_paid
}

test "a payment is never removed, and changes only by a manager's voiding it once" {
  paid = payment(:payment, 100)
  start = with_payments([paid, voided(paid, by: "another manager")])
  expect broken_rule(:manager, start: copy start, db => db.payments.put((jenny, "0"), voided(paid)))
    is none
  expect broken_rule(
    :clerk,
    start: copy start,
    db => db.payments.put((jenny, "0"), voided(paid, by: "clerk")),
  ) == truly_paid
  (id, changed) = each(
    ("0", payment(:payment, 99)),
    ("0", voided(payment(:payment, 99))),
    ("0", voided(paid, by: "clerk")),
    ("0", voided(paid, at: now() - 1h)),
    ("1", paid),
    ("1", voided(paid)),
  )
  expect broken_rule(:manager, start: copy start, db => db.payments.put((jenny, id), changed))
    == truly_paid
  expect broken_rule(:manager, start: start, db => db.payments.remove((jenny, id))) == truly_paid
}

test "a payment or a refund can settle a hire, but not go a penny further" {
  (is_closed, paid, kind, most) = each(
    (false, Amount(100), Kind.payment, Amount(300)),
    (false, Amount(500), Kind.refund, Amount(100)),
    (true, Amount(500), Kind.payment, Amount(1100)),
    (true, Amount(1800), Kind.refund, Amount(200)),
  )
  var start = with_payments([payment(:payment, paid), voided(payment(:payment, 7))])
  if is_closed { close_spring(edit start) }
  expect broken_rule(
    :manager,
    start: copy start,
    db => db.payments.put((jenny, "new"), payment(kind, most)),
  ) is none
  expect broken_rule(
    :manager,
    start: start,
    db => db.payments.put((jenny, "new"), payment(kind, most + 0.01)),
  ) == "a payment is for no more than is owed, and a refund for no more than is paid over"
}

test "what's paid is never below nothing" {
  (paid, refunded) = (payment(:payment, 800), payment(:refund, 0.01))
  start = with_payments([paid, refunded])
  expect broken_rule(
    :manager,
    start: copy start,
    db => db.payments.put((jenny, "1"), voided(refunded)),
  ) is none
  expect broken_rule(:manager, start: start, db => db.payments.put((jenny, "0"), voided(paid)))
    == "what's paid is never below nothing"
}

test "a hire isn't removed from under its payments" {
  var start = sample_state()
  start.hires.put(bess, hire("owner", "03-01"))
  start.payments.put((bess, "0"), voided(payment(:payment, 1)))
  expect broken_rule(:manager, start: start, drop_bess) == "a payment stays with its hire"
}

test "a payment changes nothing else" {
  what = each("log", "dates", "terms")
  expect broken_rule(:manager, db => {
    db.payments.put((jenny, "0"), payment(:payment, 100))
    match what {
      "log" => write_day(edit db, "02-20", :booked, by: "manager")
      "dates" => db.seasons.put("spring", moved("01-02", "06-30"))
      else => db.hires.put(jenny, hire("owner", "01-01", proposed: none))
    }
  }) == "a payment changes nothing else"
}
