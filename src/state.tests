// These tests break each rule on purpose. The mutations never do, so nothing else would notice if a
// rule were weakened or removed.
import ./helpers { date_of, usual_terms }

fn season(first: Str, last: Str) -> Season {
  Season { name: "A season", first_day: date_of(first), last_day: date_of(last) }
}

const jenny = HireKey { season_id: "spring", engine_id: "jenny" }
const bess = HireKey { season_id: "spring", engine_id: "bess" }

fn hire(owner_id: Str, made_on: Str) -> Private<Hire> {
  Private(owner_id, Hire { terms: usual_terms, made_on: date_of(made_on) })
}

// The user "owner" has two engines, and Jenny has been on hire since January.
fn sample_state() -> State {
  var sample = State {}
  sample.seasons.insert("spring", season("01-02", "05-31"))
  for name in ["jenny", "bess"] {
    sample.engines.insert(name, Engine { number: "1", name, livery: :green, owner_id: "owner" })
  }

  sample.hires.insert(jenny, hire("owner", "01-01"))
  sample
}

// Returns the rule that stops someone from making this edit to the sample on 1 March. Each user's
// id is the name of their role.
fn broken_rule(role: Role, make_edit: fn(edit State)) -> Text? {
  before = sample_state()
  var after = copy before
  var tx = saved_state.fake_tx(role.name, date_of("03-01").start_of_day(), role.rank())
  make_edit(edit after)
  saved_state.run_rules(before, after, edit tx)
  tx.broken_rule.map(error => "{error.text()}")
}

test "only staff can set someone else's name" {
  expect broken_rule(:owner, db => db.names.put("owner", "Ann")) is none
  expect broken_rule(:clerk, db => db.names.put("bo", "Bo")) is none
  expect broken_rule(:owner, db => db.names.put("bo", "Bo"))
    == "only staff can set someone else's name"
}

test "only a manager keeps the seasons, and no two share a day" {
  expect broken_rule(:manager, db => db.seasons.put("summer", season("06-01", "08-31"))) is none
  expect broken_rule(:clerk, db => db.seasons.put("summer", season("06-01", "08-31")))
    == "only a manager keeps the seasons and engines"
  expect broken_rule(:manager, db => db.seasons.put("summer", season("05-31", "08-31")))
    == "no two seasons share a day"
}

test "only a manager keeps the engines" {
  engine = Engine { number: "1", name: "Jenny", livery: :blue, owner_id: "owner" }
  expect broken_rule(:manager, db => db.engines.put("jenny", engine)) is none
  expect broken_rule(each(:owner, :clerk), db => db.engines.put("jenny", engine))
    == "only a manager keeps the seasons and engines"
}

test "only a manager hires an engine, and from its owner" {
  rule = "only a manager hires an engine, and from its owner"
  expect broken_rule(:manager, db => db.hires.put(bess, hire("owner", "03-01"))) is none
  expect broken_rule(:manager, db => db.hires.put(bess, hire("bo", "03-01"))) == rule
  expect broken_rule(each(:owner, :clerk), db => db.hires.put(bess, hire("owner", "03-01"))) == rule
}

test "the railway is held to a hire" {
  rule = "the railway is held to a hire"
  expect broken_rule(:manager, db => db.hires.remove(jenny)) == rule
  expect broken_rule(:manager, db => db.hires.put(jenny, hire("bo", "01-01"))) == rule
  expect broken_rule(:manager, db => db.hires.put(jenny, hire("owner", "03-01"))) == rule
}
