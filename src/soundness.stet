// What's true of all the saved rows, and what follows from it. None of this runs.
// `State.invariants` proves that every change, and every start, leaves the rows sound.
part of state

pub spec fn is_sound(db: State) -> Bool {
  has_seasons_apart(db)
    and has_whole_hires(db)
    and has_entries_in_season(db)
    and has_short_seasons(db)
}

// This doesn't call `Season.includes` or `overlaps`, so that it would notice a mistake in them.
spec fn runs_on(db: State, season_id: Str, date: Date) -> Bool {
  db.seasons.row(season_id) is some(season) and season.first_day <= date and date <= season.last_day
}

spec fn has_seasons_apart(db: State) -> Bool {
  every one_id: Text {
    every other_id: Text {
      if one_id != other_id
          and db.seasons.row(one_id) is some(one)
          and db.seasons.row(other_id) is some(other) {
        one.last_day < other.first_day or other.last_day < one.first_day
      }
    }
  }
}

spec fn has_short_seasons(db: State) -> Bool {
  every id: Text {
    if db.seasons.row(id) is some(season) {
      season.last_day.day_number() - season.first_day.day_number() < 366
    }
  }
}

spec fn has_whole_hires(db: State) -> Bool {
  every key: HireKey {
    if db.hires.row(key) is not none {
      db.seasons.row(key.season_id) is not none and db.engines.row(key.engine_id) is not none
    }
  }
}

spec fn has_entries_in_season(db: State) -> Bool {
  every key: DayKey {
    if db.days.row(key) is not none {
      db.hires.row(key.0) is not none and runs_on(db, key.0.season_id, key.1)
    }
  }
}

pub proof fn a_new_railway_is_sound() { claim is_sound(State {}) }

// An engine has just one entry for a date, in all of its hires.
pub proof fn no_day_is_logged_twice(db: State, one: DayKey, other: DayKey) {
  require is_sound(db)
  require db.days.row(one) is not none and db.days.row(other) is not none
  claim if one.0.engine_id == other.0.engine_id and one.1 == other.1 { one == other }
}

// `pay.tally` would panic on a longer one, and take the whole season's screens with it.
pub proof fn every_log_can_be_added_up(db: State, hire: HireKey) {
  require is_sound(db)
  claim db.saved_log(hire).size <= 366

  log = db.saved_log(hire)
  prove every (key, _) in log { runs_on(db, hire.season_id, key.1) }
  if db.seasons.row(hire.season_id) is some(season) {
    prove every i in 1..log.size { log[i - 1].0.1.day_number() < log[i].0.1.day_number() }
    prove every i in 0..log.size { log[i].0.1.day_number() >= season.first_day.day_number() + i }
    if log.last() is some((key, _)) { prove key.1.day_number() <= season.last_day.day_number() }
  }
}

// The rule about the maximum counts days by an index. That's the count that an owner is shown.
pub fn the_maximum_counts_the_log(db: State, hire: HireKey) -> ProofOnly<Bool> {
  claim result

  keys = db.days.all_with_key(it => it.taken, hire).keys()
  spec taken = db.saved_log(hire)
    .filter(((_, entry)) => entry.status is :booked | :worked)
    .map(((key, _)) => key)
  prove keys.size == db.days.rows_with(it => it.taken, hire).size()
  prove every key in keys { taken.has(key) }
  prove every key in taken { keys.has(key) }
  proof same_members_sorted(keys, taken, (a, b) => a < b)
  spec shown = owed.days_logged(db, hire, :booked) + owed.days_logged(db, hire, :worked)
  prove taken.size == shown
  proof_only(db.days.rows_with(it => it.taken, hire).size() == shown)
}
