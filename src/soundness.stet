// What's true of all the saved rows, and what follows from it. None of this runs.
// `State.invariants` proves that every change, and every start, leaves the rows sound.
part of state

pub spec fn is_sound(db: State) -> Bool {
  has_seasons_apart(db) and has_whole_hires(db) and has_entries_in_season(db)
}

// This doesn't call `Season.includes` or `overlaps`, so that it would notice a mistake in them.
spec fn runs_on(db: State, season_id: Str, date: Date) -> Bool {
  db.seasons.row(season_id) is some(season) and season.first_day <= date and date <= season.last_day
}

spec fn has_seasons_apart(db: State) -> Bool {
  every one_id: Text {
    every other_id: Text {
      if one_id != other_id
          and db.seasons.row(one_id) is some(one)
          and db.seasons.row(other_id) is some(other) {
        one.last_day < other.first_day or other.last_day < one.first_day
      }
    }
  }
}

spec fn has_whole_hires(db: State) -> Bool {
  every key: HireKey {
    if db.hires.row(key) is not none {
      db.seasons.row(key.season_id) is not none and db.engines.row(key.engine_id) is not none
    }
  }
}

spec fn has_entries_in_season(db: State) -> Bool {
  every key: DayKey {
    if db.days.row(key) is not none {
      db.hires.row(key.0) is not none and runs_on(db, key.0.season_id, key.1)
    }
  }
}

pub proof fn a_new_railway_is_sound() { claim is_sound(State {}) }

// An engine has just one entry for a date, in all of its hires.
pub proof fn no_day_is_logged_twice(db: State, one: DayKey, other: DayKey) {
  require is_sound(db)
  require db.days.row(one) is not none and db.days.row(other) is not none
  claim if one.0.engine_id == other.0.engine_id and one.1 == other.1 { one == other }
}
