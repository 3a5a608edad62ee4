// The checks behind `State.invariants`, which hold of all the saved rows.
part of state

// A maximum could be broken by a change to the log, or by one to the terms.
fn maximums_are_respected(before: State, after: State) -> Bool {
  after.days.all_changes(
    before.days,
    (key, _, entry) => entry is none or is_within_maximum(after, key.0),
  )
    and after.hires.all_changes(
      before.hires,
      (key, old_hire, _) => old_hire is none or is_within_maximum(after, key),
    )
}

fn is_within_maximum(db: State, key: HireKey) -> Bool {
  taken = db.days.count_by(it => it.taken, key)
  stored = db.hires.get(key) else return taken == 0
  taken <= inside(stored).terms.maximum_days
}

fn seasons_are_apart(before: State, after: State) -> Bool {
  after.seasons.all_changes(before.seasons, (id, was, changed) => {
    season = changed else return true
    has_same_dates(was, season) or after.overlapping_season(id, season) is none
  })
}

fn hires_have_season_and_engine(before: State, after: State) -> Bool {
  after.seasons.all_changes(before.seasons, (_, _, season) => season is not none)
    and after.engines.all_changes(before.engines, (_, _, engine) => engine is not none)
    and after.hires.all_changes(before.hires, (key, old_hire, _) => {
      old_hire is not none
        or (after.seasons.has(key.season_id) and after.engines.has(key.engine_id))
    })
}

// This could be broken by a new entry, by removing a hire, or by changing a season's dates.
fn entries_are_in_season(before: State, after: State) -> Bool {
  new_entries_fit = after.days.all_changes(before.days, (key, old_entry, _) => {
    (hire, date) = key
    old_entry is not none
      or (after.hires.has(hire) and after.seasons.get(hire.season_id)?.includes(date) == true)
  })

  new_entries_fit
    and after.hires.all_changes(
      before.hires,
      (key, _, hire) => hire is not none or after.days.count_under(key) == 0,
    )
    and after.seasons.all_changes(before.seasons, (id, was, changed) => {
      season = changed else return true
      has_same_dates(was, season) or after.first_date_outside(id, season) is none
    })
}

// A longer log couldn't be added up.
fn seasons_fit_in_a_year(before: State, after: State) -> Bool {
  after.seasons.all_new_values(
    before.seasons,
    season => (season.first_day, season.last_day),
    ((first, last)) => first <= last and time.days_between(first, last) < 366,
  )
}

// ## All of the rows at once, for a start

// Each part has its own claim, which keeps the proof of a start short.
fn has_only_sound_rows(db: State) -> Bool {
  claim if result { is_sound(db) }

  has_no_overlaps(db)
    and has_no_long_season(db)
    and has_no_stray_hire(db)
    and has_no_stray_entry(db)
}

fn has_no_overlaps(db: State) -> Bool {
  claim if result { has_seasons_apart(db) }

  seasons = db.seasons.all().to_list()
  seasons.all(
    ((id, one)) => seasons.all(((other_id, other)) => other_id == id or not other.overlaps(one))
  )
}

fn has_no_long_season(db: State) -> Bool {
  claim if result { has_short_seasons(db) }

  db.seasons.all().to_list().all(((_, it)) => time.days_between(it.first_day, it.last_day) < 366)
}

fn has_no_stray_hire(db: State) -> Bool {
  claim if result { has_whole_hires(db) }

  db.hires.all().keys().all(key => db.seasons.has(key.season_id) and db.engines.has(key.engine_id))
}

fn has_no_stray_entry(db: State) -> Bool {
  claim if result { has_entries_in_season(db) }

  db.days.all().keys().all(((hire, date)) => {
    db.hires.has(hire) and db.seasons.get(hire.season_id)?.includes(date) == true
  })
}
