// The railway's seasons, which a manager keeps.
import calls { Edit }
import time { Date }
import server/backend { Staff, Tx }
import ../share/wording
import ./access
import ./notices
import ./rows { Name }
import ./state { State }
import ./today { today }

pub data SeasonDetails { name: Name, first_day: Date, last_day: Date }
pub data Season { key id: Text, details: SeasonDetails, closed_on: Date? }

fn details_of(saved: rows.Season) -> SeasonDetails {
  SeasonDetails { name: saved.name, first_day: saved.first_day, last_day: saved.last_day }
}

pub fn shown(id: Str, saved: rows.Season) -> Season {
  Season { id, details: details_of(saved), closed_on: saved.closed_on }
}

pub fn newest_first(db: State) -> List<Season> {
  seasons = db.seasons.all().map(row => shown(row.key(), row.value()))
  seasons.sorted_by(season => season.details.first_day).reversed()
}

export mutation add(staff: Staff, edit db: State, edit tx: Tx, details: SeasonDetails) -> Text {
  access.check_manager(staff)
  id = tx.new_id()
  db.seasons.insert(id, checked(db, staff, id, details))
  id
}

export mutation update(
  staff: Staff,
  edit db: State,
  edit tx: Tx,
  id: Text,
  change: Edit<SeasonDetails>,
) -> SeasonDetails {
  access.check_manager(staff)
  was = access.open_season(db, id)
  details = change.over(details_of(was))
  is_moved = details.first_day != was.first_day or details.last_day != was.last_day
  dates_changed_on = if is_moved { today(tx.now) } else { was.dates_changed_on }
  db.seasons.put(id, rows.Season { ..checked(db, staff, id, details), dates_changed_on })
  if is_moved {
    notices.tell_of_new_dates(db, edit tx, staff, id, details.name)
  }

  details
}

// Returns the row to save, if these details suit the season that has this id.
fn checked(db: State, staff: Staff, id: Str, details: SeasonDetails) -> rows.Season {
  SeasonDetails { name, first_day, last_day } = details
  season = rows.Season { name, first_day, last_day }
  check_length(season)
  check_no_overlap(db, id, season)
  if db.date_outside(staff, id, season) is some(date) {
    fail calls.invalid(
      "An engine's log has {wording.full_date(date)}, so the season has to include it."
    )
  }

  season
}

const max_days = 366

fn check_length(season: rows.Season) {
  if season.last_day < season.first_day {
    fail calls.invalid("A season can't end before it begins.", field: "last_day")
  }

  if time.days_between(season.first_day, season.last_day) >= max_days {
    fail calls.invalid("A season can't run for more than a year.", field: "last_day")
  }
}

// If seasons overlapped, an engine could be paid for the same day in each.
fn check_no_overlap(db: State, id: Str, season: rows.Season) {
  other = db.overlapping_season(id, season) else return
  period = wording.period(other.first_day, other.last_day)
  fail calls.invalid("Those dates overlap {other.name}, which runs from {period}.")
}
