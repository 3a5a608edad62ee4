// Closing a season, which makes its figures final.
import calls { Seen }
import time { Date }
import server/backend { Now, Staff, Tx, User }
import ../share/pay { Pounds }
import ../share/wording
import ./access
import ./overview
import ./owed
import ./roles
import ./rows
import ./seasons { Season }
import ./state { State }
import ./today { today }

// What a manager looks at before closing a season. They pass it back, so that they can't fix a
// total that they haven't seen.
pub data Checklist {
  season: Season,
  has_ended: Bool,
  booked_days: Int,
  open_challenges: Int,
  hire_count: Int,
  total: Pounds,
}

fn checklist(db: State, staff: Staff, now: Moment, season: Season) -> Checklist {
  claim result.season == season
  claim if roles.is_staff(staff.role) { result.total.units == owed.pence_for_season(db, season.id) }

  hires = overview.summaries_in(db, User.of_staff(staff), season.id)
  Checklist {
    season,
    has_ended: season.details.last_day <= today(now),
    booked_days: db.booked_days(staff, season.id),
    open_challenges: db.open_challenges(season.id),
    hire_count: hires.size,
    total: hires.sum(hire => hire.due.total),
  }
}

export query checklists(staff: Staff, db: State, now: Now) -> List<Checklist> {
  claim if succeeds and roles.is_staff(staff.role) {
    every it in result { it.total.units == owed.pence_for_season(db, it.season.id) }
  }

  seasons.newest_first(db).map(season => checklist(db, staff, now, season))
}

export mutation close(staff: Staff, edit db: State, edit tx: Tx, seen: Seen<Checklist>) {
  claim if succeeds {
    seen.value.total.units == owed.pence_for_season(db, seen.value.season.id)
  }

  access.check_manager(staff)
  id = seen.value.season.id
  season = access.open_season(db, id)
  check_can_close(db, staff, id, season, today(tx.now))
  seen.check_unchanged(checklist(db, staff, tx.now, seasons.shown(id, season)))
  db.seasons.put(id, rows.Season { ..season, closed_on: today(tx.now) })
}

fn check_can_close(db: State, staff: Staff, id: Str, season: rows.Season, date: Date) {
  // The rules would hold if no season could ever close, so this says just when one can.
  claim succeeds
    == (db.open_challenges(id) == 0 and db.booked_days(staff, id) == 0 and season.last_day <= date)

  open = db.open_challenges(id)
  if open > 0 {
    fail calls.invalid(
      "{season.name} can't close with {open.with_noun("challenge", "challenges")} open."
    )
  }

  booked = db.booked_days(staff, id)
  if booked > 0 {
    fail calls.invalid("{season.name} can't close with {wording.days(booked)} still to record.")
  }

  if date < season.last_day {
    fail calls.invalid(
      "{season.name} runs until {wording.full_date(season.last_day)}. To end it early, change its last day."
    )
  }
}
