// Closing a season, which makes its figures final.
import calls { Seen }
import time { Date }
import server/backend { Now, Staff, Tx, User }
import server/members
import ../share/pay { Pounds }
import ../share/wait { OwnerToInvite, Wait }
import ../share/wording
import ./access { VisibleHire }
import ./last_week
import ./overview
import ./owed
import ./roles
import ./rows
import ./seasons { Season }
import ./state { database, State }
import ./today { today }

// What a manager looks at before closing a season. They pass it back, so that they can't fix a
// total that they haven't seen.
pub data Checklist {
  season: Season,
  wait: Wait?,  // It's none once the season is closed.
  has_waited: Bool,
  booked_days: Int,
  open_challenges: Int,
  hire_count: Int,
  total: Pounds,
}

fn checklist(db: State, staff: Staff, now: Moment, season: Season) -> Checklist {
  claim result.season == season
  claim if roles.is_staff(staff.role) { result.total.units == owed.pence_for_season(db, season.id) }

  hires = overview.summaries_in(db, User.of_staff(staff), season.id)
  saved = db.seasons.get(season.id) else panic("a season is never removed")
  wait: Wait? = if saved.is_closed() {
    none
  } else {
    last_week.wait_for_season(db, saved, hires_in(db, staff, season.id))
  }

  Checklist {
    season,
    wait,
    has_waited: wait?.is_over(today(now)) else true,
    booked_days: db.booked_days(staff, season.id),
    open_challenges: db.open_challenges(season.id),
    hire_count: hires.size,
    total: hires.sum(hire => hire.due.total),
  }
}

export query checklists(staff: Staff, db: State, now: Now) -> List<Checklist> {
  claim if succeeds and roles.is_staff(staff.role) {
    every it in result { it.total.units == owed.pence_for_season(db, it.season.id) }
  }

  seasons.newest_first(db).map(season => checklist(db, staff, now, season))
}

// These two aren't part of a checklist, since a query that takes the store can't read the accounts.
export query disabled_owners(staff: Staff, season_id: Text) -> List<Text> {
  db = database.state()
  last_week.disabled_owners(db, database.members(), hires_in(db, staff, season_id))
}

export query owners_to_invite(staff: Staff, season_id: Text) -> List<OwnerToInvite> {
  db = database.state()
  season = db.seasons.get(season_id) else return []
  last_week.owners_to_invite(db, database.members(), season, hires_in(db, staff, season_id))
}

fn hires_in(db: State, staff: Staff, season_id: Str) -> List<VisibleHire> {
  claim if roles.is_staff(staff.role) {
    every key: rows.HireKey {
      if key.season_id == season_id and db.hires.row(key) is some(stored) {
        any hire in result { hire.key == key and hire.owner_id == stored.owner }
      }
    }
  }

  hires = access.hires_in(db, User.of_staff(staff), season_id)
  prove every key: rows.HireKey {
    if key.season_id == season_id and db.hires.row(key) is not none {
      owed.hire_keys(db, season_id).has(key)
    }
  }

  prove if roles.is_staff(staff.role) {
    every key in owed.hire_keys(db, season_id) { hires.map(hire => hire.key).has(key) }
  }

  hires
}

export mutation close(staff: Staff, edit db: State, edit tx: Tx, seen: Seen<Checklist>) {
  claim if succeeds {
    seen.value.total.units == owed.pence_for_season(db, seen.value.season.id)
  }

  access.check_manager(staff)
  id = seen.value.season.id
  season = access.open_season(db, id)
  check_can_close(db, tx.members, staff, id, season, hires_in(db, staff, id), today(tx.now))
  seen.check_unchanged(checklist(db, staff, tx.now, seasons.shown(id, season)))
  db.seasons.put(id, rows.Season { ..season, closed_on: today(tx.now) })

  // The rules about the owners' week are only proved with these steps.
  prove last_week.have_owners_waited(db, tx.members, id, today(tx.now))
  prove db.seasons.row(id) is some(closed)
    and last_week.can_owners_get_in(db, tx.members, id, closed)
}

fn check_can_close(
  db: State,
  accounts: members.Members,
  staff: Staff,
  id: Str,
  season: rows.Season,
  hires: [VisibleHire],
  date: Date,
) {
  // The rules would hold if no season could ever close, so this says just when one can.
  claim succeeds
    == (db.open_challenges(id) == 0
      and db.booked_days(staff, id) == 0
      and last_week.has_season_waited(season, date)
      and every hire in hires {
        last_week.has_hire_waited(db, hire.key, hire.owner_id, date)
          and accounts.get(hire.owner_id)?.disabled != true
          and (accounts.get(hire.owner_id)?.invited != true
            or last_week.was_invited_in_time(db, season, hire.key, hire.owner_id))
      })

  // Every refusal names them, since each will need another week.
  to_invite = last_week.owners_to_invite(db, accounts, season, hires)
  advice = to_invite.map(owner => " {owner.advice()}.").join("")
  open = db.open_challenges(id)
  if open > 0 {
    fail calls.invalid(
      "{season.name} can't close with {open.with_noun("challenge", "challenges")} open.{advice}"
    )
  }

  booked = db.booked_days(staff, id)
  if booked > 0 {
    fail calls.invalid(
      "{season.name} can't close with {wording.days(booked)} still to record.{advice}"
    )
  }

  disabled = last_week.disabled_owners(db, accounts, hires)
  if not disabled.is_empty() {
    fail calls.invalid(
      "{season.name} can't close while an owner is disabled. Enable {disabled.join(", ")}.{advice}"
    )
  }

  if not to_invite.is_empty() {
    fail calls.invalid("{season.name} can't close while an owner can't sign in.{advice}")
  }

  wait = last_week.wait_for_season(db, season, hires)
  if not wait.is_over(date) {
    fail calls.invalid(
      "{season.name} can't close before {wait.end_in_words()}, since owners get a week to challenge the log."
    )
  }
}
