// Closing a season, which makes its figures final.
import calls { Seen }
import time { Date }
import server/backend { Now, Request, Staff, Tx, User }
import server/members { Members }
import ../share/pay { Pounds }
import ../share/wait { OwnerToInvite, Wait }
import ../share/wording
import ./access { VisibleHire }
import ./last_week
import ./overview
import ./owed
import ./roles
import ./rows
import ./seasons { Season }
import ./state { database, State }
import ./today { today }

// The part of a checklist that a manager passes back, so that they can't fix a total that they
// haven't seen.
pub data Summary {
  season: Season,
  wait: Wait?,  // It's none once the season is closed.
  has_waited: Bool,
  booked_days: Int,
  open_challenges: Int,
  hire_count: Int,
  total: Pounds,
}

// All that holds up a closing. The owners aren't in the summary, since a manager needn't look again
// just because one has chosen a password.
pub data Checklist {
  summary: Summary,
  disabled_owners: List<Text>,
  owners_to_invite: List<OwnerToInvite>,
  holdup: Text?,  // Why an open season can't close, as in "with 1 challenge open".
}

// A query that takes the store can't read the accounts, so this reads both for itself.
export query checklists(staff: Staff, request: Request, now: Now) -> List<Checklist> {
  claim if succeeds { all_checklists returned result }

  accounts = database.members()
  database.read(request, db => all_checklists(db, accounts, staff, today(now)))
}

fn all_checklists(db: State, accounts: Members, staff: Staff, date: Date) -> List<Checklist> {
  claim if roles.is_staff(staff.role) {
    every it in result {
      it.summary.total.units == owed.pence_for_season(db, it.summary.season.id)
    }
  }

  seasons.newest_first(db).map(season => {
    saved = db.seasons.get(season.id) else panic("it was just listed")
    checklist(db, accounts, staff, season.id, saved, date)
  })
}

fn checklist(
  db: State,
  accounts: Members,
  staff: Staff,
  id: Str,
  season: rows.Season,
  date: Date,
) -> Checklist {
  claim result.summary.season == seasons.shown(id, season)
  claim if roles.is_staff(staff.role) {
    result.summary.total.units == owed.pence_for_season(db, id)
  }

  // The rules would hold if no season could ever close, so this says just when one can.
  claim if roles.is_staff(staff.role) and not season.is_closed() {
    (result.holdup is none)
      == (db.open_challenges(id) == 0
        and db.booked_days(staff, id) == 0
        and last_week.has_season_waited(season, date)
        and last_week.have_owners_waited(db, accounts, id, date)
        and last_week.can_owners_get_in(db, accounts, id, season))
  }

  figures = overview.summaries_in(db, User.of_staff(staff), id)
  hires: List<VisibleHire> = if season.is_closed() { [] } else { hires_in(db, staff, id) }
  wait: Wait? = if season.is_closed() { none } else { last_week.wait_for_season(db, season, hires) }
  summary = Summary {
    season: seasons.shown(id, season),
    wait,
    has_waited: wait?.is_over(date) else true,
    booked_days: db.booked_days(staff, id),
    open_challenges: db.open_challenges(id),
    hire_count: figures.size,
    total: figures.sum(hire => hire.due.total),
  }

  disabled_owners = last_week.disabled_owners(db, accounts, hires)
  owners_to_invite = last_week.owners_to_invite(db, accounts, season, hires)
  holdup = first_holdup(summary, disabled_owners, owners_to_invite)
  Checklist { summary, disabled_owners, owners_to_invite, holdup }
}

fn first_holdup(summary: Summary, disabled: [Text], to_invite: [OwnerToInvite]) -> Text? {
  Summary { open_challenges, booked_days, has_waited, .. } = summary
  if open_challenges > 0 {
    return "with {open_challenges.with_noun("challenge", "challenges")} open"
  }

  if booked_days > 0 { return "with {wording.days(booked_days)} still to record" }
  if not disabled.is_empty() {
    return "while an owner is disabled. Enable {disabled.join(", ")}"
  }

  if not to_invite.is_empty() { return "while an owner can't sign in" }
  if summary.wait is some(wait) and not has_waited {
    return "before {wait.end_in_words()}, since owners get a week to challenge the log"
  }

  none
}

fn hires_in(db: State, staff: Staff, season_id: Str) -> List<VisibleHire> {
  claim every hire in result {
    hire.key.season_id == season_id and db.hires.row(hire.key)?.owner == hire.owner_id
  }

  claim if roles.is_staff(staff.role) {
    every key: rows.HireKey {
      if key.season_id == season_id and db.hires.row(key) is some(stored) {
        any hire in result { hire.key == key and hire.owner_id == stored.owner }
      }
    }
  }

  hires = access.hires_in(db, User.of_staff(staff), season_id)
  prove every key: rows.HireKey {
    if key.season_id == season_id and db.hires.row(key) is not none {
      owed.hire_keys(db, season_id).has(key)
    }
  }

  prove if roles.is_staff(staff.role) {
    every key in owed.hire_keys(db, season_id) { hires.map(hire => hire.key).has(key) }
  }

  hires
}

export mutation close(staff: Staff, edit db: State, edit tx: Tx, seen: Seen<Summary>) {
  claim if succeeds {
    seen.value.total.units == owed.pence_for_season(db, seen.value.season.id)
  }

  access.check_manager(staff)
  id = seen.value.season.id
  season = access.open_season(db, id)
  current = checklist(db, tx.members, staff, id, season, today(tx.now))
  check_can_close(current)
  seen.check_unchanged(current.summary)
  db.seasons.put(id, rows.Season { ..season, closed_on: today(tx.now) })

  // The rules about the owners' week are only proved with these steps.
  prove last_week.have_owners_waited(db, tx.members, id, today(tx.now))
  prove db.seasons.row(id) is some(closed)
    and last_week.can_owners_get_in(db, tx.members, id, closed)
}

fn check_can_close(current: Checklist) {
  claim succeeds == (current.holdup is none)

  holdup = current.holdup else return

  // Whatever the holdup is, the refusal says whom to invite, since each will need another week.
  advice = current.owners_to_invite.map(owner => " {owner.advice()}.").join("")
  fail calls.invalid("{current.summary.season.details.name} can't close {holdup}.{advice}")
}
