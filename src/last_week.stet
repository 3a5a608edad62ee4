// What the week before a season's closing runs from, and who can't use it.
import time { Date }
import server/members
import ../share/wait { OwnerToInvite, Wait }
import ./access { VisibleHire }
import ./account
import ./rows { HireKey, Season }
import ./state { State }
import ./today { today }

// ## The rule, for the claims here and in rules/closing.stet

spec fn is_long_before(happened_on: Date?, closing: Date) -> Bool {
  if happened_on is some(date) { closing.day_number() >= date.day_number() + 8 }
}

pub spec fn has_season_waited(season: Season, closing: Date) -> Bool {
  is_long_before(season.last_day, closing) and is_long_before(season.dates_changed_on, closing)
}

pub spec fn has_hire_waited(db: State, hire: HireKey, owner_id: Str, closing: Date) -> Bool {
  is_long_before(db.enablings.get(owner_id)?.date_for(hire), closing)
    and is_long_before(db.reinvitations.get(owner_id)?.date_for(hire), closing)
    and every (_, line) in db.saved_history(hire) { is_long_before(today(line.at), closing) }
}

pub spec fn have_owners_waited(
  db: State,
  accounts: members.Members,
  season_id: Str,
  closing: Date,
) -> Bool {
  every key: HireKey {
    if key.season_id == season_id and db.hires.row(key) is some(stored) {
      accounts.get(stored.owner)?.disabled != true
        and has_hire_waited(db, key, stored.owner, closing)
    }
  }
}

spec fn is_no_later(happened_on: Date?, limit: Date) -> Bool {
  if happened_on is some(date) { date <= limit }
}

// Whether a hire's week would run from this date or earlier, if its owner hadn't been invited
// again.
spec fn is_quiet_after(
  db: State,
  season: Season,
  hire: HireKey,
  owner_id: Str,
  date: Date,
) -> Bool {
  season.last_day <= date
    and is_no_later(season.dates_changed_on, date)
    and is_no_later(db.enablings.get(owner_id)?.date_for(hire), date)
    and every (_, line) in db.saved_history(hire) { today(line.at) <= date }
}

pub spec fn was_invited_in_time(db: State, season: Season, hire: HireKey, owner_id: Str) -> Bool {
  db.reinvitations.row(owner_id) is some(invitation)
    and is_quiet_after(db, season, hire, owner_id, invitation.on)
}

// An account is `invited` until it has a password.
pub spec fn can_owners_get_in(
  db: State,
  accounts: members.Members,
  season_id: Str,
  season: Season,
) -> Bool {
  every key: HireKey {
    if key.season_id == season_id and db.hires.row(key) is some(stored) {
      accounts.get(stored.owner)?.invited != true
        or was_invited_in_time(db, season, key, stored.owner)
    }
  }
}

// ## The waits

pub fn wait_for_season(db: State, season: Season, hires: [VisibleHire]) -> Wait {
  claim every date: Date {
    result.is_over(date)
      == (has_season_waited(season, date)
        and every hire in hires { has_hire_waited(db, hire.key, hire.owner_id, date) })
  }

  waits = hires.map(hire => wait_for_hire(db, season, hire))
  waits.max_by(wait => wait.since) else wait_with_no_hires(season)
}

// This is as if the hire were the season's only one, so that its owner may see it.
pub fn wait_for_hire(db: State, season: Season, hire: VisibleHire) -> Wait {
  claim every date: Date {
    result.is_over(date)
      == (has_season_waited(season, date) and has_hire_waited(db, hire.key, hire.owner_id, date))
  }

  claim every date: Date {
    (result.since <= date)
      == (is_quiet_after(db, season, hire.key, hire.owner_id, date)
        and is_no_later(db.reinvitations.get(hire.owner_id)?.date_for(hire.key), date))
  }

  var wait = wait_with_no_hires(season)
  changed_on = db.history_lines(hire).map(((_, line)) => today(line.at)).max()
  wait.restart(changed_on, :log_changed(access.engine_of(db, hire).name))
  name = account.name_of(db, hire.owner_id)
  wait.restart(db.enablings.get(hire.owner_id)?.date_for(hire.key), :owner_enabled(name))
  wait.restart(db.reinvitations.get(hire.owner_id)?.date_for(hire.key), :owner_invited(name))
  wait
}

fn wait_with_no_hires(season: Season) -> Wait {
  var wait = Wait { since: season.last_day, cause: :last_day }
  wait.restart(season.dates_changed_on, :dates_changed)
  wait
}

// The names of these hires' owners who can't sign in, and so can't challenge anything.
pub fn disabled_owners(db: State, accounts: members.Members, hires: [VisibleHire]) -> List<Text> {
  claim result.is_empty() == every hire in hires { accounts.get(hire.owner_id)?.disabled != true }

  ids = hires.map(hire => hire.owner_id).filter(id => accounts.get(id)?.disabled == true)
  Set.of(ids).keys().map(id => account.name_of(db, id))
}

// Those of these hires' owners who have no password, and haven't been sent a link for their week.
pub fn owners_to_invite(
  db: State,
  accounts: members.Members,
  season: Season,
  hires: [VisibleHire],
) -> List<OwnerToInvite> {
  claim result.is_empty() == every hire in hires {
    accounts.get(hire.owner_id)?.invited != true
      or was_invited_in_time(db, season, hire.key, hire.owner_id)
  }

  ids = hires
    .filter(hire => needs_invitation(db, accounts, season, hire))
    .map(hire => hire.owner_id)
  Set.of(ids).keys().map(id => OwnerToInvite {
    name: account.name_of(db, id),
    since: wait_for_season(db, season, hires.filter(hire => hire.owner_id == id)).since,
  })
}

fn needs_invitation(
  db: State,
  accounts: members.Members,
  season: Season,
  hire: VisibleHire,
) -> Bool {
  claim result
    == (accounts.get(hire.owner_id)?.invited == true
      and not was_invited_in_time(db, season, hire.key, hire.owner_id))

  if accounts.get(hire.owner_id)?.invited != true { return false }
  invitation = db.reinvitations.get(hire.owner_id) else return true
  invitation.on < wait_for_hire(db, season, hire).since
}
