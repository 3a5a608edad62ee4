// The rules about closing a season, and the week before that.
part of state

fn keep_closing_rules(before: State, after: State, edit tx: saved_state.Tx) {
  kept_no_open_challenge = tx.keeps_rule(
    "a season can't close with a challenge open",
    closings_leave_no_challenge(before, after),
  )
  proved require kept_no_open_challenge

  kept_no_booked_day = tx.keeps_rule(
    "a season can't close with a day still to record",
    closings_leave_no_booking(before, after),
  )
  proved require kept_no_booked_day

  kept_closing_dates =
    tx.keeps_rule("a closing has its true date", closings_are_dated(before, after, tx.now))
  proved require kept_closing_dates

  kept_last_week = tx.keeps_rule(
    "a season can't close until each owner has had seven whole days with the final log",
    owners_get_their_week(before, after, tx.members),
  )
  proved require kept_last_week

  kept_way_in = tx.keeps_rule(
    "a season can't close on an owner with no password, unless they were invited for their week",
    owners_had_a_way_in(before, after, tx.members),
  )
  proved require kept_way_in

  kept_restarts = tx.keeps_rule(
    "a change of dates or an enabling is saved with its true date",
    date_changes_are_dated(before, after, tx.now)
      and enablings_are_true(before, after, tx.role, tx.now),
  )
  proved require kept_restarts

  kept_invitations = tx.keeps_rule(
    "an invitation is saved with its true date, and stays until an enabling takes its place",
    reinvitations_are_true(before, after, tx.role, tx.now),
  )
  proved require kept_invitations
}

fn closings_leave_no_challenge(before: State, after: State) -> Bool {
  after.seasons.all_changes(
    before.seasons,
    (id, _, season) => season?.closed_on is none or after.open_challenges(id) == 0,
  )
}

fn closings_leave_no_booking(before: State, after: State) -> Bool {
  after.seasons.all_changes(before.seasons, (id, _, season) => {
    season?.closed_on is none or after.days.count_by(it => it.booked_in_season, id) == 0
  })
}

// The week is counted up to this date.
fn closings_are_dated(before: State, after: State, now: Moment) -> Bool {
  after.seasons.all_changes(before.seasons, (_, _, season) => {
    closed_on = season?.closed_on else return true
    closed_on == today(now)
  })
}

// This shares no code with the wait that `closing.close` works out, so it would notice a slip
// there.
fn owners_get_their_week(before: State, after: State, accounts: members.Members) -> Bool {
  after.seasons.all_changes(before.seasons, (id, _, changed) => {
    season = changed else return true
    closed_on = season.closed_on else return true
    leaves_a_week(season.last_day, closed_on)
      and leaves_a_week(season.dates_changed_on, closed_on)
      and all_have_had_a_week(after, accounts, id, closed_on)
  })
}

fn all_have_had_a_week(db: State, accounts: members.Members, season_id: Str, date: Date) -> Bool {
  claim result == last_week.have_owners_waited(db, accounts, season_id, date)

  hires = db.hires.all_with_key(it => it.season, season_id).to_list()
  prove every (key, stored) in hires {
    key.season_id == season_id and db.hires.row(key)?.owner == stored.owner
  }

  hires.all(((key, stored)) => {
    accounts.get(stored.owner)?.disabled != true and has_had_a_week(db, key, stored.owner, date)
  })
}

fn has_had_a_week(db: State, hire: HireKey, owner_id: Str, date: Date) -> Bool {
  claim result == last_week.has_hire_waited(db, hire, owner_id, date)

  leaves_a_week(db.enablings.get(owner_id)?.date_for(hire), date)
    and leaves_a_week(db.reinvitations.get(owner_id)?.date_for(hire), date)
    and db.lines_under(hire).all(((_, line)) => leaves_a_week(today(line.at), date))
}

// Whether there are seven whole days between something, if it happened, and the closing.
fn leaves_a_week(happened_on: Date?, closed_on: Date) -> Bool {
  date = happened_on else return true
  date.day_number() + 7 < closed_on.day_number()
}

fn owners_had_a_way_in(before: State, after: State, accounts: members.Members) -> Bool {
  after.seasons.all_changes(before.seasons, (id, _, changed) => {
    season = changed else return true
    season.closed_on is none or all_have_a_way_in(after, accounts, id, season)
  })
}

fn all_have_a_way_in(db: State, accounts: members.Members, season_id: Str, season: Season) -> Bool {
  claim result == last_week.can_owners_get_in(db, accounts, season_id, season)

  hires = db.hires.all_with_key(it => it.season, season_id).to_list()
  prove every (key, stored) in hires {
    key.season_id == season_id and db.hires.row(key)?.owner == stored.owner
  }

  hires.all(((key, stored)) => {
    accounts.get(stored.owner)?.invited != true or was_invited_last(db, season, key, stored.owner)
  })
}

// Whether nothing that starts a hire's week is later than its owner's invitation.
fn was_invited_last(db: State, season: Season, hire: HireKey, owner_id: Str) -> Bool {
  claim result == last_week.was_invited_in_time(db, season, hire, owner_id)

  date = db.reinvitations.get(owner_id)?.on else return false
  season.last_day <= date
    and (season.dates_changed_on else date) <= date
    and (db.enablings.get(owner_id)?.date_for(hire) else date) <= date
    and db.lines_under(hire).all(((_, line)) => today(line.at) <= date)
}

fn date_changes_are_dated(before: State, after: State, now: Moment) -> Bool {
  after.seasons.all_changes(before.seasons, (_, old_season, changed) => {
    season = changed else return true
    was = old_season else return season.dates_changed_on is none
    if has_same_dates(was, season) {
      season.dates_changed_on == was.dates_changed_on
    } else {
      season.dates_changed_on == today(now)
    }
  })
}

fn enablings_are_true(before: State, after: State, rank: Int, now: Moment) -> Bool {
  after.enablings.all_changes(before.enablings, (owner_id, _, changed) => {
    enabling = changed else return false
    roles.is_staff(rank) and is_true_restart(after, owner_id, enabling, now)
  })
}

fn reinvitations_are_true(before: State, after: State, rank: Int, now: Moment) -> Bool {
  after.reinvitations.all_changes(before.reinvitations, (owner_id, _, changed) => {
    roles.is_staff(rank) and match changed {
      some(invitation) => is_true_restart(after, owner_id, invitation, now)
      none => after.enablings.get(owner_id)?.on == today(now)
    }
  })
}

fn is_true_restart(db: State, owner_id: Str, restart: WeekRestart, now: Moment) -> Bool {
  restart.on == today(now)
    and restart.hires == db.hires.all_with_key(it => it.owner, owner_id).keys()
}
