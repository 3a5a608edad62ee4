// The tests behind the rules that state.stet lists. Each compares the State before a change with
// the State after it.
part of state

// A claim in main.stet lets only the rules reach this.
fn inside<T>(stored: Private<T>) -> read T {
  from stored

  stored.read(private_rows.read_as(stored.owner)) else panic("that's its owner")
}

fn is_unchanged<K: store.SavedKey, V: Copy + Owned + Equal, By: store.Indexes<K, V>>(
  before: store.Table<K, V, store.InMemory, By>,
  after: store.Table<K, V, store.InMemory, By>,
) -> Bool {
  after.all_changes(before, (_, _, _) => false)
}

fn names_are_own(before: State, after: State, user_id: Str, rank: Int) -> Bool {
  after.names.all_changes(before.names, (member_id, _, _) => member_id == user_id)
    or roles.is_staff(rank)
}

// Each part has its own claim, which keeps the proof of a start short.
fn has_only_sound_rows(db: State) -> Bool {
  claim if result { is_sound(db) }

  has_no_overlaps(db)
    and has_no_long_season(db)
    and has_no_stray_hire(db)
    and has_no_stray_entry(db)
}

fn has_no_long_season(db: State) -> Bool {
  claim if result { has_short_seasons(db) }

  db.seasons.all().to_list().all(((_, it)) => time.days_between(it.first_day, it.last_day) < 366)
}

fn has_no_stray_hire(db: State) -> Bool {
  claim if result { has_whole_hires(db) }

  db.hires.all().keys().all(key => db.seasons.has(key.season_id) and db.engines.has(key.engine_id))
}

fn has_no_stray_entry(db: State) -> Bool {
  claim if result { has_entries_in_season(db) }

  db.days.all().keys().all(((hire, date)) => {
    db.hires.has(hire) and db.seasons.get(hire.season_id)?.includes(date) == true
  })
}

// ## Seasons and engines

fn seasons_and_engines_come_from_managers(before: State, after: State, rank: Int) -> Bool {
  roles.is_manager(rank)
    or (is_unchanged(before.seasons, after.seasons) and is_unchanged(before.engines, after.engines))
}

fn engines_go_to_owners(before: State, after: State, accounts: members.Members) -> Bool {
  after.engines.all_new_values(
    before.engines,
    engine => engine.owner_id,
    id => not roles.is_staff(accounts.get(id)?.role else 0),
  )
}

fn engines_stay_distinct(before: State, after: State) -> Bool {
  after.engines.all_new_values(
    before.engines,
    engine => engine.identity(),
    identity => after.engines.count_by(it => it.identity, identity) <= 1,
  )
}

fn seasons_are_apart(before: State, after: State) -> Bool {
  after.seasons.all_changes(before.seasons, (id, was, changed) => {
    season = changed else return true
    has_same_dates(was, season) or after.overlapping_season(id, season) is none
  })
}

fn has_no_overlaps(db: State) -> Bool {
  claim if result { has_seasons_apart(db) }

  seasons = db.seasons.all().to_list()
  seasons.all(
    ((id, one)) => seasons.all(((other_id, other)) => other_id == id or not other.overlaps(one))
  )
}

// A longer log couldn't be added up.
fn seasons_fit_in_a_year(before: State, after: State) -> Bool {
  after.seasons.all_new_values(
    before.seasons,
    season => (season.first_day, season.last_day),
    ((first, last)) => first <= last and time.days_between(first, last) < 366,
  )
}

fn has_same_dates(was: Season?, season: Season) -> Bool {
  was is some(it) and it.first_day == season.first_day and it.last_day == season.last_day
}

fn closed_seasons_are_final(before: State, after: State) -> Bool {
  after.seasons.all_old_rows(before.seasons, season => not season.is_closed())
    and after.hires.all_changes(before.hires, (key, _, _) => is_open(before, key))
    and after.days.all_changes(before.days, (key, _, _) => is_open(before, key.0))
    and after.history.all_changes(before.history, (key, _, _) => is_open(before, key.0))
    and after.challenges.all_changes(before.challenges, (key, _, _) => is_open(before, key.0))
}

fn is_open(db: State, hire: HireKey) -> Bool {
  db.seasons.get(hire.season_id) is some(season) and season.closed_on is none
}

// ## Closing

fn closings_leave_no_challenge(before: State, after: State) -> Bool {
  after.seasons.all_changes(
    before.seasons,
    (id, _, season) => season?.closed_on is none or after.open_challenges(id) == 0,
  )
}

fn closings_leave_no_booking(before: State, after: State) -> Bool {
  after.seasons.all_changes(before.seasons, (id, _, season) => {
    season?.closed_on is none or after.days.count_by(it => it.booked_in_season, id) == 0
  })
}

// The week is counted up to this date.
fn closings_are_dated(before: State, after: State, now: Moment) -> Bool {
  after.seasons.all_changes(before.seasons, (_, _, season) => {
    closed_on = season?.closed_on else return true
    closed_on == today(now)
  })
}

// This shares no code with the wait that `closing.close` works out, so it would notice a slip
// there.
fn owners_get_their_week(before: State, after: State, accounts: members.Members) -> Bool {
  after.seasons.all_changes(before.seasons, (id, _, changed) => {
    season = changed else return true
    closed_on = season.closed_on else return true
    leaves_a_week(season.last_day, closed_on)
      and leaves_a_week(season.dates_changed_on, closed_on)
      and all_have_had_a_week(after, accounts, id, closed_on)
  })
}

fn all_have_had_a_week(db: State, accounts: members.Members, season_id: Str, date: Date) -> Bool {
  claim result == last_week.have_owners_waited(db, accounts, season_id, date)

  hires = db.hires.all_with_key(it => it.season, season_id).to_list()
  prove every (key, stored) in hires {
    key.season_id == season_id and db.hires.row(key)?.owner == stored.owner
  }

  hires.all(((key, stored)) => {
    accounts.get(stored.owner)?.disabled != true and has_had_a_week(db, key, stored.owner, date)
  })
}

fn has_had_a_week(db: State, hire: HireKey, owner_id: Str, date: Date) -> Bool {
  claim result == last_week.has_hire_waited(db, hire, owner_id, date)

  leaves_a_week(db.enablings.get(owner_id)?.date_for(hire), date)
    and leaves_a_week(db.reinvitations.get(owner_id)?.date_for(hire), date)
    and db.lines_under(hire).all(((_, line)) => leaves_a_week(today(line.at), date))
}

// Whether there are seven whole days between something, if it happened, and the closing.
fn leaves_a_week(happened_on: Date?, closed_on: Date) -> Bool {
  date = happened_on else return true
  date.day_number() + 7 < closed_on.day_number()
}

fn owners_had_a_way_in(before: State, after: State, accounts: members.Members) -> Bool {
  after.seasons.all_changes(before.seasons, (id, _, changed) => {
    season = changed else return true
    season.closed_on is none or all_have_a_way_in(after, accounts, id, season)
  })
}

fn all_have_a_way_in(db: State, accounts: members.Members, season_id: Str, season: Season) -> Bool {
  claim result == last_week.can_owners_get_in(db, accounts, season_id, season)

  hires = db.hires.all_with_key(it => it.season, season_id).to_list()
  prove every (key, stored) in hires {
    key.season_id == season_id and db.hires.row(key)?.owner == stored.owner
  }

  hires.all(((key, stored)) => {
    accounts.get(stored.owner)?.invited != true or was_invited_last(db, season, key, stored.owner)
  })
}

// Whether nothing that starts a hire's week is later than its owner's invitation.
fn was_invited_last(db: State, season: Season, hire: HireKey, owner_id: Str) -> Bool {
  claim result == last_week.was_invited_in_time(db, season, hire, owner_id)

  date = db.reinvitations.get(owner_id)?.on else return false
  season.last_day <= date
    and (season.dates_changed_on else date) <= date
    and (db.enablings.get(owner_id)?.date_for(hire) else date) <= date
    and db.lines_under(hire).all(((_, line)) => today(line.at) <= date)
}

fn date_changes_are_dated(before: State, after: State, now: Moment) -> Bool {
  after.seasons.all_changes(before.seasons, (_, old_season, changed) => {
    season = changed else return true
    was = old_season else return season.dates_changed_on is none
    if has_same_dates(was, season) {
      season.dates_changed_on == was.dates_changed_on
    } else {
      season.dates_changed_on == today(now)
    }
  })
}

fn enablings_are_true(before: State, after: State, rank: Int, now: Moment) -> Bool {
  after.enablings.all_changes(before.enablings, (owner_id, _, changed) => {
    enabling = changed else return false
    roles.is_staff(rank) and is_true_restart(after, owner_id, enabling, now)
  })
}

fn reinvitations_are_true(before: State, after: State, rank: Int, now: Moment) -> Bool {
  after.reinvitations.all_changes(before.reinvitations, (owner_id, _, changed) => {
    roles.is_staff(rank) and match changed {
      some(invitation) => is_true_restart(after, owner_id, invitation, now)
      none => after.enablings.get(owner_id)?.on == today(now)
    }
  })
}

fn is_true_restart(db: State, owner_id: Str, restart: WeekRestart, now: Moment) -> Bool {
  restart.on == today(now)
    and restart.hires == db.hires.all_with_key(it => it.owner, owner_id).keys()
}

// ## Hires

fn hires_come_from_managers(before: State, after: State, user_id: Str, rank: Int) -> Bool {
  after.hires.all_changes(before.hires, (key, old_row, new_row) => match (old_row, new_row) {
    (none, some(row)) =>
      roles.is_manager(rank) and after.engines.get(key.engine_id)?.owner_id == row.owner
    (some(was), some(row)) => roles.is_manager(rank)
      or (inside(row).proposed is none and was.owner == user_id)
      or inside(row).proposed == inside(was).proposed
    else => roles.is_manager(rank)
  })
}

fn hires_have_season_and_engine(before: State, after: State) -> Bool {
  after.seasons.all_changes(before.seasons, (_, _, season) => season is not none)
    and after.engines.all_changes(before.engines, (_, _, engine) => engine is not none)
    and after.hires.all_changes(before.hires, (key, old_hire, _) => {
      old_hire is not none
        or (after.seasons.has(key.season_id) and after.engines.has(key.engine_id))
    })
}

// A hire is removed only while it's recent and unused, and keeps its owner and its date.
fn hires_are_honored(before: State, after: State, now: Moment) -> Bool {
  after.hires.all_changes(before.hires, (key, old_row, new_row) => {
    was = old_row else return true
    row = new_row
      else return inside(was).is_recent(today(now)) and after.history.count_under(key) == 0
    row.owner == was.owner and inside(row).made_on == inside(was).made_on
  })
}

fn terms_change_by_agreement(before: State, after: State, user_id: Str) -> Bool {
  after.hires.all_changes(before.hires, (_, old_row, new_row) => {
    (some(was), some(row)) = (old_row, new_row) else return true
    terms = inside(row).terms
    terms == inside(was).terms or (was.owner == user_id and inside(was).proposed == terms)
  })
}

// A hire dated in the future could be dropped at any time, since it would stay recent. One that has
// earlier terms can't be dropped at all, since they'd go with it.
fn hires_are_recorded_truly(before: State, after: State, now: Moment) -> Bool {
  after.hires.all_changes(before.hires, (key, old_row, new_row) => {
    row = new_row else return old_row is not some(removed) or inside(removed).earlier.is_empty()
    hire = inside(row)
    first_day = before.dropped_hires.get(key) else today(now)
    was = inside(old_row else return hire.made_on == first_day and hire.earlier.is_empty())
    replaced = ReplacedTerms { terms: was.terms, replaced_on: today(now) }
    hire.earlier == was.earlier + [replaced]
      or (hire.earlier == was.earlier and hire.terms == was.terms)
  })
}

fn first_dates_stay(before: State, after: State) -> Bool {
  after.hires.all_changes(before.hires, (key, _, _) => {
    first_hired_on(before, key) is none or first_hired_on(after, key) == first_hired_on(before, key)
  })
    and after.dropped_hires.all_changes(
      before.dropped_hires,
      (key, _, _) => first_hired_on(after, key) == first_hired_on(before, key),
    )
}

fn first_hired_on(db: State, key: HireKey) -> Date? {
  if db.hires.get(key) is some(stored) { inside(stored).made_on } else { db.dropped_hires.get(key) }
}

// ## The log

fn log_comes_from_staff(before: State, after: State, rank: Int) -> Bool {
  roles.is_staff(rank)
    or (is_unchanged(before.days, after.days) and is_unchanged(before.history, after.history))
}

fn log_follows_the_calendar(before: State, after: State, now: Moment) -> Bool {
  after.days.all_changes(before.days, (key, _, new_entry) => match new_entry {
    some(entry) => entry.status is not :worked or key.1 <= today(now)
    none => key.1 > today(now)
  })
}

// Otherwise a fault could lower the guarantee on a day that the railway never asked for.
fn entries_begin_as_bookings(before: State, after: State) -> Bool {
  after.days.all_changes(
    before.days,
    (_, old_entry, new_entry) => old_entry is not none or new_entry?.status == some(:booked),
  )
}

fn faults_are_explained(before: State, after: State) -> Bool {
  after.days.all_changes(before.days, (_, _, new_entry) => {
    entry = new_entry else return true
    entry.status is not :fault or not entry.note.is_blank()
  })
}

fn history_is_complete(before: State, after: State, user_id: Str) -> Bool {
  after.history.all_new_values(before.history, change => change.by, by => by == user_id)
    and after.days.all_changes(before.days, (key, _, _) => {
      after.history.count_under(key) > before.history.count_under(key)
    })
    and after.history.all_old_rows(before.history, _ => false)
}

// A line with no change behind it would also let a rejected challenge be repeated.
fn history_is_true(before: State, after: State, now: Moment) -> Bool {
  after.history.all_changes(before.history, (key, _, new_line) => {
    line = new_line else return true
    entry = after.days.get((key.0, key.1))
    entry != before.days.get((key.0, key.1))
      and line.status == entry?.status
      and line.note == (entry?.note else "")
      and line.at == now
  })
}

// A line that names another hire is half of a move, so the other half has to be there too.
fn moves_are_whole(before: State, after: State) -> Bool {
  after.history.all_changes(before.history, (key, _, new_line) => {
    line = new_line else return true
    other = line.other_hire else return true
    if line.status is none {
      is_one_move(before, after, key.0, other, key.1)
    } else {
      is_one_move(before, after, other, key.0, key.1)
    }
  })
}

// Every change to an entry has its line, so if these are the only lines, no other entry has
// changed.
fn is_one_move(before: State, after: State, giver: HireKey, taker: HireKey, date: Date) -> Bool {
  given = (giver, date)
  taken = (taker, date)
  booking = before.days.get(given) else return false
  booking.status is :booked
    and giver.season_id == taker.season_id
    and after.days.get(given) is none
    and before.days.get(taken) is none
    and after.days.get(taken) == Entry { status: :booked, duty: booking.duty, note: "" }
    and after.history.count_under(given) == before.history.count_under(given) + 1
    and after.history.count_under(taken) == before.history.count_under(taken) + 1
    and after.history.all_changes(before.history, (key, _, line) => {
      ((key.0, key.1) == given and line?.other_hire == taker)
        or ((key.0, key.1) == taken and line?.other_hire == giver)
    })
}

// A maximum could be broken by a change to the log, or by one to the terms.
fn maximums_are_respected(before: State, after: State) -> Bool {
  after.days.all_changes(
    before.days,
    (key, _, entry) => entry is none or is_within_maximum(after, key.0),
  )
    and after.hires.all_changes(
      before.hires,
      (key, old_hire, _) => old_hire is none or is_within_maximum(after, key),
    )
}

fn is_within_maximum(db: State, key: HireKey) -> Bool {
  taken = db.days.count_by(it => it.taken, key)
  stored = db.hires.get(key) else return taken == 0
  taken <= inside(stored).terms.maximum_days
}

// This could be broken by a new entry, by removing a hire, or by changing a season's dates.
fn entries_are_in_season(before: State, after: State) -> Bool {
  new_entries_fit = after.days.all_changes(before.days, (key, old_entry, _) => {
    (hire, date) = key
    old_entry is not none
      or (after.hires.has(hire) and after.seasons.get(hire.season_id)?.includes(date) == true)
  })

  new_entries_fit
    and after.hires.all_changes(
      before.hires,
      (key, _, hire) => hire is not none or after.days.count_under(key) == 0,
    )
    and after.seasons.all_changes(before.seasons, (id, was, changed) => {
      season = changed else return true
      has_same_dates(was, season) or after.first_date_outside(id, season) is none
    })
}

// ## Challenges

fn challenges_take_their_course(before: State, after: State, user_id: Str, rank: Int) -> Bool {
  after.challenges.all_changes(before.challenges, (key, old_row, new_row) => {
    row = new_row else return false
    challenge = inside(row)
    is_owner = after.hires.get(key.0)?.owner == user_id
    was = old_row else return is_owner and row.owner == user_id and challenge.stage is :open
    may_end = match challenge.stage {
      :open => false
      :withdrawn => is_owner
      :upheld | :rejected => roles.is_staff(rank)
    }

    ended = Challenge { ..inside(was), stage: challenge.stage, ending: challenge.ending }
    may_end and inside(was).stage is :open and row.owner == was.owner and challenge == ended
  })
}

// If a rejected challenge could be repeated, one owner could keep a season open for ever.
fn challenges_are_fresh(before: State, after: State, now: Moment) -> Bool {
  after.challenges.all_changes(before.challenges, (key, old_row, new_row) => {
    (none, some(row)) = (old_row, new_row) else return true
    challenge = inside(row)
    day = (key.0, key.1)
    request = rows.Request {
      hire: key.0,
      date: key.1,
      revision: challenge.revision,
      claimed_number: Int(challenge.claimed),
    }

    after.days.get(day)?.status == challenge.logged
      and challenge.claimed != challenge.logged
      and challenge.revision == after.history.count_under(day)
      and after.challenges.count_by(it => it.open_on_day, day) == 1
      and before.challenges.count_by(it => it.rejected, request) == 0
      and (key.1 <= today(now) or before.challenges.count_by(it => it.rejected_early, request) == 0)
  })
}

// A rejection's time decides how long it stands.
fn rejections_are_dated(before: State, after: State, now: Moment) -> Bool {
  after.challenges.all_changes(before.challenges, (_, _, new_row) => {
    row = new_row else return true
    inside(row).stage is not :rejected or inside(row).ending?.at == now
  })
}

// A day has one open challenge at most, so after these each new one has to wait for staff.
fn later_challenges_get_answers(before: State, after: State) -> Bool {
  after.challenges.all_changes(before.challenges, (key, _, new_row) => {
    row = new_row else return true
    inside(row).stage is not :withdrawn
      or after.challenges.count_under((key.0, key.1)) <= withdrawable_per_day
  })
}

fn challenged_entries_wait(before: State, after: State) -> Bool {
  after.days.all_changes(before.days, (key, _, _) => not after.is_challenged(key))
    and after.challenges.all_changes(before.challenges, (key, _, new_row) => {
      row = new_row else return true
      challenge = inside(row)
      day = (key.0, key.1)
      if challenge.stage is :upheld {
        after.days.get(day)?.status == challenge.claimed
      } else {
        after.days.get(day) == before.days.get(day)
      }
    })
}

// ## Payments

fn payments_take_their_course(
  before: State,
  after: State,
  user_id: Str,
  rank: Int,
  now: Moment,
) -> Bool {
  after.payments.all_changes(before.payments, (_, old_row, new_row) => {
    payment = new_row else return false
    roles.is_manager(rank) and match (old_row, payment.voiding) {
      (none, none) => payment.by == user_id and payment.at == now and payment.date <= today(now)
      (some(was), some(voiding)) =>
        was == Payment { ..payment, voiding: none } and voiding.by == user_id and voiding.at == now
      else => false
    }
  })
}

// A void is left out, since voiding a refund may well leave a hire overpaid.
fn payments_stop_at_payable(before: State, after: State) -> Bool {
  after.payments.all_changes(before.payments, (key, old_row, new_row) => {
    (none, some(payment)) = (old_row, new_row) else return true
    (paid, payable) = (pence_paid(after, key.0), pence_payable(after, key.0))
    if payment.kind is :payment { paid <= payable } else { paid >= payable }
  })
}

// A proof starts from any rows at all. Every hire really starts with nothing paid.
fn nothing_is_paid_below_zero(before: State, after: State) -> Bool {
  after.payments.all_changes(before.payments, (key, _, _) => {
    paid = pence_paid(after, key.0)
    paid >= 0 or paid >= pence_paid(before, key.0)
  })
}

// These two share no sums with the mutations, so they would notice a slip there.
fn pence_paid(db: State, hire: HireKey) -> Int {
  claim result == owed.pence_paid(db, hire)

  db.payments_under(hire).sum(((_, payment)) => match (payment.kind, payment.voiding) {
    (:payment, none) => payment.amount.units
    (:refund, none) => -payment.amount.units
    else => 0
  })
}

fn pence_payable(db: State, hire: HireKey) -> Int {
  claim result == owed.pence_payable(db, hire)

  terms = inside(db.hires.get(hire) else return 0).terms
  statuses = db.entries_under(hire).map(((_, entry)) => entry.status)
  worked: Int = statuses.count(it => it == :worked)
  guaranteed = terms.minimum_days - statuses.count(it => it == :fault)
  is_closed = db.seasons.get(hire.season_id)?.closed_on is not none
  terms.daily_fee.units * if is_closed { max(worked, guaranteed) } else { worked }
}

// A hire keeps its owner, so its payments do too.
fn payments_have_their_hires(before: State, after: State) -> Bool {
  after.payments.all_changes(before.payments, (key, _, _) => after.hires.has(key.0))
    and after.hires.all_changes(
      before.hires,
      (key, _, hire) => hire is not none or after.payments.count_under(key) == 0,
    )
}

// So it can't restart the week before closing, which runs from what's in these tables.
fn payments_change_nothing_else(before: State, after: State) -> Bool {
  is_unchanged(before.payments, after.payments)
    or (is_unchanged(before.seasons, after.seasons)
      and is_unchanged(before.hires, after.hires)
      and is_unchanged(before.enablings, after.enablings)
      and is_unchanged(before.reinvitations, after.reinvitations)
      and is_unchanged(before.days, after.days)
      and is_unchanged(before.history, after.history)
      and is_unchanged(before.challenges, after.challenges))
}
