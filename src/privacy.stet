// Proves that nothing about another owner's hire makes any difference to what an owner is sent.
// None of this runs. It has a function for each export that an owner may call on a hire, so add one
// for each new export.
import calls { Seen }
import time { Date }
import server/backend { Now, Tx, User }
import server/private_rows { Private }
import ../share/hire_id { HireId }
import ../share/pay { Status }
import ./access { VisibleHire }
import ./challenges { ChallengeId }
import ./last_week
import ./overview
import ./owed
import ./payments
import ./proposals { Proposal }
import ./rejections
import ./rows { Challenge, Entry, Hire, HireKey, Reason }
import ./shown_log { Day }
import ./state { State }

// ## What may differ

// Two states look alike to someone if they differ only in the hires that they may not see.
spec fn look_alike(a: State, b: State, user: User) -> Bool {
  have_same_railway(a, b) and every key: HireKey {
    if access.may_see(a, user, key) or access.may_see(b, user, key) { have_same_hire(a, b, key) }
  }
}

spec fn have_same_railway(a: State, b: State) -> Bool {
  identical(a.names, b.names)
    and identical(a.seasons, b.seasons)
    and identical(a.engines, b.engines)
}

spec fn have_same_hire(a: State, b: State, hire: HireKey) -> Bool {
  identical(a.hires.row(hire), b.hires.row(hire))
    and (if a.hires.row(hire) is some(stored) {
      a.enablings.get(stored.owner)?.date_for(hire) == b.enablings.get(stored.owner)?.date_for(hire)
        and a.reinvitations.get(stored.owner)?.date_for(hire)
          == b.reinvitations.get(stored.owner)?.date_for(hire)
    })
    and a.has_same_log(b, hire)
    and have_same_challenges(a, b, hire)
    and a.has_same_payments(b, hire)
}

spec fn have_same_challenges(a: State, b: State, hire: HireKey) -> Bool {
  identical(access.saved_challenges(a, hire), access.saved_challenges(b, hire))
    and (every key: rows.DayRowKey {
      key.0 != hire or identical(a.challenges.row(key), b.challenges.row(key))
    })
    and (every date: Date { raised_on(a, hire, date) == raised_on(b, hire, date) })
    and (every date: Date { open_on(a, hire, date) == open_on(b, hire, date) })
    and every request: rows.Request {
      request.hire != hire or rejection_counts(a, request) == rejection_counts(b, request)
    }
}

spec fn raised_on(db: State, hire: HireKey, date: Date) -> Int {
  db.challenges.count_in(:under((hire, date)))
}

spec fn open_on(db: State, hire: HireKey, date: Date) -> Int {
  db.challenges.rows_with(it => it.open_on_day, (hire, date)).size()
}

spec fn rejection_counts(db: State, request: rows.Request) -> (Int, Int) {
  (
    db.challenges.rows_with(it => it.rejected, request).size(),
    db.challenges.rows_with(it => it.rejected_early, request).size(),
  )
}

// ## Each of these secrets leaves the state looking alike

// This doesn't ask access.stet, or a mistake there would change the rule along with the code.
spec fn is_outsider(db: State, user: User, hire: HireKey) -> Bool {
  user.role == 0 and db.hires.row(hire)?.owner != user.id
}

// That covers a hire's terms, its proposal and its earlier terms, and whether it's there at all.
pub fn set_hire(edit db: State, user: User, key: HireKey, hire: Private<Hire>?) {
  proved require is_outsider(db, user, key) and hire?.owner != user.id
  claim look_alike(old db, db, user)

  match hire {
    some(row) => db.hires.put(key, row)
    none => db.hires.remove(key)
  }
}

pub fn set_entry(
  edit db: State,
  edit tx: Tx,
  user: User,
  hire: VisibleHire,
  date: Date,
  entry: Entry?,
  other_hire: HireKey?,
) {
  proved require is_outsider(db, user, hire.key)
  claim look_alike(old db, db, user)

  db.set_entry(edit tx, hire, date, entry, other_hire: other_hire)
}

pub fn set_challenge(edit db: State, user: User, key: rows.DayRowKey, row: Private<Challenge>) {
  proved require is_outsider(db, user, key.0)
  claim look_alike(old db, db, user)

  db.challenges.put(key, row)
  prove every hire: HireKey {
    if hire != key.0 { have_same_challenges(old db, db, hire) }
  } by {
    other_challenges_stay(old db, db, key, hire)
  }
}

pub fn add_payment(
  edit db: State,
  edit tx: Tx,
  user: User,
  hire: VisibleHire,
  payment: rows.Payment,
) {
  proved require is_outsider(db, user, hire.key)
  claim look_alike(old db, db, user)

  db.add_payment(edit tx, hire, payment)
}

pub fn void_payment(edit db: State, user: User, hire: VisibleHire, id: Str, voiding: rows.Voiding) {
  proved require is_outsider(db, user, hire.key)
  claim look_alike(old db, db, user)

  db.void_payment(hire, id, voiding)
}

pub fn set_enabling(edit db: State, user: User, owner_id: Text, enabling: rows.WeekRestart) {
  proved require user.role == 0 and owner_id != user.id
  claim look_alike(old db, db, user)

  db.enablings.put(owner_id, enabling)
}

pub fn set_reinvitation(edit db: State, user: User, owner_id: Text, invitation: rows.WeekRestart?) {
  proved require user.role == 0 and owner_id != user.id
  claim look_alike(old db, db, user)

  match invitation {
    some(row) => db.reinvitations.put(owner_id, row)
    none => db.reinvitations.remove(owner_id)
  }
}

// ## A move to or from someone else's hire reads as a plain removal or booking

pub proof fn moves_stay_secret(db: State, user: User, date: Date, line: rows.Change) {
  require line.other_hire is some(other) and is_outsider(db, user, other)
  claim if shown_log.shown_line(db, user, date, line) returns x
      and shown_log.shown_line(db, user, date, rows.Change { ..line, other_hire: none }) returns y {
    identical(x, y)
  }
}

// ## States that look alike give the same reply, or the same refusal

type Outcome<T, E> = replied(T) | refused(E)

fn outcome<T, E>(call: fn() -> T fails E) -> Outcome<T, E> {
  :replied(call() catch failure { return :refused(failure) })
}

pub fn hire_pages_agree(a: State, b: State, user: User, now: Now, id: HireId) -> ProofOnly<Bool>
    fails nothing {
  proved require look_alike(a, b, user)
  claim result

  one = outcome(() => overview.hire(user, a, now, id))
  other = outcome(() => overview.hire(user, b, now, id))
  spec key = owed.key_for(id)
  prove identical(access.visible_hire(a, user, key), access.visible_hire(b, user, key))
  proof {
    if access.visible_hire(a, user, key) is some(hire) {
      same_summary(a, b, hire)
      same_history(a, b, user, hire)
      same_challenges(a, b, user, hire)
      same_payments(a, b, hire)
      if a.seasons.row(id.season_id) is some(season) { same_wait(a, b, season, hire) }
    }
  }

  prove (one is :replied(_)) == (other is :replied(_))
  prove if one is :replied(x) and other is :replied(y) { x.may == y.may }
  prove if one is :replied(x) and other is :replied(y) { x.wait == y.wait }
  prove if one is :replied(x) and other is :replied(y) { x.history == y.history }
  prove if one is :replied(x) and other is :replied(y) { x.challenges == y.challenges }
  prove if one is :replied(x) and other is :replied(y) { x.payments == y.payments }
  prove if one is :replied(x) and other is :replied(y) { x.hire == y.hire }
  proof_only(identical(one, other))
}

pub fn overviews_agree(
  a: State,
  b: State,
  user: User,
  now: Now,
  season_id: Text?,
) -> ProofOnly<Bool> fails nothing {
  proved require look_alike(a, b, user)
  claim result

  one = outcome(() => overview.season(user, a, now, season_id))
  other = outcome(() => overview.season(user, b, now, season_id))
  prove every id: Text {
    access.is_in_season(a, user, id) == access.is_in_season(b, user, id)
  } by {
    same_keys_in(a, b, user, id)
  }

  prove if one is :replied(x) and other is :replied(y) { identical(x.seasons, y.seasons) }
  prove if one is :replied(x) and other is :replied(y) { identical(x.season, y.season) }
  proof {
    if one is :replied(x) and x.season is some(season) { same_summaries(a, b, user, season.id) }
  }

  proof_only(identical(one, other))
}

pub fn challenge_lists_agree(a: State, b: State, user: User) -> ProofOnly<Bool> fails nothing {
  proved require look_alike(a, b, user)
  claim result

  one = outcome(() => challenges.list(user, a))
  other = outcome(() => challenges.list(user, b))
  proof same_hires(a, b, user)
  spec hires = access.all_hires(a, user)
  prove identical(hires, access.all_hires(b, user))
  prove every hire in hires { have_same_hire(a, b, hire.key) }
  prove every hire in hires { challenges.listed_for(a, user, hire) returns _ }
  prove every hire in hires { challenges.listed_for(b, user, hire) returns _ }
  prove every hire in hires {
    identical(challenges.listed_for(a, user, hire), challenges.listed_for(b, user, hire))
  } by {
    same_challenges(a, b, user, hire)
  }

  proof flat_map_same(
    hires,
    hire => challenges.listed_for(a, user, hire),
    hires,
    hire => challenges.listed_for(b, user, hire),
  )
  proof_only(identical(one, other))
}

pub fn open_counts_agree(a: State, b: State, user: User) -> ProofOnly<Bool> fails nothing {
  proved require look_alike(a, b, user)
  claim result

  one = outcome(() => challenges.open_count(user, a))
  other = outcome(() => challenges.open_count(user, b))
  proof same_hires(a, b, user)
  spec hires = access.all_hires(a, user)
  prove identical(hires, access.all_hires(b, user))
  prove every hire in hires { have_same_hire(a, b, hire.key) }
  prove every hire in hires {
    identical(access.saved_challenges(a, hire.key), access.saved_challenges(b, hire.key))
  }

  proof_only(identical(one, other))
}

pub fn books_agree(a: State, b: State, user: User, now: Now) -> ProofOnly<Bool> fails nothing {
  proved require look_alike(a, b, user)
  claim result

  one = outcome(() => payments.books(user, a, now))
  other = outcome(() => payments.books(user, b, now))
  proof same_hires(a, b, user)
  proof {
    if access.all_hires(a, user) returns hires and one is :replied(x) and other is :replied(y) {
      prove every hire in hires { have_same_hire(a, b, hire.key) }
      prove every i in 0..hires.size { identical(x.hires[i], y.hires[i]) } by {
        same_account(a, b, hires[i])
      }

      prove identical(x.hires, y.hires)
    }
  }

  proof_only(identical(one, other))
}

pub fn raisings_agree(
  edit a: State,
  edit b: State,
  edit tx: Tx,
  user: User,
  seen: Seen<Day>,
  claimed: Status,
  reason: Reason,
) -> ProofOnly<Bool> fails nothing {
  proved require look_alike(a, b, user)
  claim result

  spec key = owed.key_for(seen.value.hire)
  prove identical(access.visible_hire(a, user, key), access.visible_hire(b, user, key))
  proof {
    if access.visible_hire(a, user, key) is some(hire) {
      date = seen.value.date
      prove have_same_hire(a, b, hire.key)
      prove identical(a.entry(hire, date), b.entry(hire, date))
      prove if rejections.find(a, hire, date, claimed) returns x
          and rejections.find(b, hire, date, claimed) returns y {
        identical(x, y)
      }

      if a.entry(hire, date) is some(entry) { same_day(a, b, hire, date, entry) }
    }
  }

  one = outcome(() => challenges.raise(user, edit a, edit tx, seen, claimed, reason))
  other = outcome(() => challenges.raise(user, edit b, edit tx, seen, claimed, reason))
  proof_only(identical(one, other))
}

pub fn withdrawals_agree(
  edit a: State,
  edit b: State,
  edit tx: Tx,
  user: User,
  id: ChallengeId,
) -> ProofOnly<Bool> fails nothing {
  proved require look_alike(a, b, user)
  claim result

  one = outcome(() => challenges.withdraw(user, edit a, edit tx, id))
  other = outcome(() => challenges.withdraw(user, edit b, edit tx, id))
  proof_only(identical(one, other))
}

pub fn acceptances_agree(
  edit a: State,
  edit b: State,
  edit tx: Tx,
  user: User,
  seen: Seen<Proposal>,
) -> ProofOnly<Bool> fails nothing {
  proved require look_alike(a, b, user)
  claim result

  one = outcome(() => proposals.accept(user, edit a, edit tx, seen))
  other = outcome(() => proposals.accept(user, edit b, edit tx, seen))
  proof_only(identical(one, other))
}

pub fn declinings_agree(
  edit a: State,
  edit b: State,
  user: User,
  seen: Seen<Proposal>,
) -> ProofOnly<Bool> fails nothing {
  proved require look_alike(a, b, user)
  claim result

  one = outcome(() => proposals.drop(user, edit a, seen))
  other = outcome(() => proposals.drop(user, edit b, seen))
  proof_only(identical(one, other))
}

// ## Lemmas

proof fn other_challenges_stay(before: State, after: State, key: rows.DayRowKey, hire: HireKey) {
  require after.challenges.differs_only_at(before.challenges, key)
  require hire != key.0
  claim have_same_challenges(before, after, hire)

  prove identical(access.saved_challenges(before, hire), access.saved_challenges(after, hire))
  prove every date: Date {
    raised_on(before, hire, date) == raised_on(after, hire, date)
  }

  prove every date: Date { open_on(before, hire, date) == open_on(after, hire, date) }
  prove every request: rows.Request {
    request.hire != hire or rejection_counts(before, request) == rejection_counts(after, request)
  }
}

proof fn same_day(a: State, b: State, hire: VisibleHire, date: Date, entry: Entry) {
  require have_same_hire(a, b, hire.key)
  claim if shown_log.shown_day(a, hire, date, entry) returns x
      and shown_log.shown_day(b, hire, date, entry) returns y {
    identical(x, y)
  }

  prove every claimed: Status {
    rejections.find(a, hire, date, claimed) == rejections.find(b, hire, date, claimed)
  }

  prove raised_on(a, hire.key, date) == raised_on(b, hire.key, date)
}

proof fn same_days(a: State, b: State, hire: VisibleHire) {
  require have_same_railway(a, b) and have_same_hire(a, b, hire.key)
  claim if shown_log.days_of(a, hire) returns x and shown_log.days_of(b, hire) returns y { x == y }

  prove every (key, entry) in a.saved_log(hire.key) {
    if shown_log.shown_day(a, hire, key.1, entry) returns x
        and shown_log.shown_day(b, hire, key.1, entry) returns y {
      identical(x, y)
    }
  } by {
    same_day(a, b, hire, key.1, entry)
  }
}

proof fn same_history(a: State, b: State, user: User, hire: VisibleHire) {
  require look_alike(a, b, user) and have_same_hire(a, b, hire.key)
  claim if shown_log.history_of(a, user, hire) returns x
      and shown_log.history_of(b, user, hire) returns y {
    x == y
  }
}

proof fn same_challenges(a: State, b: State, user: User, hire: VisibleHire) {
  require have_same_railway(a, b) and have_same_hire(a, b, hire.key)
  claim if challenges.challenges_of(a, user, hire) returns x
      and challenges.challenges_of(b, user, hire) returns y {
    x == y
  }
}

proof fn same_wait(a: State, b: State, season: rows.Season, hire: VisibleHire) {
  require have_same_railway(a, b) and have_same_hire(a, b, hire.key)
  require a.hires.row(hire.key)?.owner == hire.owner_id
  claim if last_week.wait_for_hire(a, season, hire) returns x
      and last_week.wait_for_hire(b, season, hire) returns y {
    identical(x, y)
  }
}

proof fn same_payments(a: State, b: State, hire: VisibleHire) {
  require have_same_railway(a, b) and have_same_hire(a, b, hire.key)
  claim if payments.listed_for(a, hire) returns x and payments.listed_for(b, hire) returns y {
    identical(x, y)
  }
}

proof fn same_account(a: State, b: State, hire: VisibleHire) {
  require have_same_railway(a, b) and have_same_hire(a, b, hire.key)
  require owed.is_as_saved(a, hire) and a.hires.row(hire.key)?.owner == hire.owner_id
  claim if payments.account_of(a, hire) returns x and payments.account_of(b, hire) returns y {
    identical(x, y)
  }

  same_payments(a, b, hire)
}

proof fn same_summary(a: State, b: State, hire: VisibleHire) {
  require have_same_railway(a, b) and have_same_hire(a, b, hire.key)
  require owed.is_as_saved(a, hire)
  claim if overview.summarize(a, hire) returns x and overview.summarize(b, hire) returns y {
    identical(x, y)
  }

  same_days(a, b, hire)
}

proof fn same_keys_in(a: State, b: State, user: User, season_id: Text) {
  require look_alike(a, b, user)
  claim access.visible_keys(a, user, season_id) == access.visible_keys(b, user, season_id)

  (one, other) = (access.visible_keys(a, user, season_id), access.visible_keys(b, user, season_id))
  prove every key in one {
    key.season_id == season_id and access.may_see(a, user, key) and access.may_see(b, user, key)
  }

  prove every key in other {
    key.season_id == season_id and access.may_see(a, user, key) and access.may_see(b, user, key)
  }

  prove every key in one { other.has(key) }
  prove every key in other { one.has(key) }
  same_members_sorted(one, other, (x, y) => x < y)
}

proof fn same_hires_in(a: State, b: State, user: User, season_id: Text) {
  require look_alike(a, b, user)
  claim if access.hires_in(a, user, season_id) returns x
      and access.hires_in(b, user, season_id) returns y {
    identical(x, y)
  }

  same_keys_in(a, b, user, season_id)
}

proof fn same_hires(a: State, b: State, user: User) {
  require look_alike(a, b, user)
  claim if access.all_hires(a, user) returns x and access.all_hires(b, user) returns y {
    identical(x, y)
  }

  (one, other) = (access.all_visible_keys(a, user), access.all_visible_keys(b, user))
  prove every key in one {
    access.may_see(a, user, key) and access.may_see(b, user, key)
  }

  prove every key in other {
    access.may_see(a, user, key) and access.may_see(b, user, key)
  }

  prove every key in one { other.has(key) }
  prove every key in other { one.has(key) }
  same_members_sorted(one, other, (x, y) => x < y)
}

proof fn same_summaries(a: State, b: State, user: User, season_id: Text) {
  require look_alike(a, b, user)
  claim if overview.summaries_in(a, user, season_id) returns x
      and overview.summaries_in(b, user, season_id) returns y {
    identical(x, y)
  }

  same_hires_in(a, b, user, season_id)
  if access.hires_in(a, user, season_id) returns hires
      and access.hires_in(b, user, season_id) returns others {
    prove identical(hires, others)
    prove every hire in hires { have_same_hire(a, b, hire.key) }
    if overview.summarize_all(a, hires) returns x and overview.summarize_all(b, others) returns y {
      prove every i in 0..hires.size { identical(x[i], y[i]) } by { same_summary(a, b, hires[i]) }
      prove identical(x, y)
    }
  }
}
