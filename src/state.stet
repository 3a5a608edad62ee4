// What the server saves, and the rules that every change has to follow.
part cashbook, log_proofs, logbook, rules, soundness

import time { Date }
import server/backend { Staff, Tx }
import server/members
import server/private_rows { Private }
import server/saved_state
import server/store
import ../share/pay { Status }
import ../share/stage { withdrawable_per_day }
import ./access { VisibleHire }
import ./last_week
import ./owed
import ./roles { Role }
import ./rows {
  Challenge, ChallengeIndexes, Change, DayKey, DayRowKey, Engine, EngineIndexes, Entry,
  EntryIndexes, Hire, HireIndexes, HireKey, Payment, PaymentKey, ReplacedTerms, Season, UserName,
  WeekRestart,
}
import ./today { today }

pub type State {
  pub names: store.Table<Text, UserName> = store.Table(),  // by user id
  pub seasons: store.Table<Text, Season> = store.Table(),
  pub engines: store.Table<Text, Engine, store.InMemory, EngineIndexes> = store.Table(),
  pub hires: store.Table<HireKey, Private<Hire>, store.InMemory, HireIndexes> = store.Table(),
  pub dropped_hires: store.Table<HireKey, Date> = store.Table(),  // Each has its `made_on`.

  // These two are by user id. A first invitation isn't saved.
  pub enablings: store.Table<Text, WeekRestart> = store.Table(),
  pub reinvitations: store.Table<Text, WeekRestart> = store.Table(),

  // These two are private. Other modules reach them through logbook.stet, which asks who is
  // looking.
  days: store.Table<DayKey, Entry, store.InMemory, EntryIndexes> = store.Table(),
  history: store.Table<DayRowKey, Change> = store.Table(),

  pub challenges: store.Table<DayRowKey, Private<Challenge>, store.InMemory, ChallengeIndexes> =
    store.Table(),

  // This is private in the same way, behind cashbook.stet.
  payments: store.Table<PaymentKey, Payment> = store.Table(),
}

pub State is store.Tables { reinvitations as "invitations" }

pub fn State.is_challenged(self, day: DayKey) -> Bool {
  @challenges.count_by(it => it.open_on_day, day) > 0
}

pub fn State.open_challenges(self, season_id: Str) -> Int {
  @challenges.count_by(it => it.open_in_season, season_id)
}

// Another season that would overlap the one that has this id, if it had these dates.
pub fn State.overlapping_season(self, id: Str, dates: Season) -> Season? {
  claim (result is none) == every other_id: Text {
    if @seasons.row(other_id) is some(other) { other_id == id or not other.overlaps(dates) }
  }

  all = @seasons.all().to_list()
  (_, found) = try all.first_where(((other_id, other)) => other_id != id and other.overlaps(dates))
  found
}

pub const database = saved_state.Database<State>.new()

// Users sign in with an email address that they've shown is theirs. Their session is in a cookie.
pub const store_options: saved_state.Options = saved_state.Options {
  members: members.Options {
    token_transport: :cookie,
    names: :confirmed_emails,
    // This lets a manager who leaves be removed by another.
    top_role: Role.manager.rank(),
  },
}

pub State is saved_state.Stored {
  keeps_members = true
  keeps_jobs = true
  staff_role = Role.clerk.rank()  // The lowest rank for an export that takes `Staff`.

  // This runs after every change, whatever made it, and nothing is saved if a rule is broken. Each
  // `proved require` has `stet prove` show that no mutation can break the rule above it.
  fn rules(before: State, after: State, edit tx: saved_state.Tx) {
    // A new table won't compile until it's listed here, as a reminder to give it rules.
    State {
      names: _,
      seasons: _,
      engines: _,
      hires: _,
      dropped_hires: _,
      enablings: _,
      reinvitations: _,
      days: _,
      history: _,
      challenges: _,
      payments: _,
    } = after

    tx.guard_rule(
      "only staff can set someone else's name",
      names_are_own(before, after, tx.user_id, tx.role),
    )

    // ## Seasons and engines

    kept_by_managers = tx.keeps_rule(
      "only a manager keeps the seasons and engines",
      seasons_and_engines_come_from_managers(before, after, tx.role),
    )
    proved require kept_by_managers

    kept_closed_seasons =
      tx.keeps_rule("nothing in a closed season changes", closed_seasons_are_final(before, after))
    proved require kept_closed_seasons

    kept_from_staff = tx.keeps_rule(
      "no engine is given to one of the staff",
      engines_go_to_owners(before, after, tx.members),
    )
    proved require kept_from_staff

    kept_distinct =
      tx.keeps_rule("no engine comes to match another", engines_stay_distinct(before, after))
    proved require kept_distinct

    // ## Hires

    kept_hired_by_managers = tx.keeps_rule(
      "only a manager hires an engine, from its owner, or proposes terms",
      hires_come_from_managers(before, after, tx.user_id, tx.role),
    )
    proved require kept_hired_by_managers

    kept_hires =
      tx.keeps_rule("the railway is held to a hire", hires_are_honored(before, after, tx.now))
    proved require kept_hires

    kept_terms = tx.keeps_rule(
      "terms change only when the owner accepts a proposal",
      terms_change_by_agreement(before, after, tx.user_id),
    )
    proved require kept_terms

    kept_true_hires = tx.keeps_rule(
      "a hire has its true date, and keeps the terms that were replaced",
      hires_are_recorded_truly(before, after, tx.now),
    )
    proved require kept_true_hires

    kept_first_dates = tx.keeps_rule(
      "hiring an engine again never gives the railway longer to drop it",
      first_dates_stay(before, after),
    )
    proved require kept_first_dates

    // ## The log

    kept_by_staff =
      tx.keeps_rule("only staff write in the log", log_comes_from_staff(before, after, tx.role))
    proved require kept_by_staff

    kept_booking_first =
      tx.keeps_rule("every entry begins as a booking", entries_begin_as_bookings(before, after))
    proved require kept_booking_first

    kept_explained = tx.keeps_rule("a fault says what it was", faults_are_explained(before, after))
    proved require kept_explained

    kept_calendar = tx.keeps_rule(
      "a day isn't worked before it comes, or removed afterward",
      log_follows_the_calendar(before, after, tx.now),
    )
    proved require kept_calendar

    kept_history = tx.keeps_rule(
      "every change to the log is kept, with who made it",
      history_is_complete(before, after, tx.user_id),
    )
    proved require kept_history

    kept_true_history = tx.keeps_rule(
      "a line of history says just what became of its entry, and when",
      history_is_true(before, after, tx.now),
    )
    proved require kept_true_history

    kept_whole_moves = tx.keeps_rule(
      "a move takes a booking from one engine and gives it to just one other",
      moves_are_whole(before, after),
    )
    proved require kept_whole_moves

    // ## Challenges

    kept_challenges = tx.keeps_rule(
      "an owner raises or withdraws a challenge, staff answer it, and that's final",
      challenges_take_their_course(before, after, tx.user_id, tx.role),
    )
    proved require kept_challenges

    kept_fresh = tx.keeps_rule(
      "a challenge is to the entry as it stands, and isn't a repeat",
      challenges_are_fresh(before, after, tx.now),
    )
    proved require kept_fresh

    kept_rejection_times =
      tx.keeps_rule("a rejection has its true time", rejections_are_dated(before, after, tx.now))
    proved require kept_rejection_times

    kept_few = tx.keeps_rule(
      "only a day's first few challenges end without an answer",
      later_challenges_get_answers(before, after),
    )
    proved require kept_few

    kept_challenged_entries = tx.keeps_rule(
      "a challenged entry changes just when the challenge is upheld",
      challenged_entries_wait(before, after),
    )
    proved require kept_challenged_entries

    // ## Closing

    kept_no_open_challenge = tx.keeps_rule(
      "a season can't close with a challenge open",
      closings_leave_no_challenge(before, after),
    )
    proved require kept_no_open_challenge

    kept_no_booked_day = tx.keeps_rule(
      "a season can't close with a day still to record",
      closings_leave_no_booking(before, after),
    )
    proved require kept_no_booked_day

    kept_closing_dates =
      tx.keeps_rule("a closing has its true date", closings_are_dated(before, after, tx.now))
    proved require kept_closing_dates

    kept_last_week = tx.keeps_rule(
      "a season can't close until each owner has had seven whole days with the final log",
      owners_get_their_week(before, after, tx.members),
    )
    proved require kept_last_week

    kept_way_in = tx.keeps_rule(
      "a season can't close on an owner with no password, unless they were invited for their week",
      owners_had_a_way_in(before, after, tx.members),
    )
    proved require kept_way_in

    kept_restarts = tx.keeps_rule(
      "a change of dates or an enabling is saved with its true date",
      date_changes_are_dated(before, after, tx.now)
        and enablings_are_true(before, after, tx.role, tx.now),
    )
    proved require kept_restarts

    kept_invitations = tx.keeps_rule(
      "an invitation is saved with its true date, and stays until an enabling takes its place",
      reinvitations_are_true(before, after, tx.role, tx.now),
    )
    proved require kept_invitations

    // ## Payments

    kept_payments = tx.keeps_rule(
      "a manager records a payment truly, and it changes only by being voided once",
      payments_take_their_course(before, after, tx.user_id, tx.role, tx.now),
    )
    proved require kept_payments

    kept_payable = tx.keeps_rule(
      "a payment is for no more than is owed, and a refund for no more than is paid over",
      payments_stop_at_payable(before, after),
    )
    proved require kept_payable

    kept_above_nothing =
      tx.keeps_rule("what's paid is never below nothing", nothing_is_paid_below_zero(before, after))
    proved require kept_above_nothing

    kept_with_hires =
      tx.keeps_rule("a payment stays with its hire", payments_have_their_hires(before, after))
    proved require kept_with_hires

    kept_apart_from_seasons =
      tx.keeps_rule("a payment changes nothing else", payments_change_nothing_else(before, after))
    proved require kept_apart_from_seasons
  }

  // These are checked at every change too, and a new release checks them on all the saved rows.
  fn invariants(before: State, after: State, edit checks: saved_state.Checks) {
    kept_maximum = checks.keeps_rule(
      "booked and worked days never exceed the maximum",
      maximums_are_respected(before, after),
    )
    proved require kept_maximum

    kept_apart = checks.keeps_rule("no two seasons share a day", seasons_are_apart(before, after))
    proved require kept_apart

    kept_references = checks.keeps_rule(
      "every hire has its season and its engine, which are never removed",
      hires_have_season_and_engine(before, after),
    )
    proved require kept_references

    kept_in_season =
      checks.keeps_rule("every entry is in a hire's season", entries_are_in_season(before, after))
    proved require kept_in_season

    kept_short =
      checks.keeps_rule("a season runs for 1 to 366 days", seasons_fit_in_a_year(before, after))
    proved require kept_short

    // At a start, the proof below needs a test of all the rows at once.
    checks.guard_rule(
      "the saved seasons, hires and entries fit together",
      before.seasons.size() > 0 or has_only_sound_rows(after),
    )

    // Those rules look only at what changed. This proves that they miss nothing, a part at a time.
    spec has_passed = is_sound(before) and checks.have_passed()
    prove if has_passed { has_seasons_apart(after) }
    prove if has_passed { has_whole_hires(after) }
    prove if has_passed { has_entries_in_season(after) }
    prove if has_passed { has_short_seasons(after) }
    proved require if has_passed { is_sound(after) }
  }
}
