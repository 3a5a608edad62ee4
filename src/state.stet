// What the server saves, and the rules that every change has to follow. Most of those are in
// rules/.
part cashbook, log_proofs, logbook, soundness
part rules/challenges, rules/closing, rules/common, rules/hires, rules/invariants, rules/log
part rules/payments, rules/seasons

import time { Date }
import server/backend { Staff, Tx }
import server/members
import server/private_rows { Private }
import server/saved_state
import server/store
import ../share/pay { Status }
import ../share/stage { withdrawable_per_day }
import ./access { VisibleHire }
import ./last_week
import ./owed
import ./roles { Role }
import ./rows {
  Challenge, ChallengeIndexes, Change, DayKey, DayRowKey, Engine, EngineIndexes, Entry,
  EntryIndexes, Hire, HireIndexes, HireKey, Payment, PaymentKey, ReplacedTerms, Season, UserName,
  WeekRestart,
}
import ./today { today }

pub type State {
  pub names: store.Table<Text, UserName> = store.Table(),  // by user id
  pub seasons: store.Table<Text, Season> = store.Table(),
  pub engines: store.Table<Text, Engine, store.InMemory, EngineIndexes> = store.Table(),
  pub hires: store.Table<HireKey, Private<Hire>, store.InMemory, HireIndexes> = store.Table(),
  pub dropped_hires: store.Table<HireKey, Date> = store.Table(),  // Each has its `made_on`.

  // These two are by user id. A first invitation isn't saved.
  pub enablings: store.Table<Text, WeekRestart> = store.Table(),
  pub reinvitations: store.Table<Text, WeekRestart> = store.Table(),

  // These two are private. Other modules reach them through logbook.stet, which asks who is
  // looking.
  days: store.Table<DayKey, Entry, store.InMemory, EntryIndexes> = store.Table(),
  history: store.Table<DayRowKey, Change> = store.Table(),

  pub challenges: store.Table<DayRowKey, Private<Challenge>, store.InMemory, ChallengeIndexes> =
    store.Table(),

  // This is private in the same way, behind cashbook.stet.
  payments: store.Table<PaymentKey, Payment> = store.Table(),
}

pub State is store.Tables { reinvitations as "invitations" }

pub fn State.is_challenged(self, day: DayKey) -> Bool {
  @challenges.count_by(it => it.open_on_day, day) > 0
}

pub fn State.open_challenges(self, season_id: Str) -> Int {
  @challenges.count_by(it => it.open_in_season, season_id)
}

// Another season that would overlap the one that has this id, if it had these dates.
pub fn State.overlapping_season(self, id: Str, dates: Season) -> Season? {
  claim (result is none) == every other_id: Text {
    if @seasons.row(other_id) is some(other) { other_id == id or not other.overlaps(dates) }
  }

  all = @seasons.all().to_list()
  (_, found) = try all.first_where(((other_id, other)) => other_id != id and other.overlaps(dates))
  found
}

pub const database = saved_state.Database<State>.new()

// Users sign in with an email address that they've shown is theirs. Their session is in a cookie.
pub const store_options: saved_state.Options = saved_state.Options {
  members: members.Options {
    token_transport: :cookie,
    names: :confirmed_emails,
    // This lets a manager who leaves be removed by another.
    top_role: Role.manager.rank(),
  },
}

pub State is saved_state.Stored {
  keeps_members = true
  keeps_jobs = true
  staff_role = Role.clerk.rank()  // The lowest rank for an export that takes `Staff`.

  // This runs after every change, whatever made it, and nothing is saved if a rule is broken. Each
  // `proved require` has `stet prove` show that no mutation can break the rule above it. Keep one
  // in this function itself, or those in the functions that it calls aren't passed on to the
  // mutations.
  fn rules(before: State, after: State, edit tx: saved_state.Tx) {
    // A new table won't compile until it's listed here, as a reminder to give it rules.
    State {
      names: _,
      seasons: _,
      engines: _,
      hires: _,
      dropped_hires: _,
      enablings: _,
      reinvitations: _,
      days: _,
      history: _,
      challenges: _,
      payments: _,
    } = after

    tx.guard_rule(
      "only staff can set someone else's name",
      names_are_own(before, after, tx.user_id, tx.role),
    )

    kept_closed_seasons =
      tx.keeps_rule("nothing in a closed season changes", closed_seasons_are_final(before, after))
    proved require kept_closed_seasons

    keep_season_rules(before, after, edit tx)
    keep_hire_rules(before, after, edit tx)
    keep_log_rules(before, after, edit tx)
    keep_challenge_rules(before, after, edit tx)
    keep_closing_rules(before, after, edit tx)
    keep_payment_rules(before, after, edit tx)
  }

  // These are checked at every change too, and a new release checks them on all the saved rows.
  fn invariants(before: State, after: State, edit checks: saved_state.Checks) {
    kept_maximum = checks.keeps_rule(
      "booked and worked days never exceed the maximum",
      maximums_are_respected(before, after),
    )
    proved require kept_maximum

    kept_apart = checks.keeps_rule("no two seasons share a day", seasons_are_apart(before, after))
    proved require kept_apart

    kept_references = checks.keeps_rule(
      "every hire has its season and its engine, which are never removed",
      hires_have_season_and_engine(before, after),
    )
    proved require kept_references

    kept_in_season =
      checks.keeps_rule("every entry is in a hire's season", entries_are_in_season(before, after))
    proved require kept_in_season

    kept_short =
      checks.keeps_rule("a season runs for 1 to 366 days", seasons_fit_in_a_year(before, after))
    proved require kept_short

    // At a start, the proof below needs a test of all the rows at once.
    checks.guard_rule(
      "the saved seasons, hires and entries fit together",
      before.seasons.size() > 0 or has_only_sound_rows(after),
    )

    // Those rules look only at what changed. This proves that they miss nothing, a part at a time.
    spec has_passed = is_sound(before) and checks.have_passed()
    prove if has_passed { has_seasons_apart(after) }
    prove if has_passed { has_whole_hires(after) }
    prove if has_passed { has_entries_in_season(after) }
    prove if has_passed { has_short_seasons(after) }
    proved require if has_passed { is_sound(after) }
  }
}
