// What the screens show of a hire: its terms, its log, and what those will pay.
import time { Date }
import server/backend { Now, Staff, User }
import ../share/hire_id { HireId }
import ../share/pay { Balance, Outlook, Pay, Tally, Terms }
import ../share/wait { Wait }
import ./access { Permissions, VisibleHire }
import ./account
import ./challenges { Challenge }
import ./engines { Nameplate }
import ./last_week
import ./log
import ./owed
import ./payments { Payment }
import ./proposals { EarlierTerms, Proposal }
import ./seasons { Season }
import ./shown_log { Change, Day }
import ./state { State }
import ./today { today }

pub data HireSummary {
  key id: HireId,
  plate: Nameplate,
  owner_name: Text,
  terms: Terms,
  proposal: Proposal?,
  earlier_terms: List<EarlierTerms>,
  days: List<Day>,
  tally: Tally,
  due: Pay,
  outlook: Outlook,
  balance: Balance,
}

pub fn summarize(db: State, hire: VisibleHire) -> HireSummary {
  proved require owed.is_as_saved(db, hire)
  claim result.id == hire.id() and owed.is_true(db, result)

  (terms, days) = (hire.saved.terms, shown_log.days_of(db, hire))
  tally = pay.tally(days.map(day => day.status))
  prove tally.booked == owed.days_logged(db, hire.key, :booked)
  prove tally.worked == owed.days_logged(db, hire.key, :worked)
  prove tally.canceled == owed.days_logged(db, hire.key, :canceled)
  prove tally.faults == owed.days_logged(db, hire.key, :fault)
  due = pay.pay_due(terms, tally)
  HireSummary {
    id: hire.id(),
    plate: engines.plate_of(access.engine_of(db, hire)),
    owner_name: account.name_of(db, hire.owner_id),
    terms,
    proposal: proposals.proposal_of(db, hire),
    earlier_terms: proposals.earlier_terms(hire),
    days,
    tally,
    due,
    outlook: pay.outlook(terms, tally),
    balance: payments.balance_given(db, hire, due),
  }
}

// The claims are for privacy.stet, whose proof can't follow the `map` without them.
pub fn summarize_all(db: State, hires: [VisibleHire]) -> List<HireSummary> {
  proved require every hire in hires { owed.is_as_saved(db, hire) }
  claim result.size == hires.size
  claim every i in 0..hires.size {
    summarize(db, hires[i]) returns _ and identical(result[i], summarize(db, hires[i]))
  }

  hires.map(hire => summarize(db, hire))
}

// The seasons that someone may see, and the hires that they may see in one of those.
pub data Overview { today: Date, seasons: List<Season>, season: Season?, hires: List<HireSummary> }

export query season(user: User, db: State, now: Now, season_id: Text?) -> Overview {
  claim if succeeds { owed.is_whole_and_true(db, user, result) }

  overview_for(db, user, now, season_id)
}

// The same, for a screen that's only for staff.
export query roster(staff: Staff, db: State, now: Now, season_id: Text?) -> Overview {
  claim if succeeds { owed.is_whole_and_true(db, User.of_staff(staff), result) }

  overview_for(db, User.of_staff(staff), now, season_id)
}

// Gives the current season if `season_id` isn't one that the user may see.
fn overview_for(db: State, user: User, now: Moment, season_id: Text?) -> Overview {
  claim owed.is_whole_and_true(db, user, result)
  claim result.seasons
    == seasons.newest_first(db).filter(it => access.is_in_season(db, user, it.id))

  visible = seasons.newest_first(db).filter(it => access.may_see_season(db, user, it.id))
  chosen = visible.first_where(it => it.id == season_id) else current(visible, today(now))
  hires = chosen.map(it => summaries_in(db, user, it.id)) else []
  Overview { today: today(now), seasons: visible, season: chosen, hires }
}

pub fn summaries_in(db: State, user: User, season_id: Str) -> List<HireSummary> {
  spec keys = access.visible_keys(db, user, season_id)
  claim every summary in result { owed.is_true(db, summary) }
  claim is_permutation(result.map(summary => owed.key_for(summary.id)), keys)
  claim result.sum(summary => summary.due.total.units)
    == keys.sum(key => owed.pence_for_hire(db, key))

  summaries = summarize_all(db, access.hires_in(db, user, season_id))
  prove summaries.map(summary => owed.key_for(summary.id)) == keys
  prove summaries.map(summary => summary.due.total.units)
    == keys.map(key => owed.pence_for_hire(db, key))
  prove summaries.sum(summary => summary.due.total.units)
    == keys.sum(key => owed.pence_for_hire(db, key))
  summaries.sorted_by(summary => summary.plate.name.lower_ascii())
}

// This is the open season that began last, or else the next to begin, or else the last to close.
fn current(newest_first: [Season], date: Date) -> Season? {
  open = newest_first.filter(it => it.closed_on is none)
  open.first_where(it => it.details.first_day <= date) else open.last() else newest_first.first()
}

// A hire that a day could be moved to. It's full if it's at its maximum.
pub data Destination { key id: HireId, plate: Nameplate, unused_days: Int, is_full: Bool }

// The season's other hires that have no entry on a date. Those with the most unused days come
// first, and the sort is stable, so ties stay in order of name.
export query destinations(staff: Staff, db: State, id: HireId, date: Date) -> List<Destination> {
  summaries_in(db, User.of_staff(staff), id.season_id)
    .filter(it => it.id != id and not it.days.any(day => day.date == date))
    .map(it => Destination {
      id: it.id,
      plate: it.plate,
      unused_days: it.outlook.unused_days,
      is_full: it.outlook.days_left <= 0,
    })
    .sorted_by(it => -it.unused_days)
}

pub data HirePage {
  today: Date,
  season: Season,
  wait: Wait?,  // It's none once the season is closed.
  hire: HireSummary,
  history: List<Change>,
  challenges: List<Challenge>,
  payments: List<Payment>,
  may: Permissions,
}

export query hire(user: User, db: State, now: Now, id: HireId) -> HirePage {
  claim if succeeds { result.hire.id == id and owed.is_true(db, result.hire) }
  claim if succeeds {
    owed.are_true_payments(db, owed.key_for(id), result.payments)
  }

  found = access.hire(db, user, id)
  saved = access.season_of(db, found)
  HirePage {
    today: today(now),
    season: seasons.shown(id.season_id, saved),
    wait: if saved.is_closed() { none } else { last_week.wait_for_hire(db, saved, found) },
    hire: summarize(db, found),
    history: shown_log.history_of(db, user, found),
    challenges: challenges.challenges_of(db, user, found),
    payments: payments.listed_for(db, found),
    may: access.permissions(db, user, found, today(now)),
  }
}
