// What the railway owes, as the brief puts it, worked out straight from the saved rows. None of
// this runs. The queries that send figures claim to agree with it, so it finds the rows and works
// out the totals without their code.
import server/backend { User }
import server/private_rows
import ../share/pay { Status, Terms }
import ./access { VisibleHire }
import ./overview { HireSummary, Overview }
import ./rows { HireKey }
import ./state { State }

// A proposal doesn't count until it's accepted.
pub spec fn agreed_terms(db: State, hire: HireKey) -> Terms? {
  stored = try db.hires.row(hire)
  stored.read(private_rows.read_as(stored.owner))?.terms
}

pub spec fn is_as_saved(db: State, hire: VisibleHire) -> Bool {
  agreed_terms(db, hire.key) == hire.saved.terms
}

pub spec fn statuses(db: State, hire: HireKey) -> List<Status> {
  db.saved_log(hire).map(((_, entry)) => entry.status)
}

pub spec fn days_logged(db: State, hire: HireKey, status: Status) -> Int {
  statuses(db, hire).count(it => it == status)
}

pub spec fn pence_for_hire(db: State, hire: HireKey) -> Int {
  terms = agreed_terms(db, hire) else return 0
  guaranteed = terms.minimum_days - days_logged(db, hire, :fault)
  terms.daily_fee.units * max(days_logged(db, hire, :worked), guaranteed)
}

pub spec fn hire_keys(db: State, season_id: Str) -> List<HireKey> {
  db.hires.entries().map(((key, _)) => key).filter(key => key.season_id == season_id)
}

pub spec fn pence_for_season(db: State, season_id: Str) -> Int {
  hire_keys(db, season_id).sum(hire => pence_for_hire(db, hire))
}

pub spec fn key_of(summary: HireSummary) -> HireKey {
  HireKey { season_id: summary.id.season_id, engine_id: summary.id.engine_id }
}

// Whether each figure in a summary comes from that hire's own saved log and agreed terms.
pub spec fn is_true(db: State, summary: HireSummary) -> Bool {
  hire = key_of(summary)
  HireSummary { terms, days, tally, due, outlook, .. } = summary
  agreed_terms(db, hire) == terms
    and days.map(day => day.date) == db.saved_log(hire).map(((key, _)) => key.1)
    and days.map(day => day.status) == statuses(db, hire)
    and tally.booked == days_logged(db, hire, :booked)
    and tally.worked == days_logged(db, hire, :worked)
    and tally.canceled == days_logged(db, hire, :canceled)
    and tally.faults == days_logged(db, hire, :fault)
    and due == pay.pay_due(terms, tally)
    and outlook == pay.outlook(terms, tally)
    and due.total.units == pence_for_hire(db, hire)
}

// Whether an overview has each of its season's hires that the user may see, just once, and no
// other.
pub spec fn is_whole_and_true(db: State, user: User, shown: Overview) -> Bool {
  season = shown.season else return shown.hires.is_empty()
  is_permutation(
    shown.hires.map(summary => key_of(summary)),
    access.visible_keys(db, user, season.id),
  ) and every summary in shown.hires { is_true(db, summary) }
}
