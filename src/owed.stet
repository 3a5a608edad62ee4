// What the railway owes, as the brief puts it, worked out straight from the saved rows. None of
// this runs. The queries that send figures claim to agree with it, so it finds the rows and works
// out the totals without their code.
import time { Date }
import server/backend { User }
import server/private_rows
import ../share/hire_id { HireId }
import ../share/pay { Balance, Kind, Pounds, Status, Terms }
import ./access { VisibleHire }
import ./overview { HireSummary, Overview }
import ./payments { Books, HireAccount, Payment }
import ./rows { HireKey }
import ./state { State }

// A proposal doesn't count until it's accepted.
pub spec fn agreed_terms(db: State, hire: HireKey) -> Terms? {
  stored = try db.hires.row(hire)
  stored.read(private_rows.read_as(stored.owner))?.terms
}

pub spec fn is_as_saved(db: State, hire: VisibleHire) -> Bool {
  agreed_terms(db, hire.key) == hire.saved.terms
}

pub spec fn statuses(db: State, hire: HireKey) -> List<Status> {
  db.saved_log(hire).map(((_, entry)) => entry.status)
}

pub spec fn days_logged(db: State, hire: HireKey, status: Status) -> Int {
  statuses(db, hire).count(it => it == status)
}

pub spec fn pence_for_hire(db: State, hire: HireKey) -> Int {
  terms = agreed_terms(db, hire) else return 0
  guaranteed = terms.minimum_days - days_logged(db, hire, :fault)
  terms.daily_fee.units * max(days_logged(db, hire, :worked), guaranteed)
}

spec fn has_closed(db: State, hire: HireKey) -> Bool {
  db.seasons.row(hire.season_id)?.closed_on is not none
}

pub spec fn pence_payable(db: State, hire: HireKey) -> Int {
  if has_closed(db, hire) { return pence_for_hire(db, hire) }
  terms = agreed_terms(db, hire) else return 0
  terms.daily_fee.units * days_logged(db, hire, :worked)
}

pub spec fn pence_in(payment: rows.Payment) -> Int {
  if payment.voiding is not none { return 0 }
  if payment.kind is :refund { -payment.amount.units } else { payment.amount.units }
}

pub spec fn pence_paid(db: State, hire: HireKey) -> Int {
  db.saved_payments(hire).sum(((_, payment)) => pence_in(payment))
}

// It's below zero if the hire is paid ahead or overpaid.
pub spec fn pence_to_pay(db: State, hire: HireKey) -> Int {
  pence_payable(db, hire) - pence_paid(db, hire)
}

// Whether a hire has the same total due, the same amount payable and the same amount paid in both.
pub spec fn has_same_pay(a: State, b: State, hire: HireKey) -> Bool {
  pence_for_hire(a, hire) == pence_for_hire(b, hire)
    and pence_payable(a, hire) == pence_payable(b, hire)
    and pence_paid(a, hire) == pence_paid(b, hire)
}

pub spec fn is_true_balance(db: State, hire: HireKey, balance: Balance) -> Bool {
  balance.payable.units == pence_payable(db, hire)
    and balance.paid.units == pence_paid(db, hire)
    and balance.is_final == has_closed(db, hire)
}

// Whether a list has each of a hire's saved payments just once, as it was saved, and they add up to
// what's paid.
pub spec fn are_true_payments(db: State, hire: HireKey, listed: [Payment]) -> Bool {
  is_permutation(
    listed.map(it => facts_shown(it)),
    db.saved_payments(hire).map(((key, it)) => facts_saved(key, it)),
  ) and listed.sum(it => pence_shown(it)) == pence_paid(db, hire)
}

pub data Facts { id: Text, kind: Kind, amount: Pounds, date: Date, reference: Text, is_void: Bool }

pub spec fn facts_saved(key: rows.PaymentKey, payment: rows.Payment) -> Facts {
  rows.Payment { kind, amount, date, reference, voiding, .. } = payment
  Facts { id: key.1, kind, amount, date, reference, is_void: voiding is not none }
}

pub spec fn facts_shown(payment: Payment) -> Facts {
  Payment { id, kind, amount, date, reference, voiding, .. } = payment
  Facts { id: id.id, kind, amount, date, reference, is_void: voiding is not none }
}

pub spec fn pence_shown(payment: Payment) -> Int {
  if payment.voiding is not none { return 0 }
  if payment.kind is :refund { -payment.amount.units } else { payment.amount.units }
}

// This doesn't call `HireKey.new`, so that the claims would notice a slip there.
pub spec fn key_for(id: HireId) -> HireKey {
  HireKey { season_id: id.season_id, engine_id: id.engine_id }
}

// Whether the books have each hire that the user may see, just once, with its true balance.
pub spec fn are_true_books(db: State, user: User, books: Books) -> Bool {
  books.hires.map(it => key_for(it.id)) == access.all_visible_keys(db, user)
    and every it in books.hires { is_true_account(db, it) }
}

pub spec fn is_true_account(db: State, account: HireAccount) -> Bool {
  hire = key_for(account.id)
  db.hires.row(hire)?.owner == account.owner_id
    and is_true_balance(db, hire, account.balance)
    and are_true_payments(db, hire, account.payments)
}

pub spec fn hire_keys(db: State, season_id: Str) -> List<HireKey> {
  db.hires.entries().map(((key, _)) => key).filter(key => key.season_id == season_id)
}

pub spec fn pence_for_season(db: State, season_id: Str) -> Int {
  hire_keys(db, season_id).sum(hire => pence_for_hire(db, hire))
}

// Whether each figure in a summary comes from that hire's own saved log and agreed terms.
pub spec fn is_true(db: State, summary: HireSummary) -> Bool {
  hire = key_for(summary.id)
  HireSummary { terms, days, tally, due, outlook, .. } = summary
  agreed_terms(db, hire) == terms
    and days.map(day => day.date) == db.saved_log(hire).map(((key, _)) => key.1)
    and days.map(day => day.status) == statuses(db, hire)
    and tally.booked == days_logged(db, hire, :booked)
    and tally.worked == days_logged(db, hire, :worked)
    and tally.canceled == days_logged(db, hire, :canceled)
    and tally.faults == days_logged(db, hire, :fault)
    and due == pay.pay_due(terms, tally)
    and outlook == pay.outlook(terms, tally)
    and due.total.units == pence_for_hire(db, hire)
    and is_true_balance(db, hire, summary.balance)
}

// Whether an overview has each of its season's hires that the user may see, just once, and no
// other.
pub spec fn is_whole_and_true(db: State, user: User, shown: Overview) -> Bool {
  season = shown.season else return shown.hires.is_empty()
  is_permutation(
    shown.hires.map(summary => key_for(summary.id)),
    access.visible_keys(db, user, season.id),
  ) and every summary in shown.hires { is_true(db, summary) }
}
