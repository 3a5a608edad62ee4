// The rules about payments and refunds.
part of state

fn keep_payment_rules(before: State, after: State, edit tx: saved_state.Tx) {
  kept_payments = tx.keeps_rule(
    "a manager records a payment truly, and it changes only by being voided once",
    payments_take_their_course(before, after, tx.user_id, tx.role, tx.now),
  )
  proved require kept_payments

  kept_payable = tx.keeps_rule(
    "a payment is for no more than is owed, and a refund for no more than is paid over",
    payments_stop_at_payable(before, after),
  )
  proved require kept_payable

  kept_above_nothing =
    tx.keeps_rule("what's paid is never below nothing", nothing_is_paid_below_zero(before, after))
  proved require kept_above_nothing

  kept_with_hires =
    tx.keeps_rule("a payment stays with its hire", payments_have_their_hires(before, after))
  proved require kept_with_hires

  kept_apart_from_seasons =
    tx.keeps_rule("a payment changes nothing else", payments_change_nothing_else(before, after))
  proved require kept_apart_from_seasons
}

fn payments_take_their_course(
  before: State,
  after: State,
  user_id: Str,
  rank: Int,
  now: Moment,
) -> Bool {
  after.payments.all_changes(before.payments, (_, old_row, new_row) => {
    payment = new_row else return false
    roles.is_manager(rank) and match (old_row, payment.voiding) {
      (none, none) => payment.by == user_id and payment.at == now and payment.date <= today(now)
      (some(was), some(voiding)) =>
        was == Payment { ..payment, voiding: none } and voiding.by == user_id and voiding.at == now
      else => false
    }
  })
}

// A void is left out, since voiding a refund may well leave a hire overpaid.
fn payments_stop_at_payable(before: State, after: State) -> Bool {
  after.payments.all_changes(before.payments, (key, old_row, new_row) => {
    (none, some(payment)) = (old_row, new_row) else return true
    (paid, payable) = (pence_paid(after, key.0), pence_payable(after, key.0))
    if payment.kind is :payment { paid <= payable } else { paid >= payable }
  })
}

// A proof starts from any rows at all. Every hire really starts with nothing paid.
fn nothing_is_paid_below_zero(before: State, after: State) -> Bool {
  after.payments.all_changes(before.payments, (key, _, _) => {
    paid = pence_paid(after, key.0)
    paid >= 0 or paid >= pence_paid(before, key.0)
  })
}

// These two share no sums with the mutations, so they would notice a slip there.
fn pence_paid(db: State, hire: HireKey) -> Int {
  claim result == owed.pence_paid(db, hire)

  db.payments_under(hire).sum(((_, payment)) => match (payment.kind, payment.voiding) {
    (:payment, none) => payment.amount.units
    (:refund, none) => -payment.amount.units
    else => 0
  })
}

fn pence_payable(db: State, hire: HireKey) -> Int {
  claim result == owed.pence_payable(db, hire)

  terms = inside(db.hires.get(hire) else return 0).terms
  statuses = db.entries_under(hire).map(((_, entry)) => entry.status)
  worked: Int = statuses.count(it => it == :worked)
  guaranteed = terms.minimum_days - statuses.count(it => it == :fault)
  is_closed = db.seasons.get(hire.season_id)?.closed_on is not none
  terms.daily_fee.units * if is_closed { max(worked, guaranteed) } else { worked }
}

// A hire keeps its owner, so its payments do too.
fn payments_have_their_hires(before: State, after: State) -> Bool {
  after.payments.all_changes(before.payments, (key, _, _) => after.hires.has(key.0))
    and after.hires.all_changes(
      before.hires,
      (key, _, hire) => hire is not none or after.payments.count_under(key) == 0,
    )
}

// So it can't restart the week before closing, which runs from what's in these tables.
fn payments_change_nothing_else(before: State, after: State) -> Bool {
  is_unchanged(before.payments, after.payments)
    or (is_unchanged(before.seasons, after.seasons)
      and is_unchanged(before.hires, after.hires)
      and is_unchanged(before.enablings, after.enablings)
      and is_unchanged(before.reinvitations, after.reinvitations)
      and is_unchanged(before.days, after.days)
      and is_unchanged(before.history, after.history)
      and is_unchanged(before.challenges, after.challenges))
}
