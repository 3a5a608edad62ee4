// Recording what's been paid on a hire. No money moves here.
import calls { Seen }
import time { Date }
import server/backend { Now, Staff, Tx, User }
import ../share/hire_id { HireId }
import ../share/pay { Amount, Balance, Kind, Pay, Pounds }
import ../share/wording
import ./access { VisibleHire }
import ./account
import ./engines { Nameplate }
import ./notices
import ./owed
import ./rows { Reference, VoidReason }
import ./state { State }
import ./today { today }

pub data PaymentId { hire: HireId, id: Text }
pub data Voiding { reason: Text, by: Text, at: Moment }

// A payment or a refund, as a screen shows it.
pub data Payment {
  key id: PaymentId,
  kind: Kind,
  amount: Amount,
  date: Date,
  reference: Text,
  by: Text,
  at: Moment,
  voiding: Voiding?,
}

// A hire's payments and refunds. The newest date comes first, and then the last to be recorded.
pub fn listed_for(db: State, hire: VisibleHire) -> List<Payment> {
  claim owed.are_true_payments(db, hire.key, result)

  shown = db.payments_of(hire).map(((key, saved)) => Payment {
    id: PaymentId { hire: hire.id(), id: key.1 },
    kind: saved.kind,
    amount: saved.amount,
    date: saved.date,
    reference: saved.reference,
    by: account.name_of(db, saved.by),
    at: saved.at,
    voiding: saved.voiding.map(it => Voiding {
      reason: it.reason,
      by: account.name_of(db, it.by),
      at: it.at,
    }),
  })

  spec saved = db.saved_payments(hire.key)
  prove shown.map(it => owed.facts_shown(it)) == saved.map(((key, it)) => owed.facts_saved(key, it))
  prove shown.map(it => owed.pence_shown(it)) == saved.map(((_, it)) => owed.pence_in(it))
  prove shown.sum(it => owed.pence_shown(it)) == owed.pence_paid(db, hire.key)
  spec unsorted = shown
  listed = shown.sorted_by(it => it.date).reversed()
  prove is_permutation(listed, unsorted)
  listed
}

fn counted(payment: rows.Payment) -> Pounds {
  pay.counted(payment.kind, payment.amount, payment.voiding is not none)
}

fn paid_on(db: State, hire: VisibleHire) -> Pounds {
  claim result.units == owed.pence_paid(db, hire.key)

  db.payments_of(hire).sum(((_, payment)) => counted(payment))
}

pub fn balance_given(db: State, hire: VisibleHire, due: Pay) -> Balance {
  pay.balance(due, paid_on(db, hire), access.season_of(db, hire).is_closed())
}

fn balance_of(db: State, hire: VisibleHire) -> Balance {
  proved require owed.is_as_saved(db, hire)
  claim owed.is_true_balance(db, hire.key, result)

  tally = pay.tally(db.entries(hire).map(((_, entry)) => entry.status))
  balance_given(db, hire, pay.pay_due(hire.saved.terms, tally))
}

pub data HireAccount {
  key id: HireId,
  plate: Nameplate,
  season_name: Text,
  season_began: Date,
  owner_id: Text,
  owner_name: Text,
  balance: Balance,
  payments: List<Payment>,
}

pub fn account_of(db: State, hire: VisibleHire) -> HireAccount {
  proved require owed.is_as_saved(db, hire) and db.hires.row(hire.key)?.owner == hire.owner_id
  claim result.id == hire.id() and owed.is_true_account(db, result)

  season = access.season_of(db, hire)
  HireAccount {
    id: hire.id(),
    plate: engines.plate_of(access.engine_of(db, hire)),
    season_name: season.name,
    season_began: season.first_day,
    owner_id: hire.owner_id,
    owner_name: account.name_of(db, hire.owner_id),
    balance: balance_of(db, hire),
    payments: listed_for(db, hire),
  }
}

// Every hire that the user may see, in all seasons.
pub data Books { today: Date, hires: List<HireAccount> }

export query books(user: User, db: State, now: Now) -> Books {
  claim if succeeds { owed.are_true_books(db, user, result) }

  Books { today: today(now), hires: access.all_hires(db, user).map(hire => account_of(db, hire)) }
}

// The season may have closed.
export mutation record(
  staff: Staff,
  edit db: State,
  edit tx: Tx,
  id: HireId,
  kind: Kind,
  amount: Amount,
  date: Date,
  reference: Reference = "",
) {
  spec pence = if kind is :payment { amount.units } else { -amount.units }
  claim if succeeds { state.has_paid_just(old db, db, owed.key_for(id), pence) }

  access.check_manager(staff)
  hire = access.hire(db, User.of_staff(staff), id)
  save(edit db, edit tx, hire, kind, amount, date, reference)
  notices.tell_owner(db, edit tx, hire, "the railway has recorded a {kind.name}")
}

// A line of a pay run.
pub data Owing { hire: HireId, amount: Pounds }

// Pays each of the hires all that it's owed, or else none of them.
export mutation run(
  staff: Staff,
  edit db: State,
  edit tx: Tx,
  seen: Seen<List<Owing>>,
  date: Date,
  reference: Reference = "",
) {
  // Each hire was owed just what the manager saw, and is now settled. No other is paid anything.
  claim if succeeds {
    every line in seen.value {
      owed.pence_to_pay(old db, owed.key_for(line.hire)) == line.amount.units
        and owed.pence_to_pay(db, owed.key_for(line.hire)) == 0
    }
  }

  claim if succeeds {
    every key: rows.HireKey {
      seen.value.any(line => owed.key_for(line.hire) == key) or db.has_same_payments(old db, key)
    }
  }

  access.check_manager(staff)
  if seen.value.is_empty() { fail calls.invalid("Pick at least one hire.") }
  hires = seen.value.map(it => access.hire(db, User.of_staff(staff), it.hire))
  owings = hires.map(hire => Owing { hire: hire.id(), amount: balance_of(db, hire).owed() })
  seen.check_unchanged(
    owings,
    message: "What's owed has changed since you saw it, so nothing was recorded. Check the new total.",
  )

  for i, hire in hires {
    invariant state.has_only_settled(old db, db)
    invariant every done in 0..i { owed.pence_to_pay(db, hires[done].key) == 0 }

    amount = Amount.of(owings[i].amount)
      else fail calls.invalid("Only a hire that's owed something can be paid.")
    save(edit db, edit tx, hire, :payment, amount, date, reference)
  }

  notices.tell_of_pay_run(edit tx, hires)
}

// Every payment and refund is saved by this function, which keeps to what's payable.
fn save(
  edit db: State,
  edit tx: Tx,
  hire: VisibleHire,
  kind: Kind,
  amount: Amount,
  date: Date,
  reference: Reference,
) {
  proved require owed.is_as_saved(db, hire)

  // The rules would hold if nothing could ever be paid, so this says just when it can.
  spec pence = if kind is :payment { amount.units } else { -amount.units }
  spec to_pay = owed.pence_to_pay(old db, hire.key)
  claim succeeds == (date <= today(tx.now) and (0 < pence <= to_pay or to_pay <= pence < 0))
  claim if succeeds { state.has_paid_just(old db, db, hire.key, pence) }

  if date > today(tx.now) {
    fail calls.invalid("The date can't be later than today.", field: "date")
  }

  most = balance_of(db, hire).most(kind)
  if amount > most {
    verb = if kind is :payment { "paid" } else { "refunded" }
    fail calls.invalid("The most that can be {verb} is {wording.money(most)}.", field: "amount")
  }

  payment = rows.Payment { kind, amount, date, reference, by: tx.user_id, at: tx.now }
  db.add_payment(edit tx, hire, payment)
}

// Nothing else about a payment ever changes, so this needs only its id.
export mutation void(staff: Staff, edit db: State, edit tx: Tx, id: PaymentId, reason: VoidReason) {
  access.check_manager(staff)
  hire = access.hire(db, User.of_staff(staff), id.hire)
  payment = db.payment(hire, id.id) else fail calls.not_found("There's no such payment.")
  if payment.voiding is not none {
    fail calls.invalid("That {payment.kind.name} is already void.")
  }

  if counted(payment) > paid_on(db, hire) {
    fail calls.invalid("That would take what's paid below {wording.money(0)}. Void a refund first.")
  }

  db.void_payment(hire, id.id, rows.Voiding { reason, by: tx.user_id, at: tx.now })
  notices.tell_owner(db, edit tx, hire, "the railway has voided a {payment.kind.name}")
}
