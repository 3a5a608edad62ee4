// What a season pays for one engine, worked out from its terms and its log. The server uses this
// for every figure, and the page to show what a change would do.
import json { Json }
import time { Date }

pub type Pounds = Decimal(2)

pub type DailyFee = Pounds where 0 < it <= 100_000, "Enter a fee above 0 and up to 100,000."
pub type DayCount = Int where 0 <= it <= 366, "Enter a number of days from 0 to 366."
pub type Maximum = Int where 1 <= it <= 366, "Enter a number of days from 1 to 366."

pub data Terms { daily_fee: DailyFee, minimum_days: DayCount, maximum_days: Maximum }
  where @minimum_days <= @maximum_days, "The minimum can't be more than the maximum."

// Both sides of a hire see all of its terms.
pub Terms is Json

// What the log says of a day.
pub table Status | label: Str {
  booked         | "Booked"
  worked         | "Worked"
  canceled       | "Canceled by the railway"
  fault          | "Lost to an engine fault"
}

pub fn Status.counts_toward_maximum(self) -> Bool {
  claim result == (self != :canceled and self != :fault)

  self is :booked | :worked
}

// Whether a day can be given this status today. A day can be lost ahead of time, but not worked.
pub fn Status.is_possible(self, date: Date, today: Date) -> Bool {
  match self {
    :booked => date >= today
    :worked => date <= today
    :canceled | :fault => true
  }
}

// How many days of each kind a log has.
pub data Tally {
  booked: DayCount = 0,
  worked: DayCount = 0,
  canceled: DayCount = 0,
  faults: DayCount = 0,
}

pub fn tally(log: [Status]) -> Tally {
  require log.size <= 366
  claim result.booked == log.count(status => status == :booked)
  claim result.worked == log.count(status => status == :worked)
  claim result.canceled == log.count(status => status == :canceled)
  claim result.faults == log.count(status => status == :fault)

  Tally {
    booked: log.count(status => status == :booked),
    worked: log.count(status => status == :worked),
    canceled: log.count(status => status == :canceled),
    faults: log.count(status => status == :fault),
  }
}

pub fn fees_for(terms: Terms, days: Size) -> Pounds {
  fee: Pounds = terms.daily_fee
  fee * days
}

// What's due if the season ends with no more days worked or lost.
pub data Pay {
  guaranteed_days: DayCount,
  fees: Pounds,
  top_up_days: DayCount,
  top_up: Pounds,
  total: Pounds,
}

pub fn pay_due(terms: Terms, days: Tally) -> Pay {
  claim result.guaranteed_days == max(0, terms.minimum_days - days.faults)
  claim result.fees == terms.daily_fee * days.worked
  claim result.top_up == terms.daily_fee * result.top_up_days
  claim result.total == result.fees + result.top_up

  // An owner is never paid for less than the guarantee, or twice for one day.
  claim days.worked + result.top_up_days == max(days.worked, result.guaranteed_days)
  claim result.total == terms.daily_fee * max(days.worked, result.guaranteed_days)

  guaranteed_days = max(0, terms.minimum_days - days.faults)
  top_up_days = max(0, guaranteed_days - days.worked)
  (fees, top_up) = (fees_for(terms, days.worked), fees_for(terms, top_up_days))
  Pay { guaranteed_days, fees, top_up_days, top_up, total: fees + top_up }
}

// How the season will end if every booked day is worked.
pub data Outlook {
  unused_days: DayCount,  // These are guaranteed, but neither worked nor booked.
  unused_cost: Pounds,
  total: Pounds,
  days_left: Int,  // This many more can be booked before the maximum.
}

pub fn outlook(terms: Terms, days: Tally) -> Outlook {
  claim result.unused_days == max(0, terms.minimum_days - days.faults - days.worked - days.booked)
  claim result.unused_cost == terms.daily_fee * result.unused_days
  claim result.total == terms.daily_fee * (days.worked + days.booked + result.unused_days)
  claim result.days_left + days.worked + days.booked == terms.maximum_days

  used_days = days.worked + days.booked
  unused_days = max(0, pay_due(terms, days).guaranteed_days - used_days)
  Outlook {
    unused_days,
    unused_cost: fees_for(terms, unused_days),
    total: fees_for(terms, used_days + unused_days),
    days_left: terms.maximum_days - used_days,
  }
}

// ## What's been paid

pub type Amount = Pounds where it > 0, "Enter an amount above 0."

// A payment goes to the owner, and a refund comes back from them.
pub table Kind | label: Str {
  payment      | "Payment"
  refund       | "Refund"
}

// What a payment or a refund adds to what's paid.
pub fn counted(kind: Kind, amount: Pounds, is_void: Bool) -> Pounds {
  if is_void { return 0 }
  if kind is :payment { amount } else { -amount }
}

// Where a hire stands. It's final once its season has closed.
pub data Balance { payable: Pounds, paid: Pounds, is_final: Bool }

// The top-up has to wait for the closing, since a fault could still lower it.
pub fn balance(due: Pay, paid: Pounds, is_final: Bool) -> Balance {
  Balance { payable: if is_final { due.total } else { due.fees }, paid, is_final }
}

pub fn Balance.owed(self) -> Pounds {
  claim result.units == max(0, @payable.units - @paid.units)

  if @payable > @paid { @payable - @paid } else { 0 }
}

// What's paid ahead, or overpaid.
pub fn Balance.excess(self) -> Pounds {
  claim result.units == max(0, @paid.units - @payable.units)

  if @paid > @payable { @paid - @payable } else { 0 }
}

pub fn Balance.is_settled(self) -> Bool { @paid == @payable }

// The largest payment or refund that may be recorded.
pub fn Balance.most(self, kind: Kind) -> Pounds {
  if kind is :payment { @owed() } else { @excess() }
}

// The two are never netted, since what's paid ahead on one hire doesn't settle another.
pub data Totals { owed: Pounds, excess: Pounds }

pub fn totals(balances: [Balance]) -> Totals {
  claim result.owed.units == balances.sum(it => max(0, it.payable.units - it.paid.units))
  claim result.excess.units == balances.sum(it => max(0, it.paid.units - it.payable.units))

  Totals { owed: balances.sum(it => it.owed()), excess: balances.sum(it => it.excess()) }
}

// ## What one more day in the log does

pub proof fn a_fault_lowers_the_guarantee_by_one(terms: Terms, log: [Status]) {
  require log.size < 366
  claim pay_due(terms, tally(log + [Status.fault])).guaranteed_days
    == max(0, pay_due(terms, tally(log)).guaranteed_days - 1)
}

pub proof fn a_cancellation_costs_the_owner_nothing(terms: Terms, log: [Status]) {
  require log.size < 366
  claim pay_due(terms, tally(log + [Status.canceled])) == pay_due(terms, tally(log))
}

pub proof fn working_a_day_never_costs_the_owner(terms: Terms, log: [Status]) {
  require log.size < 366
  claim pay_due(terms, tally(log + [Status.worked])).total >= pay_due(terms, tally(log)).total
}

pub proof fn nobody_is_paid_beyond_the_maximum(terms: Terms, days: Tally) {
  require days.worked <= terms.maximum_days
  claim 0 <= pay_due(terms, days).total <= terms.daily_fee * terms.maximum_days
}
