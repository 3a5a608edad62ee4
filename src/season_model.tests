// A plain model of one hire, written from SPEC.md and NOTES.md. It shares no code with the server.
// Days are numbers, and the season runs from day 0 to `last_day`.
import ../share/pay { Kind, Pounds, Status, Terms }
import ../share/stage { Stage }

pub const last_day = 5

// The whole days that an owner gets before the season closes.
pub const week = 7

// Something that is asked of one hire.
pub type Step =
  | book(List<Int>)
  | record(Int, Status)
  | unbook(Int)
  | challenge(Int, Status)
  | end_challenge(Int, Stage)
  | propose(Terms)
  | accept
  | decline

pub data ModelHire {
  terms: Terms,
  proposed: Terms? = none,
  log: Map<Int, Status> = Map(),
  history: List<(Int, Status?)> = [],
  moved_lines: List<Int> = [],  // The places in the history of the lines that are for a move.
  open: Map<Int, Status> = Map(),  // What each open challenge asks for.
  raised: List<Int> = [],  // The day of every challenge that there has been.
  rejected: List<(Int, Status)> = [],  // What's been refused for a day since it last changed.
  days_to_wait: Int = 0,  // How many more midnights have to pass before closing.
  payments: List<ModelPayment> = [],  // in the order that they were recorded
}

pub data ModelPayment { kind: Kind, amount: Pounds, day: Int, is_void: Bool = false }

// The rest of today isn't a whole day.
pub fn ModelHire.restart_wait(edit self) { @days_to_wait = week + 1 }

pub fn ModelHire.pass_midnight(edit self, new_day: Int) {
  @rejected.retain(it => it.0 != new_day)  // Any so far was made before this day came.
  if new_day <= last_day { @restart_wait() } else if @days_to_wait > 0 { @days_to_wait -= 1 }
}

pub fn ModelHire.count(self, status: Status) -> Int { @log.count((_, it) => it == status) }

// Returns none if the step has to be refused.
pub fn ModelHire.after(self, step: Step, today: Int) -> ModelHire? {
  var next = copy self
  is_allowed = next.try_step(step, today)
  if is_allowed and next.fits(next.terms) { next } else { none }
}

// The day leaves one log as a removed booking does, and is booked in the other. Returns none if
// either half has to be refused.
pub fn after_moving(
  giver: ModelHire,
  taker: ModelHire,
  day: Int,
  today: Int,
) -> (ModelHire, ModelHire)? {
  var gave = try giver.after(:unbook(day), today), took = try taker.after(:book([day]), today)
  gave.moved_lines.push(giver.history.size)
  took.moved_lines.push(taker.history.size)
  (gave, took)
}

fn ModelHire.fits(self, terms: Terms) -> Bool {
  @count(:booked) + @count(:worked) <= terms.maximum_days
}

fn ModelHire.try_step(edit self, step: Step, today: Int) -> Bool {
  match step {
    :book(days) => for day in days {
      if day > last_day or @log.has(day) { return false }
      @set(day, :booked)
    }
    :record(day, status) => {
      if @log.get(day) == status { return true }
      if @open.has(day) { return false }
      if (status is :worked and day > today) or (status is :booked and day < today) { return false }
      @set(day, status)
    }
    :unbook(day) => {
      if @open.has(day) or @log.get(day) != some(:booked) or day <= today { return false }
      @set(day, none)
    }
    :challenge(day, status) => {
      if @open.has(day) or @rejected.has((day, status)) { return false }
      if status is :booked or @log.get(day) == status { return false }
      if status is :worked and day > today { return false }
      @open[day] = status
      @raised.push(day)
    }
    :end_challenge(day, stage) => {
      claimed = @open.swap_remove(day) else return false
      if stage is :withdrawn and @raised.count(it => it == day) > 3 { return false }
      if stage is :upheld { @set(day, claimed) }
      if stage is :rejected { @rejected.push((day, claimed)) }
    }
    :propose(terms) => {
      if terms == @terms or not @fits(terms) { return false }
      @proposed = terms
    }
    :accept => @terms = @proposed.take() else return false
    :decline => return @proposed.take() is not none
  }

  true
}

fn ModelHire.set(edit self, day: Int, status: Status?) {
  if status is some(it) { @log[day] = it } else { _ = @log.swap_remove(day) }
  @history.push((day, status))
  @restart_wait()
  @rejected.retain(it => it.0 != day)
}

pub data Figures { fees: Pounds = 0, top_up: Pounds = 0, unused_cost: Pounds = 0 }

// The owner starts with a voucher for each day of the minimum. A worked day uses one up, a fault
// tears one up, and those that are left are paid. A voucher is unused unless a booking covers it.
pub fn ModelHire.figures(self) -> Figures {
  var figures = Figures {}, vouchers: Int = @terms.minimum_days
  for _, status in @log {
    if status is :worked { figures.fees += @terms.daily_fee }
    if status is :worked | :fault and vouchers > 0 { vouchers -= 1 }
  }

  for voucher in 0..vouchers {
    figures.top_up += @terms.daily_fee
    if voucher >= @count(:booked) { figures.unused_cost += @terms.daily_fee }
  }

  figures
}

pub fn ModelHire.payable(self, is_closed: Bool) -> Pounds {
  if is_closed { @figures().fees + @figures().top_up } else { @figures().fees }
}

pub fn ModelHire.paid(self) -> Pounds {
  live_ones = @payments.filter(it => not it.is_void)
  live_ones.filter(it => it.kind is :payment).sum(it => it.amount)
    - live_ones.filter(it => it.kind is :refund).sum(it => it.amount)
}

// These two return false, and change nothing, if it has to be refused.
pub fn ModelHire.try_paying(edit self, payment: ModelPayment, today: Int, is_closed: Bool) -> Bool {
  is_too_much = match payment.kind {
    :payment => @paid() + payment.amount > @payable(is_closed)
    :refund => @paid() - payment.amount < @payable(is_closed)
  }

  if is_too_much or payment.day > today { return false }
  @payments.push(payment)
  true
}

pub fn ModelHire.try_voiding(edit self, index: Int) -> Bool {
  var next = copy self
  next.payments[index].is_void = true
  if @payments[index].is_void or next.paid() < 0 { return false }
  self = next
  true
}

// The places of the payments in the order that they're listed.
pub fn ModelHire.listed_order(self) -> List<Int> {
  List.filled_by(@payments.size, i => Int(i)).sorted_by(i => (-@payments[i].day, -i))
}
