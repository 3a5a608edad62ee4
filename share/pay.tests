const terms = Terms { daily_fee: 450.50, minimum_days: 10, maximum_days: 14 }

test "a short season is topped up to the minimum, less its faults" {
  days = Tally { worked: 4, faults: 2, canceled: 3, booked: 1 }
  expect pay_due(terms, days)
    == Pay { guaranteed_days: 8, fees: 1802.00, top_up_days: 4, top_up: 1802.00, total: 3604.00 }
  expect outlook(terms, days)
    == Outlook { unused_days: 3, unused_cost: 1351.50, total: 3604.00, days_left: 9 }
}

test "an engine that never runs is paid its whole minimum" {
  expect pay_due(terms, Tally {}).total == 4505.00
  expect pay_due(terms, Tally { canceled: 30 }).total == 4505.00
}

test "days beyond the guarantee are paid, with no top-up" {
  days = Tally { worked: 12, booked: 2, faults: 1 }
  expect pay_due(terms, days)
    == Pay { guaranteed_days: 9, fees: 5406.00, top_up_days: 0, top_up: 0, total: 5406.00 }
  expect outlook(terms, days)
    == Outlook { unused_days: 0, unused_cost: 0, total: 6307.00, days_left: 0 }
}

test "more faults than the minimum leave no guarantee, and no debt" {
  expect pay_due(terms, Tally { worked: 1, faults: 11 })
    == Pay { guaranteed_days: 0, fees: 450.50, top_up_days: 0, top_up: 0, total: 450.50 }
}

// The model starts with a voucher for each day of the minimum. A worked day uses one up, a fault
// tears one up, and those that are left are paid.
test "the total matches paying day by day" (drawn: List<Status>) {
  log = drawn[..min(drawn.size, 366)]
  var vouchers: Int = terms.minimum_days, paid: Pounds = 0
  for status in log {
    if status is :worked { paid += terms.daily_fee }
    if status is :worked | :fault and vouchers > 0 { vouchers -= 1 }
  }

  for _ in 0..vouchers { paid += terms.daily_fee }
  expect pay_due(terms, tally(log)).total == paid
}

test "only the fees are payable until the season closes" {
  due = pay_due(terms, Tally { worked: 4, booked: 2 })
  (open, closed) = (balance(due, 2000, false), balance(due, 2000, true))
  expect (open.payable, open.most(:payment), open.most(:refund)) == (1802, 0, 198)
  expect (closed.payable, closed.most(:payment), closed.most(:refund)) == (4505, 2505, 0)
}
