// How dates and money are written, so that the screens and the server's refusals agree.
import time { Date, YearMonth }
import ./pay { Balance, Pounds, Terms }
import ./railway

pub const weekday_names: [Str; 7] = ["Mon", "Tue", "Wed", "Thu", "Fri", "Sat", "Sun"]

// Sat 6 Mar
pub fn day(date: Date) -> Text {
  "{weekday_names[date.weekday() - 1]} {date.day} {time.month_names[date.month - 1].first_bytes(3)}"
}

// 6 March 2027
pub fn full_date(date: Date) -> Text { "{date.day} {time.month_names[date.month - 1]} {date.year}" }

pub fn month(of: YearMonth) -> Text { "{time.month_names[of.month - 1]} {of.year}" }

pub fn period(first: Date, last: Date) -> Text { "{full_date(first)} to {full_date(last)}" }

pub fn days(count: Int) -> Text { count.with_noun("day", "days") }

// £1,350, or £1,351.50 if there are pence.
pub fn money(amount: Pounds) -> Text {
  require amount >= 0

  whole = "{railway.currency_sign}{(amount.units / 100).with_commas()}"
  pence = amount.units % 100
  if pence == 0 { whole } else { "{whole}.{pence.zero_pad(2)}" }
}

pub fn terms(agreed: Terms) -> Text {
  "{money(agreed.daily_fee)} a day, for {agreed.minimum_days} to {days(agreed.maximum_days)}"
}

pub fn effect_on_total(total: Pounds, changed: Pounds) -> Text {
  if changed == total { return "The total due would stay at {money(total)}." }
  "The total due would go from {money(total)} to {money(changed)}."
}

// What a balance is called, and how much it is.
pub fn standing(balance: Balance) -> (Text, Pounds) {
  if balance.is_settled() { return ("Settled", 0) }
  if balance.owed() > 0 { return ("Owed", balance.owed()) }
  (if balance.is_final { "Overpaid" } else { "Paid ahead" }, balance.excess())
}

// What to call the total of what's paid over on these hires.
pub fn excess(balances: [Balance]) -> Str {
  over = balances.filter(it => it.excess() > 0)
  if over.all(it => it.is_final) { return "overpaid" }
  if over.any(it => it.is_final) { "paid ahead or overpaid" } else { "paid ahead" }
}

test "a total is named for just the hires that are in it" {
  ahead = Balance { payable: 1, paid: 2, is_final: false }
  over = Balance { ..ahead, is_final: true }
  expect excess([ahead, Balance { ..over, paid: 0 }]) == "paid ahead"
  expect excess([over, Balance { ..ahead, paid: 0 }]) == "overpaid"
  expect excess([ahead, over]) == "paid ahead or overpaid"
}

test standing {
  Balance { payable: 800, paid: 799.99, is_final: false } => ("Owed", 0.01)
  Balance { payable: 800, paid: 0, is_final: true }       => ("Owed", 800)
  Balance { payable: 800, paid: 800, is_final: false }    => ("Settled", 0)
  Balance { payable: 0, paid: 0, is_final: true }         => ("Settled", 0)
  Balance { payable: 200, paid: 800, is_final: false }    => ("Paid ahead", 600)
  Balance { payable: 500, paid: 800, is_final: true }     => ("Overpaid", 300)
}

test "money has pence only where there are some" {
  expect money(0) == "£0" and money(1350) == "£1,350" and money(1351.05) == "£1,351.05"
}

test "a date is written with its day first" {
  date = Date { year: 2027, month: 3, day: 7 }
  expect day(date) == "Sun 7 Mar" and full_date(date) == "7 March 2027"
}
