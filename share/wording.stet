// How dates are written, so that the screens and the server's refusals agree.
import time { Date }

pub const weekday_names: [Str; 7] = ["Mon", "Tue", "Wed", "Thu", "Fri", "Sat", "Sun"]

// Sat 6 Mar
pub fn day(date: Date) -> Text {
  "{weekday_names[date.weekday() - 1]} {date.day} {time.month_names[date.month - 1].first_bytes(3)}"
}

// 6 March 2027
pub fn full_date(date: Date) -> Text { "{date.day} {time.month_names[date.month - 1]} {date.year}" }

pub fn period(first: Date, last: Date) -> Text { "{full_date(first)} to {full_date(last)}" }

test "a date is written with its day first" {
  date = Date { year: 2027, month: 3, day: 7 }
  expect day(date) == "Sun 7 Mar" and full_date(date) == "7 March 2027"
}
