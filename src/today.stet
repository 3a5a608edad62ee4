// The railway's date, which decides whether a day has come.
import time { Date }
import tzdata
import ../share/railway

const zone = tzdata.load(railway.time_zone) else panic("the railway's time zone is a real one")

pub fn today(now: Moment) -> Date { zone.to_local(now).date }

test "a summer's day begins at midnight in London, and not in UTC" {
  just_after_midnight = time.parse("2027-06-30T23:30:00Z") else panic("that's a time")
  expect today(just_after_midnight) == Date { year: 2027, month: 7, day: 1 }
}
