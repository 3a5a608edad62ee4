// The week that owners get to challenge the log, before a season can close.
import time { Date }
import ./wording

const whole_days = 7

// The wait runs from the latest thing that restarted it.
pub data Wait { since: Date, cause: Cause }

pub type Cause =
  | last_day
  | log_changed(engine: Text)
  | dates_changed
  | owner_enabled(name: Text)
  | owner_invited(name: Text)

// Runs the wait from something else instead, if that happened later.
pub fn Wait.restart(edit self, happened_on: Date?, take cause: Cause) {
  if happened_on is some(since) and since > @since { self = Wait { since, cause } }
}

pub fn Wait.is_over(self, today: Date) -> Bool { time.days_between(@since, today) > whole_days }

// The first day on which it's over. A season may run to the last date that there is.
pub fn Wait.end_in_words(self) -> Text {
  end = @since.plus_days(whole_days + 1) else return "the year 10000"
  wording.full_date(end)
}

// What staff are told of an owner who holds up a closing. An invitation only counts from `since`.
pub data OwnerToInvite { name: Text, since: Date }

pub fn OwnerToInvite.advice(self) -> Text {
  "{@name} has never chosen a password, so invite them again on or after {wording.full_date(@since)}"
}

test "the date that's given is the first on which the wait is over" (since: Date, today: Date) {
  wait = Wait { since, cause: :last_day }
  match since.plus_days(8) {
    some(end) => {
      expect wait.end_in_words() == wording.full_date(end)
      expect wait.is_over(end) and wait.is_over(today) == (today >= end)
    }
    none => expect not wait.is_over(today)
  }
}
