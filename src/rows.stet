// The rows that the server saves. A form shows the message that follows each `where`.
import time { Date }

pub type UserName = Text
  where not it.is_blank() and it.char_count() <= 100, "Enter a name of up to 100 characters."

pub type Name = Text
  where not it.is_blank() and it.char_count() <= 40, "Enter a name of up to 40 characters."

// ## Seasons

pub data Season { name: Name, first_day: Date, last_day: Date, closed_on: Date? = none }

pub fn Season.is_closed(self) -> Bool { @closed_on is not none }

pub fn Season.overlaps(self, other: Season) -> Bool {
  @first_day <= other.last_day and other.first_day <= @last_day
}
