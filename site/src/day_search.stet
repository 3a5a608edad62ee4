// A table looks for each word of a search by itself, so "7 Feb" would find 17 Feb, and all of
// February 2027. This keeps a day's number and its month together.
import time

// Whether a row's text has each date that a search names.
pub fn has_dates(text: Str, search: Str) -> Bool {
  wanted = dates_in(search)
  wanted.is_empty() or wanted.all(date => dates_in(text).has(date))
}

// Each is a day's number and the start of its month, as in (7, "feb").
fn dates_in(text: Str) -> List<(Int, Text)> {
  words = text.lower_ascii().words().list().map(word => Text(word))
  var dates = List<(Int, Text)>()
  for i in 1..words.size {
    day = words[i - 1].to_int() else continue
    if day > 31 { continue }  // "500 Janet" is an amount and a name.
    month = Text(words[i].first_bytes(3))
    if time.month_names.any(name => name.first_bytes(3).lower_ascii() == month) {
      dates.push((day, month))
    }
  }

  dates
}
