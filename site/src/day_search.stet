// Reads the dates in a search and in a row, by the rule that README.md gives.
import text_search
import time
import ../../share/railway

// `pieces` is the text, split at its spaces.
pub type Search { text: Text, pieces: List<Text>, words: List<Word> }

pub fn Search.new(text: Str) -> Search {
  Search { text, pieces: split(text), words: words_in(text) }
}

// The words in a row's cells. No date runs from one cell into the next.
pub type Shown { words: List<Word> }

pub fn Shown.new(cells: [Text]) -> Shown { Shown { words: cells.flat_map(cell => words_in(cell)) } }

pub fn Search.has_date(self) -> Bool { @words.any(word => word.begins is not none) }

// The whole search, if it has several words and isn't just a date and numbers, such as a year.
pub fn Search.phrase(self) -> Text? {
  is_just_a_date = @has_date()
    and @words.all(it => (day_of(it) else month_of(it.text) else it.text.to_int()) is not none)
  if @text.trim().has(' ') and not is_just_a_date { @text.trim() } else { none }
}

// Whether a row shows all of the search's dates.
pub fn Search.has_its_dates_in(self, shown: Shown) -> Bool {
  matched = @matched_in(shown)
  for i, word in @words {
    if matched.has(i) { continue }

    // Only a row that shows the 3 gets to read "Invoice 3 Feb 7" as 7 February.
    if word.begins is not none
        and (@words[i + 1].begins is none or not shown.words.any(it => it.text == word.text)) {
      return false
    }

    // The table won't look for what's joined to a date, such as the 13 of "13-14 Feb".
    if matched.any(other => @words[other].place == word.place)
        and not shown.words.any(it => it.text.contains(word.text)) {
      return false
    }
  }

  true
}

// The pieces of the search that make the dates which a row shows.
pub fn Search.dates_as_typed(self, shown: Shown) -> Text {
  @matched_in(shown).map(i => @pieces[@words[i].place]).join(" ")
}

// The positions of the search's words that make a date which a row shows.
fn Search.matched_in(self, shown: Shown) -> List<Int> {
  var matched = List<Int>()
  for i, word in @words {
    date = word.begins else continue
    if not matched.has(i) and shown.words.any(it => it.begins == date) {
      matched.extend([i, i + 1])
    }
  }

  matched
}

// ## Reading dates

data DayOfYear { day: Int, month: Int }

data Word {
  text: Text,
  gap: Text,                  // The spaces and punctuation before it.
  place: Int,                 // How many spaces come before it.
  begins: DayOfYear? = none,  // The date that it makes with the next word.
}

fn split(text: Str) -> List<Text> {
  text_search.fold(text).replace("\u{a0}", " ").words().list().map(word => Text(word))
}

fn words_in(text: Str) -> List<Word> {
  var words = undated_words_in(split(text).join(" "))
  for i in 1..words.size {
    if words[i].gap == " " { words[i - 1].begins = date_of(words[i - 1], words[i]) }
  }

  // These only join words that are in no other date, so "6 Feb-7 Mar" doesn't show 7 February.
  for i in 1..words.size {
    is_taken = words[i].begins is not none or (i > 1 and words[i - 2].begins is not none)
    if words[i].gap is "" | "-" | "/" | "." | ". " and not is_taken {
      words[i - 1].begins = date_of(words[i - 1], words[i])
    }
  }

  words
}

const digits = ascii_set_where(c => c is '0'..='9')
const letters = ascii_set_where(c => c is 'a'..='z')

fn undated_words_in(text: Str) -> List<Word> {
  var words = List<Word>(), gap_start = 0, at = 0, place = 0
  while at < text.size {
    end = max(text.bytes.skip(at, digits), text.bytes.skip(at, letters))
    if end == at {
      if text[at] == ' ' { place += 1 }
      at += 1
      continue
    }

    word = Word { text: text[at..end], gap: text[gap_start..at], place }
    if words.last() is some(last) and continues(last.text, word) {
      words[words.size - 1].text.add(text[gap_start..end])
    } else {
      words.push(word)
    }

    (gap_start, at) = (end, end)
  }

  words
}

// "A4", "7th", "09:15", "12.50" and "1,600" are one word each, and "7Feb" is two.
fn continues(last: Str, next: Word) -> Bool {
  are_numbers = last[last.size - 1].is_digit() and next.text[0].is_digit()
  match next.gap {
    "" => month_of(last) is none and month_of(next.text) is none
    ":" | "." => are_numbers and next.text.size == 2
    "," => are_numbers and next.text.size == 3
    else => false
  }
}

fn date_of(first: Word, second: Word) -> DayOfYear? {
  DayOfYear {
    day: try (day_of(first) else day_of(second)),
    month: try (month_of(first.text) else month_of(second.text)),
  }
}

fn day_of(word: Word) -> Int? {
  size = word.text.bytes.skip(0, digits)
  is_day = size <= 2 and word.text[size..] is "" | "st" | "nd" | "rd" | "th"
  day = try word.text[..size].to_int()
  if is_day and 1 <= day <= 31 and not word.gap.ends_with(railway.currency_sign) {
    day
  } else {
    none
  }
}

fn month_of(word: Str) -> Int? {
  if word.size < 3 { return none }
  time.month_names.find_where(name => name.first_bytes(word.size).equals_no_case_ascii(word))
}
