// src/search.tests tries the tables themselves.

fn dates_in(text: Str) -> Text {
  dates = words_in(text).filter_map(word => word.begins)
  dates.map(it => "{it.day}/{it.month + 1}").join(" ")
}

test dates_in {
  "Sun 7 Feb"              => "7/2"
  "SEPT 30"                => "30/9"
  "7th February 2027"      => "7/2"
  "BACS 07FEB27"           => "7/2"
  "07-Feb-27"              => "7/2"
  "Feb. 7"                 => "7/2"
  "7\u{a0}Feb"             => "7/2"
  "«7  Feb»"               => "7/2"
  "13–14 Feb"              => "14/2"
  "6 Feb-7 Mar"            => "6/2 7/3"
  "13 Feb, 14 Mar"         => "13/2 14/3"
  "6 Feb. 7 coaches"       => "6/2"
  "Jan, 1 Mar 2027, 09:00" => "1/3"
  "Invoice 3 Feb 7"        => "3/2 7/2"
  "Invoice 3 Mayflower"    => ""
  "32 Feb 0"               => ""
  "£7 Feb 12.05"           => ""
  "A4 March 1,600"         => ""
  "7 Fe"                   => ""
  ""                       => ""
}

// The cells are separated by bars.
fn has_dates(cells: Str, search: Str) -> Bool {
  Search(search).has_its_dates_in(Shown(cells.split('|').list().map(cell => Text(cell))))
}

test has_dates {
  "Sat 6 Feb|7 trips", "Feb 7"             => false
  "Diagram 2|March past", "2 March"        => false
  "Sun 7 Feb|Diagram 2", "Diagram 2 Feb 7" => true
  "Sat 27 Feb", "7 Feb 27"                 => false
  "13 Feb|14 Mar", "14 Mar 13 Feb"         => true
  "13 Feb|14 trips|1 Mar", "13 Feb 14 Mar" => false
  "13-14 Feb", "13-14 Feb"                 => true
  "14 Feb", "13-14 Feb"                    => false
}

fn phrase_of(search: Str) -> Text { Search(search).phrase() else "" }

test phrase_of {
  " Cheque 104 "    => "Cheque 104"
  "BACS 7 Feb"      => "BACS 7 Feb"
  "104"             => ""
  "7 February 2027" => ""
}

test "whatever a cell shows finds it" (picks: List<u8>) {
  pieces = ["7", "17", "Feb", "march", "A", "th", "£", " ", " ", "-", ".", ",", ":", "(", "é"]
  cell = picks.map(pick => pieces[Int(pick) % pieces.size]).join("")
  expect has_dates(cell, cell)
}
