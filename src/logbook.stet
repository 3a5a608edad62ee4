// The only way for another module to reach the log or its history. Each of these takes a hire that
// the caller may see, or else one of the staff, so not even a key or a count gets out any other
// way.
part of state

// ## One hire's log

pub fn State.entry(self, hire: VisibleHire, date: Date) -> Entry? { @days.get((hire.key, date)) }

// These are in order of date.
pub fn State.entries(self, hire: VisibleHire) -> List<(DayKey, Entry)> {
  claim result == @saved_log(hire.key)

  @entries_under(hire.key)
}

fn State.entries_under(self, hire: HireKey) -> List<(DayKey, Entry)> {
  claim result == @saved_log(hire)

  found = @days.all().under(hire).to_list()
  proof same_members_sorted(found, @saved_log(hire), (a, b) => a.0 < b.0)
  found
}

// What proofs mean by a hire's log: all of the saved entries that have its key.
pub spec fn State.saved_log(self, hire: HireKey) -> List<(DayKey, Entry)> {
  @days.entries().filter(((key, _)) => key.0 == hire)
}

pub fn State.history_lines(self, hire: VisibleHire) -> List<(DayRowKey, Change)> {
  claim result == @saved_history(hire.key)

  @lines_under(hire.key)
}

fn State.lines_under(self, hire: HireKey) -> List<(DayRowKey, Change)> {
  claim result == @saved_history(hire)

  found = @history.all().under(hire).to_list()
  prove every (key, _) in found { key.0 == hire }
  prove every (key, line) in found { identical(@history.row(key), some(line)) }
  prove every it in found { @history.entries().has(it) }
  prove every it in found { @saved_history(hire).has(it) }
  prove every it in @saved_history(hire) { found.has(it) }
  proof same_members_sorted(found, @saved_history(hire), (a, b) => a.0 < b.0)
  found
}

pub spec fn State.saved_history(self, hire: HireKey) -> List<(DayRowKey, Change)> {
  @history.entries().filter(((key, _)) => key.0 == hire)
}

// Whether a day has ever been booked.
pub fn State.has_log(self, hire: VisibleHire) -> Bool {
  @history.count_under(hire.key) > 0 or @days.count_under(hire.key) > 0 or @days_taken(hire) > 0
}

// How many of a hire's days are booked or worked.
pub fn State.days_taken(self, hire: VisibleHire) -> Int { @days.count_by(it => it.taken, hire.key) }

// How many times an entry has been written.
pub fn State.revision(self, hire: VisibleHire, date: Date) -> Int {
  @history.count_under((hire.key, date))
}

// Saves an entry or removes it, and adds that to the history. `log.write` makes the checks.
pub fn State.set_entry(
  edit self,
  edit tx: Tx,
  hire: VisibleHire,
  date: Date,
  entry: Entry?,
  other_hire: HireKey? = none,
) {
  claim @has_one_more_line(old self, (hire.key, date))
  claim every other: HireKey { other == hire.key or @has_same_log(old self, other) }
  claim if is_free_or_booked((old self).entry(hire, date)) and is_free_or_booked(entry) {
    every any_hire: HireKey { owed.has_same_pay(old self, self, any_hire) }
  }

  match entry {
    some(new_entry) => @days.put((hire.key, date), new_entry)
    none => @days.remove((hire.key, date))
  }

  note = entry?.note else ""
  line = Change { status: entry?.status, note, by: tx.user_id, at: tx.now, other_hire }
  key = (hire.key, date, tx.new_id())
  @history.insert(key, line)
  prove every other: HireKey {
    if other != hire.key { @has_same_log(old self, other) }
  } by {
    other_logs_stay(old self, self, key, other)
  }

  prove every any_hire: HireKey {
    if is_free_or_booked((old self).entry(hire, date)) and is_free_or_booked(entry) {
      owed.has_same_pay(old self, self, any_hire)
    }
  } by {
    bookings_change_no_pay(old self, self, (hire.key, date), any_hire)
  }
}

// ## All of a season's logs

pub fn State.booked_days(self, _: Staff, season_id: Str) -> Int {
  @days.count_by(it => it.booked_in_season, season_id)
}

// A day in one of a season's logs that these dates would leave out.
pub fn State.date_outside(self, _: Staff, season_id: Str, dates: Season) -> Date? {
  @first_date_outside(season_id, dates)
}

fn State.first_date_outside(self, season_id: Str, dates: Season) -> Date? {
  claim (result is none) == every key: DayKey {
    if @days.row(key) is not none and key.0.season_id == season_id { dates.includes(key.1) }
  }

  keys = @days.all_with_key(it => it.season, season_id).keys()
  (_, date) = try keys.first_where(key => not dates.includes(key.1))
  date
}
