// Writing the log: booking days, moving them, and recording what became of them.
import calls { Seen }
import time { Date }
import server/backend { Staff, Tx, User }
import ../share/hire_id { HireId }
import ../share/pay { Status }
import ../share/wording
import ./access { VisibleHire }
import ./notices
import ./owed
import ./rows { Entry, HireKey, Note, Season }
import ./shown_log { Day }
import ./state { State }
import ./today { today }

// Books all of the dates, or none. One may have passed, if the log is being brought up to date.
export mutation book(
  staff: Staff,
  edit db: State,
  edit tx: Tx,
  id: HireId,
  dates: List<Date>,
  duty: rows.Duty,
) {
  hire = access.hire(db, User.of_staff(staff), id)
  season = access.open_season(db, id.season_id)
  if dates.is_empty() { fail calls.invalid("Choose at least one day.") }
  check_room(db, hire, dates.size)
  for date in dates {
    invariant db.days_taken(hire) <= hire.saved.terms.maximum_days
    invariant state.has_only_booked(old db, db, hire.key)
    invariant state.has_only_added_dates_in(old db, db, season)
    invariant state.has_a_line_for_each(old db, db)
    invariant state.has_only_added_lines(old db, db, tx.user_id, tx.now)

    check_is_free(db, hire, season, date)
    write(edit db, edit tx, hire, date, Entry { status: :booked, duty, note: "" })
  }
}

// Says what became of a day, or corrects what was said before.
export mutation record(
  staff: Staff,
  edit db: State,
  edit tx: Tx,
  seen: Seen<Day>,
  status: Status,
  note: Note = "",
) {
  hire = access.hire_to_change(db, User.of_staff(staff), seen.value.hire)
  (date, entry) = (seen.value.date, shown_log.entry_as_seen(db, hire, seen))
  check_is_explained(status, note, "note")
  if status is :booked and entry.status is not :booked and date < today(tx.now) {
    fail calls.invalid("{wording.day(date)} has passed, so say what became of it.")
  }

  write(edit db, edit tx, hire, date, Entry { ..entry, status, note })

  // Only a fault, or taking back a worked day, can lower what's due.
  if status != entry.status and (status is :fault or entry.status is :worked) {
    news = "{wording.day(date)} is now logged as “{status.label}”"
    notices.tell_owner(db, edit tx, hire, news, day: date)
  }
}

// This is for a booking that was made by mistake. It stays in the history.
export mutation unbook(staff: Staff, edit db: State, edit tx: Tx, seen: Seen<Day>) {
  hire = access.hire_to_change(db, User.of_staff(staff), seen.value.hire)
  (date, entry) = (seen.value.date, shown_log.entry_as_seen(db, hire, seen))
  if entry.status is not :booked or date <= today(tx.now) {
    fail calls.invalid("Only a booking that's still to come can be removed.")
  }

  check_not_challenged(db, hire, date)
  db.set_entry(edit tx, hire, date, none)
}

// Gives a booking to another of its season's hires.
export mutation move(staff: Staff, edit db: State, edit tx: Tx, seen: Seen<Day>, to: HireId) {
  claim if succeeds {
    state.has_moved(old db, db, owed.key_for(seen.value.hire), owed.key_for(to), seen.value.date)
  }

  claim if succeeds {
    every hire: HireKey { owed.has_same_pay(old db, db, hire) }
  }

  giver = access.hire_to_change(db, User.of_staff(staff), seen.value.hire)
  (date, entry) = (seen.value.date, shown_log.entry_as_seen(db, giver, seen))
  if entry.status is not :booked or date <= today(tx.now) {
    fail calls.invalid("Only a booking that's still to come can be moved.")
  }

  check_not_challenged(db, giver, date)
  taker = access.hire(db, User.of_staff(staff), to)
  if taker.key == giver.key or taker.key.season_id != giver.key.season_id {
    fail calls.invalid("Choose another engine that's hired for the same season.")
  }

  // Every saved entry is in its season, but the proof of the rules starts from any rows at all.
  check_in_season(access.season_of(db, taker), date)
  if db.entry(taker, date) is not none {
    name = access.engine_of(db, taker).name
    fail calls.invalid("{name} now has an entry on {wording.day(date)}, so the day wasn't moved.")
  }

  db.set_entry(edit tx, giver, date, none, other_hire: taker.key)
  booking = Entry { status: :booked, duty: entry.duty, note: "" }
  write(edit db, edit tx, taker, date, booking, other_hire: giver.key)
}

// Every entry is saved by this function, which keeps to the maximum and adds to the history.
pub fn write(
  edit db: State,
  edit tx: Tx,
  hire: VisibleHire,
  date: Date,
  entry: Entry,
  other_hire: HireKey? = none,
) {
  if db.entry(hire, date) == entry { return }
  check_has_come(entry.status, date, today(tx.now))
  check_not_challenged(db, hire, date)
  db.set_entry(edit tx, hire, date, entry, other_hire: other_hire)
  check_room(db, hire, 0)
}

pub fn check_has_come(status: Status, date: Date, date_today: Date) {
  if status is :worked and date > date_today {
    fail calls.invalid("{wording.day(date)} hasn't come yet, so it can't have been worked.")
  }
}

// `field` is the form's field that the note was typed in.
pub fn check_is_explained(status: Status, note: Str, field: Str) {
  if status is :fault and note.is_blank() {
    fail calls.invalid("Say what the fault was, since it lowers the guarantee.", field: field)
  }
}

fn check_not_challenged(db: State, hire: VisibleHire, date: Date) {
  if db.is_challenged((hire.key, date)) {
    fail calls.invalid("The owner has challenged {wording.day(date)}, so answer that first.")
  }
}

fn check_room(db: State, hire: VisibleHire, more_days: Size) {
  maximum = hire.saved.terms.maximum_days
  wanted = db.days_taken(hire) + more_days
  if wanted > maximum {
    fail calls.invalid(
      "That would make {wording.days(wanted)} booked or worked, and the maximum is {maximum}."
    )
  }
}

fn check_in_season(season: Season, date: Date) {
  if not season.includes(date) {
    fail calls.invalid("{wording.full_date(date)} is outside {season.name}.")
  }
}

fn check_is_free(db: State, hire: VisibleHire, season: Season, date: Date) {
  check_in_season(season, date)
  if db.entry(hire, date) is not none {
    fail calls.invalid("{wording.day(date)} is already in this engine's log.")
  }
}
