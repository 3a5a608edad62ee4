// Reading the log: its entries and its history, as the screens show them.
import calls { Seen }
import time { Date }
import server/backend { User }
import ../share/hire_id { HireId }
import ../share/pay { Status }
import ../share/rejection { Rejection }
import ../share/wording
import ./access { VisibleHire }
import ./account
import ./engines { Nameplate }
import ./owed
import ./rejections
import ./rows { Entry }
import ./state { State }

// An entry as a screen shows it. `revision` counts its changes, so that a decision on an old screen
// is noticed even if the entry has since been changed back.
pub data Day {
  hire: HireId,
  date: Date,
  status: Status,
  duty: Text,
  note: Text,
  revision: Int,
  is_challenged: Bool,
  rejections: List<Rejection>,
}

pub fn shown_day(db: State, hire: VisibleHire, date: Date, entry: Entry) -> Day {
  Entry { status, duty, note } = entry
  Day {
    hire: hire.id(),
    date,
    status,
    duty,
    note,
    revision: db.revision(hire, date),
    is_challenged: db.is_challenged((hire.key, date)),
    rejections: rejections.of_day(db, hire, date),
  }
}

// A hire's log, in order of date.
pub fn days_of(db: State, hire: VisibleHire) -> List<Day> {
  claim result.map(day => day.date) == db.saved_log(hire.key).map(((key, _)) => key.1)
  claim result.map(day => day.status) == owed.statuses(db, hire.key)

  db.entries(hire).map(((key, entry)) => shown_day(db, hire, key.1, entry))
}

// A line of a log's history. `status` is none if a booking was removed. If that or a new booking
// was half of a move, `other_engine` is the one that took the day or gave it.
pub data Change {
  date: Date,
  status: Status?,
  other_engine: Nameplate?,
  note: Text,
  by: Text,
  at: Moment,
}

// Every change to a hire's log, in the order that they were made.
pub fn history_of(db: State, user: User, hire: VisibleHire) -> List<Change> {
  saved = db.history_lines(hire).sorted_by(((key, _)) => copy key.2)
  saved.map(((key, line)) => shown_line(db, user, key.1, line))
}

// To someone who may not see the other hire, a move reads as any other booking or removal does.
pub fn shown_line(db: State, user: User, date: Date, line: rows.Change) -> Change {
  other = if line.other_hire is some(key) { access.visible_hire(db, user, key) } else { none }
  Change {
    date,
    status: line.status,
    other_engine: other.map(hire => engines.plate_of(access.engine_of(db, hire))),
    note: line.note,
    by: account.name_of(db, line.by),
    at: line.at,
  }
}

// Returns the entry that someone is deciding on, unless it has changed since they saw it.
pub fn entry_as_seen(db: State, hire: VisibleHire, seen: Seen<Day>) -> Entry {
  date = seen.value.date
  entry =
    db.entry(hire, date) else fail calls.not_found("{wording.day(date)} is no longer in the log.")
  seen.check_unchanged(shown_day(db, hire, date, entry))
  entry
}
