// Finding a day's rejections. If a rejected challenge could be repeated, one owner could keep a
// season open for ever. share/rejection.stet says how long one stands.
import calls
import time { Date }
import server/private_rows
import ../share/pay { Status }
import ../share/rejection { Rejection }
import ../share/wording
import ./access { VisibleHire }
import ./rows { Request }
import ./state { State }
import ./today { today }

// This includes those that have lapsed, so that a day which has been seen doesn't change at
// midnight.
pub fn of_day(db: State, hire: VisibleHire, date: Date) -> List<Rejection> {
  if db.challenges.count_under((hire.key, date)) == 0 { return [] }  // as for nearly every day
  Status.all.filter_map(claimed => find(db, hire, date, claimed))
}

pub fn find(db: State, hire: VisibleHire, date: Date, claimed: Status) -> Rejection? {
  request = Request(hire.key, date, db.revision(hire, date), claimed)
  if db.challenges.count_by(it => it.rejected, request) > 0 {
    return Rejection { claimed, is_early: false }
  }

  if db.challenges.count_by(it => it.rejected_early, request) > 0 {
    return Rejection { claimed, is_early: true }
  }

  none
}

pub fn check_none_stands(
  db: State,
  hire: VisibleHire,
  date: Date,
  claimed: Status,
  date_today: Date,
) {
  claim succeeds or any key: rows.DayRowKey {
    is_standing_rejection(db, hire, date, claimed, date_today, key)
  }

  spec request = Request(hire.key, date, db.revision(hire, date), claimed)
  prove if db.challenges.rows_with(it => it.rejected, request).keys().first() is some(key) {
    is_standing_rejection(db, hire, date, claimed, date_today, key)
  }

  prove if date_today < date
      and db.challenges.rows_with(it => it.rejected_early, request).keys().first() is some(key) {
    is_standing_rejection(db, hire, date, claimed, date_today, key)
  }

  found = find(db, hire, date, claimed) else return
  if not found.stands(date, date_today) { return }
  until = if found.is_early { ", so it stands until {wording.day(date)}" } else { "" }
  fail calls.invalid("The railway has already answered a challenge to this entry{until}.")
}

// For the claims. It reads the saved challenge itself, and not the indexes or `Rejection.stands`.
pub spec fn is_standing_rejection(
  db: State,
  hire: VisibleHire,
  date: Date,
  claimed: Status,
  date_today: Date,
  key: rows.DayRowKey,
) -> Bool {
  stored = db.challenges.row(key) else return false
  it = stored.read(private_rows.read_as(stored.owner)) else return false
  has_lapsed = it.ending is some(ending) and today(ending.at) < date <= date_today
  (key.0, key.1, it.revision) == (hire.key, date, db.revision(hire, date))
    and it.claimed == claimed
    and it.stage is :rejected
    and not has_lapsed
}
