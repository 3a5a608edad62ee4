// The rules about the log and its history.
part of state

fn keep_log_rules(before: State, after: State, edit tx: saved_state.Tx) {
  kept_by_staff =
    tx.keeps_rule("only staff write in the log", log_comes_from_staff(before, after, tx.role))
  proved require kept_by_staff

  kept_booking_first =
    tx.keeps_rule("every entry begins as a booking", entries_begin_as_bookings(before, after))
  proved require kept_booking_first

  kept_explained = tx.keeps_rule("a fault says what it was", faults_are_explained(before, after))
  proved require kept_explained

  kept_calendar = tx.keeps_rule(
    "a day isn't worked before it comes, or removed afterward",
    log_follows_the_calendar(before, after, tx.now),
  )
  proved require kept_calendar

  kept_history = tx.keeps_rule(
    "every change to the log is kept, with who made it",
    history_is_complete(before, after, tx.user_id),
  )
  proved require kept_history

  kept_true_history = tx.keeps_rule(
    "a line of history says just what became of its entry, and when",
    history_is_true(before, after, tx.now),
  )
  proved require kept_true_history

  kept_whole_moves = tx.keeps_rule(
    "a move takes a booking from one engine and gives it to just one other",
    moves_are_whole(before, after),
  )
  proved require kept_whole_moves
}

fn log_comes_from_staff(before: State, after: State, rank: Int) -> Bool {
  roles.is_staff(rank)
    or (is_unchanged(before.days, after.days) and is_unchanged(before.history, after.history))
}

// Otherwise a fault could lower the guarantee on a day that the railway never asked for.
fn entries_begin_as_bookings(before: State, after: State) -> Bool {
  after.days.all_changes(
    before.days,
    (_, old_entry, new_entry) => old_entry is not none or new_entry?.status == some(:booked),
  )
}

fn faults_are_explained(before: State, after: State) -> Bool {
  after.days.all_changes(before.days, (_, _, new_entry) => {
    entry = new_entry else return true
    entry.status is not :fault or not entry.note.is_blank()
  })
}

fn log_follows_the_calendar(before: State, after: State, now: Moment) -> Bool {
  after.days.all_changes(before.days, (key, _, new_entry) => match new_entry {
    some(entry) => entry.status is not :worked or key.1 <= today(now)
    none => key.1 > today(now)
  })
}

fn history_is_complete(before: State, after: State, user_id: Str) -> Bool {
  after.history.all_new_values(before.history, change => change.by, by => by == user_id)
    and after.days.all_changes(before.days, (key, _, _) => {
      after.history.count_under(key) > before.history.count_under(key)
    })
    and after.history.all_old_rows(before.history, _ => false)
}

// A line with no change behind it would also let a rejected challenge be repeated.
fn history_is_true(before: State, after: State, now: Moment) -> Bool {
  after.history.all_changes(before.history, (key, _, new_line) => {
    line = new_line else return true
    entry = after.days.get((key.0, key.1))
    entry != before.days.get((key.0, key.1))
      and line.status == entry?.status
      and line.note == (entry?.note else "")
      and line.at == now
  })
}

// A line that names another hire is half of a move, so the other half has to be there too.
fn moves_are_whole(before: State, after: State) -> Bool {
  after.history.all_changes(before.history, (key, _, new_line) => {
    line = new_line else return true
    other = line.other_hire else return true
    if line.status is none {
      is_one_move(before, after, key.0, other, key.1)
    } else {
      is_one_move(before, after, other, key.0, key.1)
    }
  })
}

// Every change to an entry has its line, so if these are the only lines, no other entry has
// changed.
fn is_one_move(before: State, after: State, giver: HireKey, taker: HireKey, date: Date) -> Bool {
  given = (giver, date)
  taken = (taker, date)
  booking = before.days.get(given) else return false
  booking.status is :booked
    and giver.season_id == taker.season_id
    and after.days.get(given) is none
    and before.days.get(taken) is none
    and after.days.get(taken) == Entry { status: :booked, duty: booking.duty, note: "" }
    and after.history.count_under(given) == before.history.count_under(given) + 1
    and after.history.count_under(taken) == before.history.count_under(taken) + 1
    and after.history.all_changes(before.history, (key, _, line) => {
      ((key.0, key.1) == given and line?.other_hire == taker)
        or ((key.0, key.1) == taken and line?.other_hire == giver)
    })
}
