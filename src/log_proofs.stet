// What the proofs in privacy.stet, log.stet and logbook.stet say about the log. None of this runs.
// It's a part of state.stet so that it can see the log's private tables.
part of state

// ## What privacy.stet needs to know

// Whether all of the functions above that take this hire give the same answers.
pub spec fn State.has_same_log(self, other: State, hire: HireKey) -> Bool {
  opaque

  @saved_log(hire) == other.saved_log(hire)
    and (every date: Date {
      identical(@days.row((hire, date)), other.days.row((hire, date)))
    })
    and @saved_history(hire) == other.saved_history(hire)
    and @history.count_in(:under(hire)) == other.history.count_in(:under(hire))
    and @days.count_in(:under(hire)) == other.days.count_in(:under(hire))
    and @days.rows_with(it => it.taken, hire).size()
      == other.days.rows_with(it => it.taken, hire).size()
    and every date: Date {
      @history.count_in(:under((hire, date))) == other.history.count_in(:under((hire, date)))
    }
}

proof fn other_logs_stay(before: State, after: State, key: DayRowKey, hire: HireKey) {
  require after.days.differs_only_at(before.days, (key.0, key.1))
  require after.history.differs_only_at(before.history, key)
  require hire != key.0
  claim after.has_same_log(before, hire)

  prove after.saved_log(hire) == before.saved_log(hire)
  prove after.saved_history(hire) == before.saved_history(hire)
  prove after.history.count_in(:under(hire)) == before.history.count_in(:under(hire))
  prove after.days.count_in(:under(hire)) == before.days.count_in(:under(hire))
  prove after.days.rows_with(it => it.taken, hire).size()
    == before.days.rows_with(it => it.taken, hire).size()
  prove every date: Date {
    after.history.count_in(:under((hire, date))) == before.history.count_in(:under((hire, date)))
  }
}

// ## What `log.move` claims

pub spec fn has_moved(
  before: State,
  after: State,
  giver: HireKey,
  taker: HireKey,
  date: Date,
) -> Bool {
  booking = before.days.row((giver, date)) else return false
  after.days.row((giver, date)) is none
    and after.days.row((taker, date)) == Entry { status: :booked, duty: booking.duty, note: "" }
    and has_new_line(before, after, (giver, date), taker)
    and has_new_line(before, after, (taker, date), giver)
}

spec fn has_new_line(before: State, after: State, day: DayKey, other_hire: HireKey?) -> Bool {
  any id: Text {
    before.history.row((day.0, day.1, id)) is none
      and after.history.row((day.0, day.1, id)) is some(line)
      and line.other_hire == other_hire
  }
}

spec fn is_free_or_booked(entry: Entry?) -> Bool { entry?.status is none | some(:booked) }

proof fn bookings_change_no_pay(before: State, after: State, day: DayKey, hire: HireKey) {
  require after.days.differs_only_at(before.days, day)
  require identical(after.hires, before.hires) and identical(after.seasons, before.seasons)
  require identical(after.payments, before.payments)
  require is_free_or_booked(before.days.row(day)) and is_free_or_booked(after.days.row(day))
  claim owed.has_same_pay(before, after, hire)

  count_stays(before, after, day, hire, :worked)
  count_stays(before, after, day, hire, :fault)
}

proof fn count_stays(before: State, after: State, day: DayKey, hire: HireKey, status: Status) {
  require after.days.differs_only_at(before.days, day)
  require before.days.row(day)?.status != status and after.days.row(day)?.status != status
  claim owed.days_logged(after, hire, status) == owed.days_logged(before, hire, status)

  prove owed.days_logged(before, hire, status)
    == before.days.entries().count(((key, it)) => key.0 == hire and it.status == status)
  prove owed.days_logged(after, hire, status)
    == after.days.entries().count(((key, it)) => key.0 == hire and it.status == status)

  had = before.days.entries().filter(((key, it)) => key.0 == hire and it.status == status)
  has = after.days.entries().filter(((key, it)) => key.0 == hire and it.status == status)
  prove every (key, entry) in had { identical(after.days.row(key), some(entry)) }
  prove every (key, entry) in has { identical(before.days.row(key), some(entry)) }
  prove every it in had { after.days.entries().has(it) }
  prove every it in has { before.days.entries().has(it) }
  prove every it in had { has.has(it) }
  prove every it in has { had.has(it) }
  same_members_sorted(had, has, (a, b) => a.0 < b.0)
}

// ## What the proof of the rules needs to know of `log.book`'s loop

pub spec fn State.has_one_more_line(self, before: State, day: DayKey) -> Bool {
  @history.count_in(:under(day)) > before.history.count_in(:under(day)) and every key: DayKey {
    @history.count_in(:under(key)) >= before.history.count_in(:under(key))
  }
}

pub spec fn has_only_booked(before: State, after: State, hire: HireKey) -> Bool {
  every key: DayKey {
    identical(after.days.row(key), before.days.row(key))
      or (key.0 == hire
        and is_new(before, after, key)
        and after.days.row(key) is some(entry)
        and entry.status is :booked
        and entry.note == ""
        and not before.is_challenged(key))
  }
}

pub spec fn has_only_added_dates_in(before: State, after: State, season: Season) -> Bool {
  every key: DayKey {
    if is_new(before, after, key) { season.includes(key.1) }
  }
}

pub spec fn has_a_line_for_each(before: State, after: State) -> Bool {
  every key: DayKey {
    (had, has) = (before.history.count_in(:under(key)), after.history.count_in(:under(key)))
    if is_new(before, after, key) { has > had } else { has >= had }
  }
}

pub spec fn has_only_added_lines(before: State, after: State, user_id: Str, now: Moment) -> Bool {
  every key: DayRowKey {
    identical(after.history.row(key), before.history.row(key))
      or (before.history.row(key) is none
        and is_new(before, after, (key.0, key.1))
        and after.history.row(key) is some(line)
        and line.status == some(:booked)
        and line.note == ""
        and line.other_hire is none
        and line.by == user_id
        and line.at == now)
  }
}

spec fn is_new(before: State, after: State, key: DayKey) -> Bool {
  before.days.row(key) is none and after.days.row(key) is not none
}
