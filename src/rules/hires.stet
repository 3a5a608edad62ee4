// The rules about hires and their terms.
part of state

fn keep_hire_rules(before: State, after: State, edit tx: saved_state.Tx) {
  kept_hired_by_managers = tx.keeps_rule(
    "only a manager hires an engine, from its owner, or proposes terms",
    hires_come_from_managers(before, after, tx.user_id, tx.role),
  )
  proved require kept_hired_by_managers

  kept_hires =
    tx.keeps_rule("the railway is held to a hire", hires_are_honored(before, after, tx.now))
  proved require kept_hires

  kept_terms = tx.keeps_rule(
    "terms change only when the owner accepts a proposal",
    terms_change_by_agreement(before, after, tx.user_id),
  )
  proved require kept_terms

  kept_true_hires = tx.keeps_rule(
    "a hire has its true date, and keeps the terms that were replaced",
    hires_are_recorded_truly(before, after, tx.now),
  )
  proved require kept_true_hires

  kept_first_dates = tx.keeps_rule(
    "hiring an engine again never gives the railway longer to drop it",
    first_dates_stay(before, after),
  )
  proved require kept_first_dates
}

fn hires_come_from_managers(before: State, after: State, user_id: Str, rank: Int) -> Bool {
  after.hires.all_changes(before.hires, (key, old_row, new_row) => match (old_row, new_row) {
    (none, some(row)) =>
      roles.is_manager(rank) and after.engines.get(key.engine_id)?.owner_id == row.owner
    (some(was), some(row)) => roles.is_manager(rank)
      or (inside(row).proposed is none and was.owner == user_id)
      or inside(row).proposed == inside(was).proposed
    else => roles.is_manager(rank)
  })
}

// A hire is removed only while it's recent and unused, and keeps its owner and its date.
fn hires_are_honored(before: State, after: State, now: Moment) -> Bool {
  after.hires.all_changes(before.hires, (key, old_row, new_row) => {
    was = old_row else return true
    row = new_row
      else return inside(was).is_recent(today(now)) and after.history.count_under(key) == 0
    row.owner == was.owner and inside(row).made_on == inside(was).made_on
  })
}

fn terms_change_by_agreement(before: State, after: State, user_id: Str) -> Bool {
  after.hires.all_changes(before.hires, (_, old_row, new_row) => {
    (some(was), some(row)) = (old_row, new_row) else return true
    terms = inside(row).terms
    terms == inside(was).terms or (was.owner == user_id and inside(was).proposed == terms)
  })
}

// A hire dated in the future could be dropped at any time, since it would stay recent. One that has
// earlier terms can't be dropped at all, since they'd go with it.
fn hires_are_recorded_truly(before: State, after: State, now: Moment) -> Bool {
  after.hires.all_changes(before.hires, (key, old_row, new_row) => {
    row = new_row else return old_row is not some(removed) or inside(removed).earlier.is_empty()
    hire = inside(row)
    first_day = before.dropped_hires.get(key) else today(now)
    was = inside(old_row else return hire.made_on == first_day and hire.earlier.is_empty())
    replaced = ReplacedTerms { terms: was.terms, replaced_on: today(now) }
    hire.earlier == was.earlier + [replaced]
      or (hire.earlier == was.earlier and hire.terms == was.terms)
  })
}

fn first_dates_stay(before: State, after: State) -> Bool {
  after.hires.all_changes(before.hires, (key, _, _) => {
    first_hired_on(before, key) is none or first_hired_on(after, key) == first_hired_on(before, key)
  })
    and after.dropped_hires.all_changes(
      before.dropped_hires,
      (key, _, _) => first_hired_on(after, key) == first_hired_on(before, key),
    )
}

fn first_hired_on(db: State, key: HireKey) -> Date? {
  if db.hires.get(key) is some(stored) { inside(stored).made_on } else { db.dropped_hires.get(key) }
}
