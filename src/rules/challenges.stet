// The rules about challenges.
part of state

fn keep_challenge_rules(before: State, after: State, edit tx: saved_state.Tx) {
  kept_challenges = tx.keeps_rule(
    "an owner raises or withdraws a challenge, staff answer it, and that's final",
    challenges_take_their_course(before, after, tx.user_id, tx.role),
  )
  proved require kept_challenges

  kept_fresh = tx.keeps_rule(
    "a challenge is to the entry as it stands, and isn't a repeat",
    challenges_are_fresh(before, after, tx.now),
  )
  proved require kept_fresh

  kept_rejection_times =
    tx.keeps_rule("a rejection has its true time", rejections_are_dated(before, after, tx.now))
  proved require kept_rejection_times

  kept_few = tx.keeps_rule(
    "only a day's first few challenges end without an answer",
    later_challenges_get_answers(before, after),
  )
  proved require kept_few

  kept_challenged_entries = tx.keeps_rule(
    "a challenged entry changes just when the challenge is upheld",
    challenged_entries_wait(before, after),
  )
  proved require kept_challenged_entries
}

fn challenges_take_their_course(before: State, after: State, user_id: Str, rank: Int) -> Bool {
  after.challenges.all_changes(before.challenges, (key, old_row, new_row) => {
    row = new_row else return false
    challenge = inside(row)
    is_owner = after.hires.get(key.0)?.owner == user_id
    was = old_row else return is_owner and row.owner == user_id and challenge.stage is :open
    may_end = match challenge.stage {
      :open => false
      :withdrawn => is_owner
      :upheld | :rejected => roles.is_staff(rank)
    }

    ended = Challenge { ..inside(was), stage: challenge.stage, ending: challenge.ending }
    may_end and inside(was).stage is :open and row.owner == was.owner and challenge == ended
  })
}

// If a rejected challenge could be repeated, one owner could keep a season open for ever.
fn challenges_are_fresh(before: State, after: State, now: Moment) -> Bool {
  after.challenges.all_changes(before.challenges, (key, old_row, new_row) => {
    (none, some(row)) = (old_row, new_row) else return true
    challenge = inside(row)
    day = (key.0, key.1)
    request = rows.Request {
      hire: key.0,
      date: key.1,
      revision: challenge.revision,
      claimed_number: Int(challenge.claimed),
    }

    after.days.get(day)?.status == challenge.logged
      and challenge.claimed != challenge.logged
      and challenge.revision == after.history.count_under(day)
      and after.challenges.count_by(it => it.open_on_day, day) == 1
      and before.challenges.count_by(it => it.rejected, request) == 0
      and (key.1 <= today(now) or before.challenges.count_by(it => it.rejected_early, request) == 0)
  })
}

// A rejection's time decides how long it stands.
fn rejections_are_dated(before: State, after: State, now: Moment) -> Bool {
  after.challenges.all_changes(before.challenges, (_, _, new_row) => {
    row = new_row else return true
    inside(row).stage is not :rejected or inside(row).ending?.at == now
  })
}

// A day has one open challenge at most, so after these each new one has to wait for staff.
fn later_challenges_get_answers(before: State, after: State) -> Bool {
  after.challenges.all_changes(before.challenges, (key, _, new_row) => {
    row = new_row else return true
    inside(row).stage is not :withdrawn
      or after.challenges.count_under((key.0, key.1)) <= withdrawable_per_day
  })
}

fn challenged_entries_wait(before: State, after: State) -> Bool {
  after.days.all_changes(before.days, (key, _, _) => not after.is_challenged(key))
    and after.challenges.all_changes(before.challenges, (key, _, new_row) => {
      row = new_row else return true
      challenge = inside(row)
      day = (key.0, key.1)
      if challenge.stage is :upheld {
        after.days.get(day)?.status == challenge.claimed
      } else {
        after.days.get(day) == before.days.get(day)
      }
    })
}
