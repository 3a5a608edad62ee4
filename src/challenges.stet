// An owner's challenge to an entry, and the railway's answer.
import calls { Seen }
import time { Date }
import server/backend { Staff, Tx, User }
import server/private_rows { Private }
import ../share/hire_id { HireId }
import ../share/pay { Status }
import ../share/stage { Stage, withdrawable_per_day }
import ../share/wording
import ./access { VisibleHire }
import ./account
import ./engines { Nameplate }
import ./log { Day }
import ./notices
import ./rejections
import ./rows { Note, Reason }
import ./state { State }
import ./today { today }

pub data ChallengeId { hire: HireId, date: Date, id: Text }
pub data Ending { reply: Text, by: Text, at: Moment }

pub data Challenge {
  key id: ChallengeId,
  logged: Status,
  claimed: Status,
  reason: Text,
  raised_at: Moment,
  stage: Stage,
  ending: Ending?,
}

// A hire's challenges, in order of their days.
pub fn challenges_of(db: State, user: User, hire: VisibleHire) -> List<Challenge> {
  access.challenges(db, user, hire).map(((key, saved)) => Challenge {
    id: ChallengeId { hire: hire.id(), date: key.1, id: key.2 },
    logged: saved.logged,
    claimed: saved.claimed,
    reason: saved.reason,
    raised_at: saved.raised_at,
    stage: saved.stage,
    ending: saved.ending.map(it => Ending {
      reply: it.reply,
      by: account.name_of(db, it.by),
      at: it.at,
    }),
  })
}

pub data ListedChallenge { challenge: Challenge, plate: Nameplate, owner_name: Text }

// Every challenge that the user may see, oldest first.
export query list(user: User, db: State) -> List<ListedChallenge> {
  listed = access.all_hires(db, user).flat_map(hire => listed_for(db, user, hire))
  listed.sorted_by(it => it.challenge.raised_at)
}

pub fn listed_for(db: State, user: User, hire: VisibleHire) -> List<ListedChallenge> {
  plate = engines.plate_of(access.engine_of(db, hire))
  owner_name = account.name_of(db, hire.owner_id)
  challenges_of(db, user, hire).map(challenge => ListedChallenge { challenge, plate, owner_name })
}

export query open_count(user: User, db: State) -> Int {
  access.all_hires(db, user)
    .sum(hire => access.challenges(db, user, hire).count(((_, it)) => it.stage is :open))
}

// `claimed` is what the owner says that the entry should be.
export mutation raise(
  user: User,
  edit db: State,
  edit tx: Tx,
  seen: Seen<Day>,
  claimed: Status,
  reason: Reason,
) {
  hire = access.own_hire(db, user, seen.value.hire)
  (date, entry) = (seen.value.date, log.entry_as_seen(db, hire, seen))
  check_can_challenge(db, hire, date, claimed, today(tx.now))
  if claimed is :booked or claimed == entry.status {
    fail calls.invalid("Choose what the entry should say instead.")
  }

  log.check_has_come(claimed, date, today(tx.now))
  revision = db.revision(hire, date)
  challenge = rows.Challenge { logged: entry.status, revision, claimed, reason, raised_at: tx.now }
  key = (hire.key, date, tx.new_id())
  db.challenges.insert(key, Private(user.id, challenge))

  // The rules about challenges are only proved reliably with this step.
  prove db.challenges.row(key) is some(row)
    and row.read(private_rows.read_as(row.owner))?.stage == some(:open)
}

fn check_can_challenge(
  db: State,
  hire: VisibleHire,
  date: Date,
  claimed: Status,
  date_today: Date,
) {
  // The rules would hold if no challenge could ever be raised, so this says that an owner is heard
  // unless one is open or a rejection of the same thing still stands.
  claim succeeds or db.is_challenged((hire.key, date)) or any key: rows.DayRowKey {
    rejections.is_standing_rejection(db, hire, date, claimed, date_today, key)
  }

  if db.is_challenged((hire.key, date)) {
    fail calls.invalid("You've already challenged {wording.day(date)}.")
  }

  rejections.check_none_stands(db, hire, date, claimed, date_today)
}

// An open challenge never changes, and nor does its entry, so these two need only its id.
export mutation withdraw(user: User, edit db: State, edit tx: Tx, id: ChallengeId) {
  hire = access.own_hire(db, user, id.hire)
  _ = end(edit db, tx, user, hire, id, :withdrawn, "")
  if db.challenges.count_under((hire.key, id.date)) > withdrawable_per_day {
    fail calls.invalid(
      "Only a day's first {withdrawable_per_day} challenges can be withdrawn, so the railway has to answer this one."
    )
  }
}

export mutation answer(
  staff: Staff,
  edit db: State,
  edit tx: Tx,
  id: ChallengeId,
  is_upheld: Bool,
  reply: Note,
) {
  user = User.of_staff(staff)
  hire = access.hire_to_change(db, user, id.hire)
  if is_upheld {
    challenge = end(edit db, tx, user, hire, id, :upheld, reply)
    log.check_is_explained(challenge.claimed, reply, "reply")
    entry = db.entry(hire, id.date) else panic("a challenged entry can't be removed")
    log.write(edit db, edit tx, hire, id.date, rows.Entry {
      ..entry,
      status: challenge.claimed,
      note: reply,
    })

    // The rule about challenged entries is only proved reliably with this step.
    prove db.entry(hire, id.date)?.status == challenge.claimed
  } else {
    if reply.is_blank() {
      fail calls.invalid("Tell the owner why the entry stands.", field: "reply")
    }

    _ = end(edit db, tx, user, hire, id, :rejected, reply)
  }

  verdict = if is_upheld { "upheld" } else { "rejected" }
  news = "your challenge to {wording.day(id.date)} was {verdict}"
  notices.tell_owner(db, edit tx, hire, news, day: id.date)
}

fn end(
  edit db: State,
  tx: Tx,
  user: User,
  hire: VisibleHire,
  id: ChallengeId,
  stage: Stage,
  reply: Note,
) -> rows.Challenge {
  key = (hire.key, id.date, id.id)
  stored = db.challenges.get(key) else fail calls.not_found("There's no such challenge.")
  challenge =
    access.read_private(user, stored) else fail calls.not_found("There's no such challenge.")
  if challenge.stage is not :open {
    // If another has taken its place, the person has to hear that this isn't the one they saw.
    if db.is_challenged((hire.key, id.date)) {
      Seen.of(Stage.open).check_unchanged(challenge.stage)
    }

    fail calls.invalid("That challenge has already been {challenge.stage.name}.")
  }

  ended = rows.Challenge {
    ..challenge,
    stage,
    ending: rows.Ending { reply, by: user.id, at: tx.now },
  }

  db.challenges.put(key, Private(stored.owner, ended))

  // The rules about challenges are only proved reliably with this step.
  prove db.challenges.row(key) is some(row) and row.read(private_rows.read_as(row.owner)) == ended
  ended
}
