// An owner's challenge to an entry, and the railway's answer.
import calls { CallError, Seen }
import time { Date }
import server/backend { Staff, Tx, User }
import server/private_rows { Private }
import ../share/hire_id { HireId }
import ../share/pay { Status }
import ../share/stage { Stage, withdrawable_per_day }
import ../share/wording
import ./access { VisibleHire }
import ./account
import ./engines { Nameplate }
import ./log
import ./notices
import ./rejections
import ./rows { Note, Reason }
import ./shown_log { Day }
import ./state { State }
import ./today { today }

pub data ChallengeId { hire: HireId, date: Date, id: Text }
pub data Ending { reply: Text, by: Text, at: Moment }

pub data Challenge {
  key id: ChallengeId,
  logged: Status,
  claimed: Status,
  reason: Text,
  raised_at: Moment,
  stage: Stage,
  ending: Ending?,
}

// A hire's challenges, in order of their days.
pub fn challenges_of(db: State, user: User, hire: VisibleHire) -> List<Challenge> {
  access.challenges(db, user, hire).map(((key, saved)) => Challenge {
    id: ChallengeId { hire: hire.id(), date: key.1, id: key.2 },
    logged: saved.logged,
    claimed: saved.claimed,
    reason: saved.reason,
    raised_at: saved.raised_at,
    stage: saved.stage,
    ending: saved.ending.map(it => Ending {
      reply: it.reply,
      by: account.name_of(db, it.by),
      at: it.at,
    }),
  })
}

pub data ListedChallenge { challenge: Challenge, plate: Nameplate, owner_name: Text }

// Every challenge that the user may see, oldest first.
export query list(user: User, db: State) -> List<ListedChallenge> {
  listed = access.all_hires(db, user).flat_map(hire => listed_for(db, user, hire))
  listed.sorted_by(it => it.challenge.raised_at)
}

pub fn listed_for(db: State, user: User, hire: VisibleHire) -> List<ListedChallenge> {
  plate = engines.plate_of(access.engine_of(db, hire))
  owner_name = account.name_of(db, hire.owner_id)
  challenges_of(db, user, hire).map(challenge => ListedChallenge { challenge, plate, owner_name })
}

export query open_count(user: User, db: State) -> Int {
  access.all_hires(db, user)
    .sum(hire => access.challenges(db, user, hire).count(((_, it)) => it.stage is :open))
}

// `claimed` is what the owner says that the entry should be.
export mutation raise(
  user: User,
  edit db: State,
  edit tx: Tx,
  seen: Seen<Day>,
  claimed: Status,
  reason: Reason,
) {
  hire = access.own_hire(db, user, seen.value.hire)
  (date, entry) = (seen.value.date, shown_log.entry_as_seen(db, hire, seen))
  check_can_challenge(db, hire, date, claimed, today(tx.now))
  if claimed is :booked or claimed == entry.status {
    fail calls.invalid("Choose what the entry should say instead.")
  }

  log.check_has_come(claimed, date, today(tx.now))
  revision = db.revision(hire, date)
  challenge = rows.Challenge { logged: entry.status, revision, claimed, reason, raised_at: tx.now }
  key = (hire.key, date, tx.new_id())
  db.challenges.insert(key, Private(user.id, challenge))

  // The rules about challenges are only proved reliably with this step.
  prove db.challenges.row(key) is some(row)
    and row.read(private_rows.read_as(row.owner))?.stage == some(:open)
}

fn check_can_challenge(
  db: State,
  hire: VisibleHire,
  date: Date,
  claimed: Status,
  date_today: Date,
) {
  // The rules would hold if no challenge could ever be raised, so this says that an owner is heard
  // unless one is open or a rejection of the same thing still stands.
  claim succeeds or db.is_challenged((hire.key, date)) or any key: rows.DayRowKey {
    rejections.is_standing_rejection(db, hire, date, claimed, date_today, key)
  }

  if db.is_challenged((hire.key, date)) {
    fail calls.invalid("You've already challenged {wording.day(date)}.")
  }

  rejections.check_none_stands(db, hire, date, claimed, date_today)
}

// An open challenge never changes, and nor does its entry, so these two need only its id.
export mutation withdraw(user: User, edit db: State, edit tx: Tx, id: ChallengeId) {
  hire = access.own_hire(db, user, id.hire)
  challenge = still_open(db, user, hire, id)
  if db.challenges.count_under((hire.key, id.date)) > withdrawable_per_day {
    fail calls.invalid(
      "Only a day's first {withdrawable_per_day} challenges can be withdrawn, so the railway has to answer this one."
    )
  }

  end(edit db, tx, challenge, :withdrawn, "")
}

export mutation answer(
  staff: Staff,
  edit db: State,
  edit tx: Tx,
  id: ChallengeId,
  is_upheld: Bool,
  reply: Note,
) {
  user = User.of_staff(staff)
  hire = access.hire_to_change(db, user, id.hire)
  if is_upheld {
    challenge = still_open(db, user, hire, id)
    log.check_is_explained(challenge.saved.claimed, reply, "reply")
    end(edit db, tx, challenge, :upheld, reply)
    entry = db.entry(hire, id.date) else panic("a challenged entry can't be removed")
    log.write(edit db, edit tx, hire, id.date, rows.Entry {
      ..entry,
      status: challenge.saved.claimed,
      note: reply,
    })

    // The rule about challenged entries is only proved reliably with this step.
    prove db.entry(hire, id.date)?.status == challenge.saved.claimed
  } else {
    if reply.is_blank() {
      fail calls.invalid("Tell the owner why the entry stands.", field: "reply")
    }

    end(edit db, tx, still_open(db, user, hire, id), :rejected, reply)
  }

  verdict = if is_upheld { "upheld" } else { "rejected" }
  news = "your challenge to {wording.day(id.date)} was {verdict}"
  notices.tell_owner(db, edit tx, hire, news, day: id.date)
}

data OpenChallenge { key: rows.DayRowKey, owner_id: Text, saved: rows.Challenge }

fn still_open(db: State, user: User, hire: VisibleHire, id: ChallengeId) -> OpenChallenge {
  key = (hire.key, id.date, id.id)
  stored = db.challenges.get(key) else fail calls.not_found("There's no such challenge.")
  saved = access.read_private(user, stored) else fail calls.not_found("There's no such challenge.")
  if saved.stage is :open { return OpenChallenge { key, owner_id: stored.owner, saved } }

  // If another has taken its place, the person has to hear that this isn't the one they saw.
  if db.is_challenged((hire.key, id.date)) { fail refusal_as_changed() }
  fail calls.invalid("That challenge has already been {saved.stage.name}.")
}

// This is how `Seen` refuses any other decision. site/src/swaps.stet goes by its code.
fn refusal_as_changed() -> CallError {
  calls.invalid(
    "That didn't go through, because this has changed since you saw it. Please check it and try again."
  ).with_code("changed_elsewhere")
}

fn end(edit db: State, tx: Tx, challenge: OpenChallenge, stage: Stage, reply: Note) {
  ending = rows.Ending { reply, by: tx.user_id, at: tx.now }
  ended = rows.Challenge { ..challenge.saved, stage, ending }
  spec expected = ended
  db.challenges.put(challenge.key, Private(challenge.owner_id, ended))

  // The rules about challenges are only proved reliably with this step.
  prove db.challenges.row(challenge.key) is some(row)
    and row.read(private_rows.read_as(row.owner)) == expected
}
