// The rows that the server saves. A form shows the message that follows each `where`.
import time { Date }
import unicode
import server/private_rows { Private }
import server/store
import ../share/hire_id { HireId }
import ../share/livery { Livery }
import ../share/pay { Amount, Kind, Status, Terms }
import ../share/stage { Stage }
import ./today { today }

pub type UserName = Text
  where not it.is_blank() and it.char_count() <= 100, "Enter a name of up to 100 characters."

pub type Name = Text
  where not it.is_blank() and it.char_count() <= 40, "Enter a name of up to 40 characters."

pub type Note = Text where it.char_count() <= 500, "Keep it to 500 characters."

// ## Seasons

pub data Season {
  name: Name,
  first_day: Date,
  last_day: Date,
  dates_changed_on: Date? = none,
  closed_on: Date? = none,
}

pub fn Season.is_closed(self) -> Bool { @closed_on is not none }

pub fn Season.includes(self, date: Date) -> Bool { @first_day <= date <= @last_day }

pub fn Season.overlaps(self, other: Season) -> Bool {
  @first_day <= other.last_day and other.first_day <= @last_day
}

// ## Engines

pub type EngineNumber = Text
  where not it.is_blank() and it.char_count() <= 8, "Enter a number of up to 8 characters."

pub data Engine { number: EngineNumber, name: Name, livery: Livery, owner_id: Text }

// Two engines are the same if these are, which ignore capitals and spaces at either end.
pub fn Engine.identity(self) -> (Text, Text) {
  (unicode.name_key(@number), unicode.name_key(@name))
}

// An identity isn't unique, since copies were once accepted.
pub data EngineIndexes { owner: store.Index<Text>, identity: store.Index<(Text, Text)> }

pub EngineIndexes is store.Indexes<Text, Engine> {
  fn add_keys(edit self, _id: Text, engine: Engine) {
    claim @identity.has(engine.identity())

    @owner.add(engine.owner_id)
    @identity.add(engine.identity())
  }
}

// ## Hires

// This is a HireId as it's saved. They're kept apart, since nothing that's saved is sent to the
// page.
pub data HireKey { season_id: Text, engine_id: Text }

pub HireKey is Ordered

pub fn HireKey.new(id: HireId) -> HireKey {
  HireKey { season_id: id.season_id, engine_id: id.engine_id }
}

pub fn HireKey.id(self) -> HireId { HireId { season_id: @season_id, engine_id: @engine_id } }

// A hire is saved as a Private row, whose owner is whoever owned the engine when it was made.
pub data Hire {
  terms: Terms,
  made_on: Date,  // A hire that's dropped and made again keeps the date of the first.
  proposed: Terms? = none,
  earlier: List<ReplacedTerms> = [],
}

pub data ReplacedTerms { terms: Terms, replaced_on: Date }

// Only a recent hire can be removed, or the railway could drop an idle engine to escape its top-up.
pub fn Hire.is_recent(self, today: Date) -> Bool { time.days_between(@made_on, today) <= 7 }

pub data HireIndexes { owner: store.Index<Text>, season: store.Index<Text> }

pub HireIndexes is store.Indexes<HireKey, Private<Hire>> {
  fn add_keys(edit self, key: HireKey, stored: Private<Hire>) {
    @owner.add(stored.owner)
    @season.add(key.season_id)
  }
}

// The last time that an owner was enabled, or the last time that they were invited again. Either
// restarts the week before closing, for just the hires that they had then.
pub data WeekRestart { on: Date, hires: List<HireKey> }

pub fn WeekRestart.date_for(self, hire: HireKey) -> Date? {
  if @hires.has(hire) { @on } else { none }
}

// ## The log

pub type DayKey = (HireKey, Date)

// What an engine is booked for, such as a timetable or a dining train.
pub type Duty = Text where it.char_count() <= 60, "Keep the duty to 60 characters."

pub data Entry { status: Status, duty: Duty, note: Note }

pub data EntryIndexes {
  season: store.Index<Text>,
  booked_in_season: store.Index<Text>,
  taken: store.Index<HireKey>,
}

pub EntryIndexes is store.Indexes<DayKey, Entry> {
  fn add_keys(edit self, key: DayKey, entry: Entry) {
    // The rules count days by these indexes, so only these claims would notice one being left out.
    claim if entry.status is :booked | :worked { @taken.has(key.0) }
    claim if entry.status is :booked { @booked_in_season.has(key.0.season_id) }

    @season.add(key.0.season_id)
    if entry.status is :booked { @booked_in_season.add(key.0.season_id) }
    if entry.status.counts_toward_maximum() { @taken.add(key.0) }
  }
}

// A day's key, and then an id that sorts the day's rows in the order that they were made.
pub type DayRowKey = (HireKey, Date, Text)

// One change to an entry. `status` is none if its booking was removed. If the change was half of a
// move, `other_hire` is the one that took the day or gave it.
pub data Change { status: Status?, note: Note, by: Text, at: Moment, other_hire: HireKey? = none }

// ## Challenges

pub type Reason = Text
  where not it.is_blank() and it.char_count() <= 1_000,
    "Say what happened, in up to 1,000 characters."

// This is saved as a Private row too. `logged` and `revision` say which entry was challenged.
pub data Challenge {
  logged: Status,
  revision: Int,
  claimed: Status,
  reason: Reason,
  raised_at: Moment,
  stage: Stage = :open,
  ending: Ending? = none,
}

fn Challenge.ended_before(self, day: Date) -> Bool {
  @ending is some(ending) and today(ending.at) < day
}

// Who answered or withdrew a challenge, and what they said.
pub data Ending { reply: Note, by: Text, at: Moment }

// What a challenge asks for. It's an index's key, which can't hold a Status, so it has that
// status's number. A change to the entry raises its revision, and so leaves its rejections behind.
pub data Request { hire: HireKey, date: Date, revision: Int, claimed_number: Int }

pub Request is Ordered

pub fn Request.new(hire: HireKey, date: Date, revision: Int, claimed: Status) -> Request {
  Request { hire, date, revision, claimed_number: Int(claimed) }
}

pub data ChallengeIndexes {
  open_in_season: store.Index<Text>,
  open_on_day: store.Index<DayKey>,

  // An early rejection was made before its day.
  rejected: store.Index<Request>,
  rejected_early: store.Index<Request>,
}

pub ChallengeIndexes is store.Indexes<DayRowKey, Private<Challenge>> {
  fn add_keys(edit self, key: DayRowKey, stored: Private<Challenge>) {
    claim if stored.read_for_index(@open_in_season).stage is :open {
      @open_in_season.has(key.0.season_id) and @open_on_day.has((key.0, key.1))
    }

    spec saved = stored.read_for_index(old @rejected)
    spec asked = Request {
      hire: key.0,
      date: key.1,
      revision: saved.revision,
      claimed_number: Int(saved.claimed),
    }

    claim if saved.stage is :rejected {
      if saved.ending is some(ending) and today(ending.at) < key.1 {
        @rejected_early.has(asked)
      } else {
        @rejected.has(asked)
      }
    }

    challenge = stored.read_for_index(@open_in_season)
    if challenge.stage is :open {
      @open_in_season.add(key.0.season_id)
      @open_on_day.add((key.0, key.1))
    }

    if challenge.stage is :rejected {
      request = Request(key.0, key.1, challenge.revision, challenge.claimed)
      if challenge.ended_before(key.1) {
        @rejected_early.add(request)
      } else {
        @rejected.add(request)
      }
    }
  }
}

// ## Payments

// A hire's key, and then an id that sorts its payments in the order that they were recorded.
pub type PaymentKey = (HireKey, Text)

pub type Reference = Text where it.char_count() <= 60, "Keep the reference to 60 characters."

pub type VoidReason = Text
  where not it.is_blank() and it.char_count() <= 500, "Give a reason, in up to 500 characters."

// This is a refund too. `date` is when the money moved, and `at` is when `by` recorded that.
pub data Payment {
  kind: Kind,
  amount: Amount,
  date: Date,
  reference: Reference,
  by: Text,
  at: Moment,
  voiding: Voiding? = none,
}

pub data Voiding { reason: VoidReason, by: Text, at: Moment }
