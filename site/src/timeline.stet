// A day's history: each change to its entry, and each challenge.
import locale
import time { Date }
import ../../src/challenges { Challenge }
import ../../src/overview { HirePage }
import ../../src/shown_log { Change }

data Event { title: Text, words: Text, by: Text, at: Moment }

pub fn describe(change: Change) -> Text {
  other = change.other_engine else return change.status?.label else "Booking removed"
  "Moved {if change.status is none { "to" } else { "from" }} {other.number} {other.name}"
}

fn events_of(challenge: Challenge, owner_name: Str) -> List<Event> {
  title = "Challenged, asking for “{challenge.claimed.label}”"
  raised = Event { title, words: challenge.reason, by: owner_name, at: challenge.raised_at }
  ending = challenge.ending else return [raised]

  // An upheld challenge's reply becomes the note of the change that follows it.
  words: Text = if challenge.stage is :upheld { "" } else { ending.reply }
  [raised, Event { title: "Challenge {challenge.stage.name}", words, by: ending.by, at: ending.at }]
}

// The sort is stable, so a challenge's answer comes before the change that it made.
fn events_on(page: HirePage, date: Date) -> List<Event> {
  challenged = page.challenges
    .filter(it => it.id.date == date)
    .flat_map(it => events_of(it, page.hire.owner_name))
  changed = page.history
    .filter(it => it.date == date)
    .map(it => Event { title: describe(it), words: it.note, by: it.by, at: it.at })
  (challenged + changed).sorted_by(it => it.at)
}

pub view Timeline(page: HirePage, date: Date) {
  live events = events_on(page, date)

  if @events.is_empty() { return }
  <h3>"History"</h3>
  <ol class="timeline">
    for i, happened in @events key i {
      <li>
        <p>
          <strong>{happened.title}</strong> if not happened.words.is_blank() {
            ": {happened.words}"
          }
        </p>
        <small class="muted">"{happened.by}, {locale.date_time(happened.at)}"</small>
      </li>
    }
  </ol>
}
