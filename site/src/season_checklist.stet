// What stands between a season and its closing.
import calls
import icons { Icon }
import widgets/dialog
import ../../share/wait { Wait }
import ../../share/wording
import ../../src/closing { Checklist }

fn reason_for(wait: Wait) -> Text {
  date = wording.full_date(wait.since)
  match wait.cause {
    :last_day => "its last day, {date}"
    :log_changed(engine) => "the log of {engine} changed on {date}"
    :dates_changed => "its dates changed on {date}"
    :owner_enabled(name) => "{name} was enabled on {date}"
    :owner_invited(name) => "{name} was invited again on {date}"
  }
}

pub view SeasonChecklist(checklist: Checklist, wait: Wait, may_close: Bool) {
  live summary = checklist.summary
  live season = @summary.season
  live decision = calls.deciding_on(@summary)

  action close() {
    skip if running

    detail = "The owners will be due {wording.money(@summary.total)} in all. Nothing in the season can be changed or challenged afterward."
    if await dialog.confirm(
      "Close {@season.details.name}?",
      detail: detail,
      accept: "Close it for good",
    ) {
      await Server.closing.close(@decision.seen)
    }
  }

  <h3 class="checklist-title">"Is it ready to close?"</h3>
  <div class="row spread">
    <ul class="checklist">
      <Step is_done={@summary.has_waited}>
        "The earliest closing is {wait.end_in_words()}, seven whole days after {reason_for(wait)}"
      </Step>
      for i, name in checklist.disabled_owners key i {
        <Step is_done={false}><a href="/people">"{name} is disabled, and can't challenge"</a></Step>
      }
      for i, owner in checklist.owners_to_invite key i {
        <Step is_done={false}><a href="/people">{owner.advice()}</a></Step>
      }
      <Step is_done={@summary.booked_days == 0}>
        if @summary.booked_days == 0 {
          "Every day is recorded"
        } else {
          <a href="/roster?season={@season.id}">
            "{wording.days(@summary.booked_days)} still booked"
          </a>
        }
      </Step>
      <Step is_done={@summary.open_challenges == 0}>
        if @summary.open_challenges == 0 {
          "No challenge is open"
        } else {
          <a href="/challenges">
            "{@summary.open_challenges.with_noun("challenge", "challenges")} to answer"
          </a>
        }
      </Step>
    </ul>
    if may_close {
      <button
        aria-label="Close {@season.details.name}"
        disabled={checklist.holdup is not none}
        on.click={close()}
      >
        <Icon name={icons.lock}/>"Close the season"
      </button>
    }
  </div>
}

view Step(is_done: Bool, children: view()) {
  <li>
    if is_done {
      <Icon name={icons.circle_check} class="success"/>
    } else {
      <Icon name={icons.circle_dashed} class="warning"/>
    }
    children()
  </li>
}
