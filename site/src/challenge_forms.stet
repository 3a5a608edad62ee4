// Raising a challenge, and answering or withdrawing one.
import calls
import icons { Icon }
import widgets/toasts
import ../../share/pay { Status }
import ../../share/stage { withdrawable_per_day }
import ../../src/challenges { Challenge }
import ../../src/overview { HirePage }
import ../../src/rows { Note }
import ../../src/shown_log { Day }
import ./layout { FormButtons }
import ./record_form { Effect, StatusChoice }
import ./swaps

pub view RaiseChallenge(page: HirePage, day: Day, memory: swaps.memory) {
  var is_writing = false

  if alternatives(day, page).is_empty() {
    until = if page.today < day.date { " until the day comes" } else { "" }
    <p class="muted">"The railway has answered a challenge to this entry, so it stands{until}."</p>
  } else if @is_writing {
    <ChallengeForm page={page} day={day} memory={memory} on.cancel={@is_writing = false}/>
  } else {
    <div>
      <button on.click={@is_writing = true}><Icon name={icons.flag}/>"Challenge this entry"</button>
    </div>
  }
}

// What an owner can ask for a day to say instead. Only rejections can leave nothing.
fn alternatives(day: Day, page: HirePage) -> List<Status> {
  standing = day.rejections.filter(it => it.stands(day.date, page.today))
  Status.all
    .filter(it => it != day.status and it != :booked and it.is_possible(day.date, page.today))
    .filter(status => not standing.any(it => it.claimed == status))
}

fn challenge_count(page: HirePage, day: Day) -> Int {
  page.challenges.count(it => it.id.date == day.date)
}

view ChallengeForm(page: HirePage, day: Day, memory: swaps.memory, on.cancel) {
  live decision = calls.deciding_on(day)
  live choices = alternatives(day, page)
  var claimed = alternatives(day, page)[0]

  <form
    class="panel"
    on.submit={
      await Server.challenges.raise(@decision.seen, @claimed, form)
      memory.start_over((day.hire, day.date))
    }
  >
    <StatusChoice
      legend="What should the entry say?"
      choices={@choices}
      status={@claimed}
      on.pick={@claimed = value}
    />
    <div>
      <label>"What happened?" <textarea name="reason" required autofocus></textarea></label>
    </div>
    <Effect hire={page.hire} day={day} status={@claimed}/>
    if challenge_count(page, day) >= withdrawable_per_day {
      <p class="muted">"This day has had several challenges, so this one can't be withdrawn."</p>
    }
    <FormButtons submit="Send the challenge" on.cancel={on.cancel()}/>
  </form>
}

pub view OpenChallenge(page: HirePage, day: Day, challenge: Challenge, memory: swaps.memory) {
  fn withdraw() {
    await memory.decide(
      :challenge(challenge.id),
      () => await Server.challenges.withdraw(challenge.id),
    )
  }

  <swaps.Shown matter={:challenge(challenge.id)} memory={memory}/>
  <div class="panel stack open-challenge">
    <h3>"Challenged: should be “{challenge.claimed.label}”"</h3>
    <blockquote>{challenge.reason}</blockquote>
    <Effect hire={page.hire} day={day} status={challenge.claimed}/>
    if page.may.write_log {
      <AnswerForm challenge={challenge} memory={memory}/>
    } else {
      <div class="row spread">
        <p class="muted">"The season can't close until this is answered."</p>
        if challenge_count(page, day) <= withdrawable_per_day {
          <swaps.Button memory={memory} on.press={await withdraw()}>"Withdraw it"</swaps.Button>
        }
      </div>
    }
  </div>
}

view AnswerForm(challenge: Challenge, memory: swaps.memory) {
  fn answer(is_upheld: Bool, reply: Note) {
    id = challenge.id
    await memory.decide(:challenge(id), () => await Server.challenges.answer(id, is_upheld, reply))
  }

  <form
    on.submit={
      await answer(form)
      toasts.show("Your answer is saved.", kind: :success)
    }
  >
    <div><label>"Your answer to the owner" <textarea name="reply"></textarea></label></div>
    <footer>
      <swaps.Button memory={memory} name="is_upheld" value="true" class="primary">
        "Uphold and correct the entry"
      </swaps.Button>
      <swaps.Button memory={memory} name="is_upheld" value="false">"Reject"</swaps.Button>
    </footer>
  </form>
}
