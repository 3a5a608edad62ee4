// The form in which staff give a booked day to another engine.
import calls
import widgets/toasts
import ../../share/wording
import ../../src/log
import ../../src/overview { Destination }
import ../../src/shown_log { Day }
import ./locomotive { EngineName }

pub view MoveForm(day: Day, on.cancel, on.done) {
  live decision = calls.deciding_on(day)
  live loaded = Server.overview.destinations(day.hire, day.date)
  var picked: Destination? = none

  free = @loaded else return

  // If a colleague books the picked engine, it stays on the list until the server has said so.
  choices = if @picked is some(it) and not free.any(other => other.id == it.id) {
    free + [it]
  } else {
    free
  }

  <form
    class="panel move-form"
    on.submit={
      to = @picked else return
      await Server.log.move(@decision.seen, to.id) catch error {
        if error.kind is :invalid and error.code != "changed_elsewhere" { @picked = none }
        fail error
      }
      toasts.show("{wording.day(day.date)} is moved to {to.plate.name}.", kind: :success)
      on.done()
    }
  >
    <fieldset tabindex="-1" autofocus>
      <legend>"Which engine should have this day?"</legend>
      for choice in choices {
        <Choice choice={choice} is_picked={@picked?.id == choice.id} on.pick={@picked = choice}/>
      }
      if choices.all(it => it.is_full) { <p>"There's no engine to move it to."</p> }
    </fieldset>
    <footer>
      <button class="primary" disabled={@picked is none}>"Move it"</button>
      <button type="button" on.click={on.cancel()}>"Cancel"</button>
    </footer>
  </form>
}

view Choice(choice: Destination, is_picked: Bool, on.pick) {
  <label>
    <input
      type="radio"
      name="to"
      value={choice.id.engine_id}
      checked={is_picked}
      disabled={choice.is_full}
      on.change={on.pick()}
    />
    <span>
      <EngineName plate={choice.plate}/>
      " · {choice.unused_days.with_noun("unused day", "unused days")}"
      if choice.is_full { " · At its maximum" }
    </span>
  </label>
}
