// The form in which staff say what became of a day.
import calls
import widgets/dialog
import ../../share/pay { Status }
import ../../share/wording
import ../../src/log
import ../../src/overview { HirePage, HireSummary }
import ../../src/shown_log { Day }

pub view RecordForm(page: HirePage, day: Day, on.move, on.done) {
  live decision = calls.deciding_on(day)
  live choices = Status.all.filter(it => it == day.status or it.is_possible(day.date, page.today))

  // Until they choose, the form follows the entry, which a colleague may correct.
  var chosen: Status? = none
  live status = @chosen else day.status
  var note = ""

  <form
    class="panel"
    on.submit={
      await Server.log.record(@decision.seen, @status, form)
      on.done()
    }
  >
    <StatusChoice
      legend="What became of this day?"
      choices={@choices}
      status={@status}
      on.pick={@chosen = value}
    />
    <div>
      <label>
        if @status is :fault { "What was the fault?" } else { "Note for the owner" }
        <textarea name="note" value={edit @note}></textarea>
      </label>
    </div>
    <Effect hire={page.hire} day={day} status={@status}/>
    <footer>
      <button class="primary" disabled={@status == day.status and @note.is_blank()}>
        "Record it"
      </button>
      if day.status is :booked and day.date > page.today {
        <button type="button" on.click={on.move()}>"Move to another engine"</button>
        <button
          type="button"
          class="ghost"
          on.click={
            if await dialog.confirm(
              "Remove this booking?",
              detail: "If the railway has called the day off, record it as canceled instead.",
              accept: "Remove it",
            ) {
              await Server.log.unbook(@decision.seen)
              await on.done()
            }
          }
        >
          "Booked by mistake"
        </button>
      }
    </footer>
  </form>
}

pub view StatusChoice(legend: Str, choices: [Status], status: Status, on.pick: Status) {
  <fieldset>
    <legend>{legend}</legend>
    for choice in choices {
      <label>
        <input
          type="radio"
          name="status"
          value={choice.name}
          checked={status == choice}
          on.change={on.pick(choice)}
        />
        {choice.label}
      </label>
    }
  </fieldset>
}

// Says what giving a day this status would do to the pay.
pub view Effect(hire: HireSummary, day: Day, status: Status) {
  live statuses = hire.days.map(it => if it.date == day.date { status } else { it.status })
  live changed = pay.pay_due(hire.terms, pay.tally(@statuses))

  if status == day.status { return }
  <p class="effect muted" role="status">
    if @changed.guaranteed_days != hire.due.guaranteed_days {
      "The guarantee would go from {hire.due.guaranteed_days} to {wording.days(@changed.guaranteed_days)}. "
    }
    {wording.effect_on_total(hire.due.total, @changed.total)}
  </p>
}
