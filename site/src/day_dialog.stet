// One day of an engine's log: what it says, how it came to say that, and what can be done about it.
import icons { Icon }
import time { Date }
import widgets/dialog
import ../../share/hire_id { HireId }
import ../../share/wording
import ../../src/log
import ../../src/overview { HirePage }
import ../../src/shown_log { Day }
import ./calendar { StatusBadge }
import ./challenge_forms { OpenChallenge, RaiseChallenge }
import ./locomotive { EngineName }
import ./move_form { MoveForm }
import ./record_form { RecordForm }
import ./swaps
import ./timeline { Timeline }

pub view DayDialog(id: HireId, date: Date, memory: swaps.memory, on.close) {
  live loaded = Server.overview.hire(id)

  page = @loaded else return

  <dialog.Dialog class="day-dialog" aria-label={wording.day(date)} on.close={on.close()}>
    <div class="stack">
      <header class="row">
        <hgroup>
          <h2>"{wording.day(date)} {date.year}"</h2><p><EngineName plate={page.hire.plate}/></p>
        </hgroup>
        <button class="ghost icon end" aria-label="Close" on.click={on.close()}>
          <Icon name={icons.x}/>
        </button>
      </header>
      if page.hire.days.first_where(it => it.date == date) is some(day) {
        <Entry page={page} day={day} memory={memory} on.done={on.close()}/>
      } else {
        <p>"This day isn't in the log."</p>
      }
      <Timeline page={page} date={date}/>
    </div>
  </dialog.Dialog>
}

view Entry(page: HirePage, day: Day, memory: swaps.memory, on.done) {
  var is_moving = false

  <p class="row entry"><StatusBadge status={day.status}/><span>{day.duty}</span></p>
  if not day.note.is_blank() { <blockquote>{day.note}</blockquote> }
  if page.challenges.first_where(it => it.id.date == day.date and it.stage is :open) is some(open) {
    <OpenChallenge key={open.id} page={page} day={day} challenge={open} memory={memory}/>
  } else if page.may.write_log and @is_moving {
    <MoveForm day={day} on.cancel={@is_moving = false} on.done={on.done()}/>
  } else if page.may.write_log {
    <RecordForm page={page} day={day} on.move={@is_moving = true} on.done={on.done()}/>
  } else if page.may.act_as_owner {
    <RaiseChallenge page={page} day={day} memory={memory}/>
  }
}
