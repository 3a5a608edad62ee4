// The booked days that have come, which the clerk still has to record.
import calls
import time { Date }
import ../../share/wording
import ../../src/log
import ../../src/overview { HireSummary }
import ../../src/shown_log { Day }
import ./locomotive { EngineName }
import ./roster_grid { Slot }

pub view DaysToRecord(hires: [HireSummary], today: Date, on.open: Slot) {
  live waiting = hires
    .flat_map(hire => hire.days.filter(day => day.status is :booked and day.date <= today))
    .sorted_by(day => day.date)

  <section class="to-record">
    <h2>"To record"</h2>
    if @waiting.is_empty() { <p class="muted">"The log is up to date."</p> }
    <ul class="list" tabindex="-1">
      for day in @waiting key "{day.hire.engine_id} {day.date}" {
        hire = hires.first_where(it => it.id == day.hire) else continue
        <DayRow hire={hire} day={day} on.open={on.open(Slot { hire: day.hire, date: day.date })}/>
      }
    </ul>
  </section>
}

view DayRow(hire: HireSummary, day: Day, on.open) {
  live decision = calls.deciding_on(day)
  live name = "{hire.plate.name} on {wording.day(day.date)}"

  <li>
    <strong class="when">{wording.day(day.date)}</strong>
    <div><EngineName plate={hire.plate}/><small>{day.duty}</small></div>
    if day.is_challenged {
      <button aria-label="Answer the challenge: {@name}" on.click={on.open()}>
        "Answer its challenge…"
      </button>
    } else {
      <span class="row">
        <button
          aria-label="Worked: {@name}"
          on.click={await Server.log.record(@decision.seen, :worked, "")}
        >
          "Worked"
        </button>
        <button class="ghost" aria-label="Didn't run: {@name}" on.click={on.open()}>
          "Didn't run…"
        </button>
      </span>
    }
  </li>
}
