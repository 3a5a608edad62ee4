// The dialog in which staff pick the days to book an engine for.
import time { Date }
import widgets/dialog
import widgets/toasts
import ../../share/pay
import ../../share/wording
import ../../src/log
import ../../src/overview { HireSummary }
import ../../src/seasons { SeasonDetails }
import ./calendar { MonthGrid }
import ./layout { Field, FormButtons }
import ./locomotive { EngineName }
import ./month_picker { MonthPicker }

// `first` is a day to start with, if the clerk has already pointed at one.
pub view BookingDialog(
  hire: HireSummary,
  season: SeasonDetails,
  today: Date,
  first: Date? = none,
  on.close,
) {
  var month = month_picker.month_in(season, (first else today).year_month())
  var picked: List<Date> = if first is some(date) { [date] } else { [] }

  // A colleague may book one of the picked days while this is open.
  live dates = @picked.filter(date => not hire.days.any(day => day.date == date)).sorted()

  fn toggle(date: Date) {
    if @picked.has(date) { @picked.retain(other => other != date) } else { @picked.push(date) }
  }

  <dialog.Dialog class="booking-dialog" aria-label="Book days" on.close={on.close()}>
    // allow(unchecked-edit): This form only adds days, and its duty starts blank.
    <form
      on.submit={
        count = @dates.size
        await Server.log.book(hire.id, @dates, form)
        toasts.show("{hire.plate.name} is booked for {wording.days(count)}.", kind: :success)
        on.close()
      }
    >
      <hgroup><h2>"Book days"</h2><p><EngineName plate={hire.plate}/></p></hgroup>
      <MonthPicker season={season} month={@month} on.pick={@month = value}/>
      <MonthGrid month={@month}>
        view cell(date) {
          if hire.days.first_where(it => it.date == date) is some(day) {
            <span class="date mark is-{day.status.name}" title={day.status.label}>
              "{date.day}"
            </span>
          } else {
            <button
              type="button"
              class="plain date"
              class.today={date == today}
              aria-label={wording.day(date)}
              aria-pressed={@picked.has(date)}
              disabled={not calendar.is_in_season(date, season)}
              on.click={toggle(date)}
            >
              "{date.day}"
            </button>
          }
        }
      </MonthGrid>
      <Allowance hire={hire} dates={@dates}/>
      <Field label="Duty, if you know it" name="duty" placeholder="Green timetable"/>
      <FormButtons submit="Book {wording.days(@dates.size)}" on.cancel={on.close()}/>
    </form>
  </dialog.Dialog>
}

// Says what the picked days would cost, and how they stand against the maximum.
view Allowance(hire: HireSummary, dates: List<Date>) {
  live left = hire.outlook.days_left - dates.size
  live extra_days = max(0, dates.size - hire.outlook.unused_days)

  <div class="allowance" role="status">
    if not dates.is_empty() {
      <p><strong>{dates.map(date => wording.day(date)).join(", ")}</strong></p>
    }
    if @left < 0 {
      <p class="danger">
        "That's {wording.days(-@left)} over the maximum of {hire.terms.maximum_days}."
      </p>
    } else {
      <p class="muted">
        if @extra_days > 0 {
          "This adds {wording.money(pay.fees_for(hire.terms, @extra_days))} to the season's cost. "
        } else if not dates.is_empty() {
          "The guarantee already pays for this. "
        }
        "{wording.days(@left)} left before the maximum."
      </p>
    }
  </div>
}
