// An engine's whole season at a glance.
import time { Date }
import ../../share/wording
import ../../src/overview { HirePage }
import ./calendar { MonthGrid, StatusKey }

pub view SeasonCalendar(page: HirePage, on.open: Date) {
  live details = page.season.details

  <div class="months">
    for month in @details.first_day.year_month().through(@details.last_day.year_month())
        key "{month}" {
      <div>
        <h3>{wording.month(month)}</h3>
        <MonthGrid month={month}>
          view cell(date) {
            if page.hire.days.first_where(it => it.date == date) is some(day) {
              <button
                class="plain date mark is-{day.status.name}"
                class.challenged={day.is_challenged}
                class.today={date == page.today}
                aria-label="{wording.day(date)}: {calendar.describe(day)}"
                on.click={on.open(date)}
              >
                "{date.day}"
              </button>
            } else {
              <span
                class="date"
                class.today={date == page.today}
                class.outside={not calendar.is_in_season(date, @details)}
              >
                "{date.day}"
              </span>
            }
          }
        </MonthGrid>
      </div>
    }
  </div>
  <StatusKey/>
}
