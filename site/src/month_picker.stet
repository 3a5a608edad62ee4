// Steps through the months of a season.
import icons { Icon }
import time { YearMonth }
import ../../share/wording
import ../../src/seasons { SeasonDetails }

// The season's month that's nearest to `wanted`.
pub fn month_in(season: SeasonDetails, wanted: YearMonth) -> YearMonth {
  (first, last) = (season.first_day.year_month(), season.last_day.year_month())
  if wanted < first { first } else if wanted > last { last } else { wanted }
}

pub view MonthPicker(season: SeasonDetails, month: YearMonth, on.pick: YearMonth) {
  live previous = month_in(season, month.plus_months(-1) else month)
  live next = month_in(season, month.plus_months(1) else month)

  <div class="row month-picker">
    <button
      type="button"
      class="ghost icon"
      aria-label="Previous month"
      disabled={@previous == month}
      on.click={on.pick(@previous)}
    >
      <Icon name={icons.chevron_left}/>
    </button>
    <h3 aria-live="polite">{wording.month(month)}</h3>
    <button
      type="button"
      class="ghost icon"
      aria-label="Next month"
      disabled={@next == month}
      on.click={on.pick(@next)}
    >
      <Icon name={icons.chevron_right}/>
    </button>
  </div>
}
