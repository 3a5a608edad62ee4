// How a season is described under a screen's title.
import ../../share/wording
import ../../src/seasons { Season }

pub fn heading(season: Season) -> Text {
  details = season.details
  match season.closed_on {
    some(date) => "{details.name} · closed on {wording.full_date(date)}"
    none => "{details.name} · {wording.period(details.first_day, details.last_day)}"
  }
}
