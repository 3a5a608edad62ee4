// A month of dates, and how a day's status is marked.
import icons { Icon }
import time { Date, YearMonth }
import ../../share/pay { Status }
import ../../share/wording
import ../../src/seasons { SeasonDetails }
import ../../src/shown_log { Day }

// `cell` draws each date.
pub view MonthGrid(month: YearMonth, cell: view(Date)) {
  <div class="month">
    for name in wording.weekday_names { <small aria-hidden="true">{name.first_bytes(2)}</small> }
    for _ in 1..month.first_day().weekday() { <span></span> }
    for date in month.first_day().through(month.last_day()) key date.day { cell(date) }
  </div>
}

pub table icon_of(status: Status) -> icons.Drawing {
  :booked   => icons.clock
  :worked   => icons.check
  :canceled => icons.x
  :fault    => icons.wrench
}

// What a screen reader says of a marked date.
pub fn describe(day: Day) -> Text {
  if day.is_challenged { "{day.status.label}, challenged" } else { day.status.label }
}

pub view ChallengedBadge() {
  <span class="badge warning"><Icon name={icons.flag}/>"Challenged"</span>
}

pub view StatusBadge(status: Status) {
  <span class="badge mark is-{status.name}"><Icon name={icon_of(status)}/>{status.label}</span>
}

pub view StatusKey() {
  <div class="row status-key">
    for status in Status.all { <StatusBadge status={status}/> }
    <span class="badge challenged">"Challenged"</span>
  </div>
}

pub fn is_in_season(date: Date, season: SeasonDetails) -> Bool {
  season.first_day <= date <= season.last_day
}
