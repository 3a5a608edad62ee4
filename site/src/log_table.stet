// An engine's log, with a row for each day.
import fields
import time { Date }
import extra/data_table { FilterOption, Query }
import ../../share/pay { Pounds, Status }
import ../../share/wording
import ../../src/log { Day }
import ../../src/overview { HireSummary }
import ./calendar { ChallengedBadge, StatusBadge }
import ./day_search

data Row {
  date: Date,
  status: Status,
  duty: Text,
  note: Text,
  fee: Pounds?,
  is_challenged: Bool,
  words: Text,             // What the cells show that the search wouldn't otherwise see.
  typed_dates: Text = "",  // See day_search.stet.
}

Row is fields.Fields

fn row_of(day: Day, hire: HireSummary) -> Row {
  Day { date, status, duty, note, is_challenged, .. } = day
  fee: Pounds? = if status is :worked { hire.terms.daily_fee } else { none }
  badge = if is_challenged { "Challenged" } else { "" }
  words = "{wording.day(date)} {badge} {fee.map(it => wording.money(it)) else ""}"
  Row { date, status, duty, note, fee, is_challenged, words }
}

// The other cells never show a date.
fn Row.texts(self) -> List<Text> { [wording.day(@date), @duty, @note] }

pub view LogTable(hire: HireSummary, on.open: Date) {
  live statuses = Status.all.map(status => FilterOption { value: status.name, label: status.label })
  live columns = [
    data_table.column("date", "Day", also_shows: ["words", "typed_dates"]),
    data_table.column("status", "Entry", options: @statuses),
    data_table.column("duty", "Duty"),
    data_table.column("note", "Note", sortable: false, cell_class: "wrap"),
    data_table.column("fee", "Fee"),
  ]

  // The longest season fits on one page of this size, and so on a printout.
  var query = Query { page_size: 366 }
  live search = day_search.Search(@query.search)
  live rows = hire.days
    .map(day => row_of(day, hire))
    .filter_map(row => Row { ..row, typed_dates: try @search.dates_found_in(row.texts()) })
  live table = data_table.table(
    @rows,
    row => "{row.date}",
    @columns,
    @query,
    default_sort: "date",
    on.query: @query = value,
  )

  <data_table.DataTable table={@table} label="The log" empty="No days have been booked yet.">
    view cell(row, field) {
      match field {
        "date" => <button class="link row-link" on.click={on.open(row.date)}>
          {wording.day(row.date)}
        </button>
        "status" => <span class="row log-entry">
          <StatusBadge status={row.status}/> if row.is_challenged { <ChallengedBadge/> }
        </span>
        "fee" => if row.fee is some(fee) { "{wording.money(fee)}" }
        else => "{@table.cell_text(row, field)}"
      }
    }
  </data_table.DataTable>
}
