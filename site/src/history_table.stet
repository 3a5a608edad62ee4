// Every change to an engine's log, with the latest first.
import fields
import locale
import time { Date }
import extra/data_table { Query }
import ../../share/wording
import ../../src/log { Change }
import ./day_search
import ./timeline

data Row {
  number: Int,
  at: Moment,
  date: Date,
  change: Text,
  note: Text,
  by: Text,
  when: Text,  // These two are `at` and `date` as the cells show them.
  day: Text,
  typed_dates: Text = "",  // See day_search.stet.
}

Row is fields.Fields

fn rows_of(changes: [Change]) -> List<Row> {
  var rows = List<Row>()
  for number, change in reverse changes {
    Change { date, note, by, at, .. } = change
    (when, day) = (locale.date_time(at), wording.day(date))
    rows.push(Row { number, at, date, change: timeline.describe(change), note, by, when, day })
  }

  rows
}

fn Row.texts(self) -> List<Text> { [@when, @day, @change, @note, @by] }

pub view HistoryTable(changes: [Change]) {
  live columns = [
    data_table.column("at", "When"),
    data_table.column("date", "Day", also_shows: ["when", "day", "typed_dates"]),
    data_table.column("change", "Change", filter: true, cell_class: "wrap"),
    data_table.column("note", "Note", sortable: false, cell_class: "wrap"),
    data_table.column("by", "By"),
  ]
  var query = Query {}
  live all_rows = rows_of(changes)
  live search = day_search.Search(@query.search)
  live rows =
    @all_rows.filter_map(row => Row { ..row, typed_dates: try @search.dates_found_in(row.texts()) })
  live table =
    data_table.table(@rows, row => "{row.number}", @columns, @query, on.query: @query = value)

  <data_table.DataTable
    table={@table}
    label="Changes"
    empty="Nothing has been written in the log yet."
  >
    view cell(row, field) {
      match field {
        "at" => "{row.when}"
        "date" => "{row.day}"
        else => "{@table.cell_text(row, field)}"
      }
    }
  </data_table.DataTable>
}
