// Every change to an engine's log, with the latest first.
import fields
import locale
import time { Date }
import extra/data_table { Query }
import ../../share/wording
import ../../src/log { Change }
import ./day_search
import ./timeline

// `words` is what the cells show that the search wouldn't otherwise see.
data Row { number: Int, at: Moment, date: Date, change: Text, note: Text, by: Text, words: Text }

Row is fields.Fields

fn rows_of(changes: [Change]) -> List<Row> {
  var rows = List<Row>()
  for number, change in reverse changes {
    Change { date, note, by, at, .. } = change
    words = "{locale.date_time(at)} {wording.day(date)}"
    rows.push(Row { number, at, date, change: timeline.describe(change), note, by, words })
  }

  rows
}

pub view HistoryTable(changes: [Change]) {
  live columns = [
    data_table.column("at", "When"),
    data_table.column("date", "Day", also_shows: ["words"]),
    data_table.column("change", "Change", filter: true, cell_class: "wrap"),
    data_table.column("note", "Note", sortable: false, cell_class: "wrap"),
    data_table.column("by", "By"),
  ]
  var query = Query {}
  live all_rows = rows_of(changes)
  live rows = @all_rows.filter(
    row => day_search.has_dates("{row.words} {row.change} {row.note}", @query.search)
  )
  live table =
    data_table.table(@rows, row => "{row.number}", @columns, @query, on.query: @query = value)

  <data_table.DataTable
    table={@table}
    label="Changes"
    empty="Nothing has been written in the log yet."
  >
    view cell(row, field) {
      match field {
        "at" => "{locale.date_time(row.at)}"
        "date" => "{wording.day(row.date)}"
        else => "{@table.cell_text(row, field)}"
      }
    }
  </data_table.DataTable>
}
