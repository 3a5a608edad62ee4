// Every change to an engine's log, with the latest first.
import fields
import locale
import time { Date }
import extra/data_table
import ../../share/wording
import ../../src/shown_log { Change }
import ./searched_table { Cell, SearchedTable }
import ./timeline

data Row { number: Int, at: Moment, when: Text, date: Date, change: Text, note: Text, by: Text }

Row is fields.Fields

Row is searched_table.Row {
  fn id(self) -> Text { "{@number}" }

  fn cell(self, field: Str) -> Cell {
    match field {
      "at" => Cell { text: @when }
      "date" => Cell { text: wording.day(@date) }
      "change" => Cell { text: @change }
      "note" => Cell { text: @note }
      "by" => Cell { text: @by }
      else => panic("each column has a cell")
    }
  }
}

fn rows_of(changes: [Change]) -> List<Row> {
  var rows = List<Row>()
  for number, change in reverse changes {
    Change { date, note, by, at, .. } = change
    when = locale.date_time(at)
    rows.push(Row { number, at, when, date, change: timeline.describe(change), note, by })
  }

  rows
}

pub view HistoryTable(changes: [Change]) {
  live columns = [
    data_table.column("at", "When"),
    data_table.column("date", "Day"),
    data_table.column("change", "Change", filter: true, cell_class: "wrap"),
    data_table.column("note", "Note", sortable: false, cell_class: "wrap"),
    data_table.column("by", "By"),
  ]
  live rows = rows_of(changes)

  <SearchedTable
    rows={@rows}
    columns={@columns}
    label="Changes"
    empty="Nothing has been written in the log yet."
  />
}
