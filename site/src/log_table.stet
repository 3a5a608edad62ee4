// An engine's log, with a row for each day.
import fields
import time { Date }
import extra/data_table { FilterOption }
import ../../share/pay { Pounds, Status }
import ../../share/wording
import ../../src/overview { HireSummary }
import ../../src/shown_log { Day }
import ./calendar { ChallengedBadge, StatusBadge }
import ./searched_table { Cell, PlainCell, SearchedTable }

data Row { date: Date, status: Status, duty: Text, note: Text, fee: Pounds?, is_challenged: Bool }

Row is fields.Fields

Row is searched_table.Row {
  fn id(self) -> Text { "{@date}" }

  fn cell(self, field: Str) -> Cell {
    match field {
      "date" => Cell { text: wording.day(@date) }
      "status" => Cell { label: "{@status.label} {if @is_challenged { "Challenged" } else { "" }}" }
      "duty" => Cell { text: @duty }
      "note" => Cell { text: @note }
      "fee" => Cell { label: @fee.map(fee => wording.money(fee)) else "" }
      else => panic("each column has a cell")
    }
  }
}

fn row_of(day: Day, hire: HireSummary) -> Row {
  Day { date, status, duty, note, is_challenged, .. } = day
  fee: Pounds? = if status is :worked { hire.terms.daily_fee } else { none }
  Row { date, status, duty, note, fee, is_challenged }
}

pub view LogTable(hire: HireSummary, on.open: Date) {
  live statuses = Status.all.map(status => FilterOption { value: status.name, label: status.label })
  live columns = [
    data_table.column("date", "Day"),
    data_table.column("status", "Entry", options: @statuses),
    data_table.column("duty", "Duty"),
    data_table.column("note", "Note", sortable: false, cell_class: "wrap"),
    data_table.column("fee", "Fee"),
  ]
  live rows = hire.days.map(day => row_of(day, hire))

  // The longest season fits on one page of this size, and so on a printout.
  <SearchedTable
    rows={@rows}
    columns={@columns}
    label="The log"
    empty="No days have been booked yet."
    default_sort="date"
    page_size={366}
  >
    view cell(row, field) {
      match field {
        "date" => <button class="link row-link" on.click={on.open(row.date)}>
          {wording.day(row.date)}
        </button>
        "status" => <span class="row log-entry">
          <StatusBadge status={row.status}/> if row.is_challenged { <ChallengedBadge/> }
        </span>
        else => <PlainCell cell={row.cell(field)}/>
      }
    }
  </SearchedTable>
}
