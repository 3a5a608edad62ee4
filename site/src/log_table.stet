// An engine's log, with a row for each day.
import fields
import time { Date }
import extra/data_table { FilterOption, Query }
import ../../share/pay { Pounds, Status }
import ../../share/wording
import ../../src/overview { HireSummary }
import ./calendar { ChallengedBadge, StatusBadge }

data Row { date: Date, status: Status, duty: Text, note: Text, fee: Pounds?, is_challenged: Bool }

Row is fields.Fields

fn rows_of(hire: HireSummary) -> List<Row> {
  hire.days.map(day => Row {
    date: day.date,
    status: day.status,
    duty: day.duty,
    note: day.note,
    fee: if day.status is :worked { hire.terms.daily_fee } else { none },
    is_challenged: day.standing is :challenged,
  })
}

pub view LogTable(hire: HireSummary, on.open: Date) {
  live statuses = Status.all.map(status => FilterOption { value: status.name, label: status.label })
  live columns = [
    data_table.column("date", "Day"),
    data_table.column("status", "Entry", options: @statuses),
    data_table.column("duty", "Duty"),
    data_table.column("note", "Note", sortable: false, cell_class: "wrap"),
    data_table.column("fee", "Fee"),
  ]

  // The longest season fits on one page of this size, and so on a printout.
  var query = Query { page_size: 366 }
  live rows = rows_of(hire)
  live table = data_table.table(
    @rows,
    row => "{row.date}",
    @columns,
    @query,
    default_sort: "date",
    on.query: @query = value,
  )

  <data_table.DataTable table={@table} label="The log" empty="No days have been booked yet.">
    view cell(row, field) {
      match field {
        "date" => <button class="link row-link" on.click={on.open(row.date)}>
          {wording.day(row.date)}
        </button>
        "status" => <span class="row log-entry">
          <StatusBadge status={row.status}/> if row.is_challenged { <ChallengedBadge/> }
        </span>
        "fee" => if row.fee is some(fee) { "{wording.money(fee)}" }
        else => "{@table.cell_text(row, field)}"
      }
    }
  </data_table.DataTable>
}
