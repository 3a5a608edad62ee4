// Every hire's payments and refunds, with a row for each.
import fields
import extra/data_table
import ../../share/hire_id { HireId }
import ../../src/payments { HireAccount }
import ./payment_row { PaymentCell, PaymentRow }
import ./searched_table { Cell, SearchedTable }

data Row { payment: PaymentRow, hire: HireId, engine: Text, whose: Text }

Row is fields.Fields

Row is searched_table.Row {
  fn id(self) -> Text { @payment.id }

  fn cell(self, field: Str) -> Cell {
    if field.strip_prefix("payment.") is some(its_field) { return @payment.cell(its_field) }
    match field {
      "engine" => Cell { text: "{@engine} {@whose}" }
      else => panic("each column has a cell")
    }
  }
}

// A later id was recorded later, whichever hire it's on.
fn rows_of(hires: [HireAccount]) -> List<Row> {
  rows = hires.flat_map(hire => hire.payments.map(payment => Row {
    payment: payment_row.row_of(payment),
    hire: hire.id,
    engine: "{hire.plate.number} {hire.plate.name}",
    whose: "{hire.owner_name}, {hire.season_name}",
  }))

  rows.sorted_by(row => (row.payment.date, copy row.payment.id)).reversed()
}

pub view AllPaymentsTable(hires: [HireAccount]) {
  live columns = [
    data_table.column("payment.date", "Date"),
    data_table.column("engine", "Hire", cell_class: "wrap"),
    data_table.column("payment.kind", "Entry", cell_class: "wrap"),
    data_table.column("payment.amount", "Amount"),
    data_table.column("payment.reference", "Reference", cell_class: "wrap"),
    data_table.column("payment.at", "Recorded by", cell_class: "wrap"),
  ]
  live rows = rows_of(hires)

  <SearchedTable
    rows={@rows}
    columns={@columns}
    label="All payments and refunds"
    empty="No payments have been recorded."
    reference="payment.reference"
  >
    view cell(row, field) {
      if field.strip_prefix("payment.") is some(its_field) {
        <PaymentCell row={row.payment} field={its_field}/>
      } else {
        <span>
          <a href={row.hire.address()}>{row.engine}</a> " " <small class="owner">{row.whose}</small>
        </span>
      }
    }
  </SearchedTable>
}
