// One hire's payments and refunds, with a row for each.
import extra/data_table { Query }
import ../../src/payments { Payment }
import ./payment_forms
import ./payment_row { PaymentCell }

pub view HirePaymentsTable(listed: [Payment], may_void: Bool, on.void: Payment) {
  live buttons: List<data_table.Column> = if may_void {
    [data_table.actions_column("Void", width: 80)]
  } else {
    []
  }

  live columns = [
    data_table.column("date", "Date"),
    data_table.column("kind", "Entry", cell_class: "wrap"),
    data_table.column("amount", "Amount"),
    data_table.column("reference", "Reference", cell_class: "wrap"),
    data_table.column("at", "Recorded by", cell_class: "wrap"),
  ] + @buttons
  live rows = listed.map(payment => payment_row.row_of(payment))
  var query = Query { page_size: 366 }  // A printout has just the first page.
  live table = data_table.table(@rows, row => row.id, @columns, @query, on.query: @query = value)

  <data_table.Table table={@table} label="Payments and refunds">
    view cell(row, field) {
      if field != "actions" {
        <PaymentCell row={row} field={field}/>
      } else if row.voided is none
          and listed.first_where(it => it.id.id == row.id) is some(payment) {
        <button
          class="ghost small actions"
          aria-label="Void the {payment_forms.describe(payment)}"
          on.click={on.void(payment)}
        >
          "Void…"
        </button>
      }
    }
  </data_table.Table>
  if @table.page_count > 1 {
    <data_table.Footer table={@table} label="Pages of payments"/>
  }
}
