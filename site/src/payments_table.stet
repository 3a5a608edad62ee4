// Payments and refunds, with a row for each.
import fields
import locale
import time { Date }
import extra/data_table
import ../../share/pay { Pounds }
import ../../share/wording
import ../../src/payments { Payment }
import ./payment_forms

data Row {
  id: Text,
  date: Date,
  kind: Text,
  amount: Pounds,
  reference: Text,
  at: Moment,
  recorded: Text,
  reason: Text,
  voided: Text?,
}

Row is fields.Fields

fn row_of(payment: Payment) -> Row {
  Payment { date, amount, reference, by, at, voiding, .. } = payment
  Row {
    id: payment.id.id,
    date,
    kind: payment.kind.label,
    amount,
    reference,
    at,
    recorded: "{by}, {locale.date_time(at)}",
    reason: voiding?.reason else "",
    voided: voiding.map(it => "{it.by}, {locale.date_time(it.at)}"),
  }
}

pub view HirePaymentsTable(listed: [Payment], may_void: Bool, on.void: Payment) {
  live buttons: List<data_table.Column> = if may_void {
    [data_table.actions_column("Void", width: 80)]
  } else {
    []
  }

  live columns = [
    data_table.column("date", "Date"),
    data_table.column("kind", "Entry", cell_class: "wrap"),
    data_table.column("amount", "Amount"),
    data_table.column("reference", "Reference", cell_class: "wrap"),
    data_table.column("at", "Recorded by", cell_class: "wrap"),
  ] + @buttons
  live rows = listed.map(payment => row_of(payment))
  live table = data_table.table(@rows, row => row.id, @columns)

  <data_table.Table table={@table} label="Payments and refunds">
    view cell(row, field) {
      if field != "actions" {
        <Cell row={row} field={field}/>
      } else if row.voided is none
          and listed.first_where(it => it.id.id == row.id) is some(payment) {
        <button
          class="ghost small actions"
          aria-label="Void the {payment_forms.describe(payment)}"
          on.click={on.void(payment)}
        >
          "Void…"
        </button>
      }
    }
  </data_table.Table>
  if @table.page_count > 1 {
    <data_table.Footer table={@table} label="Pages of payments"/>
  }
}

view Cell(row: Row, field: Str) {
  match field {
    "date" => "{wording.full_date(row.date)}"
    "kind" => <span>
      {row.kind}
      if row.voided is some(voided) {
        " " <span class="badge danger">"Void"</span> " {row.reason} "
        <small class="owner">"Voided by {voided}"</small>
      }
    </span>
    "amount" => if row.voided is none {
      "{wording.money(row.amount)}"
    } else {
      <del>{wording.money(row.amount)}</del>
    }
    "reference" => "{row.reference}"
    else => "{row.recorded}"
  }
}
