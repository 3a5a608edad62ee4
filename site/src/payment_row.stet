// The cells that both tables of payments and refunds have.
import fields
import locale
import time { Date }
import ../../share/pay { Pounds }
import ../../share/wording
import ../../src/payments { Payment }
import ./searched_table { Cell, PlainCell }

pub data PaymentRow {
  id: Text,
  date: Date,
  kind: Text,
  amount: Pounds,
  reference: Text,
  at: Moment,
  recorded: Text,
  reason: Text,
  voided: Text?,
}

pub PaymentRow is fields.Fields

pub fn row_of(payment: Payment) -> PaymentRow {
  Payment { date, amount, reference, by, at, voiding, .. } = payment
  PaymentRow {
    id: payment.id.id,
    date,
    kind: payment.kind.label,
    amount,
    reference,
    at,
    recorded: "{by}, {locale.date_time(at)}",
    reason: voiding?.reason else "",
    voided: voiding.map(it => "Voided by {it.by}, {locale.date_time(it.at)}"),
  }
}

pub fn PaymentRow.cell(self, field: Str) -> Cell {
  match field {
    "date" => Cell { text: wording.full_date(@date) }
    "kind" => Cell { label: @kind, text: "{@reason} {@voided else ""}" }
    "amount" => Cell { label: wording.money(@amount) }
    "reference" => Cell { text: @reference }
    "at" => Cell { text: @recorded }
    else => panic("each column has a cell")
  }
}

pub view PaymentCell(row: PaymentRow, field: Str) {
  match field {
    "kind" => <span>
      {row.kind}
      if row.voided is some(voided) {
        " " <span class="badge danger">"Void"</span> " {row.reason} "
        <small class="owner">{voided}</small>
      }
    </span>
    "amount" => if row.voided is none {
      "{wording.money(row.amount)}"
    } else {
      <del>{wording.money(row.amount)}</del>
    }
    else => <PlainCell cell={row.cell(field)}/>
  }
}
