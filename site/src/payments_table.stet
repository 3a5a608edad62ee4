// Payments and refunds, with a row for each.
import fields
import locale
import time { Date }
import extra/data_table { Query }
import ../../share/hire_id { HireId }
import ../../share/pay { Pounds }
import ../../share/wording
import ../../src/payments { HireAccount, Payment }
import ./day_search
import ./payment_forms

data Row {
  id: Text,
  date: Date,
  kind: Text,
  amount: Pounds,
  reference: Text,
  at: Moment,
  recorded: Text,
  reason: Text,
  voided: Text?,
  words: Text,  // What the cells show that the search wouldn't otherwise see.

  // These are only for the list of every hire's payments.
  hire: HireId,
  engine: Text = "",
  whose: Text = "",
  typed_dates: Text = "",  // See day_search.stet.
}

Row is fields.Fields

fn row_of(payment: Payment) -> Row {
  Payment { date, amount, reference, by, at, voiding, .. } = payment
  recorded = "{by}, {locale.date_time(at)}"
  voided = voiding.map(it => "Voided by {it.by}, {locale.date_time(it.at)}")
  Row {
    id: payment.id.id,
    date,
    kind: payment.kind.label,
    amount,
    reference,
    at,
    recorded,
    reason: voiding?.reason else "",
    voided,
    words: "{wording.full_date(date)} {wording.money(amount)} {recorded} {voided else ""}",
    hire: payment.id.hire,
  }
}

pub view HirePaymentsTable(listed: [Payment], may_void: Bool, on.void: Payment) {
  live buttons: List<data_table.Column> = if may_void {
    [data_table.actions_column("Void", width: 80)]
  } else {
    []
  }

  live columns = [
    data_table.column("date", "Date"),
    data_table.column("kind", "Entry", cell_class: "wrap"),
    data_table.column("amount", "Amount"),
    data_table.column("reference", "Reference", cell_class: "wrap"),
    data_table.column("at", "Recorded by", cell_class: "wrap"),
  ] + @buttons
  live rows = listed.map(payment => row_of(payment))
  var query = Query { page_size: 366 }  // A printout has just the first page.
  live table = data_table.table(@rows, row => row.id, @columns, @query, on.query: @query = value)

  <data_table.Table table={@table} label="Payments and refunds">
    view cell(row, field) {
      if field != "actions" {
        <Cell row={row} field={field}/>
      } else if row.voided is none
          and listed.first_where(it => it.id.id == row.id) is some(payment) {
        <button
          class="ghost small actions"
          aria-label="Void the {payment_forms.describe(payment)}"
          on.click={on.void(payment)}
        >
          "Void…"
        </button>
      }
    }
  </data_table.Table>
  if @table.page_count > 1 {
    <data_table.Footer table={@table} label="Pages of payments"/>
  }
}

// A later id was recorded later, whichever hire it's on.
fn all_rows_of(hires: [HireAccount]) -> List<Row> {
  rows = hires.flat_map(hire => hire.payments.map(payment => Row {
    ..row_of(payment),
    engine: "{hire.plate.number} {hire.plate.name}",
    whose: "{hire.owner_name}, {hire.season_name}",
  }))

  rows.sorted_by(row => (row.date, copy row.id)).reversed()
}

// The amount never shows a date.
fn Row.texts(self) -> List<Text> {
  [
    wording.full_date(@date),
    "{@engine} {@whose}",
    "{@reason} {@voided else ""}",
    @reference,
    @recorded,
  ]
}

// The table looks for each word by itself, so "Cheque 104" would also find cheque 1040, and any
// other cheque for £104. But "7 Feb" is a date, even if it's also the whole of a reference.
fn narrowed(rows: [Row], typed: Str) -> List<Row> {
  (phrase, search) = (typed.trim(), day_search.Search(typed))
  with_reference = rows.filter(row => row.reference.trim().equals_no_case_ascii(phrase))
  if phrase.has(' ') and not with_reference.is_empty() and not search.is_just_a_date() {
    return with_reference
  }

  rows.filter_map(row => Row { ..row, typed_dates: try search.dates_found_in(row.texts()) })
}

pub view AllPaymentsTable(hires: [HireAccount]) {
  live columns = [
    data_table.column("date", "Date", also_shows: ["words", "typed_dates"]),
    data_table.column("engine", "Hire", cell_class: "wrap", also_shows: ["whose"]),
    data_table.column("kind", "Entry", cell_class: "wrap", also_shows: ["reason"]),
    data_table.column("amount", "Amount"),
    data_table.column("reference", "Reference", cell_class: "wrap"),
    data_table.column("at", "Recorded by", cell_class: "wrap"),
  ]
  var query = Query {}
  live all_rows = all_rows_of(hires)
  live rows = narrowed(@all_rows, @query.search)
  live table = data_table.table(@rows, row => row.id, @columns, @query, on.query: @query = value)

  <data_table.DataTable
    table={@table}
    label="All payments and refunds"
    empty="No payments have been recorded."
  >
    view cell(row, field) { <Cell row={row} field={field}/> }
  </data_table.DataTable>
}

view Cell(row: Row, field: Str) {
  match field {
    "date" => "{wording.full_date(row.date)}"
    "engine" => <span>
      <a href={row.hire.address()}>{row.engine}</a> " " <small class="owner">{row.whose}</small>
    </span>
    "kind" => <span>
      {row.kind}
      if row.voided is some(voided) {
        " " <span class="badge danger">"Void"</span> " {row.reason} "
        <small class="owner">{voided}</small>
      }
    </span>
    "amount" => if row.voided is none {
      "{wording.money(row.amount)}"
    } else {
      <del>{wording.money(row.amount)}</del>
    }
    "reference" => "{row.reference}"
    else => "{row.recorded}"
  }
}
