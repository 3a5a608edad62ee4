// Every hire in a season, with its days and its pay.
import fields
import extra/data_table
import ../../share/pay { Pounds }
import ../../share/wording
import ../../src/overview { HireSummary }
import ./locomotive { EngineName }

data Row {
  engine_id: Text,
  engine: Text,
  daily_fee: Pounds,
  guaranteed: Int,
  worked: Int,
  booked: Int,
  canceled: Int,
  faults: Int,
  fees: Pounds,
  top_up: Pounds,
  total: Pounds,
}

Row is fields.Fields

fn row_of(hire: HireSummary) -> Row {
  Row {
    engine_id: hire.id.engine_id,
    engine: hire.plate.name,
    daily_fee: hire.terms.daily_fee,
    guaranteed: hire.due.guaranteed_days,
    worked: hire.tally.worked,
    booked: hire.tally.booked,
    canceled: hire.tally.canceled,
    faults: hire.tally.faults,
    fees: hire.due.fees,
    top_up: hire.due.top_up,
    total: hire.due.total,
  }
}

pub view FleetTable(hires: [HireSummary]) {
  live columns = [
    data_table.column("engine", "Engine"),
    data_table.column("daily_fee", "Daily fee"),
    data_table.column("guaranteed", "Guaranteed"),
    data_table.column("worked", "Worked"),
    data_table.column("booked", "Booked"),
    data_table.column("canceled", "Canceled"),
    data_table.column("faults", "Faults"),
    data_table.column("fees", "Fees"),
    data_table.column("top_up", "Top-up"),
    data_table.column("total", "Total"),
  ]
  live rows = hires.map(hire => row_of(hire))
  live table = data_table.table(@rows, row => row.engine_id, @columns, default_sort: "engine")

  <data_table.Table table={@table} label="Every hire">
    view cell(row, field) {
      match field {
        "engine" => {
          hire = hires.first_where(it => it.id.engine_id == row.engine_id) else return
          <a class="row-link" href={hire.id.address()}><EngineName plate={hire.plate}/></a>
          <small class="owner">{hire.owner_name}</small>
        }
        "daily_fee" => "{wording.money(row.daily_fee)}"
        "fees" => "{wording.money(row.fees)}"
        "top_up" => "{wording.money(row.top_up)}"
        "total" => <strong>{wording.money(row.total)}</strong>
        else => "{@table.cell_text(row, field)}"
      }
    }
  </data_table.Table>
  if @table.page_count > 1 { <data_table.Footer table={@table}/> }
}
