// A drawing of a hire's days, with a cell for each one up to the maximum.
import ../../share/wording
import ../../src/overview { HireSummary }

table Cell | label: Str {
  worked   | "worked"
  booked   | "booked"
  unused   | "guaranteed but unused"
  spare    | "spare"
}

fn count_of(hire: HireSummary, cell: Cell) -> Int {
  match cell {
    :worked => hire.tally.worked
    :booked => hire.tally.booked
    :unused => hire.outlook.unused_days
    :spare => hire.outlook.days_left - hire.outlook.unused_days
  }
}

fn describe(hire: HireSummary) -> Text {
  Cell.all.map(cell => "{count_of(hire, cell)} {cell.label}").join(", ")
}

// A post marks where the guarantee ends.
pub view Gauge(hire: HireSummary) {
  live maximum = hire.terms.maximum_days
  live guaranteed = hire.due.guaranteed_days

  <div class="gauge" class.fine={@maximum > 50} role="img" aria-label={describe(hire)}>
    for cell in Cell.all {
      for _ in 0..count_of(hire, cell) { <i class="cell {cell.name}"></i> }
    }
    if @guaranteed > 0 {
      <b class="post" style.inset-inline-start="{F64(@guaranteed) * 100.0 / F64(@maximum)}%"></b>
    }
  </div>
}

pub view GaugeWithKey(hire: HireSummary) {
  <figure>
    <Gauge hire={hire}/>
    <figcaption>
      for cell in Cell.all if count_of(hire, cell) > 0 {
        <span><i class="cell {cell.name}"></i>"{count_of(hire, cell)} {cell.label}"</span>
      }
      <span class="end">
        <b class="post"></b>"{wording.days(hire.due.guaranteed_days)} guaranteed"
      </span>
    </figcaption>
  </figure>
}
