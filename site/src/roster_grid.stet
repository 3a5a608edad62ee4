// A month of the roster, with a row for each engine and a column for each date.
import fields
import icons { Icon }
import time { Date, YearMonth }
import extra/data_table { Column }
import ../../share/hire_id { HireId }
import ../../share/wording
import ../../src/overview { HireSummary }
import ../../src/seasons { Season }
import ./calendar
import ./locomotive { EngineName }

// One engine on one date.
pub data Slot { hire: HireId, date: Date }

data Row { engine_id: Text, engine: Text }

Row is fields.Fields

// A date's column has that date as its field.
fn columns_of(season: Season, month: YearMonth) -> List<Column> {
  dates = month.first_day()
    .through(month.last_day())
    .filter(date => calendar.is_in_season(date, season.details))
  [data_table.column("engine", "Engine", sortable: false)] + dates.map(
    date => data_table.column(
      "{date}",
      wording.day(date),
      cell_class: if date.weekday() >= 6 { "slot weekend" } else { "slot" },
      has_data: false,
    )
  )
}

pub view RosterGrid(
  hires: [HireSummary],
  season: Season,
  month: YearMonth,
  today: Date,
  on.open: Slot,
  on.book: Slot,
) {
  live columns = columns_of(season, month)
  live rows = hires.map(hire => Row { engine_id: hire.id.engine_id, engine: hire.plate.name })
  live table = data_table.table(@rows, row => row.engine_id, @columns)

  <data_table.Table table={@table} label="Roster" class="roster pin-first" cards={false}>
    view header(index, column) {
      if Date.parse(column.field) is some(date) {
        <th scope="col" class="slot" class.today={date == today} aria-label={column.label}>
          <small>{column.label.first_bytes(2)}</small>
          "{date.day}"
        </th>
      } else {
        <data_table.Header table={@table} index={index} column={column}/>
      }
    }
    view cell(row, field) {
      hire = hires.first_where(it => it.id.engine_id == row.engine_id) else return
      if Date.parse(field) is some(date) {
        slot = Slot { hire: hire.id, date }
        <SlotButton
          hire={hire}
          date={date}
          may_book={season.closed_on is none}
          on.open={on.open(slot)}
          on.book={on.book(slot)}
        />
      } else {
        <EngineCell hire={hire}/>
      }
    }
  </data_table.Table>
  if @table.page_count > 1 { <data_table.Footer table={@table}/> }
}

view EngineCell(hire: HireSummary) {
  <a class="quiet" href={hire.id.address()}><EngineName plate={hire.plate}/></a>
  <small class="owner">
    if hire.outlook.unused_days > 0 {
      <span class="warning">"{hire.outlook.unused_days} unused"</span> " · "
    }
    if hire.outlook.days_left == 0 {
      "At its maximum"
    } else {
      "{hire.outlook.days_left} left to book"
    }
  </small>
}

view SlotButton(hire: HireSummary, date: Date, may_book: Bool, on.open, on.book) {
  live name = "{hire.plate.name} on {wording.day(date)}"

  if hire.days.first_where(it => it.date == date) is some(day) {
    <button
      class="plain date mark is-{day.status.name}"
      class.challenged={day.is_challenged}
      aria-label="{@name}: {calendar.describe(day)}"
      on.click={on.open()}
    >
      <Icon name={calendar.icon_of(day.status)}/>
    </button>
  } else if may_book and hire.outlook.days_left > 0 {
    <button class="plain date free" aria-label="Book {@name}" on.click={on.book()}>
      <Icon name={icons.plus}/>
    </button>
  }
}
