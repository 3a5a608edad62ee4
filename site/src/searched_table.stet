// A table whose search finds whatever its cells show, by the rules that README.md and NOTES.md
// give.
//
// data_table looks for each word by itself, so "7 Feb" would find 17 Feb and miss 7 February. So it
// gets just the rows that show the search's dates, each with those dates as they were typed, where
// its own search then finds them.
import fields
import extra/data_table { Column, Query }
import ./day_search { Search }

// What a cell shows. A label, such as a status or an amount, is never read for dates.
pub data Cell { text: Text = "", label: Text = "" }

// A row is asked for the cell in each of its table's columns, so the search can't miss one.
pub trait Row {
  id(self) -> Text uses nothing
  cell(self, field: Str) -> Cell uses nothing
}

// A row as data_table gets it. Its own fields are there to be sorted and filtered by.
data Listed<T> { row: T, shown: Text, typed_dates: Text = "" }

Listed<T: fields.Fields> is fields.Fields

// A row before it's searched, and the texts that may have dates.
data Candidate<T> { listed: Listed<T>, texts: List<Text> }

fn candidate<T: Row + Owned + Copy>(row: T, columns: [Column]) -> Candidate<T> {
  cells = columns.map(column => row.cell(column.field))
  shown = cells.map(cell => "{cell.label} {cell.text}").join(" ")
  Candidate { listed: Listed { row, shown }, texts: cells.map(cell => cell.text) }
}

fn listed_columns(columns: [Column]) -> List<Column> {
  var listed = columns.map(column => Column { ..column, field: "row.{column.field}" })
  listed[0].also_shows = ["shown", "typed_dates"]
  listed
}

// "Cheque 104" would otherwise find cheque 1040 too, and any other cheque for £104. But "7 Feb" is
// a date, even if it's also the whole of a reference.
fn with_reference<T: Row + Owned + Copy>(
  candidates: [Candidate<T>],
  search: Search,
  field: Str,
) -> List<Listed<T>> {
  phrase = search.phrase() else return []
  candidates
    .filter(it => it.listed.row.cell(field).text.trim().equals_no_case_ascii(phrase))
    .map(it => it.listed)
}

fn with_dates<T: Owned + Copy>(candidates: [Candidate<T>], search: Search) -> List<Listed<T>> {
  if not search.has_date() { return candidates.map(it => it.listed) }
  candidates.filter_map(it => {
    shown = day_search.Shown(it.texts)
    if not search.has_its_dates_in(shown) { return none }
    some(Listed { ..it.listed, typed_dates: search.dates_as_typed(shown) })
  })
}

// If a search of several words is the whole of a cell in the column `reference`, it finds just the
// rows that have that. A cell is drawn as its label and its text, unless `cell` draws it.
pub view SearchedTable<T: Row + fields.Fields + Owned + Copy>(
  rows: [T],
  columns: [Column],
  label: Str,
  empty: Str = "",
  default_sort: Str = "",
  page_size: Int = Query {}.page_size,
  reference: Str? = none,
  cell: view(T, Text) = view(row, field) { <PlainCell cell={row.cell(field)}/> },
) {
  var query = Query { page_size }
  live search = Search(@query.search)
  live candidates = rows.map(row => candidate(row, columns))
  live referred_to = reference.map(field => with_reference(@candidates, @search, field)) else []
  live listed = if @referred_to.is_empty() {
    with_dates(@candidates, @search)
  } else {
    @referred_to
  }

  live table_columns = listed_columns(columns)
  live table = data_table.table(
    @listed,
    it => it.row.id(),
    @table_columns,
    @query,
    default_sort: if default_sort.is_empty() { "" } else { "row.{default_sort}" },
    on.query: @query = value,
  )

  <data_table.DataTable table={@table} label={label} empty={empty}>
    view cell(it, field) { cell(it.row, field.strip_prefix("row.") else field) }
  </data_table.DataTable>
}

pub view PlainCell(cell: Cell) { "{cell.label}{cell.text}" }
