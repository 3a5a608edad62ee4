// The challenges that have been answered or withdrawn.
import fields
import time { Date }
import extra/data_table { Query }
import ../../share/wording
import ../../src/challenges { ChallengeId, ListedChallenge }
import ./day_search

data Row {
  id: Text,
  date: Date,
  day: Text,
  engine: Text,
  claimed: Text,
  result: Text,
  reply: Text,
  typed_dates: Text = "",  // See day_search.stet.
}

Row is fields.Fields

fn row_of(item: ListedChallenge) -> Row {
  challenge = item.challenge
  Row {
    id: challenge.id.id,
    date: challenge.id.date,
    day: wording.full_date(challenge.id.date),
    engine: item.plate.name,
    claimed: challenge.claimed.label,
    result: challenge.stage.label,
    reply: challenge.ending?.reply else "",
  }
}

// The other cells never show a date.
fn Row.texts(self) -> List<Text> { [@day, @engine, @reply] }

pub view SettledTable(settled: [ListedChallenge], on.open: ChallengeId) {
  live columns = [
    data_table.column("date", "Day", also_shows: ["day", "typed_dates"]),
    data_table.column("engine", "Engine", filter: true),
    data_table.column("claimed", "Asked for"),
    data_table.column("result", "Result", filter: true),
    data_table.column("reply", "Answer", sortable: false, cell_class: "wrap"),
  ]
  var query = Query {}
  live search = day_search.Search(@query.search)
  live rows = settled
    .map(item => row_of(item))
    .filter_map(row => Row { ..row, typed_dates: try @search.dates_found_in(row.texts()) })
  live table = data_table.table(@rows, row => row.id, @columns, @query, on.query: @query = value)

  <data_table.DataTable table={@table} label="Settled challenges">
    view cell(row, field) {
      if field == "date" and settled.first_where(it => it.challenge.id.id == row.id) is some(item) {
        <button class="link row-link" on.click={on.open(item.challenge.id)}>{row.day}</button>
      } else {
        "{@table.cell_text(row, field)}"
      }
    }
  </data_table.DataTable>
}
