// The challenges that have been answered or withdrawn.
import fields
import time { Date }
import extra/data_table
import ../../share/wording
import ../../src/challenges { ChallengeId, ListedChallenge }

data Row { id: Text, date: Date, day: Text, engine: Text, claimed: Text, result: Text, reply: Text }

Row is fields.Fields

fn row_of(item: ListedChallenge) -> Row {
  challenge = item.challenge
  Row {
    id: challenge.id.id,
    date: challenge.id.date,
    day: wording.full_date(challenge.id.date),
    engine: item.plate.name,
    claimed: challenge.claimed.label,
    result: challenge.stage.label,
    reply: challenge.ending?.reply else "",
  }
}

pub view SettledTable(settled: [ListedChallenge], on.open: ChallengeId) {
  live columns = [
    data_table.column("date", "Day", also_shows: ["day"]),
    data_table.column("engine", "Engine", filter: true),
    data_table.column("claimed", "Asked for"),
    data_table.column("result", "Result", filter: true),
    data_table.column("reply", "Answer", sortable: false, cell_class: "wrap"),
  ]
  live rows = settled.map(item => row_of(item))
  live table = data_table.table(@rows, row => row.id, @columns)

  <data_table.DataTable table={@table} label="Settled challenges">
    view cell(row, field) {
      if field == "date" and settled.first_where(it => it.challenge.id.id == row.id) is some(item) {
        <button class="link row-link" on.click={on.open(item.challenge.id)}>{row.day}</button>
      } else {
        "{@table.cell_text(row, field)}"
      }
    }
  </data_table.DataTable>
}
