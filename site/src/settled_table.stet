// The challenges that have been answered or withdrawn.
import fields
import time { Date }
import extra/data_table
import ../../share/wording
import ../../src/challenges { ChallengeId, ListedChallenge }
import ./searched_table { Cell, PlainCell, SearchedTable }

data Row { challenge_id: Text, date: Date, engine: Text, claimed: Text, result: Text, reply: Text }

Row is fields.Fields

Row is searched_table.Row {
  fn id(self) -> Text { @challenge_id }

  fn cell(self, field: Str) -> Cell {
    match field {
      "date" => Cell { text: wording.full_date(@date) }
      "engine" => Cell { text: @engine }
      "claimed" => Cell { label: @claimed }
      "result" => Cell { label: @result }
      "reply" => Cell { text: @reply }
      else => panic("each column has a cell")
    }
  }
}

fn row_of(item: ListedChallenge) -> Row {
  challenge = item.challenge
  Row {
    challenge_id: challenge.id.id,
    date: challenge.id.date,
    engine: item.plate.name,
    claimed: challenge.claimed.label,
    result: challenge.stage.label,
    reply: challenge.ending?.reply else "",
  }
}

pub view SettledTable(settled: [ListedChallenge], on.open: ChallengeId) {
  live columns = [
    data_table.column("date", "Day"),
    data_table.column("engine", "Engine", filter: true),
    data_table.column("claimed", "Asked for"),
    data_table.column("result", "Result", filter: true),
    data_table.column("reply", "Answer", sortable: false, cell_class: "wrap"),
  ]
  live rows = settled.map(item => row_of(item))

  <SearchedTable rows={@rows} columns={@columns} label="Settled challenges">
    view cell(row, field) {
      if field == "date"
          and settled.first_where(it => it.challenge.id.id == row.challenge_id) is some(item) {
        <button class="link row-link" on.click={on.open(item.challenge.id)}>
          {wording.full_date(row.date)}
        </button>
      } else {
        <PlainCell cell={row.cell(field)}/>
      }
    }
  </SearchedTable>
}
