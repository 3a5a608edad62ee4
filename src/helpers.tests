// What the scenes share. A scene starts on Monday 1 March 2027.
import calls
import time { Date }
import server/scenarios { TestClient }
import ./engines { EngineDetails }
import ./seasons { SeasonDetails }

// A date in 2027, from its month and day, as in "03-01".
pub fn date_of(month_and_day: Str) -> Date {
  Date.parse("2027-{month_and_day}") else panic("that isn't a date")
}

pub fn season_details(name: Str, first: Str, last: Str) -> SeasonDetails {
  SeasonDetails { name, first_day: date_of(first), last_day: date_of(last) }
}

pub fn engine_details(name: Str, owner_id: Str) -> EngineDetails {
  EngineDetails { number: "7802", name, owner_id }
}

// Returns what a client is told when the server refuses their call.
pub fn refusal<T: Owned>(client: TestClient, call: calls.ExportCall<T>) -> Text {
  _ = client.send(call) catch error { return error.message }
  "The call wasn't refused."
}
