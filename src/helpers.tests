// What the scenes share. A scene starts on Monday 1 March 2027.
import calls
import time { Date }
import server/scenarios { TestClient }
import ../share/hire_id { HireId }
import ../share/pay { Terms }
import ./account { signed_in }
import ./engines { EngineDetails }
import ./people { invited }
import ./seasons { SeasonDetails }
import ./hires

// A date in 2027, from its month and day, as in "03-01".
pub fn date_of(month_and_day: Str) -> Date {
  Date.parse("2027-{month_and_day}") else panic("that isn't a date")
}

pub fn season_details(name: Str, first: Str, last: Str) -> SeasonDetails {
  SeasonDetails { name, first_day: date_of(first), last_day: date_of(last) }
}

pub fn engine_details(name: Str, owner_id: Str) -> EngineDetails {
  EngineDetails { number: "7802", name, owner_id }
}

// The season Spring runs from 2 January to 31 May, and Ann's engine Jenny is hired for it, at £400
// a day for 5 to 8 days. Bo has no engine yet.
pub data Railway {
  manager: TestClient,
  clerk: TestClient,
  ann: TestClient,
  bo: TestClient,
  ann_id: Text,
  bo_id: Text,
  season_id: Text,
  jenny: HireId,
}

pub const usual_terms = Terms { daily_fee: 400, minimum_days: 5, maximum_days: 8 }

pub fn open_railway() -> Railway {
  manager = signed_in("admin")
  ((clerk, _), (ann, ann_id), (bo, bo_id)) = (invited("cy", :clerk), invited("ann"), invited("bo"))
  season_id = manager.send(Server.seasons.add(season_details("Spring", "01-02", "05-31")))
  jenny = hire_engine(manager, season_id, engine_details("Jenny", ann_id), usual_terms)
  Railway { manager, clerk, ann, bo, ann_id, bo_id, season_id, jenny }
}

pub fn hire_engine(
  manager: TestClient,
  season_id: Str,
  engine: EngineDetails,
  terms: Terms,
) -> HireId {
  engine_id = manager.send(Server.engines.add(engine))
  manager.send(Server.hires.add(season_id, engine_id, terms))
  HireId { season_id, engine_id }
}

// Returns what a client is told when the server refuses their call.
pub fn refusal<T: Owned>(client: TestClient, call: calls.ExportCall<T>) -> Text {
  _ = client.send(call) catch error { return error.message }
  "The call wasn't refused."
}
