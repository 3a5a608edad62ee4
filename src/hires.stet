// Hiring an engine for a season.
import calls
import server/backend { Staff, Tx, User }
import server/private_rows { Private }
import ../share/hire_id { HireId }
import ../share/pay { Terms }
import ./access
import ./rows { Hire }
import ./state { State }
import ./today { today }

// allow(mass-assignment): A manager sets every one of the terms.
export mutation add(
  staff: Staff,
  edit db: State,
  edit tx: Tx,
  season_id: Text,
  engine_id: Text,
  terms: Terms,
) {
  access.check_manager(staff)
  season = access.open_season(db, season_id)
  engine = access.engine(db, staff, engine_id)
  key = rows.HireKey { season_id, engine_id }
  if db.hires.has(key) {
    fail calls.invalid("{engine.name} is already hired for {season.name}.", field: "engine_id")
  }

  db.hires.insert(key, Private(engine.owner_id, Hire { terms, made_on: today(tx.now) }))
}

// This is for a hire that was entered by mistake.
export mutation remove(staff: Staff, edit db: State, edit tx: Tx, id: HireId) {
  access.check_manager(staff)
  hire = access.hire_to_change(db, User.of_staff(staff), id)
  if access.why_hire_stays(db, hire, today(tx.now)) is some(reason) { fail calls.invalid(reason) }
  db.hires.remove(hire.key)
}
