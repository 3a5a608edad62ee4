// Hiring an engine for a season.
import calls { Seen }
import server/backend { Staff, Tx, User }
import server/private_rows { Private }
import ../share/pay { Terms }
import ./access
import ./notices
import ./overview { HireSummary }
import ./rows { Hire, HireKey }
import ./state { State }
import ./today { today }

// allow(mass-assignment): A manager sets every one of the terms.
export mutation add(
  staff: Staff,
  edit db: State,
  edit tx: Tx,
  season_id: Text,
  engine_id: Text,
  terms: Terms,
) {
  access.check_manager(staff)
  season = access.open_season(db, season_id)
  engine = access.engine(db, staff, engine_id)
  key = HireKey { season_id, engine_id }
  if db.hires.has(key) {
    fail calls.invalid("{engine.name} is already hired for {season.name}.", field: "engine_id")
  }

  made_on = db.dropped_hires.get(key) else today(tx.now)
  db.hires.insert(key, Private(engine.owner_id, Hire { terms, made_on }))
  hire = access.hire(db, User.of_staff(staff), key.id())
  notices.tell_owner(db, edit tx, hire, "the railway has made a hire for {season.name}")
}

// This is for a hire that was entered by mistake. Its id alone wouldn't do, since a hire that's
// entered again has the same one.
export mutation remove(staff: Staff, edit db: State, edit tx: Tx, seen: Seen<HireSummary>) {
  access.check_manager(staff)
  hire = access.hire_to_change(db, User.of_staff(staff), seen.value.id)
  if access.why_hire_stays(db, hire, today(tx.now)) is some(reason) { fail calls.invalid(reason) }
  seen.check_unchanged(overview.summarize(db, hire))
  db.hires.remove(hire.key)
  db.dropped_hires.put(hire.key, hire.saved.made_on)
  notices.tell_of_drop(db, edit tx, hire)
}
