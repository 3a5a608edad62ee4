// Who may see and do what. Queries and mutations get their rows from these functions, and don't
// test the user themselves.
import calls
import server/backend { Staff }
import ./roles
import ./rows { Engine, Season }
import ./state { State }

pub fn check_manager(staff: Staff) {
  if not roles.is_manager(staff.role) { fail calls.forbidden("Only a manager can do that.") }
}

// Whatever changes a season, or anything in it, gets the season from here.
pub fn open_season(db: State, id: Str) -> Season {
  season = db.seasons.get(id) else fail calls.not_found("There's no such season.")
  if season.is_closed() {
    fail calls.invalid("{season.name} is closed, so it can't be changed.")
  }

  season
}

pub fn engine(db: State, _: Staff, id: Str) -> Engine {
  db.engines.get(id) else fail calls.not_found("There's no such engine.")
}

// Staff see everyone's terms, so an owner with a staff role would see more than their own.
pub const staff_cannot_own = "Staff can't own an engine. Someone who is both needs two accounts."

pub fn is_an_owner(db: State, user_id: Str) -> Bool {
  db.engines.count_by(it => it.owner, user_id) > 0
}
