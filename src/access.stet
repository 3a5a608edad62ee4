// Who may see and do what. Queries and mutations get their rows from these functions, and don't
// test the user themselves.
import calls
import server/backend { Staff }
import ./roles
import ./rows { Season }
import ./state { State }

pub fn check_manager(staff: Staff) {
  if not roles.is_manager(staff.role) { fail calls.forbidden("Only a manager can do that.") }
}

// Whatever changes a season, or anything in it, gets the season from here.
pub fn open_season(db: State, id: Str) -> Season {
  season = db.seasons.get(id) else fail calls.not_found("There's no such season.")
  if season.is_closed() {
    fail calls.invalid("{season.name} is closed, so it can't be changed.")
  }

  season
}
