// Who may see and do what. Queries and mutations get their rows from these functions, and don't
// test the user themselves.
import calls
import time { Date }
import server/backend { Staff, User }
import server/private_rows { Private }
import ../share/hire_id { HireId }
import ./owed
import ./roles { Role }
import ./rows { Challenge, DayRowKey, Engine, Hire, HireKey, Season }
import ./state { State }

pub fn check_manager(staff: Staff) {
  if not roles.is_manager(staff.role) { fail calls.forbidden("Only a manager can do that.") }
}

// Whatever changes a season, or anything in it, gets the season from here.
pub fn open_season(db: State, id: Str) -> Season {
  season = db.seasons.get(id) else fail calls.not_found("There's no such season.")
  if season.is_closed() {
    fail calls.invalid("{season.name} is closed, so it can't be changed.")
  }

  season
}

pub fn engine(db: State, _: Staff, id: Str) -> Engine {
  db.engines.get(id) else fail calls.not_found("There's no such engine.")
}

// Staff see everyone's terms, so an owner with a staff role would see more than their own.
pub const staff_cannot_own = "Staff can't own an engine. Someone who is both needs two accounts."

pub fn is_an_owner(db: State, user_id: Str) -> Bool {
  db.engines.count_by(it => it.owner, user_id) > 0 or db.hires.count_by(it => it.owner, user_id) > 0
}

// ## Hires

pub fn read_private<T>(user: User, stored: Private<T>) -> read T? {
  from stored

  claim (result is not none) == (stored.owner == user.id or user.role >= Role.clerk.rank())

  stored.read(private_rows.read_as(if roles.is_staff(user.role) { stored.owner } else { user.id }))
}

// A hire that the caller may see. Only this module can make one, and whatever reads a log takes
// one.
pub check VisibleHire {
  pub readonly key: HireKey,
  pub readonly owner_id: Text,
  pub readonly saved: Hire,
}

pub fn VisibleHire.id(self) -> HireId { @key.id() }

pub fn visible_hire(db: State, user: User, key: HireKey) -> VisibleHire? {
  claim (result is not none) == may_see(db, user, key)
  claim if result is some(found) { found.key == key and owed.is_as_saved(db, found) }

  stored = try db.hires.get(key)
  VisibleHire { key, owner_id: stored.owner, saved: try read_private(user, stored) }
}

// Someone else's hire gets the same answer as one that doesn't exist.
pub fn hire(db: State, user: User, id: HireId) -> VisibleHire {
  visible_hire(db, user, HireKey(id)) else fail calls.not_found("There's no such hire.")
}

pub fn hire_to_change(db: State, user: User, id: HireId) -> VisibleHire {
  found = hire(db, user, id)
  _ = open_season(db, id.season_id)
  found
}

// For what only a hire's owner may do.
pub fn own_hire(db: State, user: User, id: HireId) -> VisibleHire {
  found = hire_to_change(db, user, id)
  if found.owner_id != user.id { fail calls.forbidden("Only the engine's owner can do that.") }
  found
}

// For what a hire's owner or a manager may do, but not a clerk.
pub fn hire_to_negotiate(db: State, user: User, id: HireId) -> VisibleHire {
  if roles.is_manager(user.role) { hire_to_change(db, user, id) } else { own_hire(db, user, id) }
}

pub fn hires_in(db: State, user: User, season_id: Str) -> List<VisibleHire> {
  claim every found in result { owed.is_as_saved(db, found) }
  claim every found in result { db.hires.row(found.key)?.owner == found.owner_id }
  claim result.map(found => found.key) == visible_keys(db, user, season_id)

  claim result.map(found => found.key)
    == owed.hire_keys(db, season_id).filter(key => may_see(db, user, key))

  hire_keys(db, season_id).filter_map(key => visible_hire(db, user, key))
}

// These four say, for the claims, which hires and seasons a user may see.
pub spec fn visible_keys(db: State, user: User, season_id: Str) -> List<HireKey> {
  owed.hire_keys(db, season_id).filter(key => may_see(db, user, key))
}

pub spec fn all_visible_keys(db: State, user: User) -> List<HireKey> {
  db.hires.entries().map(((key, _)) => key).filter(key => may_see(db, user, key))
}

pub spec fn is_in_season(db: State, user: User, season_id: Str) -> Bool {
  user.role >= Role.clerk.rank() or not visible_keys(db, user, season_id).is_empty()
}

pub spec fn may_see(db: State, user: User, key: HireKey) -> Bool {
  db.hires.row(key) is some(stored) and (stored.owner == user.id or user.role >= Role.clerk.rank())
}

fn hire_keys(db: State, season_id: Str) -> List<HireKey> {
  claim result == owed.hire_keys(db, season_id)

  keys = db.hires.all_with_key(it => it.season, season_id).keys()
  prove every i in 1..keys.size { keys[i - 1] < keys[i] }
  prove every key in keys { owed.hire_keys(db, season_id).has(key) }
  prove every key in owed.hire_keys(db, season_id) { keys.has(key) }
  proof same_members_sorted(keys, owed.hire_keys(db, season_id), (a, b) => a < b)
  keys
}

pub fn all_hires(db: State, user: User) -> List<VisibleHire> {
  claim result.map(found => found.key) == all_visible_keys(db, user)
  claim every found in result { owed.is_as_saved(db, found) }
  claim every found in result { db.hires.row(found.key)?.owner == found.owner_id }

  db.hires.all().keys().filter_map(key => visible_hire(db, user, key))
}

pub fn may_see_season(db: State, user: User, season_id: Str) -> Bool {
  claim result == is_in_season(db, user, season_id)

  roles.is_staff(user.role) or not hires_in(db, user, season_id).is_empty()
}

pub fn season_of(db: State, found: VisibleHire) -> Season {
  db.seasons.get(found.key.season_id) else panic("a season is never removed")
}

pub fn engine_of(db: State, found: VisibleHire) -> Engine {
  db.engines.get(found.key.engine_id) else panic("an engine is never removed")
}

pub fn challenges(db: State, user: User, found: VisibleHire) -> List<(DayRowKey, Challenge)> {
  stored_challenges(db, found.key).filter_map(((key, row)) => (key, try read_private(user, row)))
}

fn stored_challenges(db: State, hire: HireKey) -> List<(DayRowKey, Private<Challenge>)> {
  claim identical(result, saved_challenges(db, hire))

  stored = db.challenges.all().under(hire).to_list()
  prove every row in stored {
    any it in saved_challenges(db, hire) { identical(it, row) }
  }

  prove every row in saved_challenges(db, hire) {
    any it in stored { identical(it, row) }
  }

  proof same_members_sorted(stored, saved_challenges(db, hire), (a, b) => a.0 < b.0)
  stored
}

pub spec fn saved_challenges(db: State, hire: HireKey) -> List<(DayRowKey, Private<Challenge>)> {
  db.challenges.entries().filter(((key, _)) => key.0 == hire)
}

// Returns none if a manager may remove the hire.
pub fn why_hire_stays(db: State, found: VisibleHire, today: Date) -> Text? {
  if not found.saved.is_recent(today) {
    return "This engine was first hired for the season over a week ago, so the railway is held to it."
  }

  if not found.saved.earlier.is_empty() {
    return "The owner has accepted terms for this hire, so the railway is held to it."
  }

  if db.has_log(found) {
    return "Days have been booked under this hire, so it has to stay."
  }

  if db.has_payments(found) {
    return "Payments have been recorded on this hire, so it has to stay."
  }

  none
}

// What a screen should offer someone for a hire.
pub data Permissions { write_log: Bool, manage: Bool, remove: Bool, act_as_owner: Bool, pay: Bool }

pub fn permissions(db: State, user: User, found: VisibleHire, today: Date) -> Permissions {
  is_open = not season_of(db, found).is_closed()
  manage = is_open and roles.is_manager(user.role)
  Permissions {
    write_log: is_open and roles.is_staff(user.role),
    manage,
    remove: manage and why_hire_stays(db, found, today) is none,
    act_as_owner: is_open and found.owner_id == user.id,
    pay: roles.is_manager(user.role),
  }
}
