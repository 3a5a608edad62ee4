// The engines that the railway can hire, and who owns each.
import calls { Edit }
import server/backend { Staff, Tx }
import ../share/livery { Livery }
import ./access
import ./account
import ./roles
import ./rows { EngineNumber, Name }
import ./state { State }

pub data EngineDetails { number: EngineNumber, name: Name, livery: Livery = :green, owner_id: Text }

// What a screen needs to name an engine and draw it.
pub data Nameplate { number: Text, name: Text, livery: Livery }

pub data Engine { key id: Text, plate: Nameplate, owner_name: Text, details: EngineDetails }

fn details_of(saved: rows.Engine) -> EngineDetails {
  rows.Engine { number, name, livery, owner_id } = saved
  EngineDetails { number, name, livery, owner_id }
}

pub fn plate_of(saved: rows.Engine) -> Nameplate {
  Nameplate { number: saved.number, name: saved.name, livery: saved.livery }
}

export query list(_: Staff, db: State) -> List<Engine> {
  engines = db.engines.all().to_list().map(((id, saved)) => Engine {
    id,
    plate: plate_of(saved),
    owner_name: account.name_of(db, saved.owner_id),
    details: details_of(saved),
  })

  engines.sorted_by(engine => engine.plate.name.lower_ascii())
}

export mutation add(staff: Staff, edit db: State, edit tx: Tx, details: EngineDetails) -> Text {
  access.check_manager(staff)
  id = tx.new_id()
  save(edit db, tx, id, details)
  id
}

export mutation update(
  staff: Staff,
  edit db: State,
  edit tx: Tx,
  id: Text,
  change: Edit<EngineDetails>,
) -> EngineDetails {
  access.check_manager(staff)
  details = change.over(details_of(access.engine(db, staff, id)))
  save(edit db, tx, id, details)
  details
}

fn save(edit db: State, tx: Tx, id: Str, details: EngineDetails) {
  EngineDetails { number, name, livery, owner_id } = details
  owner = tx.members.get(owner_id) else fail calls.invalid("Choose an owner.", field: "owner_id")
  if roles.is_staff(owner.role) {
    fail calls.invalid(access.staff_cannot_own, field: "owner_id")
  }

  engine = rows.Engine { number, name, livery, owner_id }
  check_is_no_copy(db, id, engine)
  db.engines.put(id, engine)
}

// A copy could be hired and paid as well. One that's already saved can still be edited.
fn check_is_no_copy(db: State, id: Str, engine: rows.Engine) {
  identity = engine.identity()
  if db.engines.get(id)?.identity() == identity { return }
  if db.engines.all_with_key(it => it.identity, identity).values().first() is some(other) {
    fail calls.invalid("There's already an engine {other.number} {other.name}.", field: "number")
  }
}
