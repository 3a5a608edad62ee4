// What the server saves, and the rules that every change has to follow.
import server/members
import server/private_rows { Private }
import server/saved_state
import server/store
import ./roles { Role }
import ./rows { Engine, EngineIndexes, Hire, HireIndexes, HireKey, Season, UserName }
import ./rules

pub type State {
  pub names: store.Table<Text, UserName> = store.Table(),  // by user id
  pub seasons: store.Table<Text, Season> = store.Table(),
  pub engines: store.Table<Text, Engine, store.InMemory, EngineIndexes> = store.Table(),
  pub hires: store.Table<HireKey, Private<Hire>, store.InMemory, HireIndexes> = store.Table(),
}

pub State is store.Tables

pub const database = saved_state.Database<State>.new()

// Users sign in with an email address that they've shown is theirs. Their session is in a cookie.
pub const store_options: saved_state.Options = saved_state.Options {
  members: members.Options {
    token_transport: :cookie,
    names: :confirmed_emails,
    // This lets a manager who leaves be removed by another.
    top_role: Role.manager.rank(),
  },
}

pub State is saved_state.Stored {
  keeps_members = true
  keeps_jobs = true
  staff_role = Role.clerk.rank()  // The lowest rank for an export that takes `Staff`.

  // This runs after every change, whatever made it, and nothing is saved if a rule is broken. Each
  // `proved require` has `stet prove` show that no mutation can break the rule above it.
  fn rules(before: State, after: State, edit tx: saved_state.Tx) {
    // A new table won't compile until it's listed here, as a reminder to give it rules.
    State { names, seasons, engines, hires } = after

    only_own_name = names.all_changes(before.names, (member_id, _, _) => member_id == tx.user_id)
    tx.guard_rule(
      "only staff can set someone else's name",
      only_own_name or roles.is_staff(tx.role),
    )

    same_seasons = seasons.all_changes(before.seasons, (_, _, _) => false)
    same_engines = engines.all_changes(before.engines, (_, _, _) => false)
    kept_by_managers = tx.keeps_rule(
      "only a manager keeps the seasons and engines",
      roles.is_manager(tx.role) or (same_seasons and same_engines),
    )
    proved require kept_by_managers

    tx.guard_rule("no two seasons share a day", rules.seasons_are_apart(before, after))

    owned_by_owners = engines.all_new_values(
      before.engines,
      engine => engine.owner_id,
      id => not roles.is_staff(tx.members.get(id)?.role else 0),
    )
    tx.guard_rule("no engine is given to one of the staff", owned_by_owners)

    hired_by_managers = hires.all_changes(before.hires, (key, old_hire, new_hire) => {
      match (old_hire, new_hire) {
        (none, some(hire)) =>
          roles.is_manager(tx.role) and engines.get(key.engine_id)?.owner_id == hire.owner
        (some(_), none) => roles.is_manager(tx.role)
        else => true
      }
    })

    kept_hired_by_managers =
      tx.keeps_rule("only a manager hires an engine, and from its owner", hired_by_managers)
    proved require kept_hired_by_managers

    kept_hires =
      tx.keeps_rule("the railway is held to a hire", rules.hires_are_honored(before, after, tx.now))
    proved require kept_hires
  }
}
