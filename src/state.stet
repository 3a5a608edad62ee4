// What the server saves, and the rules that every change has to follow.
import server/members
import server/saved_state
import server/store
import ./roles { Role }
import ./rows { Season, UserName }
import ./rules

pub type State {
  pub names: store.Table<Text, UserName> = store.Table(),  // by user id
  pub seasons: store.Table<Text, Season> = store.Table(),
}

pub State is store.Tables

pub const database = saved_state.Database<State>.new()

// Users sign in with an email address that they've shown is theirs. Their session is in a cookie.
pub const store_options: saved_state.Options = saved_state.Options {
  members: members.Options {
    token_transport: :cookie,
    names: :confirmed_emails,
    // This lets a manager who leaves be removed by another.
    top_role: Role.manager.rank(),
  },
}

pub State is saved_state.Stored {
  keeps_members = true
  keeps_jobs = true
  staff_role = Role.clerk.rank()  // The lowest rank for an export that takes `Staff`.

  // This runs after every change, whatever made it, and nothing is saved if a rule is broken. Each
  // `proved require` has `stet prove` show that no mutation can break the rule above it.
  fn rules(before: State, after: State, edit tx: saved_state.Tx) {
    // A new table won't compile until it's listed here, as a reminder to give it rules.
    State { names, seasons } = after

    only_own_name = names.all_changes(before.names, (member_id, _, _) => member_id == tx.user_id)
    tx.guard_rule(
      "only staff can set someone else's name",
      only_own_name or roles.is_staff(tx.role),
    )

    kept_by_managers = tx.keeps_rule(
      "only a manager keeps the seasons",
      roles.is_manager(tx.role) or seasons.all_changes(before.seasons, (_, _, _) => false),
    )
    proved require kept_by_managers

    tx.guard_rule("no two seasons share a day", rules.seasons_are_apart(before, after))
  }
}
