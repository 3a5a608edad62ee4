// The rules about seasons and engines.
part of state

fn keep_season_rules(before: State, after: State, edit tx: saved_state.Tx) {
  kept_by_managers = tx.keeps_rule(
    "only a manager keeps the seasons and engines",
    seasons_and_engines_come_from_managers(before, after, tx.role),
  )
  proved require kept_by_managers

  kept_from_staff = tx.keeps_rule(
    "no engine is given to one of the staff",
    engines_go_to_owners(before, after, tx.members),
  )
  proved require kept_from_staff

  kept_distinct =
    tx.keeps_rule("no engine comes to match another", engines_stay_distinct(before, after))
  proved require kept_distinct
}

fn seasons_and_engines_come_from_managers(before: State, after: State, rank: Int) -> Bool {
  roles.is_manager(rank)
    or (is_unchanged(before.seasons, after.seasons) and is_unchanged(before.engines, after.engines))
}

fn engines_go_to_owners(before: State, after: State, accounts: members.Members) -> Bool {
  after.engines.all_new_values(
    before.engines,
    engine => engine.owner_id,
    id => not roles.is_staff(accounts.get(id)?.role else 0),
  )
}

fn engines_stay_distinct(before: State, after: State) -> Bool {
  after.engines.all_new_values(
    before.engines,
    engine => engine.identity(),
    identity => after.engines.count_by(it => it.identity, identity) <= 1,
  )
}
