// The two rules that `State.rules` lists itself, and what the files in this folder share. Each
// check compares the State before a change with the State after it.
part of state

fn names_are_own(before: State, after: State, user_id: Str, rank: Int) -> Bool {
  after.names.all_changes(before.names, (member_id, _, _) => member_id == user_id)
    or roles.is_staff(rank)
}

fn closed_seasons_are_final(before: State, after: State) -> Bool {
  after.seasons.all_old_rows(before.seasons, season => not season.is_closed())
    and after.hires.all_changes(before.hires, (key, _, _) => is_open(before, key))
    and after.days.all_changes(before.days, (key, _, _) => is_open(before, key.0))
    and after.history.all_changes(before.history, (key, _, _) => is_open(before, key.0))
    and after.challenges.all_changes(before.challenges, (key, _, _) => is_open(before, key.0))
}

fn is_open(db: State, hire: HireKey) -> Bool {
  db.seasons.get(hire.season_id) is some(season) and season.closed_on is none
}

// ## Helpers

// A claim in main.stet lets only the rules reach this.
fn inside<T>(stored: Private<T>) -> read T {
  from stored

  stored.read(private_rows.read_as(stored.owner)) else panic("that's its owner")
}

fn is_unchanged<K: store.SavedKey, V: Copy + Owned + Equal, By: store.Indexes<K, V>>(
  before: store.Table<K, V, store.InMemory, By>,
  after: store.Table<K, V, store.InMemory, By>,
) -> Bool {
  after.all_changes(before, (_, _, _) => false)
}

fn has_same_dates(was: Season?, season: Season) -> Bool {
  was is some(it) and it.first_day == season.first_day and it.last_day == season.last_day
}
