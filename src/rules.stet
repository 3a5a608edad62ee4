// The tests behind the rules that state.stet lists. Each compares the State before a change with
// the State after it.
import ./state { State }

pub fn seasons_are_apart(before: State, after: State) -> Bool {
  after.seasons.all_changes(before.seasons, (id, _, changed) => {
    season = changed else return true
    after.seasons.all()
      .to_list()
      .all(((other_id, other)) => other_id == id or not other.overlaps(season))
  })
}
