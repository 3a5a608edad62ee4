// The tests behind the rules that state.stet lists. Each compares the State before a change with
// the State after it.
import server/private_rows { Private }
import ./state { State }
import ./today { today }

// A claim in main.stet lets only `State.rules` reach this.
fn inside<T>(stored: Private<T>) -> read T {
  from stored

  stored.read(private_rows.read_as(stored.owner)) else panic("that's its owner")
}

pub fn seasons_are_apart(before: State, after: State) -> Bool {
  after.seasons.all_changes(before.seasons, (id, _, changed) => {
    season = changed else return true
    after.seasons.all()
      .to_list()
      .all(((other_id, other)) => other_id == id or not other.overlaps(season))
  })
}

pub fn hires_are_honored(before: State, after: State, now: Moment) -> Bool {
  after.hires.all_changes(before.hires, (_, old_hire, new_hire) => {
    was = old_hire else return true
    new_hire is none and inside(was).is_recent(today(now))
  })
}
