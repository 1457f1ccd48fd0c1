// What people may be called. `State.rules` holds every change to these.
import ./naming
import ./state { State }

// The other rules know people by their ids, but the crew only see their names.
pub fn tell_people_apart(before: State, after: State) -> Bool {
  after.names.all_new_values(
    before.names,
    name => name,
    name => {
      naming.is_readable(name) and after.names.count_by(it => it.key, naming.name_key(name)) <= 1
    },
  )
}
