// What the saved data says, for the claims on queries and mutations. Nothing here runs, and it
// reads the tables by itself, so that a slip in the code can't change it too.
import server/private_rows
import ./clearance { Ruling }
import ./state { State }

pub spec fn ruling(db: State, key: (Text, Text, Text)) -> Ruling? {
  (try db.rulings.row(key)).read(private_rows.read_as(key.1))
}

// No ruling is from a revision that its routine hasn't reached. `State.invariants` keeps this true.
pub spec fn is_valid(db: State) -> Bool {
  every key: (Text, Text, Text) {
    if ruling(db, key) is some(saved) {
      db.routines.row(key.0) is some(routine) and saved.revision <= routine.changes.size
    }
  }
}

pub proof fn new_state_is_valid() { claim is_valid(State {}) }
