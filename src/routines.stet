// The production's routines.
import server/backend { Tx, User }
import ../share/counts { Count }
import ./access
import ./roles
import ./state { Details, Routine, State }

pub data ListedRoutine { key id: Text, details: Details, length: Count }

export query list(user: User, db: State) -> List<ListedRoutine> {
  access.routines(db, user)
    .map(((id, routine)) => ListedRoutine { id, details: routine.details, length: routine.length })
}

// Returns the new routine's id.
export mutation add(edit db: State, edit tx: Tx, details: Details, length: Count) -> Text {
  roles.check_choreographer(tx.role)
  id = tx.new_id()
  db.routines.insert(id, Routine { details, length })
  id
}
