// The production's routines.
import server/backend { Tx, User }
import ../share/counts { Count }
import ./access
import ./roles
import ./state { Details, Routine, State }

// What everyone who may see a routine is told about it.
pub data Outline { key id: Text, details: Details, length: Count }

fn outline(id: Str, routine: Routine) -> Outline {
  Outline { id, details: routine.details, length: routine.length }
}

export query list(user: User, db: State) -> List<Outline> {
  access.routines(db, user).map(((id, routine)) => outline(id, routine))
}

export query one(user: User, db: State, id: Text) -> Outline {
  outline(id, access.routine(db, user, id))
}

// Returns the new routine's id.
export mutation add(edit db: State, edit tx: Tx, details: Details, length: Count) -> Text {
  roles.check_choreographer(tx.role)
  id = tx.new_id()
  db.routines.insert(id, Routine { details, length })
  id
}
