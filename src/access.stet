// Who may see and do what. Queries and mutations get their rows from these functions, and don't
// test the user themselves, except by their role.
import calls
import server/backend { Staff, Tx, User }
import ./roles
import ./state { Routine, State }

// ## Routines

fn may_see(user: User, saved: Routine) -> Bool {
  roles.is_staff(user.role) or saved.cast.has(user.id)
}

// The routines that the user may see, with their ids, oldest first.
pub fn routines(db: State, user: User) -> List<(Text, Routine)> {
  db.routines.all().to_list().filter(((_, saved)) => may_see(user, saved))
}

// A dancer can't tell a routine that they aren't in from one that doesn't exist.
pub fn routine(db: State, user: User, id: Str) -> Routine {
  if db.routines.get(id) is some(saved) and may_see(user, saved) { return saved }
  fail calls.not_found("There's no such routine, or you aren't in its cast.")
}

pub fn any_routine(db: State, _staff: Staff, id: Str) -> Routine {
  db.routines.get(id) else fail calls.not_found("There's no such routine.")
}

pub fn routine_to_set(db: State, tx: Tx, id: Str) -> Routine {
  roles.check_choreographer(tx.role)
  db.routines.get(id) else fail calls.not_found("There's no such routine.")
}
