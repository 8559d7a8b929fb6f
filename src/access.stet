// Who may see and do what. Queries and mutations get their rows from these functions, and don't
// test the user themselves, except by taking `Staff`.
import server/backend { User }
import ./roles
import ./state { Routine, State }

// The routines that the user may see, with their ids, oldest first.
pub fn routines(db: State, user: User) -> List<(Text, Routine)> {
  if roles.is_staff(user.role) { db.routines.all().to_list() } else { [] }
}
