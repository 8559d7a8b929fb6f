// The tests behind `State.rules`. Each compares the saved data before and after a change.
import server/saved_state { Tx }
import ./roles
import ./state { State }

pub fn may_set_names(before: State, after: State, tx: Tx) -> Bool {
  roles.is_staff(tx.role) or after.names.all_changes(before.names, (id, _, _) => id == tx.user_id)
}

pub fn may_set_routines(before: State, after: State, tx: Tx) -> Bool {
  after.routines.all_changes(before.routines, (_, _, _) => roles.is_choreographer(tx.role))
}
