// The tests behind `State.rules`. Each compares the saved data before and after a change.
import server/saved_state { Tx }
import ./roles
import ./state { State }

pub fn may_set_names(before: State, after: State, tx: Tx) -> Bool {
  roles.is_staff(tx.role) or after.names.all_changes(before.names, (id, _, _) => id == tx.user_id)
}

pub fn may_set_routines(before: State, after: State, tx: Tx) -> Bool {
  after.routines.all_changes(before.routines, (_, _, _) => roles.is_choreographer(tx.role))
    and after.sections.all_changes(before.sections, (_, _, _) => roles.is_choreographer(tx.role))
}

// If a change were forgotten, the clearance that it removed would come back.
pub fn keeps_changes(before: State, after: State) -> Bool {
  after.routines.all_changes(before.routines, (_, old_routine, new_routine) => {
    was = old_routine else return true
    new_routine is some(now) and now.changes.starts_with(was.changes)
  })
}
