// The rules that every change to the saved data has to obey. Each is checked on every change, and
// one that's followed by `proved require` is also proved for every mutation.
import server/saved_state { Tx }
import ./roles
import ./state { State }

pub fn for_people(before: State, after: State, edit tx: Tx) {
  only_own_name = after.names.all_changes(before.names, (id, _, _) => id == tx.user_id)
  tx.guard_rule("only staff can set someone else's name", only_own_name or roles.is_staff(tx.role))
}

pub fn for_routines(before: State, after: State, edit tx: Tx) {
  by_choreographer =
    after.routines.all_changes(before.routines, (_, _, _) => roles.is_choreographer(tx.role))
  kept_author = tx.keeps_rule("only a choreographer sets a routine", by_choreographer)
  proved require kept_author
}
