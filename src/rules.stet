// The tests behind `State.rules` and `State.invariants`. Each compares the saved data before and
// after a change.
import server/private_rows
import server/saved_state { Tx }
import ./clearance
import ./roles
import ./state { State }

pub fn may_set_names(before: State, after: State, tx: Tx) -> Bool {
  roles.is_staff(tx.role) or after.names.all_changes(before.names, (id, _, _) => id == tx.user_id)
}

// Clearance and sign-offs are shown under these names.
pub fn may_rename(before: State, after: State, tx: Tx) -> Bool {
  after.names.all_old_rows(before.names, _ => roles.is_choreographer(tx.role))
}

pub fn may_mark_out(before: State, after: State, tx: Tx) -> Bool {
  roles.is_staff(tx.role)
    or after.absences.all_changes(before.absences, (id, _, _) => id == tx.user_id)
}

pub fn may_request(before: State, after: State, tx: Tx) -> Bool {
  after.requests.all_new_values(
    before.requests,
    request => request.dancer_id,
    id => id == tx.user_id,
  )
    and after.requests.all_old_rows(
      before.requests,
      request => request.dancer_id == tx.user_id or roles.is_staff(tx.role),
    )
}

// This only looks at new requests, since a dancer may have more from before there was a limit.
pub fn limits_requests(before: State, after: State) -> Bool {
  after.requests.all_new_values(
    before.requests,
    request => (request.routine_id, request.dancer_id),
    part => after.requests.count_by(it => it.part, part) <= 50,
  )
}

pub fn may_set_routines(before: State, after: State, tx: Tx) -> Bool {
  after.routines.all_changes(before.routines, (_, _, _) => roles.is_choreographer(tx.role))
    and after.sections.all_changes(before.sections, (_, _, _) => roles.is_choreographer(tx.role))
}

// If a change were forgotten, the clearance that it removed would come back.
pub fn keeps_changes(before: State, after: State) -> Bool {
  after.routines.all_changes(before.routines, (_, old_routine, new_routine) => {
    was = old_routine else return true
    new_routine is some(now) and now.changes.starts_with(was.changes)
  })
}

// Otherwise counts that were cut and added again would come back with their old clearance. A recut
// is saved by itself, with just the length that it leaves.
pub fn records_new_lengths(before: State, after: State) -> Bool {
  after.routines.all_changes(before.routines, (_, old_routine, new_routine) => {
    (some(was), some(now)) = (old_routine, new_routine) else return true
    if now.changes.find_last_where(it => it.splice is not none) is some(position)
        and position >= was.changes.size {
      return now.changes.size == was.changes.size + 1
        and now.changes[position].recut() is some(recut)
        and recut.is_inside(was.length)
        and recut.length_after(was.length) == now.length
    }

    if now.length == was.length { return true }
    (kept, end) = (min(was.length, now.length), max(was.length, now.length))
    latest = now.changes.find_last_where(it => it.span.first <= kept + 1 and end <= it.span.last)
    latest is some(position) and position >= was.changes.size
  })
}

pub fn keeps_rulings(before: State, after: State) -> Bool {
  after.rulings.all_old_rows(before.rulings, _ => false)
}

pub fn may_rule(before: State, after: State, tx: Tx) -> Bool {
  after.rulings.all_changes(before.rulings, ((_, dancer_id, _), _, stored) => {
    ruling = (stored else return true).read(private_rows.read_as(dancer_id)) else return false
    roles.is_staff(tx.role) and ruling.author_id == tx.user_id and dancer_id != tx.user_id
  })
}

// A revision from the future is refused too, since the ruling would outlast the next change.
pub fn rulings_are_up_to_date(before: State, after: State) -> Bool {
  after.rulings.all_changes(before.rulings, ((routine_id, dancer_id, _), _, stored) => {
    ruling = (stored else return true).read(private_rows.read_as(dancer_id)) else return false
    routine = after.routines.get(routine_id) else return false
    ruling.revision <= routine.changes.size
      and ruling.spans.all(span => span.is_within(ruling.watched))
      and clearance.missed_recut(routine.changes, ruling.revision, ruling.watched.last) is none
      and clearance.missed_change(routine.changes, ruling.revision, ruling.spans) is none
  })
}

// Otherwise an undo could clear counts that no assistant has watched. A second one for the same
// take-back would come after the first, and so have nothing to give back.
pub fn undos_only_give_back(before: State, after: State) -> Bool {
  after.rulings.all_changes(before.rulings, (key, _, stored) => {
    (routine_id, dancer_id, _) = key
    reader = private_rows.read_as(dancer_id)
    ruling = (stored else return true).read(reader) else return false
    if ruling.verdict is not :undone { return true }
    routine = after.routines.get(routine_id) else return false
    earlier = after.rulings.all()
      .under((routine_id, dancer_id))
      .before(key)
      .values()
      .map(row => copy (row.read(reader) else panic("a ruling's owner is in its key")))
    ruling.revision == routine.changes.size
      and not ruling.spans.is_empty()
      and ruling.spans == clearance.undoable(routine.length, routine.changes, earlier)
  })
}

// A ruling from a later revision than its routine's would outlast the next change.
pub fn no_ruling_is_ahead(before: State, after: State) -> Bool {
  after.rulings.all_changes(before.rulings, ((routine_id, dancer_id, _), _, stored) => {
    ruling = (stored else return true).read(private_rows.read_as(dancer_id)) else return false
    after.routines.get(routine_id) is some(routine) and ruling.revision <= routine.changes.size
  })
}
