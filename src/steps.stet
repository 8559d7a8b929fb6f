// Changes to a routine's steps.
import server/backend { Tx, User }
import ../share/counts { Span }
import ../share/renumbering { Recut }
import ../share/seen_changes { SeenChanges }
import ./access
import ./account
import ./clearance { Change, Note }
import ./on_record
import ./roles
import ./state { Routine, State }
import ./whereabouts
import ./whereabouts { Whereabouts }

// `revision` is the one that this change made, so the first change's is 1.
pub data ListedChange {
  key revision: Int,
  span: Span,
  recut: Recut?,
  whereabouts: Whereabouts?,
  note: Text,
  author: Text,
  at: Moment,
}

export query changes(user: User, db: State, id: Text) -> List<ListedChange> {
  listed_changes(db, access.routine(db, user, id))
}

// Gives the newest first.
pub fn listed_changes(db: State, routine: Routine) -> List<ListedChange> {
  // A sign-off screen takes this list's size for the revision that it opened with.
  claim result.size == routine.changes.size
  claim every i, shown in result {
    shown.revision == result.size - i and shown.span == routine.changes[result.size - i - 1].span
  }

  List.filled_by(routine.changes.size, i => listed(db, routine, routine.changes.size - i))
}

// Gives the newest first.
pub fn listed_recuts(db: State, routine: Routine) -> List<ListedChange> {
  var found = List<ListedChange>()
  for earlier, saved in reverse routine.changes {
    if saved.splice is not none { found.push(listed(db, routine, earlier + 1)) }
  }

  found
}

fn listed(db: State, routine: Routine, revision: Size) -> ListedChange {
  saved = routine.changes[revision - 1]
  Change { span, note, author_id, at, .. } = saved
  ListedChange {
    revision,
    span,
    recut: saved.recut(),
    whereabouts: whereabouts.of_change(routine, revision),
    note,
    author: account.name_of(db, author_id),
    at,
  }
}

// Recording the change is all that it takes to remove everyone's clearance (clearance.stet).
export mutation change(
  edit db: State,
  edit tx: Tx,
  id: Text,
  span: Span,
  note: Note,
  seen: SeenChanges = SeenChanges {},
) {
  claim succeeds
    == (roles.is_choreographer(tx.role)
      and span.last <= on_record.length(old db, id)
      and on_record.has_same_numbers(old db, id, seen, span.last))
  claim if succeeds {
    on_record.changes(db, id)
      == on_record.changes(old db, id) + [Change { span, note, author_id: tx.user_id, at: tx.now }]
  }

  claim if succeeds and on_record.is_valid(old db) {
    on_record.everyone_loses_just(old db, db, id, span.first, span.last)
  }

  var routine = access.routine_to_set(db, tx, id)
  routine.check_numbers(seen, span.last)
  routine.check_has(span)
  routine.changes.push(Change { span, note, author_id: tx.user_id, at: tx.now })
  db.routines.put(id, routine)
}
