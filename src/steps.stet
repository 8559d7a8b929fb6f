// Changes to a routine's steps.
import server/backend { Tx, User }
import ../share/counts { Span }
import ./access
import ./account
import ./clearance { Change, Note }
import ./on_record
import ./roles
import ./state { Routine, State }

// `revision` is the one that this change made, so the first change's is 1.
pub data ListedChange { key revision: Int, span: Span, note: Text, author: Text, at: Moment }

export query changes(user: User, db: State, id: Text) -> List<ListedChange> {
  listed_changes(db, access.routine(db, user, id))
}

// Gives the newest first.
pub fn listed_changes(db: State, routine: Routine) -> List<ListedChange> {
  // A sign-off screen takes this list's size for the revision that it opened with.
  claim result.size == routine.changes.size
  claim every i, shown in result {
    shown.revision == result.size - i and shown.span == routine.changes[result.size - i - 1].span
  }

  var listed = List<ListedChange>()
  for earlier, saved in reverse routine.changes {
    Change { span, note, author_id, at, splice: _ } = saved
    listed.push(ListedChange {
      revision: earlier + 1,
      span,
      note,
      author: account.name_of(db, author_id),
      at,
    })
  }

  listed
}

// Recording the change is all that it takes to remove everyone's clearance (clearance.stet).
export mutation change(edit db: State, edit tx: Tx, id: Text, span: Span, note: Note, seen_revision: Size = 0) {
  claim succeeds == (roles.is_choreographer(tx.role) and span.last <= on_record.length(old db, id) and on_record.has_same_numbers(old db, id, seen_revision, span.last))
  claim if succeeds {
    on_record.changes(db, id)
      == on_record.changes(old db, id) + [Change { span, note, author_id: tx.user_id, at: tx.now }]
  }

  claim if succeeds and on_record.is_valid(old db) {
    on_record.everyone_loses_just(old db, db, id, span.first, span.last)
  }

  var routine = access.routine_to_set(db, tx, id)
  routine.check_numbers(seen_revision, span.last)
  routine.check_has(span)
  routine.changes.push(Change { span, note, author_id: tx.user_id, at: tx.now })
  db.routines.put(id, routine)
}
