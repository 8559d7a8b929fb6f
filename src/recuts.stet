// Puts counts into the middle of a routine, or cuts them out.
import calls
import server/backend { Tx }
import ../share/counts { Span, max_count }
import ../share/renumbering { Recut }
import ../share/seen_changes { SeenChanges }
import ./access
import ./clearance { Change, Note }
import ./on_record
import ./requests
import ./roles
import ./sections
import ./state { State }

// Recording the recut is all that it takes to move everyone's clearance (clearance.stet).
export mutation make(
  edit db: State,
  edit tx: Tx,
  id: Text,
  recut: Recut,
  note: Note,
  seen: SeenChanges,
) {
  claim succeeds
    == (roles.is_choreographer(tx.role)
      and on_record.has_same_numbers(old db, id, seen, max_count)
      and fits(recut, on_record.length(old db, id)))
  claim if succeeds {
    Recut { splice, span } = recut
    on_record.changes(db, id)
        == on_record.changes(old db, id)
          + [Change { span, note, author_id: tx.user_id, at: tx.now, splice }]
      and on_record.length(db, id) == on_record.length(old db, id) + growth(recut)
  }

  claim if succeeds and on_record.is_valid(old db) { clearance_follows(old db, db, id, recut) }
  claim if succeeds { requests_follow(old db, db, id, recut) }

  var routine = access.routine_to_set(db, tx, id)
  routine.check_numbers(seen, max_count)
  if not recut.is_inside(routine.length) {
    fail calls.invalid("{routine.details.title} ends at count {routine.length}.")
  }

  length = recut.length_after(routine.length)
    else fail calls.invalid("A recut has to leave 1 to 4,000 counts.")
  sections.follow_recut(edit db, id, routine, recut)
  requests.follow_recut(edit db, id, routine, recut)
  Recut { splice, span } = recut
  routine.changes.push(Change { span, note, author_id: tx.user_id, at: tx.now, splice })
  routine.length = length
  db.routines.put(id, routine)
}

// The words of the claims above, which don't rest on share/renumbering.stet's sums.

spec fn growth(recut: Recut) -> Int {
  amount = recut.span.last - recut.span.first + 1
  if recut.splice is :put_in { amount } else { -amount }
}

spec fn fits(recut: Recut, length: Int) -> Bool {
  length > 0
    and 1 <= length + growth(recut) <= 4_000
    and if recut.splice is :put_in {
      recut.span.first - 1 <= length
    } else {
      recut.span.last <= length
    }
}

// Nobody is cleared on a new count. On any other, each dancer stands as they did on the same steps,
// whether or not they're in the cast. Other routines are as they were.
spec fn clearance_follows(before: State, after: State, routine_id: Str, recut: Recut) -> Bool {
  every place: on_record.Place {
    on_record.Place { routine_id: id, dancer_id, count } = place
    is_cleared = on_record.is_cleared(after, id, dancer_id, count)
    if id != routine_id or count < recut.span.first {
      is_cleared == on_record.is_cleared(before, id, dancer_id, count)
    } else if recut.splice is :put_in and count <= recut.span.last {
      not is_cleared
    } else if count <= on_record.length(after, id) {
      is_cleared == on_record.is_cleared(before, id, dancer_id, count - growth(recut))
    }
  }
}

// Each request has just its own counts under their new numbers, and any that were put in between
// them. It goes only if they were all cut. Those for other routines are as they were.
spec fn requests_follow(before: State, after: State, routine_id: Str, recut: Recut) -> Bool {
  every id: Text {
    (was, now) = (before.requests.row(id), after.requests.row(id))
    if was is some(asked) and asked.routine_id == routine_id {
      if asked.span.last <= on_record.length(before, routine_id) {
        (now is none) == (recut.splice is :cut and asked.span.is_within(recut.span))
          and if now is some(moved) { follows(asked.span, moved.span, recut) }
      }
    } else {
      identical(now, was)
    }
  }
}

spec fn follows(was: Span, now: Span, recut: Recut) -> Bool {
  (from, to) = (recut.span.first, recut.span.last)
  is_cut = recut.splice is :cut
  first = if is_cut and from <= was.first <= to { to + 1 } else { was.first }
  last = if is_cut and from <= was.last <= to { from - 1 } else { was.last }
  now.first == (if first < from { first } else { first + growth(recut) })
    and now.last == if last < from { last } else { last + growth(recut) }
}
