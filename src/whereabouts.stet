// What the record says under an earlier change or ruling, as in "Now counts 9–16, 25–48".
//
// `clearance.moved` follows counts through recuts alone, since to clearance a shorter length is one
// more change of steps. The record mustn't say that cut counts have survived, so this drops those.
import ../share/counts
import ../share/counts { Span }
import ./clearance
import ./clearance { Ruling }
import ./state { Routine, longer_note, shorter_note }

// `spans` has the surviving counts under today's numbers. For a sign-off that passed only some of
// its counts, `out_of` has the survivors of all that were watched.
pub data Whereabouts { spans: List<Span>, out_of: List<Span> = [] }

// This is for the change that made `revision`. Like `of_ruling`, it gives none if recuts have left
// its counts in place, so that there's nothing to say.
pub fn of_change(routine: Routine, revision: Size) -> Whereabouts? {
  change = routine.changes[revision - 1]
  match change.splice {
    some(:cut) => none
    some(:put_in) => of_spans(routine, revision, [change.span])

    // It may be a shorter length, which cut them.
    none => of_spans(routine, revision - 1, [change.span])
  }
}

pub fn of_ruling(routine: Routine, ruling: Ruling) -> Whereabouts? {
  Ruling { verdict, watched, spans, revision, .. } = ruling

  // An undo lists just those.
  if verdict is :undone { return of_spans(routine, revision, spans) }
  whole = try of_spans(routine, revision, [watched])
  if spans.is_empty() or spans == [watched] { return whole }
  Whereabouts {
    spans: surviving(routine, revision, spans, until: routine.changes.size),
    out_of: whole.spans,
  }
}

fn of_spans(routine: Routine, revision: Size, spans: [Span]) -> Whereabouts? {
  if are_in_place(routine, revision, spans) { return none }
  Whereabouts { spans: surviving(routine, revision, spans, until: routine.changes.size) }
}

// Whether the recuts since `revision` have left these counts where they were.
fn are_in_place(routine: Routine, revision: Size, spans: [Span]) -> Bool {
  was = counts.joined(spans)
  if counts.joined(clearance.moved(routine.changes, revision, spans)) != was { return false }

  // A recut that puts the numbers back doesn't put back what a shorter length had cut by then.
  last = (was.last() else return true).last
  position = routine.changes[revision..].find_last_where(
    it => it.splice is not none and it.span.first <= last
  ) else return true
  surviving(routine, revision, spans, until: revision + position + 1) == was
}

// Returns where the counts that these spans had at `revision` are at a later one, less any that a
// recut or a shorter length has cut.
fn surviving(routine: Routine, revision: Size, spans: [Span], until: Size) -> List<Span> {
  var found: List<Span> = spans, from = revision
  for position in shortenings_since(routine, revision) {
    if position >= until { break }
    kept = Span(1, routine.changes[position].span.first - 1)
    found = clearance.moved(routine.changes[..position], from, found)
      .filter_map(span => span.shared_with(kept))
    from = position
  }

  counts.joined(clearance.moved(routine.changes[..until], from, found))
}

// Returns the positions of the changes that made the routine shorter, oldest first. Anyone could
// type the same note, so this works back to the length that each one left. Only a shorter length is
// past the end of that.
fn shortenings_since(routine: Routine, revision: Size) -> List<Size> {
  var found = List<Size>(), length: Int = routine.length
  for position in reverse revision..routine.changes.size {
    change = routine.changes[position]
    if change.recut() is some(recut) {
      length -= recut.shift()
    } else if change.note == shorter_note and change.span.first > max(length, 1) {
      found.push(position)
      length = change.span.last
    } else if change.note == longer_note and change.span.last >= length {
      length = min(length, change.span.first - 1)
    }
  }

  found.reversed()
}
