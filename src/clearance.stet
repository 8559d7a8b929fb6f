// Who is cleared on what. Clearance is never saved. It's worked out from two records that only
// grow: a routine's changes, and the assistants' rulings on each dancer.
import bytes { Bytes }
import ../share/counts
import ../share/counts { Count, Span, max_count }
import ../share/renumbering { Recut, Splice }

pub type Note = Text where it.char_count() <= 1_000, "Keep the note to 1,000 characters."

// A change of steps, or a recut if it has a `splice`. A routine's *revision* is the number of these
// that it has had. Each keeps the numbers that its counts had when it was made.
pub data Change { span: Span, note: Note, author_id: Text, at: Moment, splice: Splice? = none }

pub fn Change.recut(self) -> Recut? { Recut { splice: try @splice, span: @span } }

// `undone` is an undo of the take-back just before it.
pub type Verdict = signed_off | taken_back | undone

// Saved rulings have this name for it, which has nothing to do with restoring a backup.
pub Verdict is Bytes { undone as "restored" }

// A sign-off, a take-back or an undo, which the page lists as an entry on its dancer's record.
// The verdict applies to `spans`, which are the part of
// `watched` that they chose, and may be none of it. `revision` is the routine's when they opened
// their screen, or pressed Undo, and the counts are numbered as they were then.
pub data Ruling {
  verdict: Verdict,
  watched: Span,
  spans: List<Span>,
  revision: Size,
  note: Note,
  author_id: Text,
  at: Moment,
}

// Where a dancer stands on one count. It's `changed` if they were cleared until its steps changed.
pub type Standing = not_cleared | changed | cleared

// Returns the number that a count had before the change, or none if the change put it in.
pub spec fn Change.source(self, count: Int) -> Int? {
  if @recut() is some(recut) { recut.source(count) } else { count }
}

pub spec fn Change.has_new_steps_on(self, count: Int) -> Bool {
  @splice is none and @span.has(count)
}

// The steps that are now on this count were on one of these spans at `revision`.
pub spec fn was_among(changes: [Change], revision: Int, spans: [Span], count: Int) -> Bool {
  if changes.size <= max(revision, 0) { return counts.covers(spans, count) }
  changes[changes.size - 1].source(count) is some(was)
    and was_among(changes[..changes.size - 1], revision, spans, was)
}

// The count has had new steps since `revision`, under whatever number it had at the time.
pub spec fn has_changed_since(changes: [Change], revision: Int, count: Int) -> Bool {
  claim if result { 1 <= count <= max_count }

  if changes.size <= max(revision, 0) { return false }
  latest = changes[changes.size - 1]
  latest.has_new_steps_on(count)
    or (latest.source(count) is some(was)
      and has_changed_since(changes[..changes.size - 1], revision, was))
}

// A recut since `revision` has put in or cut this count, or an earlier one.
pub spec fn is_renumbered_since(changes: [Change], revision: Int, count: Int) -> Bool {
  any i, change in changes {
    i >= revision and change.splice is not none and change.span.first <= count
  }
}

pub spec fn Ruling.is_about(self, changes: [Change], count: Int) -> Bool {
  was_among(changes, @revision, @spans, count)
}

pub spec fn Ruling.clears(self, changes: [Change], count: Int) -> Bool {
  @verdict is :signed_off | :undone and not has_changed_since(changes, @revision, count)
}

// The latest ruling on the count is a sign-off or an undo, and its steps haven't changed since.
pub spec fn is_cleared(changes: [Change], rulings: [Ruling], count: Int) -> Bool {
  latest = rulings.last() else return false
  if latest.is_about(changes, count) {
    latest.clears(changes, count)
  } else {
    is_cleared(changes, rulings[..rulings.size - 1], count)
  }
}

// Returns one dancer's standing on each count, starting with count 1. Their rulings are oldest
// first.
pub fn standings(length: Count, changes: [Change], rulings: [Ruling]) -> List<Standing> {
  claim result.size == length
  claim every i in 0..length {
    (result[i] is :cleared) == is_cleared(changes, rulings, i + 1)
  }

  changed_at = revision_of_each_count(changes)

  // Only a recut moves counts, so the changes after the last one needn't be gone through again.
  settled = if changes.find_last_where(it => it.splice is not none) is some(i) { i + 1 } else { 0 }
  var row = List.filled(length, Standing.not_cleared)
  for ruling in rulings {
    spans = moved(changes[..settled], ruling.revision, ruling.spans)
    prove every count: Int {
      counts.covers(spans, count) == ruling.is_about(changes, count)
    } by {
      only_recuts_move(changes, settled, ruling.revision, ruling.spans, count)
    }

    ruling.mark(edit row, spans, changed_at)
  }

  row
}

fn Ruling.mark(self, edit row: [Standing], spans: [Span], changed_at: [Int]) {
  require row.size <= changed_at.size
  claim every i in 0..row.size {
    row[i] == if counts.covers(spans, i + 1) { @standing(changed_at[i]) } else { (old row)[i] }
  }

  for span in spans {
    for i in span.first - 1..min(span.last, row.size) { row[i] = @standing(changed_at[i]) }
  }
}

fn Ruling.standing(self, changed_at: Int) -> Standing {
  match @verdict {
    :signed_off | :undone => if changed_at > @revision { :changed } else { :cleared }
    :taken_back => :not_cleared
  }
}

// Returns the counts that undoing a dancer's newest ruling would clear again, under today's
// numbers. They're the ones that it took back and that would otherwise still be cleared, so none
// has had new steps since.
pub fn undoable(length: Count, changes: [Change], rulings: [Ruling]) -> List<Span> {
  claim every count: Int {
    counts.covers(result, count)
      == (1 <= count <= length
        and rulings.last() is some(newest)
        and newest.verdict is :taken_back
        and newest.is_about(changes, count)
        and is_cleared(changes, rulings[..rulings.size - 1], count))
  }

  newest = rulings.last() else return []
  if newest.verdict is not :taken_back { return [] }
  taken = moved(changes, newest.revision, newest.spans)
  without = standings(length, changes, rulings[..rulings.size - 1])
  counts.spans_of(
    List.filled_by(length, i => without[i] is :cleared and counts.covers(taken, i + 1))
  )
}

// Returns where the counts that these spans had at `revision` are now, less any that were cut.
pub fn moved(changes: [Change], revision: Size, spans: [Span]) -> List<Span> {
  claim every count: Int {
    counts.covers(result, count) == was_among(changes, revision, spans, count)
  }

  var found: List<Span> = spans
  for i in revision..changes.size {
    invariant every count: Int {
      counts.covers(found, count)
        == was_among(changes[..min(i, changes.size)], revision, spans, count)
    }

    if changes[i].recut() is some(recut) { found = recut.moved(found) }
  }

  found
}

// Returns the revision that last changed each count's steps, or 0 if none has. It goes past the
// routine's end, since it may once have been longer.
fn revision_of_each_count(changes: [Change]) -> List<Int> {
  claim result.size == max_count
  claim every i in 0..max_count {
    every revision: Size {
      (result[i] > revision) == has_changed_since(changes, revision, i + 1)
    }
  }

  var revisions = List.filled(max_count, 0)
  for earlier, change in changes {
    (from, to, amount) = (change.span.first - 1, change.span.last, change.span.length())
    match change.splice {
      none => for i in from..to { revisions[i] = earlier + 1 }
      some(:put_in) => {
        revisions.truncate(max_count - amount)
        revisions.replace_range(from, from, List.filled(amount, 0))
      }
      some(:cut) => {
        revisions.remove_range(from, to)
        revisions.grow_by(amount, 0)
      }
    }
  }

  revisions
}

// Returns the latest recut that a screen at `revision` hadn't seen, of those that leave it with the
// wrong number for a count up to `last`.
pub fn missed_recut(changes: [Change], revision: Size, last: Int) -> Recut? {
  require revision <= changes.size
  claim (result is none) == not is_renumbered_since(changes, revision, last)

  changes[revision..].last_where(it => it.splice is not none and it.span.first <= last)?.recut()
}

// Returns the latest change of steps on any of these counts that a screen at `revision` hadn't
// seen. It's for counts that no recut has renumbered since.
pub fn missed_change(changes: [Change], revision: Size, spans: [Span]) -> Change? {
  require revision <= changes.size
  claim if every span in spans { not is_renumbered_since(changes, revision, span.last) } {
    (result is none) == every count: Int {
      not (counts.covers(spans, count) and has_changed_since(changes, revision, count))
    }
  }

  prove every count: Int {
    if not is_renumbered_since(changes, revision, count) {
      has_changed_since(changes, revision, count)
        == any i, change in changes { i >= revision and change.has_new_steps_on(count) }
    }
  } by {
    changes_keep_their_numbers(changes, revision, count)
  }

  changes[revision..].last_where(
    change => change.splice is none and spans.any(span => span.overlaps(change.span))
  )
}

proof fn only_recuts_move(
  changes: [Change],
  settled: Int,
  revision: Int,
  spans: [Span],
  count: Int,
) {
  require 0 <= settled <= changes.size
    and every i in settled..changes.size { changes[i].splice is none }
  claim was_among(changes, revision, spans, count)
    == was_among(changes[..settled], revision, spans, count)

  if settled < changes.size {
    only_recuts_move(changes[..changes.size - 1], settled, revision, spans, count)
  }
}

proof fn changes_keep_their_numbers(changes: [Change], revision: Size, count: Int) {
  require not is_renumbered_since(changes, revision, count)
  claim has_changed_since(changes, revision, count)
    == any i, change in changes { i >= revision and change.has_new_steps_on(count) }

  if changes.size > 0 {
    changes_keep_their_numbers(changes[..changes.size - 1], revision, count)
  }
}

// Counts that come before every recut since they were entered are still on the same steps.
pub proof fn earlier_counts_stay(
  changes: [Change],
  revision: Size,
  spans: [Span],
  last: Int,
  count: Int,
) {
  require not is_renumbered_since(changes, revision, last)
    and every span in spans { span.last <= last }
  claim was_among(changes, revision, spans, count) == counts.covers(spans, count)

  if changes.size > revision and changes[changes.size - 1].source(count) is some(was) {
    earlier_counts_stay(changes[..changes.size - 1], revision, spans, last, was)
  }
}

// A change of steps removes a dancer's clearance on all of its counts, and leaves the rest as it
// was.
pub proof fn change_removes_just_its_range(
  changes: [Change],
  change: Change,
  rulings: [Ruling],
  count: Int,
) {
  require change.splice is none and every ruling in rulings { ruling.revision <= changes.size }
  claim is_cleared(changes + [change], rulings, count)
    == (is_cleared(changes, rulings, count)
      and not (change.span.first <= count <= change.span.last))

  if rulings.size > 0 {
    change_removes_just_its_range(changes, change, rulings[..rulings.size - 1], count)
  }
}

// When this undo was made, the rulings before its take-back cleared the dancer on all of its
// counts. `State.rules` checks that as each one is saved, and later changes and rulings can't alter
// it.
spec fn Ruling.gives_back(self, changes: [Change], earlier: [Ruling]) -> Bool {
  @revision <= changes.size
    and (every ruling in earlier { ruling.revision <= @revision })
    and every count: Int {
      if counts.covers(@spans, count) { is_cleared(changes[..@revision], earlier, count) }
    }
}

// Nobody goes in front of the camera on steps that no assistant has seen them dance.
pub proof fn cleared_steps_were_seen(changes: [Change], rulings: [Ruling], count: Int) {
  require is_cleared(changes, rulings, count)
  require every i, ruling in rulings {
    if ruling.verdict is :undone { i > 0 and ruling.gives_back(changes, rulings[..i - 1]) }
  }

  claim any ruling in rulings {
    ruling.verdict is :signed_off
      and was_among(changes, ruling.revision, ruling.spans, count)
      and not has_changed_since(changes, ruling.revision, count)
  }

  latest = rulings[rulings.size - 1]
  if not latest.is_about(changes, count) {
    cleared_steps_were_seen(changes, rulings[..rulings.size - 1], count)
  } else if latest.verdict is :undone {
    undo_adds_no_steps(changes, latest, rulings[..rulings.size - 2], count)
    cleared_steps_were_seen(changes, rulings[..rulings.size - 2], count)
  }
}

// Whatever happens after an undo, it clears no count that the earlier rulings wouldn't have.
proof fn undo_adds_no_steps(changes: [Change], undo: Ruling, earlier: [Ruling], count: Int) {
  require undo.gives_back(changes, earlier)
    and undo.is_about(changes, count)
    and undo.clears(changes, count)
  claim is_cleared(changes, earlier, count)

  if changes.size > undo.revision and changes[changes.size - 1].source(count) is some(was) {
    undo_adds_no_steps(changes[..changes.size - 1], undo, earlier, was)
    same_steps_stay_cleared(changes, earlier, was, count)
  }
}

proof fn same_steps_stay_cleared(changes: [Change], rulings: [Ruling], was: Int, count: Int) {
  require changes.last() is some(latest)
    and latest.source(count) == was
    and not latest.has_new_steps_on(count)
  require every ruling in rulings { ruling.revision < changes.size }
  claim is_cleared(changes, rulings, count) == is_cleared(changes[..changes.size - 1], rulings, was)

  if rulings.size > 0 {
    same_steps_stay_cleared(changes, rulings[..rulings.size - 1], was, count)
  }
}

pub proof fn last_ruling_decides(changes: [Change], rulings: [Ruling], count: Int) {
  claim is_cleared(changes, rulings, count)
    == (rulings.find_last_where(it => it.is_about(changes, count)) is some(latest)
      and rulings[latest].clears(changes, count))

  if rulings.size > 0 {
    last_ruling_decides(changes, rulings[..rulings.size - 1], count)
  }
}
