// Who is cleared on what. Clearance is never saved. It's worked out from two records that only
// grow: a routine's changes of steps, and the assistants' rulings on each dancer.
import ../share/counts
import ../share/counts { Count, Span }

pub type Note = Text where it.char_count() <= 1_000, "Keep the note to 1,000 characters."

// A change of steps. A routine's *revision* is the number of these that it has had.
pub data Change { span: Span, note: Note, author_id: Text, at: Moment }

pub type Verdict = signed_off | taken_back

// What an assistant decided about one dancer. The verdict applies to `spans`, which are the part of
// `watched` that they chose, and may be none of it. `revision` is the routine's when they opened
// their screen.
pub data Ruling {
  verdict: Verdict,
  watched: Span,
  spans: List<Span>,
  revision: Size,
  note: Note,
  author_id: Text,
  at: Moment,
}

// Where a dancer stands on one count. It's `changed` if they were cleared until its steps changed.
pub type Standing = not_cleared | changed | cleared

pub spec fn has_changed_since(changes: [Change], revision: Int, count: Int) -> Bool {
  any i, change in changes { i >= revision and change.span.has(count) }
}

pub spec fn Ruling.clears(self, changes: [Change], count: Int) -> Bool {
  @verdict is :signed_off and not has_changed_since(changes, @revision, count)
}

// The latest ruling on the count is a sign-off, and its steps haven't changed since.
pub spec fn is_cleared(changes: [Change], rulings: [Ruling], count: Int) -> Bool {
  latest = rulings.last() else return false
  if counts.covers(latest.spans, count) {
    latest.clears(changes, count)
  } else {
    is_cleared(changes, rulings[..rulings.size - 1], count)
  }
}

// Returns one dancer's standing on each count, starting with count 1. Their rulings are oldest
// first.
pub fn standings(length: Count, changes: [Change], rulings: [Ruling]) -> List<Standing> {
  claim result.size == length
  claim every i in 0..length {
    (result[i] is :cleared) == is_cleared(changes, rulings, i + 1)
  }

  changed_at = revision_of_each_count(length, changes)
  var row = List.filled(length, Standing.not_cleared)
  for ruling in rulings {
    for span in ruling.spans {
      for i in span.first - 1..min(span.last, length) { row[i] = ruling.standing(changed_at[i]) }
    }
  }

  row
}

fn Ruling.standing(self, changed_at: Int) -> Standing {
  match @verdict {
    :signed_off => if changed_at > @revision { :changed } else { :cleared }
    :taken_back => :not_cleared
  }
}

// Returns the revision that last changed each count, or 0 if none has.
fn revision_of_each_count(length: Count, changes: [Change]) -> List<Int> {
  claim result.size == length
  claim every i in 0..length {
    every revision: Size {
      (result[i] > revision) == has_changed_since(changes, revision, i + 1)
    }
  }

  var revisions = List.filled(length, 0)
  for earlier, change in changes {
    for i in change.span.first - 1..min(change.span.last, length) { revisions[i] = earlier + 1 }
  }

  revisions
}

// Returns the latest change to any of these counts that a screen at `revision` hadn't seen.
pub fn missed_change(changes: [Change], revision: Size, spans: [Span]) -> Change? {
  require revision <= changes.size
  claim (result is none) == every count: Int {
    not (counts.covers(spans, count) and has_changed_since(changes, revision, count))
  }

  changes[revision..].last_where(change => spans.any(span => span.overlaps(change.span)))
}

// A change removes a dancer's clearance on all of its counts, and leaves the rest as it was.
pub proof fn change_removes_just_its_range(
  changes: [Change],
  change: Change,
  rulings: [Ruling],
  count: Int,
) {
  require every ruling in rulings { ruling.revision <= changes.size }
  claim is_cleared(changes + [change], rulings, count)
    == (is_cleared(changes, rulings, count)
      and not (change.span.first <= count <= change.span.last))

  if rulings.size > 0 {
    change_removes_just_its_range(changes, change, rulings[..rulings.size - 1], count)
  }
}

// Nobody goes in front of the camera on steps that no assistant has seen them dance.
pub proof fn cleared_steps_were_seen(changes: [Change], rulings: [Ruling], count: Int) {
  require is_cleared(changes, rulings, count)
  claim any ruling in rulings {
    ruling.verdict is :signed_off
      and (any span in ruling.spans { span.first <= count <= span.last })
      and every i, change in changes {
        i < ruling.revision or count < change.span.first or change.span.last < count
      }
  }

  if not counts.covers(rulings[rulings.size - 1].spans, count) {
    cleared_steps_were_seen(changes, rulings[..rulings.size - 1], count)
  }
}

pub proof fn last_ruling_decides(changes: [Change], rulings: [Ruling], count: Int) {
  claim is_cleared(changes, rulings, count)
    == (rulings.find_last_where(it => counts.covers(it.spans, count)) is some(latest)
      and rulings[latest].clears(changes, count))

  if rulings.size > 0 {
    last_ruling_decides(changes, rulings[..rulings.size - 1], count)
  }
}
