// What a recut does to the numbers of a routine's counts.
import ./counts
import ./counts { Count, Span, max_count }

pub type Splice = put_in | cut

// `span` has the new counts under the numbers that they get, or the cut ones under those that they
// had. Either way, the counts before it keep their numbers, and no others do.
pub data Recut { splice: Splice, span: Span }

// Whether a routine of this length has the counts to cut, or the one that the new ones go after.
pub fn Recut.is_inside(self, length: Count) -> Bool {
  match @splice {
    :put_in => @span.first - 1 <= length
    :cut => @span.last <= length
  }
}

// This is none if there would be no counts left, or too many.
pub fn Recut.length_after(self, length: Count) -> Count? { Count.of(length + @shift()) }

// How far the later counts move.
pub fn Recut.shift(self) -> Int {
  if @splice is :cut { -@span.length() } else { @span.length() }
}

pub fn Recut.removes(self, span: Span) -> Bool { @splice is :cut and span.is_within(@span) }

// Returns the new number of this count, or if it's cut, of the first one after it.
pub fn Recut.moved_start(self, count: Int) -> Int {
  if count < @span.first { count } else { max(count + @shift(), @span.first) }
}

// Returns the number that a count had before the recut, or none if it's new, or if that or
// its own number is past `max_count`.
pub fn Recut.source(self, count: Int) -> Int? {
  if count < @span.first { return count }
  match @splice {
    :put_in => if @span.last < count <= max_count { count - @span.length() } else { none }
    :cut => if count <= max_count - @span.length() { count + @span.length() } else { none }
  }
}

// Returns where the surviving counts of these spans are after the recut.
pub fn Recut.moved(self, spans: [Span]) -> List<Span> {
  claim every count: Int {
    counts.covers(result, count) == (@source(count) is some(was) and counts.covers(spans, was))
  }

  var found = List<Span>()
  for span in spans {
    if span.first < @span.first {
      found.push(Span(span.first, min(span.last, @span.first - 1)))
    }

    if @later_part(span) is some(part) { found.push(part) }
  }

  found
}

// Returns the span from its first surviving count to its last, with any new ones in between.
pub fn Recut.stretched(self, span: Span) -> Span? {
  later = @later_part(span)
  if span.first >= @span.first { return later }
  Span(span.first, later?.last else min(span.last, @span.first - 1))
}

// Where the counts of `span` that are renumbered end up. A shorter length leaves counts past the
// routine's end, and those may be pushed past `max_count`.
fn Recut.later_part(self, span: Span) -> Span? {
  from = if @splice is :cut { @span.last + 1 } else { @span.first }
  (first, last) = (max(span.first, from) + @shift(), min(span.last + @shift(), max_count))
  if first <= last { Span(first, last) } else { none }
}

// Returns the start that a screen shows for a section, if it saw `seen` and then missed these
// recuts, oldest first. It keeps the old number, unless something besides them has moved the start.
pub fn start_as_seen(missed: [Recut], seen: Count, current: Count) -> Count {
  if start_after(missed, seen) == current { seen } else { current }
}

// Returns where these recuts, oldest first, take a section's start.
pub fn start_after(recuts: [Recut], start: Int) -> Int {
  var moved = start
  for recut in recuts { moved = recut.moved_start(moved) }
  moved
}

// Returns the number that a count had before these recuts, oldest first, or none if one put it in.
pub fn number_before(recuts: [Recut], count: Count) -> Int? {
  var was: Int = count
  for recut in reverse recuts { was = try recut.source(was) }
  was
}
