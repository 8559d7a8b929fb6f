// What a recut does to the numbers of a routine's counts.
import ./counts
import ./counts { Span, max_count }

pub type Splice = put_in | cut

// `span` has the new counts under the numbers that they get, or the cut ones under those that they
// had. Either way, the counts before it keep their numbers, and no others do.
pub data Recut { splice: Splice, span: Span }

// Returns the number that a count had before the recut, or none if it's new.
pub fn Recut.source(self, count: Int) -> Int? {
  if count < @span.first { return count }
  match @splice {
    :put_in => if @span.last < count <= max_count { count - @span.length() } else { none }
    :cut => count + @span.length()
  }
}

// Returns where the surviving counts of these spans are after the recut.
pub fn Recut.moved(self, spans: [Span]) -> List<Span> {
  claim every count: Int {
    counts.covers(result, count) == (@source(count) is some(was) and counts.covers(spans, was))
  }

  var found = List<Span>()
  for span in spans {
    if span.first < @span.first {
      found.push(Span(span.first, min(span.last, @span.first - 1)))
    }

    if @later_part(span) is some(part) { found.push(part) }
  }

  found
}

// Where the counts of `span` that are renumbered end up. A shorter length leaves counts past the
// routine's end, and those may be pushed past `max_count`.
fn Recut.later_part(self, span: Span) -> Span? {
  (from, shift) = match @splice {
    :put_in => (@span.first, @span.length())
    :cut => (@span.last + 1, -@span.length())
  }

  (first, last) = (max(span.first, from) + shift, min(span.last + shift, max_count))
  if first <= last { Span(first, last) } else { none }
}
