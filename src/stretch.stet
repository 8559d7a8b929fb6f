// Finds the longest stretch of a routine that enough dancers could perform together.
import ../share/counts { Count, Span }
import ./clearance { Standing }

// Someone in the cast. A shot has to have all of its leads, and can't have anyone who is out.
pub type Dancer {
  pub readonly id: Text,
  pub readonly is_lead: Bool,
  pub readonly is_out: Bool,
  pub readonly standings: List<Standing>,

  // For each count, the first one of the cleared run that leads up to it. With this, testing a span
  // takes one step however long it is.
  run_starts: List<Int>,
}
  claim @run_starts.size == @standings.size
  claim every i, start in @run_starts {
    every first in 1..=i + 1 {
      (start <= first) == is_cleared_throughout(@standings, first, i + 1)
    }
  }

pub fn Dancer.new(
  id: Str,
  take standings: List<Standing>,
  is_lead: Bool = false,
  is_out: Bool = false,
) -> Dancer {
  claim result.id == id and result.standings == standings
  claim result.is_lead == is_lead and result.is_out == is_out

  var run_starts = List<Int>(), start = 1
  for i, standing in standings {
    if standing is not :cleared { start = i + 2 }
    run_starts.push(start)
  }

  Dancer { id, is_lead, is_out, standings, run_starts }
}

spec fn is_cleared_throughout(standings: [Standing], first: Int, last: Int) -> Bool {
  last <= standings.size and every i, standing in standings {
    if first <= i + 1 <= last { standing is :cleared }
  }
}

pub spec fn Dancer.is_ready(self, first: Int, last: Int) -> Bool {
  not @is_out and is_cleared_throughout(@standings, first, last)
}

// The same dancers have to be ready for all of it. Enough of them on each count isn't enough.
pub spec fn is_usable(cast: [Dancer], needed: Int, first: Int, last: Int) -> Bool {
  cast.count(dancer => dancer.is_ready(first, last)) >= needed and every dancer in cast {
    if dancer.is_lead { dancer.is_ready(first, last) }
  }
}

pub fn Dancer.can_dance(self, span: Span) -> Bool {
  claim result == @is_ready(span.first, span.last)

  not @is_out and @run_starts.get(span.last - 1) is some(start) and start <= span.first
}

pub fn can_shoot(cast: [Dancer], needed: Int, span: Span) -> Bool {
  claim result == is_usable(cast, needed, span.first, span.last)

  cast.count(dancer => dancer.can_dance(span)) >= needed
    and cast.all(dancer => not dancer.is_lead or dancer.can_dance(span))
}

// Returns the longest usable stretch inside `within`. Of several as long, it's the earliest.
pub fn longest(cast: [Dancer], needed: Int, within: Span) -> Span? {
  claim is_longest(cast, needed, within, result)

  // Part of a usable stretch is usable too. So the record can grow by only one at each count, and
  // there's just one span to try there.
  var best: Span? = none
  for last in within.first..=within.last {
    longer = Span(last - (best?.length() else 0), last)
    if can_shoot(cast, needed, longer) { best = longer }
  }

  best
}

// Returns what `longest` would for one dancer, for two, and so on up to the whole cast. Calling
// that for each number would take time that grows with the square of the cast.
pub fn longest_for_each(cast: [Dancer], within: Span) -> List<Span?> {
  claim result.size == cast.size
  claim every i, found in result { is_longest(cast, i + 1, within, found) }

  var records: List<Span?> = List.filled(cast.size, none)
  for last in within.first..=within.last {
    invariant records.size == cast.size
      and every i, record in records { is_longest_before(cast, i + 1, within.first, last, record) }

    starts = earliest_starts(cast, last)
    records =
      List.filled_by(cast.size, i => longer_of(records[i], max(starts[i], within.first), last))
  }

  records
}

// Of two that are as long, this keeps the record. `first` is after `last` if there's no rival.
fn longer_of(record: Span?, first: Int, last: Count) -> Span? {
  require first >= 1

  if last - first + 1 > (record?.length() else 0) { Span(first, last) } else { record }
}

// Returns how early a usable stretch that ends at `last` could start, for one dancer, for two, and
// so on. That's after `last` if there's no such stretch.
fn earliest_starts(cast: [Dancer], last: Count) -> List<Int> {
  claim result.size == cast.size
  claim every i, start in result {
    every first in 1..=last { (start <= first) == is_usable(cast, i + 1, first, last) }
  }

  with_leads = leads_ready_from(cast, last)
  starts = cast.map(dancer => dancer.ready_from(last)).sorted()
  prove every first in 1..=last {
    starts.count(start => start <= first) == cast.count(dancer => dancer.is_ready(first, last))
  }

  prove every i, start in starts {
    every first in 1..=last {
      (start <= first) == (starts.count(other => other <= first) > i)
    }
  } by {
    rank_is_count(starts, i, first)
  }

  starts.map(start => max(start, with_leads))
}

proof fn rank_is_count(sorted: [Int], i: Int, limit: Int) {
  require 0 <= i < sorted.size
  require every k in 0..sorted.size {
    every j in 0..k { sorted[j] <= sorted[k] }
  }

  claim (sorted[i] <= limit) == (sorted.count(it => it <= limit) > i)

  if sorted[i] <= limit {
    prove sorted[..i + 1].count(it => it <= limit) == i + 1
    count_join(sorted[..i + 1], sorted[i + 1..], it => it <= limit)
  } else {
    prove sorted[i..].count(it => it <= limit) == 0
    count_join(sorted[..i], sorted[i..], it => it <= limit)
  }
}

fn leads_ready_from(cast: [Dancer], last: Count) -> Int {
  claim every first in 1..=last {
    (result <= first) == every dancer in cast {
      if dancer.is_lead { dancer.is_ready(first, last) }
    }
  }

  var start = 1
  for dancer in cast {
    if dancer.is_lead { start = max(start, dancer.ready_from(last)) }
  }

  start
}

fn Dancer.ready_from(self, last: Count) -> Int {
  claim every first in 1..=last { (result <= first) == @is_ready(first, last) }

  if not @is_out and @run_starts.get(last - 1) is some(start) { start } else { last + 1 }
}

pub spec fn is_longest(cast: [Dancer], needed: Int, within: Span, answer: Span?) -> Bool {
  is_longest_before(cast, needed, within.first, within.last + 1, answer)
}

spec fn is_longest_before(cast: [Dancer], needed: Int, from: Int, end: Int, answer: Span?) -> Bool {
  is_sound = if answer is some(found) {
    from <= found.first and found.last < end and is_usable(cast, needed, found.first, found.last)
  }

  is_sound and every last in from..end {
    every first in from..=last {
      if is_usable(cast, needed, first, last) {
        answer is some(found) and is_as_good(found, first, last)
      }
    }
  }
}

pub spec fn is_as_good(found: Span, first: Int, last: Int) -> Bool {
  found.last - found.first > last - first
    or (found.last - found.first == last - first and found.first <= first)
}

// Returns everyone who could perform all of the span.
pub fn performers(cast: [Dancer], span: Span) -> List<Dancer> {
  claim result.size == cast.count(dancer => dancer.is_ready(span.first, span.last))

  // Nobody is called to the set while they're out, or for a count that they aren't cleared on.
  claim every dancer in result {
    not dancer.is_out and every count in span.first..=span.last {
      dancer.standings.get(count - 1) is some(:cleared)
    }
  }

  cast.filter(dancer => dancer.can_dance(span))
}
