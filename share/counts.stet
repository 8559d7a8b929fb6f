// Counts are the numbered beats of a routine's music. The first is 1.

// This is over half an hour at 120 counts a minute.
pub const max_count = 4_000

pub type Count = Int where 1 <= it <= max_count, "Enter a number from 1 to 4,000."

// A range of counts, which includes both of its ends.
pub data Span { first: Count, last: Count }
  where first <= last, "The last count can't come before the first."

pub fn Span.new(first: Count, last: Count) -> Span {
  require first <= last

  Span { first, last }
}

pub fn Span.length(self) -> Int { @last - @first + 1 }
pub fn Span.has(self, count: Int) -> Bool { @first <= count <= @last }

pub fn Span.overlaps(self, other: Span) -> Bool {
  claim result == any count in @first..=@last { other.has(count) }

  max(@first, other.first) <= min(@last, other.last)
}

pub fn Span.shared_with(self, other: Span) -> Span? {
  if @overlaps(other) { Span(max(@first, other.first), min(@last, other.last)) } else { none }
}

pub fn Span.is_within(self, other: Span) -> Bool {
  claim result == (other.first <= @first and @last <= other.last)

  other.has(@first) and other.has(@last)
}

// As in "9–16".
pub fn Span.numbers(self) -> Text {
  if @first == @last { "{@first}" } else { "{@first}–{@last}" }
}

// As in "1–8, 12".
pub fn numbers(spans: [Span]) -> Text { spans.map(span => span.numbers()).join(", ") }

// As in "counts 1–8, 12" or "count 5".
pub fn describe(spans: [Span]) -> Text {
  noun = if total(spans) == 1 { "count" } else { "counts" }
  "{noun} {numbers(spans)}"
}

// How many counts there are in spans that don't overlap.
pub fn total(spans: [Span]) -> Int { spans.sum(span => span.length()) }

pub fn covers(spans: [Span], count: Int) -> Bool {
  // The code and its claims both call this, so it needs a claim of its own.
  claim result == any span in spans { span.first <= count <= span.last }

  spans.any(span => span.has(count))
}

pub fn share_a_count(spans: [Span], others: [Span]) -> Bool {
  claim result == any count: Int { covers(spans, count) and covers(others, count) }

  spans.any(span => others.any(other => span.overlaps(other)))
}

// Joins each span that begins right after the one before.
pub fn joined(spans: [Span]) -> List<Span> {
  var found = List<Span>()
  for span in spans {
    if found.last() is some(before) and before.last + 1 == span.first {
      found[found.size - 1] = Span(before.first, span.last)
    } else {
      found.push(span)
    }
  }

  found
}

// Joins the counts that are on into spans, in order. `flags[0]` is for count 1.
pub fn spans_of(flags: [Bool]) -> List<Span> {
  require flags.size <= max_count
  claim every count: Int {
    covers(result, count) == (1 <= count <= flags.size and flags[count - 1])
  }

  claim every i in 1..result.size { result[i - 1].last + 1 < result[i].first }

  var spans = List<Span>(), first = 1
  for i, is_on in flags {
    invariant 1 <= first <= i + 1 and every j in first - 1..i { flags[j] }
    invariant every count: Int {
      covers(spans, count) == (1 <= count < first and flags[count - 1])
    }

    if not is_on {
      if first <= i { spans.push(Span(first, i)) }
      first = i + 2
    }
  }

  if first <= flags.size { spans.push(Span(first, flags.size)) }
  spans
}
