// Counts and lengths, in the ways that dancers and film crews say them.
import ../../share/counts
import ../../share/counts { Span }
import ../../share/renumbering { Recut }
import ../../src/routines { Outline }
import ../../src/state { Details }

// As in "Counts 9–16".
pub fn heading(span: Span) -> Text {
  if span.length() == 1 { "Count {span.first}" } else { "Counts {span.numbers()}" }
}

// As in "Put in 8 counts after count 16" or "Cut counts 29–36".
pub fn recut_heading(recut: Recut) -> Text {
  Recut { splice, span } = recut
  if splice is :cut { return "Cut {counts.describe([span])}" }
  position = if span.first == 1 { "at the start" } else { "after count {span.first - 1}" }
  "Put in {span.length().with_noun("count", "counts")} {position}"
}

// As in "24 counts · Verse to Chorus".
pub fn place(routine: Outline, span: Span) -> Text {
  length = span.length().with_noun("count", "counts")
  names =
    routine.sections.filter(placed => placed.span.overlaps(span)).map(placed => placed.section.name)
  match names {
    [] => length
    [only] => "{length} · {only}"
    [first, .., last] => "{length} · {first} to {last}"
  }
}

// As in "36 counts · 4 eights + 4 · 0:18".
pub fn extent(length: Int, details: Details) -> Text {
  var parts: List<Text> = [length.with_noun("count", "counts")]
  if length >= details.phrase_length { parts.push(phrases(length, details.phrase_length)) }
  if details.tempo is some(tempo) { parts.push(running_time(length, tempo)) }
  parts.join(" · ")
}

fn phrases(length: Int, phrase_length: Int) -> Text {
  (whole, rest) = (length / phrase_length, length % phrase_length)
  text = if phrase_length == 8 {
    whole.with_noun("eight", "eights")
  } else {
    "{whole} × {phrase_length}"
  }

  if rest == 0 { text } else { "{text} + {rest}" }
}

// This rounds down, so that it never promises more screen time than there is.
fn running_time(length: Int, tempo: Int) -> Text {
  seconds = length * 60 / tempo
  "{seconds / 60}:{(seconds % 60).zero_pad(2)}"
}

expect extent(132, Details { title: "Tap", tempo: 120 }) == "132 counts · 16 eights + 4 · 1:06"
expect extent(12, Details { title: "Waltz", phrase_length: 6 }) == "12 counts · 2 × 6"
expect extent(1, Details { title: "Tap" }) == "1 count"
