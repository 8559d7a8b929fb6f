// The line under a change or a ruling that says where its counts are now.
import ../../share/counts
import ../../src/whereabouts { Whereabouts }

pub view NowCounts(whereabouts: Whereabouts?) {
  if whereabouts is some(found) { <p class="moved">{describe(found)}</p> }
}

fn describe(found: Whereabouts) -> Text {
  match (found.spans, found.out_of) {
    ([], []) => "None of it is left"
    ([], rest) => "None of the cleared counts is left. The rest are now {counts.numbers(rest)}"
    (spans, []) => "Now {counts.describe(spans)}"
    (spans, watched) => "Now {counts.describe(spans)} out of {counts.numbers(watched)}"
  }
}
