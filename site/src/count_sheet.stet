// Counts laid out as dancers write them: a phrase to a line, under the names of their sections.
// Each section starts a fresh phrase.
import ../../share/counts { Count, Span }
import ../../src/routines { Outline }

// `cell` draws a count, and `margin` draws what goes before a line, given its counts and the
// phrase's number.
pub view CountSheet(routine: Outline, span: Span, cell: view(Count), margin: view(Span, Int)) {
  live phrase_length = routine.details.phrase_length

  <div class="count-sheet">
    for part in parts(routine, span) key part.span.first {
      <div>
        if not part.name.is_empty() { <h3>{part.name}</h3> }
        <div class="phrases">
          for phrase in phrases(part, @phrase_length) key phrase.first {
            earlier = phrase.first - part.start
            <div class="phrase">
              margin(phrase, earlier / @phrase_length + 1)
              <div
                class="beats"
                style.grid-template-columns="repeat({@phrase_length}, minmax(0, 1fr))"
              >
                // A line that starts partway through a phrase keeps its counts under their beats.
                for _ in 0..earlier % @phrase_length { <span></span> }
                for count in phrase.first..phrase.last + 1 { cell(count) }
              </div>
            </div>
          }
        </div>
      </div>
    }
  </div>
}

// `start` is the count that its section's first phrase begins on, which may be before `span`.
data Part { name: Text, start: Count, span: Span }

// Cuts a span where each section starts. Counts before the first section have no name.
fn parts(routine: Outline, span: Span) -> List<Part> {
  var found = routine.sections.filter_map(placed => Part {
    name: placed.section.name,
    start: placed.span.first,
    span: try placed.span.shared_with(span),
  })

  named_from = found.first()?.span.first else (span.last + 1)
  if span.first < named_from {
    found.insert(0, Part { name: "", start: 1, span: Span(span.first, named_from - 1) })
  }

  found
}

// Cuts a part where each phrase starts.
fn phrases(part: Part, phrase_length: Int) -> List<Span> {
  Part { start, span, .. } = part
  var found = List<Span>()
  for earlier in (span.first - start) / phrase_length..=(span.last - start) / phrase_length {
    first = start + earlier * phrase_length
    found.push(Span(max(first, span.first), min(first + phrase_length - 1, span.last)))
  }

  found
}

expect phrases(Part { name: "", start: 1, span: Span(7, 17) }, 8)
  == [Span(7, 8), Span(9, 16), Span(17, 17)]

expect phrases(Part { name: "Chorus", start: 5, span: Span(7, 21) }, 8)
  == [Span(7, 12), Span(13, 20), Span(21, 21)]
