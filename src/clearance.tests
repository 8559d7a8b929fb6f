pub fn change_of(span: Span, author_id: Str = "cleo") -> Change {
  Change { span, note: "", author_id, at: Moment.epoch() }
}

pub fn ruling_on(span: Span, revision: Size, verdict: Verdict = :signed_off) -> Ruling {
  Ruling {
    verdict,
    watched: span,
    spans: [span],
    revision,
    note: "",
    author_id: "ash",
    at: Moment.epoch(),
  }
}

// Draws eight counts, with # for one that's cleared and ~ for one that has changed.
fn picture(changes: [Change], rulings: [Ruling]) -> Text {
  standings(8, changes, rulings).map(symbol).join("")
}

table symbol(standing: Standing) -> Text {
  :not_cleared => "."
  :changed     => "~"
  :cleared     => "#"
}

test "a change in the middle of a sign-off leaves both of its ends" {
  expect picture([], []) == "........"
  expect picture([], [ruling_on(Span(2, 7), 0)]) == ".######."
  expect picture([change_of(Span(4, 5))], [ruling_on(Span(2, 7), 0)]) == ".##~~##."
}

test "changed counts can be cleared again, and cleared ones taken back" {
  rulings = [
    ruling_on(Span(1, 8), 0),
    ruling_on(Span(4, 4), 1),
    ruling_on(Span(7, 20), 1, verdict: :taken_back),
  ]
  expect picture([change_of(Span(4, 5))], rulings) == "####~#.."
}

test "a screen has missed only a later change that shares a count" {
  changes = [change_of(Span(1, 8)), change_of(Span(17, 24))]
  expect missed_change(changes, 1, [Span(1, 16), Span(25, 32)]) is none
  expect missed_change(changes, 1, [Span(1, 17)]) == changes[1]
  expect missed_change(changes, 2, [Span(1, 32)]) is none
}

type EarlyCount = Int where 1 <= it <= 10
type Event { kind: EventKind, ends: (EarlyCount, EarlyCount) }
type EventKind = change | sign_off | take_back

test "it agrees with a chart that's corrected after each event" (events: List<Event>) {
  var changes = List<Change>()
  var rulings = List<Ruling>()
  var chart = List.filled(10, Standing.not_cleared)
  for event in events {
    (a, b) = event.ends
    span = Span(min(a, b), max(a, b))
    match event.kind {
      :change => changes.push(change_of(span))
      :sign_off => rulings.push(ruling_on(span, changes.size))
      :take_back => rulings.push(ruling_on(span, changes.size, verdict: :taken_back))
    }

    for i in span.first - 1..span.last {
      match event.kind {
        :change => if chart[i] is :cleared { chart[i] = :changed }
        :sign_off => chart[i] = :cleared
        :take_back => chart[i] = :not_cleared
      }
    }
  }

  expect standings(8, changes, rulings) == chart[..8]
}
