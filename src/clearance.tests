import ../share/renumbering { cutting, putting_in }

pub fn change_of(span: Span, author_id: Str = "cleo") -> Change {
  Change { span, note: "", author_id, at: Moment.epoch() }
}

pub fn recut_of(recut: Recut) -> Change { Change { ..change_of(recut.span), splice: recut.splice } }

pub fn ruling_on(span: Span, revision: Size, verdict: Verdict = :signed_off) -> Ruling {
  Ruling {
    verdict,
    watched: span,
    spans: [span],
    revision,
    note: "",
    author_id: "ash",
    at: Moment.epoch(),
  }
}

// Draws eight counts, with # for one that's cleared and ~ for one that has changed.
fn picture(changes: [Change], rulings: [Ruling]) -> Text {
  standings(8, changes, rulings).map(symbol).join("")
}

table symbol(standing: Standing) -> Text {
  :not_cleared => "."
  :changed     => "~"
  :cleared     => "#"
}

test "a change in the middle of a sign-off leaves both of its ends" {
  expect picture([], []) == "........"
  expect picture([], [ruling_on(Span(2, 7), 0)]) == ".######."
  expect picture([change_of(Span(4, 5))], [ruling_on(Span(2, 7), 0)]) == ".##~~##."
}

test "changed counts can be cleared again, and cleared ones taken back" {
  rulings = [
    ruling_on(Span(1, 8), 0),
    ruling_on(Span(4, 4), 1),
    ruling_on(Span(7, 20), 1, verdict: :taken_back),
  ]
  expect picture([change_of(Span(4, 5))], rulings) == "####~#.."
}

test "a screen has missed only a later change that shares a count" {
  changes = [change_of(Span(1, 8)), change_of(Span(17, 24))]
  expect missed_change(changes, 1, [Span(1, 16), Span(25, 32)]) is none
  expect missed_change(changes, 1, [Span(1, 17)]) == changes[1]
  expect missed_change(changes, 2, [Span(1, 32)]) is none
}

test "clearance and shading move with their counts, and cut ones don't come back" {
  rulings = [ruling_on(Span(1, 6), 0)]
  var changes: List<Change> = [change_of(Span(4, 5)), recut_of(putting_in(2, after: 1))]
  expect picture(changes, rulings) == "#..##~~#"
  changes.push(recut_of(cutting(5, 6)))
  expect picture(changes, rulings) == "#..#~#.."
  changes.push(recut_of(putting_in(2, after: 4)))
  expect picture(changes, rulings) == "#..#..~#"
}

test "a screen has missed a later recut from its first count onward" {
  changes = [recut_of(cutting(1, 8)), recut_of(putting_in(8, after: 16)), change_of(Span(1, 8))]
  expect missed_recut(changes, 1, 16) is none and missed_recut(changes, 2, 64) is none
  expect missed_recut(changes, 1, each(17, 64)) == putting_in(8, after: 16)
  expect missed_recut(changes, 0, 1) == cutting(1, 8)
}

test "a take-back can give back just what it removed, while it's the newest ruling" {
  signed = [ruling_on(Span(1, 2), 0), ruling_on(Span(5, 8), 0)]
  taken = ruling_on(Span(2, 6), 0, verdict: :taken_back)
  expect undoable(8, [], signed + [taken]) == [Span(2, 2), Span(5, 6)]
  expect undoable(8, [], []).is_empty() and undoable(8, [], [taken]).is_empty()
  expect undoable(8, [], signed + [taken, each(taken, ruling_on(Span(8, 8), 0))]).is_empty()
}

test "what a take-back can give back follows recuts, and loses any counts that change" {
  rulings = [ruling_on(Span(1, 8), 0), ruling_on(Span(2, 6), 1, verdict: :taken_back)]
  var changes: List<Change> = [change_of(Span(2, 2))]
  expect undoable(8, changes, rulings) == [Span(3, 6)]
  changes.push(recut_of(putting_in(2, after: 4)))
  expect undoable(10, changes, rulings) == [Span(3, 4), Span(7, 8)]
  changes.push(change_of(Span(7, 7)))
  expect undoable(10, changes, rulings) == [Span(3, 4), Span(8, 8)]
  changes.push(recut_of(cutting(1, 3)))
  expect undoable(7, changes, rulings) == [Span(1, 1), Span(5, 5)]
}

type EarlyCount = Int where 1 <= it <= 10
type Event { kind: EventKind, ends: (EarlyCount, EarlyCount) }
type EventKind = change | sign_off | take_back | put_in | cut

test "it agrees with a chart that's corrected after each event" (events: List<Event>) {
  var changes = List<Change>()
  var rulings = List<Ruling>()
  var chart = List.filled(10 + 10 * events.size, Standing.not_cleared)
  for event in events {
    (a, b) = event.ends
    span = Span(min(a, b), max(a, b))
    match event.kind {
      :change => changes.push(change_of(span))
      :sign_off => rulings.push(ruling_on(span, changes.size))
      :take_back => rulings.push(ruling_on(span, changes.size, verdict: :taken_back))
      :put_in => changes.push(recut_of(Recut { splice: :put_in, span }))
      :cut => changes.push(recut_of(Recut { splice: :cut, span }))
    }

    for i in span.first - 1..span.last {
      match event.kind {
        :change => if chart[i] is :cleared { chart[i] = :changed }
        :sign_off => chart[i] = :cleared
        :take_back => chart[i] = :not_cleared
        :put_in => chart.insert(i, :not_cleared)
        :cut => _ = chart.remove(span.first - 1)
      }
    }
  }

  expect standings(8, changes, rulings) == chart[..8]
}
