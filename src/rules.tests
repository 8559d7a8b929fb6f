// These tests break each rule on purpose. The mutations never do, so nothing else would notice if a
// rule were weakened or removed.
import server/private_rows { Private }
import server/saved_state
import ../share/counts { Count, Span }
import ../share/renumbering { Recut, cutting, putting_in }
import ./clearance { Ruling, change_of, recut_of, ruling_on }
import ./roles { Role }
import ./state { CheckRequest, Details, Routine, Section }

const finale = Routine {
  details: Details { title: "Finale" },
  length: 64,
  cast: Set.of(["ann", "ash", "bo"]),
  changes: [change_of(Span(9, 16))],
}

fn sample_state() -> State {
  var sample = State {}
  sample.routines.insert("finale", finale)
  sample.routines.insert("reprise", Routine { ..finale, length: 16 })
  sample.rulings.insert(("finale", "ann", "1"), Private("ann", opening))
  sample.names.insert("dee", "Dee")
  sample.requests.insert("1", anns_request)
  sample
}

const anns_request = CheckRequest {
  routine_id: "finale",
  dancer_id: "ann",
  span: Span(1, 8),
  revision: 0,
  note: "",
  at: Moment.epoch(),
}

const opening = ruling_on(Span(1, 8), 0)

fn add_ruling(edit db: State, dancer_id: Str, ruling: Ruling) {
  db.rulings.insert(("finale", dancer_id, "2"), Private(dancer_id, ruling))
}

// Returns the name of the rule that stops this person from making the edit, if any does.
fn broken_rule(user_id: Str, role: Role, make_edit: fn(edit State)) -> Text? {
  broken_rule_in(sample_state(), user_id, role, make_edit)
}

fn broken_rule_in(before: State, user_id: Str, role: Role, make_edit: fn(edit State)) -> Text? {
  var after = copy before, tx = saved_state.fake_tx(user_id, Moment.epoch(), role.rank())
  make_edit(edit after)
  saved_state.run_rules(before, after, edit tx)
  tx.broken_rule.map(rule => "{rule.text()}")
}

test "only staff can set someone else's name" {
  expect broken_rule("ann", :dancer, db => db.names.put("ann", "Ann")) is none
  expect broken_rule("ash", :assistant, db => db.names.put("ann", "Ann")) is none
  expect broken_rule("bo", :dancer, db => db.names.put("ann", "Ann"))
    == "only staff can set someone else's name"
}

test "only a choreographer renames anyone" {
  rule = "only a choreographer renames anyone"
  expect broken_rule("cleo", :choreographer, db => db.names.put("dee", "Eve")) is none
  (id, role) = each(("ash", Role.assistant), ("dee", Role.dancer))
  expect broken_rule(id, role, db => db.names.put("dee", "Eve")) == rule
  expect broken_rule(id, role, db => db.names.remove("dee")) == rule
}

test "only a choreographer sets a routine" {
  (id, renamed) =
    (each("finale", "new"), Routine { ..finale, details: Details { title: "Encore" } })
  expect broken_rule("cleo", :choreographer, db => db.routines.put(id, renamed)) is none
  expect broken_rule("ash", :assistant, db => db.routines.put(id, renamed))
    == "only a choreographer sets a routine"
}

test "only a choreographer names a section" {
  chorus = Section { name: "Chorus", first: 33, steps: "" }
  expect broken_rule("cleo", :choreographer, db => db.sections.put(("finale", "1"), chorus)) is none
  expect broken_rule("ash", :assistant, db => db.sections.put(("finale", "1"), chorus))
    == "only a choreographer sets a routine"
}

test "a change of steps stays on the record" {
  rule = "a change of steps stays on the record"
  longer = Routine { ..finale, changes: finale.changes + [change_of(Span(1, 8))] }
  rewritten = Routine { ..finale, changes: [change_of(Span(9, 15))] }
  expect broken_rule("cleo", :choreographer, db => db.routines.put("finale", longer)) is none
  expect broken_rule("cleo", :choreographer, db => db.routines.put("finale", rewritten)) == rule
  expect broken_rule("cleo", :choreographer, db => db.routines.remove("finale")) == rule
}

// Returns the rule that stops Finale from getting this length along with changes of these spans.
fn resizing(length: Count, spans: [Span]) -> Text? {
  resized = Routine {
    ..finale,
    length,
    changes: finale.changes + spans.map(span => change_of(span)),
  }

  broken_rule("cleo", :choreographer, db => db.routines.put("finale", resized))
}

test "a new length comes with a change of the counts that were cut or added" {
  rule = "a new length comes with a change of the counts that were cut or added"
  expect resizing(48, [Span(49, 64)]) is none and resizing(72, [Span(65, 72)]) is none
  expect resizing(each(63, 65), []) == rule
  expect resizing(48, [each(Span(50, 64), Span(49, 63))]) == rule
  expect resizing(72, [each(Span(66, 72), Span(65, 71))]) == rule

  // A change that was already saved won't do, since dancers may have been cleared after it.
  cut = Routine { ..finale, length: 8 }
  expect broken_rule("cleo", :choreographer, db => db.routines.put("reprise", cut)) == rule
}

// Returns the rule that stops Finale from getting this length along with these recuts.
fn recutting(length: Count, recuts: [Recut]) -> Text? {
  recut = Routine { ..finale, length, changes: finale.changes + recuts.map(recut_of) }
  broken_rule("cleo", :choreographer, db => db.routines.put("finale", recut))
}

test "a recut comes with just the length that it leaves" {
  rule = "a new length comes with a change of the counts that were cut or added"
  expect recutting(56, [cutting(1, 8)]) is none and recutting(72, [putting_in(8, after: 0)]) is none
  expect recutting(each(55, 57, 64, 72), [cutting(1, 8)]) == rule
  expect recutting(58, [cutting(60, 65)]) == rule
  expect recutting(56, [putting_in(8, after: 56)]) == rule
  expect recutting(56, [cutting(1, 8), cutting(1, 8)]) == rule
}

test "a sign-off stays on the record" {
  expect broken_rule("ash", :assistant, db => db.rulings.remove(("finale", "ann", "1")))
    == "a sign-off stays on the record"
}

test "only staff sign off, in their own name, and never themselves" {
  rule = "only staff sign off, in their own name, and never themselves"
  expect broken_rule("ash", :assistant, db => add_ruling(edit db, "bo", opening)) is none
  expect broken_rule("ash", :dancer, db => add_ruling(edit db, "bo", opening)) == rule
  expect broken_rule("cleo", :choreographer, db => add_ruling(edit db, "bo", opening)) == rule
  expect broken_rule("ash", :assistant, db => add_ruling(edit db, "ash", opening)) == rule
}

test "a sign-off that missed a change to its counts is refused" {
  expect broken_rule("ash", :assistant, db => add_ruling(edit db, "bo", ruling_on(Span(1, 9), 1)))
    is none
  out_of_step = ruling_on(Span(1, 9), each(0, 2))
  expect broken_rule("ash", :assistant, db => add_ruling(edit db, "bo", out_of_step))
    == "a sign-off that missed a change to its counts is refused"
}

test "a sign-off that missed a recut of the counts that it watched is refused" {
  var before = sample_state()
  changes = finale.changes + [recut_of(cutting(25, 32))]
  before.routines.put("finale", Routine { ..finale, length: 56, changes })
  (last, revision, is_refused) = each((24, 1, false), (25, 1, true), (25, 2, false))
  ruling = Ruling { ..ruling_on(Span(1, 8), revision), watched: Span(1, last) }
  expect broken_rule_in(before, "ash", :assistant, db => add_ruling(edit db, "bo", ruling))
    == if is_refused { "a sign-off that missed a change to its counts is refused" } else { none }

  // Counts can't get past that by being left out of those that were watched.
  unwatched = Ruling { ..ruling, spans: [Span(33, 40)] }
  expect broken_rule_in(before, "ash", :assistant, db => add_ruling(edit db, "bo", unwatched))
    is not none
}

// Returns the rule that stops these from being added to Ann's sign-off on counts 1–8.
fn adding_to_ann(rulings: [Ruling]) -> Text? {
  broken_rule("ash", :assistant, db => {
    for i, ruling in rulings {
      db.rulings.insert(("finale", "ann", "{i + 2}"), Private("ann", ruling))
    }
  })
}

test "an undo gives back just what the take-back before it removed" {
  rule = "an undo gives back just what the take-back before it removed"
  taken = ruling_on(Span(5, 20), 1, verdict: :taken_back)
  undo = ruling_on(Span(5, 8), 1, verdict: :undone)
  expect adding_to_ann([taken, undo]) is none
  expect adding_to_ann([undo]) == rule and adding_to_ann([taken, undo, undo]) == rule
  expect adding_to_ann([taken, undo, Ruling { ..undo, spans: [] }]) == rule
  expect adding_to_ann([taken, Ruling { ..undo, revision: 0 }]) == rule
  other_counts = ruling_on(each(Span(4, 8), Span(5, 9), Span(5, 7)), 1, verdict: :undone)
  expect adding_to_ann([taken, other_counts]) == rule
}

// A start compares the saved rows with an empty State, as this does.
fn would_start_with(key: (Text, Text, Text), revision: Size) -> Bool {
  empty = State {}
  var saved = copy empty
  saved.routines.insert("finale", finale)
  saved.rulings.insert(key, Private("ann", ruling_on(Span(1, 16), revision)))
  no_ruling_is_ahead(empty, saved)
}

test "a start accepts a ruling whose steps have since changed, but none from the future" {
  expect would_start_with(("finale", "ann", "1"), each(0, 1))
  expect not would_start_with(("finale", "ann", "1"), 2)
  expect not would_start_with(("waltz", "ann", "1"), 0)
  expect not would_start_with(("finale", "bo", "1"), 0)
}

test "a request is made by its dancer, and closed by them or by staff" {
  rule = "a request is made by its dancer, and closed by them or by staff"
  expect broken_rule("ann", :dancer, db => db.requests.put("2", anns_request)) is none
  expect broken_rule("ash", :assistant, db => db.requests.put("2", anns_request)) == rule
  expect broken_rule("ash", :assistant, db => db.requests.remove("1")) is none
  expect broken_rule("bo", :dancer, db => db.requests.remove("1")) == rule
}

fn with_requests(waiting: Int) -> State {
  var sample = sample_state()
  for id in 2..=waiting { sample.requests.insert("{id}", anns_request) }
  sample
}

test "no request is added past a dancer's 50 in a routine" {
  expect broken_rule_in(
    with_requests(49),
    "ann",
    :dancer,
    db => db.requests.put("new", anns_request),
  ) is none
  full = with_requests(each(50, 60))
  expect broken_rule_in(full, "ann", :dancer, db => db.requests.put("new", anns_request))
    == "no request is added past a dancer's 50 in a routine"

  // Those that were saved before there was a limit can still be trimmed and closed.
  trimmed = CheckRequest { ..anns_request, span: Span(1, 4) }
  expect broken_rule_in(full, "cleo", :choreographer, db => db.requests.put("1", trimmed)) is none
  expect broken_rule_in(full, "ann", :dancer, db => db.requests.remove("1")) is none
}

test "only staff can mark someone else out" {
  back = Moment.epoch() + 24h
  expect broken_rule("ann", :dancer, db => db.absences.put("ann", back)) is none
  expect broken_rule("ash", :assistant, db => db.absences.put("ann", back)) is none
  expect broken_rule("bo", :dancer, db => db.absences.put("ann", back))
    == "only staff can mark someone else out"
}
