// What the saved data says, for the claims on queries and mutations. Nothing here runs, and it
// reads the tables by itself, so that a slip in the code can't change it too.
import server/private_rows { Private }
import ../share/counts
import ../share/counts { Span }
import ../share/seen_changes { SeenChanges }
import ../share/stamps { Stamp }
import ./clearance
import ./clearance { Change, Ruling }
import ./state { Routine, State }

// ## Routines and their dancers

pub spec fn has_routine(db: State, id: Str, routine: Routine) -> Bool {
  identical(db.routines.row(id), some(routine))
}

// This is 0 if there's no such routine.
pub spec fn length(db: State, routine_id: Str) -> Int { db.routines.row(routine_id)?.length else 0 }

pub spec fn changes(db: State, routine_id: Str) -> [Change] {
  db.routines.row(routine_id)?.changes else []
}

// One of these is the change that a screen saw, unless it saw none.
pub spec fn includes(saved: [Change], seen: Stamp) -> Bool {
  seen.revision == 0
    or any i, change in saved { i + 1 == seen.revision and change.at.ms() == seen.at_ms }
}

// The screen has the right number for every count up to `last`, and no restore has lost the latest
// change that it has seen.
pub spec fn has_same_numbers(db: State, routine_id: Str, seen: SeenChanges, last: Int) -> Bool {
  seen.opened_revision <= changes(db, routine_id).size
    and includes(changes(db, routine_id), seen.latest)
    and not clearance.is_renumbered_since(changes(db, routine_id), seen.opened_revision, last)
}

pub spec fn is_in_cast(db: State, routine_id: Str, dancer_id: Str) -> Bool {
  db.routines.row(routine_id) is some(routine) and routine.cast.has(dancer_id)
}

pub spec fn is_out(db: State, dancer_id: Str, now: Moment) -> Bool {
  db.absences.row(dancer_id) is some(back) and now < back
}

pub spec fn is_request_of(db: State, routine_id: Str, dancer_id: Str, id: Str) -> Bool {
  db.requests.row(id) is some(asked)
    and asked.routine_id == routine_id
    and asked.dancer_id == dancer_id
}

pub spec fn adds_no_request(before: State, after: State) -> Bool {
  every id: Text {
    if after.requests.row(id) is some(asked) {
      is_request_of(before, asked.routine_id, asked.dancer_id, id)
    }
  }
}

// ## Rulings

// The ids of a routine, a dancer and a ruling. A later ruling has a greater id.
pub type RulingKey = (Text, Text, Text)

pub spec fn ruling(db: State, key: RulingKey) -> Ruling? {
  (try db.rulings.row(key)).read(private_rows.read_as(key.1))
}

// A take-back with a later id than `seen` has this count, whether or not the dancer was cleared on
// it, and whatever has happened since.
pub spec fn is_taken_back_since(
  db: State,
  routine_id: Str,
  dancer_id: Str,
  seen: Str,
  count: Int,
) -> Bool {
  any key: RulingKey {
    key.0 == routine_id
      and key.1 == dancer_id
      and key.2 > seen
      and is_take_back(db, key)
      and rules_on(db, key, count)
  }
}

pub spec fn is_take_back(db: State, key: RulingKey) -> Bool {
  ruling(db, key) is some(saved) and saved.verdict is :taken_back
}

// Each of these dancers has gained the ruling, after all their others, and that's the only edit.
pub spec fn adds_just(
  before: State,
  after: State,
  routine_id: Str,
  dancer_ids: [Text],
  id: Str,
  added: Ruling,
) -> Bool {
  every key: RulingKey {
    is_theirs = key.0 == routine_id and dancer_ids.has(key.1)
    (if is_theirs and key.2 >= id { before.rulings.row(key) is none })
      and identical(
        ruling(after, key),
        if is_theirs and key.2 == id { some(added) } else { ruling(before, key) },
      )
  }
}

// No ruling is from a revision that its routine hasn't reached. `State.invariants` keeps this true.
pub spec fn is_valid(db: State) -> Bool {
  every key: RulingKey {
    if ruling(db, key) is some(saved) {
      db.routines.row(key.0) is some(routine) and saved.revision <= routine.changes.size
    }
  }
}

pub proof fn new_state_is_valid() { claim is_valid(State {}) }

// ## Clearance

// The dancer's last ruling on the count is a sign-off or an undo, and its steps haven't changed
// since.
pub spec fn is_cleared(db: State, routine_id: Str, dancer_id: Str, count: Int) -> Bool {
  opaque

  routine = db.routines.row(routine_id) else return false
  any key: RulingKey {
    key.0 == routine_id
      and key.1 == dancer_id
      and is_last_word(db, key, count)
      and ruling(db, key) is some(saved)
      and saved.clears(routine.changes, count)
  }
}

pub spec fn is_last_word(db: State, key: RulingKey, count: Int) -> Bool {
  rules_on(db, key, count) and every later: RulingKey {
    if later.0 == key.0 and later.1 == key.1 and key < later { not rules_on(db, later, count) }
  }
}

spec fn rules_on(db: State, key: RulingKey, count: Int) -> Bool {
  ruling(db, key) is some(saved) and saved.is_about(changes(db, key.0), count)
}

// The dancer has no later ruling in that routine.
pub spec fn is_newest(db: State, key: RulingKey) -> Bool {
  db.rulings.row(key) is not none and every later: RulingKey {
    if later.0 == key.0 and later.1 == key.1 and key < later { db.rulings.row(later) is none }
  }
}

// The dancer would be cleared on the count, if their rulings had stopped just short of this one.
pub spec fn is_cleared_before(db: State, end: RulingKey, count: Int) -> Bool {
  opaque

  routine = db.routines.row(end.0) else return false
  any key: RulingKey {
    is_last_word_before(db, end, key, count)
      and ruling(db, key) is some(saved)
      and saved.clears(routine.changes, count)
  }
}

spec fn is_last_word_before(db: State, end: RulingKey, key: RulingKey, count: Int) -> Bool {
  key.0 == end.0
    and key.1 == end.1
    and key < end
    and rules_on(db, key, count)
    and every later: RulingKey {
      if later.0 == key.0 and later.1 == key.1 and key < later < end {
        not rules_on(db, later, count)
      }
    }
}

// This take-back is all that keeps the dancer off the count: it removed their clearance there, and
// the steps haven't changed or been cut since.
pub spec fn is_undoable(db: State, key: RulingKey, count: Int) -> Bool {
  1 <= count <= length(db, key.0)
    and is_take_back(db, key)
    and rules_on(db, key, count)
    and is_cleared_before(db, key, count)
}

// One count of one dancer's part.
pub data Place { routine_id: Text, dancer_id: Text, count: Int }

// Nobody is left cleared on these counts of the routine, and all other clearance is as it was.
pub spec fn everyone_loses_just(
  before: State,
  after: State,
  routine_id: Str,
  first: Int,
  last: Int,
) -> Bool {
  every place: Place {
    Place { routine_id: id, dancer_id, count } = place
    is_cleared(after, id, dancer_id, count)
      == (is_cleared(before, id, dancer_id, count)
        and not (id == routine_id and first <= count <= last))
  }
}

// These dancers now stand as `is_given` says on these spans, and all other clearance is as it was.
pub spec fn sets_just(
  before: State,
  after: State,
  routine_id: Str,
  dancer_ids: [Text],
  spans: [Span],
  is_given: Bool,
) -> Bool {
  every place: Place {
    Place { routine_id: id, dancer_id, count } = place
    is_named = id == routine_id and dancer_ids.has(dancer_id) and counts.covers(spans, count)
    is_cleared(after, id, dancer_id, count)
      == if is_named { is_given } else { is_cleared(before, id, dancer_id, count) }
  }
}

// clearance.stet gives the same answer, from a list of all of the dancer's rulings in order.
pub proof fn list_agrees(
  db: State,
  routine_id: Str,
  dancer_id: Str,
  rows: [(RulingKey, Private<Ruling>)],
  rulings: [Ruling],
  count: Int,
) {
  require rows.size == rulings.size
  require every i, (key, _) in rows {
    key.0 == routine_id and key.1 == dancer_id and identical(ruling(db, key), some(rulings[i]))
  }

  require every j in 0..rows.size {
    every i in 0..j { rows[i].0 < rows[j].0 }
  }

  require every key: RulingKey {
    if key.0 == routine_id and key.1 == dancer_id and db.rulings.row(key) is not none {
      any row in rows { row.0 == key }
    }
  }

  claim if db.routines.row(routine_id) is some(routine) {
    clearance.is_cleared(routine.changes, rulings, count)
      == is_cleared(db, routine_id, dancer_id, count)
  }

  claim if db.routines.row(routine_id) is some(routine) and rows.size > 0 {
    clearance.is_cleared(routine.changes, rulings[..rows.size - 1], count)
      == is_cleared_before(db, rows[rows.size - 1].0, count)
  }

  routine = db.routines.row(routine_id) else return
  if rows.size > 0 {
    earlier = rulings[..rows.size - 1]
    clearance.last_ruling_decides(routine.changes, earlier, count)
    if earlier.find_last_where(it => it.is_about(routine.changes, count)) is some(latest) {
      prove is_last_word_before(db, rows[rows.size - 1].0, rows[latest].0, count)
    }
  }

  clearance.last_ruling_decides(routine.changes, rulings, count)
  if rulings.find_last_where(it => it.is_about(routine.changes, count)) is some(latest) {
    // The last in the list to cover the count is also the one with the greatest key.
    prove is_last_word(db, rows[latest].0, count)
  }
}
