// Assistants clear dancers on counts, and can take that back.
import calls
import server/backend { Tx }
import server/private_rows { Private }
import ../share/counts
import ../share/counts { Span }
import ./access
import ./clearance
import ./clearance { Note, Ruling }
import ./requests
import ./state { Routine, State }

// `passed` is the part of `watched` to clear. `seen_revision` is the routine's when the assistant
// opened their screen.
pub data SignOff { watched: Span, passed: List<Span>, seen_revision: Size, note: Note }
  where every i, span in passed {
    span.is_within(watched) and (i == 0 or passed[i - 1].last < span.first)
  }, "The counts to clear have to be in order, and among those that were watched."

// Either all of the dancers are signed off, or none are.
export mutation give(
  edit db: State,
  edit tx: Tx,
  routine_id: Text,
  dancer_ids: List<Text>,
  sign_off: SignOff,
) {
  record(edit db, edit tx, routine_id, dancer_ids, sign_off)
  for dancer_id in dancer_ids {
    requests.close_within(edit db, routine_id, dancer_id, sign_off.passed)
  }
}

pub fn record(edit db: State, edit tx: Tx, routine_id: Str, dancer_ids: [Text], sign_off: SignOff) {
  routine = access.routine_to_rule_on(db, tx, routine_id, dancer_ids)
  if dancer_ids.is_empty() { fail calls.invalid("Choose at least one dancer.") }
  check_up_to_date(routine, sign_off)
  routine.check_has(sign_off.watched)
  ruling = Ruling {
    verdict: :signed_off,
    watched: sign_off.watched,
    spans: sign_off.passed,
    revision: sign_off.seen_revision,
    note: sign_off.note,
    author_id: tx.user_id,
    at: tx.now,
  }

  save(edit db, routine_id, dancer_ids, tx.new_id(), ruling)
}

// The rules would hold if every sign-off were refused, so this claims just when one gets through.
fn check_up_to_date(routine: Routine, sign_off: SignOff) {
  claim succeeds
    == (sign_off.seen_revision <= routine.changes.size and every count: Int {
      not (counts.covers(sign_off.passed, count)
        and clearance.has_changed_since(routine.changes, sign_off.seen_revision, count))
    })

  if sign_off.seen_revision > routine.changes.size {
    fail calls.invalid("This screen doesn't match the saved routine. Reload it.")
  }

  missed =
    clearance.missed_change(routine.changes, sign_off.seen_revision, sign_off.passed) else return
  changed = counts.describe([missed.span])
  fail calls.invalid("Nothing was saved, because {changed} changed after you opened this screen.")
}

export mutation take_back(
  edit db: State,
  edit tx: Tx,
  routine_id: Text,
  dancer_id: Text,
  span: Span,
  note: Note,
) {
  routine = access.routine_to_rule_on(db, tx, routine_id, [dancer_id])
  routine.check_has(span)
  ruling = Ruling {
    verdict: :taken_back,
    watched: span,
    spans: [span],
    revision: routine.changes.size,
    note,
    author_id: tx.user_id,
    at: tx.now,
  }

  save(edit db, routine_id, [dancer_id], tx.new_id(), ruling)
}

// Gives each dancer their own copy of the ruling.
fn save(edit db: State, routine_id: Str, dancer_ids: [Text], id: Str, ruling: Ruling) {
  for dancer_id in Set.of(dancer_ids) {
    invariant every key: (Text, Text, Text) {
      was = (old db).rulings.row(key)
      identical(db.rulings.row(key), was)
        or (was is none
          and key.0 == routine_id
          and dancer_ids.has(key.1)
          and identical(db.rulings.row(key), some(Private(key.1, ruling))))
    }

    db.rulings.insert((routine_id, dancer_id, id), Private(dancer_id, ruling))
  }
}
