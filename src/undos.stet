// Staff undo a take-back, which clears its dancer again on what it removed.
import calls
import calls { Seen }
import server/backend { Tx, User }
import ../share/counts
import ../share/counts { Span }
import ./access
import ./clearance
import ./clearance { Ruling }
import ./on_record
import ./on_record { RulingKey }
import ./requests
import ./roles
import ./rulings
import ./state { Routine, State }

// It names no counts, so the server finds them as they stand, whatever the screen has missed.
export mutation make(
  user: User,
  edit db: State,
  edit tx: Tx,
  routine_id: Text,
  dancer_id: Text,
  take_back_id: Seen<Text>,
) {
  require user.role == tx.role  // The server supplies both, for the same caller.
  spec undone = (routine_id, dancer_id, take_back_id.value)
  claim succeeds
    == (roles.is_staff(old tx.role)
      and dancer_id != old tx.user_id
      and on_record.is_in_cast(old db, routine_id, dancer_id)
      and on_record.is_newest(old db, undone)
      and any count: Int { on_record.is_undoable(old db, undone, count) })
  claim if succeeds {
    any key: RulingKey {
      (old db).rulings.row(key) is none and on_record.ruling(db, key) is not none
    }
  }

  claim every key: RulingKey {
    if succeeds and (old db).rulings.row(key) is none and on_record.ruling(db, key) is some(added) {
      added.verdict is :undone
        and (every count: Int {
          counts.covers(added.spans, count) == on_record.is_undoable(old db, undone, count)
        })
        and on_record.adds_just(old db, db, routine_id, [dancer_id], key.2, added)
        and on_record.sets_just(old db, db, routine_id, [dancer_id], added.spans, is_given: true)
        and requests.closes_just_met(old db, db, routine_id, [dancer_id], added.spans)
    }
  }

  // Rulings are never removed, so it can't be undone again.
  claim if succeeds { not on_record.is_newest(db, undone) }

  // Nobody is cleared on anything that they'd lack if the take-back had never been made.
  claim every place: on_record.Place {
    on_record.Place { routine_id: id, dancer_id: other, count } = place
    if succeeds and on_record.is_cleared(db, id, other, count) {
      on_record.is_cleared(old db, id, other, count)
        or (id == routine_id
          and other == dancer_id
          and on_record.is_cleared_before(old db, undone, count))
    }
  }

  routine = access.routine_to_rule_on(db, tx, routine_id, [dancer_id])
  spans = counts_to_give_back(db, user, routine_id, routine, dancer_id, take_back_id)
  ruling = Ruling {
    verdict: :undone,
    watched: Span(1, routine.length),
    spans,
    revision: routine.changes.size,
    note: "",
    author_id: tx.user_id,
    at: tx.now,
  }

  id = tx.new_id()
  rulings.add(edit db, routine_id, [dancer_id], id, ruling)
  requests.close_met(edit db, user, routine_id, [dancer_id], spans)
  prove identical(on_record.ruling(db, (routine_id, dancer_id, id)), some(ruling))
}

fn counts_to_give_back(
  db: State,
  user: User,
  routine_id: Str,
  routine: Routine,
  dancer_id: Str,
  take_back_id: Seen<Text>,
) -> List<Span> {
  proved require on_record.has_routine(db, routine_id, routine) and roles.is_staff(user.role)
  spec undone = (routine_id, dancer_id, take_back_id.value)
  claim succeeds
    == (on_record.is_newest(db, undone)
      and any count: Int { on_record.is_undoable(db, undone, count) })
  claim every count: Int {
    if succeeds {
      counts.covers(result, count) == on_record.is_undoable(db, undone, count)
    }
  }

  claim if succeeds {
    every span in result { span.last <= routine.length }
  }

  take_back_id.check_unchanged(
    access.newest_ruling_id(db, user, routine_id, dancer_id)
      else fail calls.not_found("There's no such take-back."),
    message: "Nothing was saved, because that take-back is no longer the newest entry.",
  )
  rulings = access.rulings(db, user, routine_id, dancer_id)
  spans = clearance.undoable(routine.length, routine.changes, rulings)
  if spans.is_empty() {
    fail calls.invalid("Nothing was saved, because {why_none_is_given_back(routine, rulings)}.")
  }

  prove counts.covers(spans, spans[0].first)
  prove every span in spans { counts.covers(spans, span.last) }
  spans
}

fn why_none_is_given_back(routine: Routine, rulings: [Ruling]) -> Text {
  newest = rulings[rulings.size - 1]
  if newest.verdict is not :taken_back { return "only a take-back can be undone" }
  removed = clearance.undoable(counts.max_count, routine.changes[..newest.revision], rulings)
  if removed.is_empty() { return "that take-back removed no clearance" }
  "the counts that were taken back have since changed or been cut"
}
