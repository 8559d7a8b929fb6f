// Staff clear dancers on the counts that they have watched.
import calls
import server/backend { Tx, User }
import ../share/counts
import ../share/counts { Span }
import ../share/seen_changes { SeenChanges }
import ./access
import ./account
import ./clearance
import ./clearance { Change, Note, Ruling }
import ./on_record
import ./on_record { RulingKey }
import ./requests
import ./roles
import ./rulings
import ./state { Routine, State }

// `passed` is the part of `watched` to clear. `seen_take_back` is the id of the latest take-back
// that was listed when the assistant opened their screen, or "" if none was. A later one has a
// greater id, whichever dancer it's for.
pub data SignOff {
  watched: Span,
  passed: List<Span>,
  seen: SeenChanges,
  seen_take_back: Text = "",
  note: Note,
}
  where every i, span in passed {
    span.is_within(watched) and (i == 0 or passed[i - 1].last < span.first)
  }, "The counts to clear have to be in order, and among those that were watched."

// The rules would hold if every sign-off were refused, so this says just when one gets through.
pub spec fn is_acceptable(
  db: State,
  tx: Tx,
  routine_id: Str,
  dancer_ids: [Text],
  sign_off: SignOff,
) -> Bool {
  rulings.may_rule_on(db, tx, routine_id, dancer_ids, sign_off.watched)
    and is_up_to_date(on_record.changes(db, routine_id), sign_off)
    and every dancer_id in dancer_ids { has_seen_take_backs(db, routine_id, dancer_id, sign_off) }
}

spec fn is_up_to_date(changes: [Change], sign_off: SignOff) -> Bool {
  sign_off.seen.opened_revision <= changes.size
    and on_record.includes(changes, sign_off.seen.latest)
    and not clearance.is_renumbered_since(
      changes, sign_off.seen.opened_revision, sign_off.watched.last,
    )
    and every count: Int {
      not (counts.covers(sign_off.passed, count)
        and clearance.has_changed_since(changes, sign_off.seen.opened_revision, count))
    }
}

spec fn has_seen_take_backs(db: State, routine_id: Str, dancer_id: Str, sign_off: SignOff) -> Bool {
  every count: Int {
    not (counts.covers(sign_off.passed, count)
      and on_record.is_taken_back_since(db, routine_id, dancer_id, sign_off.seen_take_back, count))
  }
}

// Just these dancers have gained just the counts that were passed, and each new ruling has the
// revision that the screen reported.
pub spec fn is_saved(
  before: State,
  after: State,
  routine_id: Str,
  dancer_ids: [Text],
  sign_off: SignOff,
) -> Bool {
  on_record.sets_just(before, after, routine_id, dancer_ids, sign_off.passed, is_given: true)
    and every key: RulingKey {
      if before.rulings.row(key) is none and on_record.ruling(after, key) is some(added) {
        added.revision == sign_off.seen.opened_revision and added.spans == sign_off.passed
      }
    }
}

// Either all of the dancers are signed off, or none are.
export mutation give(
  user: User,
  edit db: State,
  edit tx: Tx,
  routine_id: Text,
  dancer_ids: List<Text>,
  sign_off: SignOff,
) {
  require user.role == tx.role  // The server supplies both, for the same caller.
  claim succeeds == is_acceptable(old db, old tx, routine_id, dancer_ids, sign_off)
  claim if succeeds { is_saved(old db, db, routine_id, dancer_ids, sign_off) }
  claim if succeeds {
    requests.closes_just_met(old db, db, routine_id, dancer_ids, sign_off.passed)
  }

  save(edit db, edit tx, user, routine_id, dancer_ids, sign_off)
  requests.close_met(edit db, user, routine_id, dancer_ids, sign_off.passed)
}

// A sign-off and an answer both come here, and each then closes its own requests.
pub fn save(
  edit db: State,
  edit tx: Tx,
  user: User,
  routine_id: Str,
  dancer_ids: [Text],
  sign_off: SignOff,
) {
  proved require user.role == tx.role
  claim succeeds == is_acceptable(old db, old tx, routine_id, dancer_ids, sign_off)
  claim if succeeds { is_saved(old db, db, routine_id, dancer_ids, sign_off) }
  claim identical(db.requests, (old db).requests)

  // Nobody is put back on counts that were taken from them, by someone who didn't know of that.
  claim every place: on_record.Place {
    on_record.Place { routine_id: id, dancer_id, count } = place
    if on_record.is_cleared(db, id, dancer_id, count)
        and on_record.is_taken_back_since(old db, id, dancer_id, sign_off.seen_take_back, count) {
      on_record.is_cleared(old db, id, dancer_id, count)
    }
  }

  routine = access.routine_to_rule_on(db, tx, routine_id, dancer_ids)
  if dancer_ids.is_empty() { fail calls.invalid("Choose at least one dancer.") }
  check_up_to_date(routine, sign_off)
  routine.check_has(sign_off.watched)
  for dancer_id in dancer_ids {
    check_take_backs_seen(db, user, routine_id, routine, dancer_id, sign_off)
  }

  ruling = Ruling {
    verdict: :signed_off,
    watched: sign_off.watched,
    spans: sign_off.passed,
    revision: sign_off.seen.opened_revision,
    note: sign_off.note,
    author_id: tx.user_id,
    at: tx.now,
  }

  prove every count: Int {
    ruling.is_about(routine.changes, count) == counts.covers(sign_off.passed, count)
  } by {
    clearance.earlier_counts_stay(
      routine.changes, ruling.revision, ruling.spans, ruling.watched.last, count,
    )
  }

  rulings.add(edit db, routine_id, dancer_ids, tx.new_id(), ruling)
}

fn check_up_to_date(routine: Routine, sign_off: SignOff) {
  claim succeeds == is_up_to_date(routine.changes, sign_off)

  routine.check_numbers(sign_off.seen, sign_off.watched.last)
  missed = clearance.missed_change(routine.changes, sign_off.seen.opened_revision, sign_off.passed)
    else return
  changed = counts.describe([missed.span])
  fail calls.invalid("Nothing was saved, because {changed} changed after you opened this screen.")
}

fn check_take_backs_seen(
  db: State,
  user: User,
  routine_id: Str,
  routine: Routine,
  dancer_id: Str,
  sign_off: SignOff,
) {
  proved require on_record.has_routine(db, routine_id, routine)
  claim succeeds
    == (roles.is_staff(user.role) and has_seen_take_backs(db, routine_id, dancer_id, sign_off))

  listed = access.take_backs(db, user, routine_id, dancer_id)
  for i in reverse 0..listed.size {
    invariant every j in i..listed.size {
      every count: Int {
        not (listed[j].0.2 > sign_off.seen_take_back
          and listed[j].1.is_about(routine.changes, count)
          and counts.covers(sign_off.passed, count))
      }
    }

    (key, saved) = listed[i]
    if key.2 <= sign_off.seen_take_back { continue }
    now = clearance.moved(routine.changes, saved.revision, saved.spans)
    if not counts.share_a_count(now, sign_off.passed) { continue }
    (dancer, taken) = (account.name_of(db, dancer_id), counts.describe(saved.spans))
    fail calls.invalid(
      "Nothing was saved, because {dancer} had {taken} taken back after you opened this screen."
    )
  }
}
