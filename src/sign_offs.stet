// Assistants clear dancers on counts, can take that back, and can undo a take-back.
import calls
import calls { Seen }
import server/backend { Tx, User }
import server/private_rows { Private }
import ../share/counts
import ../share/counts { Span }
import ../share/seen_changes { SeenChanges }
import ./access
import ./account
import ./clearance
import ./clearance { Change, Note, Ruling }
import ./on_record
import ./on_record { RulingKey }
import ./requests
import ./roles
import ./state { Routine, State }

import ./whereabouts
import ./whereabouts { Whereabouts }

// `passed` is the part of `watched` to clear. `seen_take_back` is the id of the latest take-back
// that was listed when the assistant opened their screen, or "" if none was. A later one has a
// greater id, whichever dancer it's for.
pub data SignOff {
  watched: Span,
  passed: List<Span>,
  seen: SeenChanges,
  seen_take_back: Text = "",
  note: Note,
}
  where every i, span in passed {
    span.is_within(watched) and (i == 0 or passed[i - 1].last < span.first)
  }, "The counts to clear have to be in order, and among those that were watched."

// The rules would hold if every sign-off were refused, so this says just when one gets through.
pub spec fn is_acceptable(
  db: State,
  tx: Tx,
  routine_id: Str,
  dancer_ids: [Text],
  sign_off: SignOff,
) -> Bool {
  may_rule_on(db, tx, routine_id, dancer_ids, sign_off.watched)
    and is_up_to_date(on_record.changes(db, routine_id), sign_off)
    and every dancer_id in dancer_ids { has_seen_take_backs(db, routine_id, dancer_id, sign_off) }
}

spec fn may_rule_on(db: State, tx: Tx, routine_id: Str, dancer_ids: [Text], span: Span) -> Bool {
  roles.is_staff(tx.role)
    and span.last <= on_record.length(db, routine_id)
    and dancer_ids.size > 0
    and every dancer_id in dancer_ids {
      dancer_id != tx.user_id and on_record.is_in_cast(db, routine_id, dancer_id)
    }
}

spec fn is_up_to_date(changes: [Change], sign_off: SignOff) -> Bool {
  sign_off.seen.opened_revision <= changes.size
    and on_record.includes(changes, sign_off.seen.latest)
    and not clearance.is_renumbered_since(
      changes, sign_off.seen.opened_revision, sign_off.watched.last,
    )
    and every count: Int {
      not (counts.covers(sign_off.passed, count)
        and clearance.has_changed_since(changes, sign_off.seen.opened_revision, count))
    }
}

spec fn has_seen_take_backs(db: State, routine_id: Str, dancer_id: Str, sign_off: SignOff) -> Bool {
  every count: Int {
    not (counts.covers(sign_off.passed, count)
      and on_record.is_taken_back_since(db, routine_id, dancer_id, sign_off.seen_take_back, count))
  }
}

// Just these dancers have gained just the counts that were passed, and each new ruling has the
// revision that the screen reported.
pub spec fn is_saved(
  before: State,
  after: State,
  routine_id: Str,
  dancer_ids: [Text],
  sign_off: SignOff,
) -> Bool {
  on_record.sets_just(before, after, routine_id, dancer_ids, sign_off.passed, is_given: true)
    and every key: RulingKey {
      if before.rulings.row(key) is none and on_record.ruling(after, key) is some(added) {
        added.revision == sign_off.seen.opened_revision and added.spans == sign_off.passed
      }
    }
}

// Either all of the dancers are signed off, or none are.
export mutation give(
  user: User,
  edit db: State,
  edit tx: Tx,
  routine_id: Text,
  dancer_ids: List<Text>,
  sign_off: SignOff,
) {
  require user.role == tx.role  // The server supplies both, for the same caller.
  claim succeeds == is_acceptable(old db, old tx, routine_id, dancer_ids, sign_off)
  claim if succeeds { is_saved(old db, db, routine_id, dancer_ids, sign_off) }
  claim if succeeds {
    requests.closes_just_met(old db, db, routine_id, dancer_ids, sign_off.passed)
  }

  record(edit db, edit tx, user, routine_id, dancer_ids, sign_off)
  requests.close_met(edit db, user, routine_id, dancer_ids, sign_off.passed)
}

pub fn record(
  edit db: State,
  edit tx: Tx,
  user: User,
  routine_id: Str,
  dancer_ids: [Text],
  sign_off: SignOff,
) {
  proved require user.role == tx.role
  claim succeeds == is_acceptable(old db, old tx, routine_id, dancer_ids, sign_off)
  claim if succeeds { is_saved(old db, db, routine_id, dancer_ids, sign_off) }
  claim identical(db.requests, (old db).requests)

  // Nobody is put back on counts that were taken from them, by someone who didn't know of that.
  claim every place: on_record.Place {
    on_record.Place { routine_id: id, dancer_id, count } = place
    if on_record.is_cleared(db, id, dancer_id, count)
        and on_record.is_taken_back_since(old db, id, dancer_id, sign_off.seen_take_back, count) {
      on_record.is_cleared(old db, id, dancer_id, count)
    }
  }

  routine = access.routine_to_rule_on(db, tx, routine_id, dancer_ids)
  if dancer_ids.is_empty() { fail calls.invalid("Choose at least one dancer.") }
  check_up_to_date(routine, sign_off)
  routine.check_has(sign_off.watched)
  for dancer_id in dancer_ids {
    check_take_backs_seen(db, user, routine_id, routine, dancer_id, sign_off)
  }

  ruling = Ruling {
    verdict: :signed_off,
    watched: sign_off.watched,
    spans: sign_off.passed,
    revision: sign_off.seen.opened_revision,
    note: sign_off.note,
    author_id: tx.user_id,
    at: tx.now,
  }

  prove every count: Int {
    ruling.is_about(routine.changes, count) == counts.covers(sign_off.passed, count)
  } by {
    clearance.earlier_counts_stay(
      routine.changes, ruling.revision, ruling.spans, ruling.watched.last, count,
    )
  }

  save(edit db, routine_id, dancer_ids, tx.new_id(), ruling)
}

fn check_up_to_date(routine: Routine, sign_off: SignOff) {
  claim succeeds == is_up_to_date(routine.changes, sign_off)

  routine.check_numbers(sign_off.seen, sign_off.watched.last)
  missed = clearance.missed_change(routine.changes, sign_off.seen.opened_revision, sign_off.passed)
    else return
  changed = counts.describe([missed.span])
  fail calls.invalid("Nothing was saved, because {changed} changed after you opened this screen.")
}

fn check_take_backs_seen(
  db: State,
  user: User,
  routine_id: Str,
  routine: Routine,
  dancer_id: Str,
  sign_off: SignOff,
) {
  proved require on_record.has_routine(db, routine_id, routine)
  claim succeeds
    == (roles.is_staff(user.role) and has_seen_take_backs(db, routine_id, dancer_id, sign_off))

  listed = access.take_backs(db, user, routine_id, dancer_id)
  for i in reverse 0..listed.size {
    invariant every j in i..listed.size {
      every count: Int {
        not (listed[j].0.2 > sign_off.seen_take_back
          and listed[j].1.is_about(routine.changes, count)
          and counts.covers(sign_off.passed, count))
      }
    }

    (key, saved) = listed[i]
    if key.2 <= sign_off.seen_take_back { continue }
    now = clearance.moved(routine.changes, saved.revision, saved.spans)
    if not counts.share_a_count(now, sign_off.passed) { continue }
    (dancer, taken) = (account.name_of(db, dancer_id), counts.describe(saved.spans))
    fail calls.invalid(
      "Nothing was saved, because {dancer} had {taken} taken back after you opened this screen."
    )
  }
}

export mutation take_back(
  edit db: State,
  edit tx: Tx,
  routine_id: Text,
  dancer_id: Text,
  span: Span,
  note: Note,
  seen: SeenChanges = SeenChanges {},
) {
  claim succeeds
    == (may_rule_on(old db, old tx, routine_id, [dancer_id], span)
      and on_record.has_same_numbers(old db, routine_id, seen, span.last))
  claim if succeeds {
    on_record.sets_just(old db, db, routine_id, [dancer_id], [span], is_given: false)
  }

  // It's recorded even where there was no clearance to remove, so that it stops an open screen.
  claim if succeeds {
    any key: RulingKey {
      key.0 == routine_id
        and key.1 == dancer_id
        and (old db).rulings.row(key) is none
        and on_record.ruling(db, key) is some(added)
        and added.verdict is :taken_back
        and added.spans == [span]
    }
  }

  routine = access.routine_to_rule_on(db, tx, routine_id, [dancer_id])
  routine.check_numbers(seen, span.last)
  routine.check_has(span)
  ruling = Ruling {
    verdict: :taken_back,
    watched: span,
    spans: [span],
    revision: routine.changes.size,
    note,
    author_id: tx.user_id,
    at: tx.now,
  }

  id = tx.new_id()
  save(edit db, routine_id, [dancer_id], id, ruling)
  prove identical(on_record.ruling(db, (routine_id, dancer_id, id)), some(ruling))
}

// It names no counts, so the server finds them as they stand, whatever the screen has missed.
export mutation undo(
  user: User,
  edit db: State,
  edit tx: Tx,
  routine_id: Text,
  dancer_id: Text,
  take_back_id: Seen<Text>,
) {
  require user.role == tx.role  // The server supplies both, for the same caller.
  spec undone = (routine_id, dancer_id, take_back_id.value)
  claim succeeds
    == (roles.is_staff(old tx.role)
      and dancer_id != old tx.user_id
      and on_record.is_in_cast(old db, routine_id, dancer_id)
      and on_record.is_newest(old db, undone)
      and any count: Int { on_record.is_restorable(old db, undone, count) })
  claim if succeeds {
    any key: RulingKey {
      (old db).rulings.row(key) is none and on_record.ruling(db, key) is not none
    }
  }

  claim every key: RulingKey {
    if succeeds and (old db).rulings.row(key) is none and on_record.ruling(db, key) is some(added) {
      added.verdict is :restored
        and (every count: Int {
          counts.covers(added.spans, count) == on_record.is_restorable(old db, undone, count)
        })
        and on_record.adds_just(old db, db, routine_id, [dancer_id], key.2, added)
        and on_record.sets_just(old db, db, routine_id, [dancer_id], added.spans, is_given: true)
        and requests.closes_just_met(old db, db, routine_id, [dancer_id], added.spans)
    }
  }

  // Rulings are never removed, so it can't be undone again.
  claim if succeeds { not on_record.is_newest(db, undone) }

  // Nobody is cleared on anything that they'd lack if the take-back had never been made.
  claim every place: on_record.Place {
    on_record.Place { routine_id: id, dancer_id: other, count } = place
    if succeeds and on_record.is_cleared(db, id, other, count) {
      on_record.is_cleared(old db, id, other, count)
        or (id == routine_id
          and other == dancer_id
          and on_record.is_cleared_before(old db, undone, count))
    }
  }

  routine = access.routine_to_rule_on(db, tx, routine_id, [dancer_id])
  spans = counts_to_restore(db, user, routine_id, routine, dancer_id, take_back_id)
  ruling = Ruling {
    verdict: :restored,
    watched: Span(1, routine.length),
    spans,
    revision: routine.changes.size,
    note: "",
    author_id: tx.user_id,
    at: tx.now,
  }

  id = tx.new_id()
  save(edit db, routine_id, [dancer_id], id, ruling)
  requests.close_met(edit db, user, routine_id, [dancer_id], spans)
  prove identical(on_record.ruling(db, (routine_id, dancer_id, id)), some(ruling))
}

fn counts_to_restore(
  db: State,
  user: User,
  routine_id: Str,
  routine: Routine,
  dancer_id: Str,
  take_back_id: Seen<Text>,
) -> List<Span> {
  proved require on_record.has_routine(db, routine_id, routine) and roles.is_staff(user.role)
  spec undone = (routine_id, dancer_id, take_back_id.value)
  claim succeeds
    == (on_record.is_newest(db, undone)
      and any count: Int { on_record.is_restorable(db, undone, count) })
  claim every count: Int {
    if succeeds {
      counts.covers(result, count) == on_record.is_restorable(db, undone, count)
    }
  }

  claim if succeeds {
    every span in result { span.last <= routine.length }
  }

  take_back_id.check_unchanged(
    access.newest_ruling_id(db, user, routine_id, dancer_id)
      else fail calls.not_found("There's no such take-back."),
    message: "Nothing was saved, because that take-back is no longer the newest entry.",
  )
  rulings = access.rulings(db, user, routine_id, dancer_id)
  spans = clearance.restorable(routine.length, routine.changes, rulings)
  if spans.is_empty() {
    fail calls.invalid("Nothing was saved, because {why_none_is_restorable(routine, rulings)}.")
  }

  prove counts.covers(spans, spans[0].first)
  prove every span in spans { counts.covers(spans, span.last) }
  spans
}

fn why_none_is_restorable(routine: Routine, rulings: [Ruling]) -> Text {
  newest = rulings[rulings.size - 1]
  if newest.verdict is not :taken_back { return "only a take-back can be undone" }
  removed = clearance.restorable(counts.max_count, routine.changes[..newest.revision], rulings)
  if removed.is_empty() { return "that take-back removed no clearance" }
  "the counts that were taken back have since changed or been cut"
}

pub data ListedTakeBack {
  key id: Text,
  dancer_id: Text,
  dancer: Text,
  spans: List<Span>,
  whereabouts: Whereabouts?,
  note: Text,
  author: Text,
  at: Moment,
}

// This has those of dancers who have left the cast too, since one may be cast again, and added to a
// screen that's open.
export query take_backs(user: User, db: State, routine_id: Text) -> List<ListedTakeBack> {
  claim if succeeds { roles.is_staff(user.role) }

  listed_take_backs(db, user, routine_id, access.routine_to_oversee(db, user, routine_id), none)
}

// Gives the newest first.
pub fn listed_take_backs(
  db: State,
  user: User,
  routine_id: Str,
  routine: Routine,
  dancer_id: Text?,
) -> List<ListedTakeBack> {
  var listed = access.take_backs(db, user, routine_id, dancer_id)
    .map(((key, saved)) => ListedTakeBack {
      id: key.2,
      dancer_id: key.1,
      dancer: account.name_of(db, key.1),
      spans: saved.spans,
      whereabouts: whereabouts.of_ruling(routine, saved),
      note: saved.note,
      author: account.name_of(db, saved.author_id),
      at: saved.at,
    })

  listed.sort_by(shown => shown.id)
  listed.reversed()
}

// Gives each dancer their own copy of the ruling.
fn save(edit db: State, routine_id: Str, dancer_ids: [Text], id: Str, ruling: Ruling) {
  claim identical(db.routines, (old db).routines)
  claim on_record.adds_just(old db, db, routine_id, dancer_ids, id, ruling)
  claim every dancer_id in dancer_ids {
    every count: Int {
      if db.routines.row(routine_id) is some(routine) and ruling.is_about(routine.changes, count) {
        on_record.is_cleared(db, routine_id, dancer_id, count)
          == ruling.clears(routine.changes, count)
      }
    }
  }

  // The store promises that a new id sorts last, but a proof doesn't know that.
  if dancer_ids.any(dancer_id => has_later_ruling(db, (routine_id, dancer_id, id))) {
    panic("a new ruling has to come after its dancer's others")
  }

  distinct_ids = Set.of(dancer_ids)
  for dancer_id in distinct_ids {
    invariant every key: RulingKey {
      was = (old db).rulings.row(key)
      if key.0 == routine_id and key.2 == id and dancer_ids.has(key.1) and not _rest.has(key.1) {
        was is none and identical(db.rulings.row(key), some(Private(key.1, ruling)))
      } else {
        identical(db.rulings.row(key), was)
      }
    }

    db.rulings.insert((routine_id, dancer_id, id), Private(dancer_id, ruling))
  }

  prove every dancer_id in dancer_ids {
    every count: Int {
      if ruling.is_about(on_record.changes(db, routine_id), count) {
        on_record.is_last_word(db, (routine_id, dancer_id, id), count)
      }
    }
  }
}

fn has_later_ruling(db: State, key: RulingKey) -> Bool {
  claim result or every other: RulingKey {
    if other.0 == key.0 and other.1 == key.1 and key < other { db.rulings.row(other) is none }
  }

  for newest in db.rulings.all().under((key.0, key.1)).reversed() { return key < newest.key() }
  false
}
