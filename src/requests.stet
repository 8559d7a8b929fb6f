// Dancers ask to be checked on a range of counts, and assistants answer.
import calls
import fields
import server/backend { Tx, User }
import ../share/counts
import ../share/counts { Count, Span }
import ../share/renumbering { Recut }
import ../share/seen_changes { SeenChanges }
import ./access
import ./account
import ./clearance
import ./clearance { Note }
import ./on_record
import ./progress
import ./roles
import ./routines
import ./routines { Outline }
import ./sign_offs
import ./sign_offs { SignOff }
import ./state { CheckRequest, Routine, State }
import ./steps
import ./steps { ListedChange }
import ./take_backs
import ./take_backs { ListedTakeBack }

const max_waiting = 50  // for each dancer in each routine

// `has_new_steps` says that some of its counts have changed or been put in since the dancer asked.
pub data ListedRequest {
  key id: Text,
  routine_id: Text,
  title: Text,
  dancer_id: Text,
  dancer: Text,
  span: Span,
  note: Text,
  at: Moment,
  has_new_steps: Bool,
}

pub ListedRequest is fields.Fields

fn listed(db: State, user: User, id: Str, saved: CheckRequest) -> ListedRequest {
  CheckRequest { routine_id, dancer_id, span, note, at, .. } = saved
  routine = access.routine(db, user, routine_id)
  ListedRequest {
    id,
    routine_id,
    title: routine.details.title,
    dancer_id,
    dancer: account.name_of(db, dancer_id),
    span,
    note,
    at,
    has_new_steps: has_new_steps(routine, saved),
  }
}

fn has_new_steps(routine: Routine, saved: CheckRequest) -> Bool {
  saved.had_new_steps
    or clearance.missed_change(routine.changes, saved.revision, [saved.span]) is not none
}

spec fn is_listed(db: State, shown: [ListedRequest], id: Str) -> Bool {
  db.requests.row(id) is some(asked) and any request in shown {
    request.id == id and request.dancer_id == asked.dancer_id and request.span == asked.span
  }
}

// Gives the oldest first.
export query waiting(user: User, db: State) -> List<ListedRequest> {
  claim if succeeds and not roles.is_staff(user.role) {
    every request in result { db.requests.row(request.id)?.dancer_id == user.id }
  }

  // A dancer whose request isn't listed is never watched.
  claim every id: Text {
    if succeeds and access.is_listed_for(db, user, id) { is_listed(db, result, id) }
  }

  access.requests(db, user).map(((id, saved)) => listed(db, user, id, saved))
}

// Every screen waits for this, so it mustn't grow with the queue.
export query queue_size(user: User, db: State) -> Int { access.queue_size(db, user) }

// Gives the oldest first.
export query of_dancer(
  user: User,
  db: State,
  routine_id: Text,
  dancer_id: Text,
) -> List<ListedRequest> {
  claim if succeeds and not roles.is_staff(user.role) {
    every request in result { db.requests.row(request.id)?.dancer_id == user.id }
  }

  claim every id: Text {
    if succeeds and on_record.is_request_of(db, routine_id, dancer_id, id) {
      is_listed(db, result, id)
    }
  }

  access.requests_of(db, user, routine_id, dancer_id)
    .map(((id, saved)) => listed(db, user, id, saved))
}

// The take-backs are just that dancer's.
pub data RequestToAnswer {
  request: ListedRequest,
  routine: Outline,
  changes: List<ListedChange>,
  take_backs: List<ListedTakeBack>,
}

// Gives none once the request has been answered or canceled.
export query one(user: User, db: State, id: Text) -> RequestToAnswer? {
  saved = try access.request_to_answer(db, user.role, id)
  routine = access.routine(db, user, saved.routine_id)
  RequestToAnswer {
    request: listed(db, user, id, saved),
    routine: routines.outline(db, user, saved.routine_id, routine),
    changes: steps.listed_changes(db, routine),
    take_backs: take_backs.listed(db, user, saved.routine_id, routine, saved.dancer_id),
  }
}

export mutation ask(
  user: User,
  edit db: State,
  edit tx: Tx,
  routine_id: Text,
  span: Span,
  note: Note,
  seen: SeenChanges = SeenChanges {},
) {
  claim if succeeds {
    on_record.has_same_numbers(old db, routine_id, seen, span.last)
  }

  routine = access.routine_of_dancer(db, user, routine_id, user.id)
  routine.check_numbers(seen, span.last)
  routine.check_has(span)
  if db.requests.count_by(it => it.part, (routine_id, tx.user_id)) >= max_waiting {
    fail calls.invalid(
      "You can have up to {max_waiting} requests waiting in a routine. Cancel one, or wait for an answer."
    )
  }

  for other in db.requests.all_with_key(it => it.part, (routine_id, user.id)).values() {
    if other.span.overlaps(span) {
      fail calls.invalid("You're already waiting to be checked on {counts.describe([other.span])}.")
    }
  }

  revision = routine.changes.size
  db.requests.insert(tx.new_id(), CheckRequest {
    routine_id,
    dancer_id: tx.user_id,
    span,
    revision,
    note,
    at: tx.now,
  })
}

export mutation cancel(edit db: State, edit tx: Tx, id: Text) {
  access.check_own_request(db, tx, id)
  db.requests.remove(id)
}

export mutation answer(user: User, edit db: State, edit tx: Tx, id: Text, sign_off: SignOff) {
  require user.role == tx.role  // The server supplies both, for the same caller.
  claim succeeds
    == ((old db).requests.row(id) is some(asked)
      and sign_off.watched == asked.span
      and sign_offs.is_acceptable(old db, old tx, asked.routine_id, [asked.dancer_id], sign_off))
  claim if succeeds and (old db).requests.row(id) is some(asked) {
    db.requests.row(id) is none
      and sign_offs.is_saved(old db, db, asked.routine_id, [asked.dancer_id], sign_off)
  }

  saved = access.request_to_answer(db, tx.role, id) else fail calls.invalid(
    "Nothing was saved, because this request has been answered or canceled."
  )
  sign_offs.save(edit db, edit tx, user, saved.routine_id, [saved.dancer_id], sign_off)
  if sign_off.watched != saved.span {
    fail calls.invalid("This request is for {counts.describe([saved.span])}.")
  }

  db.requests.remove(id)
}

// The sign-off passed at least one of the request's counts, and has left its dancer cleared on all.
spec fn is_met(after: State, asked: CheckRequest, passed: [Span]) -> Bool {
  (any count in asked.span.first..=asked.span.last { counts.covers(passed, count) })
    and every count in asked.span.first..=asked.span.last {
      on_record.is_cleared(after, asked.routine_id, asked.dancer_id, count)
    }
}

// These dancers' requests have gone if they were met, and all others are as they were.
pub spec fn closes_just_met(
  before: State,
  after: State,
  routine_id: Str,
  dancer_ids: [Text],
  passed: [Span],
) -> Bool {
  every id: Text {
    was = before.requests.row(id)
    is_closed = was is some(asked)
      and asked.routine_id == routine_id
      and dancer_ids.has(asked.dancer_id)
      and is_met(after, asked, passed)
    identical(after.requests.row(id), if is_closed { none } else { was })
  }
}

// This is for just after a sign-off or an undo has been saved.
pub fn close_met(edit db: State, user: User, routine_id: Str, dancer_ids: [Text], passed: [Span]) {
  proved require roles.is_staff(user.role)
  proved require every dancer_id in dancer_ids { on_record.is_in_cast(db, routine_id, dancer_id) }
  claim succeeds and closes_just_met(old db, db, routine_id, dancer_ids, passed)

  met = dancer_ids.flat_map(dancer_id => ids_met(db, user, routine_id, dancer_id, passed))
  prove every id: Text {
    met.has(id)
      == (db.requests.row(id) is some(asked)
        and asked.routine_id == routine_id
        and dancer_ids.has(asked.dancer_id)
        and is_met(db, asked, passed))
  }

  for done, id in met {
    invariant every other: Text {
      was = (old db).requests.row(other)
      identical(db.requests.row(other), if met[..done].has(other) { none } else { was })
    }

    db.requests.remove(id)
  }

  prove every asked: CheckRequest { is_met(db, asked, passed) == is_met(old db, asked, passed) }
}

fn ids_met(db: State, user: User, routine_id: Str, dancer_id: Str, passed: [Span]) -> List<Text> {
  proved require roles.is_staff(user.role) and on_record.is_in_cast(db, routine_id, dancer_id)
  claim succeeds and every id: Text {
    result.has(id)
      == (on_record.is_request_of(db, routine_id, dancer_id, id)
        and db.requests.row(id) is some(asked)
        and is_met(db, asked, passed))
  }

  touched = access.requests_of(db, user, routine_id, dancer_id)
    .filter(((_, asked)) => counts.share_a_count([asked.span], passed))
  if touched.is_empty() { return [] }
  routine = access.routine(db, user, routine_id)
  standings = progress.standings_of(db, user, routine_id, routine, dancer_id)
  touched.filter(((_, asked)) => progress.is_cleared_on(standings, asked.span)).map(((id, _)) => id)
}

pub fn close_all(edit db: State, routine_id: Str, dancer_id: Str) {
  for id in db.requests.all_with_key(it => it.part, (routine_id, dancer_id)).keys() {
    invariant on_record.adds_no_request(old db, db)

    db.requests.remove(id)
  }
}

// Takes the counts that a routine no longer has out of its requests.
pub fn trim(edit db: State, routine_id: Str, length: Count) {
  for (id, saved) in db.requests.all().to_list() {
    invariant on_record.adds_no_request(old db, db)

    if saved.routine_id != routine_id { continue }
    match saved.span.shared_with(Span(1, length)) {
      some(span) => db.requests.put(id, CheckRequest { ..saved, span })
      none => db.requests.remove(id)
    }
  }
}

// `routine` is as it was before the recut.
pub fn follow_recut(edit db: State, routine_id: Str, routine: Routine, recut: Recut) {
  claim on_record.adds_no_request(old db, db)
  claim every id: Text { has_followed(old db, db, routine_id, recut, id) }

  rows = db.requests.all().to_list()
  for done, (id, saved) in rows {
    invariant every other: Text {
      if any i in 0..done { rows[i].0 == other } {
        has_followed(old db, db, routine_id, recut, other)
      } else {
        identical(db.requests.row(other), (old db).requests.row(other))
      }
    }

    if saved.routine_id != routine_id or saved.span.last < recut.span.first { continue }
    match recut.stretched(saved.span) {
      some(span) => db.requests.put(id, CheckRequest {
        ..saved,
        span,
        revision: routine.changes.size + 1,
        had_new_steps: has_new_steps(routine, saved) or span.length() > saved.span.length(),
      })
      none => db.requests.remove(id)
    }
  }
}

spec fn has_followed(before: State, after: State, routine_id: Str, recut: Recut, id: Str) -> Bool {
  (was, now) = (before.requests.row(id), after.requests.row(id))
  if was is some(asked) and asked.routine_id == routine_id and asked.span.last >= recut.span.first {
    now?.span == recut.stretched(asked.span)
  } else {
    identical(now, was)
  }
}
