// Dancers ask to be checked on a range of counts, and assistants answer.
import calls
import fields
import server/backend { Tx, User }
import ../share/counts
import ../share/counts { Count, Span }
import ./access
import ./account
import ./clearance
import ./clearance { Note }
import ./routines
import ./routines { Outline }
import ./sign_offs
import ./sign_offs { ListedTakeBack, SignOff }
import ./state { CheckRequest, State }
import ./steps
import ./steps { ListedChange }
import ./roles

// `has_new_steps` says that some of its counts have changed since the dancer asked.
pub data ListedRequest {
  key id: Text,
  routine_id: Text,
  title: Text,
  dancer_id: Text,
  dancer: Text,
  span: Span,
  note: Text,
  at: Moment,
  has_new_steps: Bool,
}

pub ListedRequest is fields.Fields

fn listed(db: State, user: User, id: Str, saved: CheckRequest) -> ListedRequest {
  CheckRequest { routine_id, dancer_id, span, revision, note, at } = saved
  routine = access.routine(db, user, routine_id)
  ListedRequest {
    id,
    routine_id,
    title: routine.details.title,
    dancer_id,
    dancer: account.name_of(db, dancer_id),
    span,
    note,
    at,
    has_new_steps: clearance.missed_change(routine.changes, revision, [span]) is not none,
  }
}

// Gives the oldest first.
export query waiting(user: User, db: State) -> List<ListedRequest> {
  claim if succeeds and not roles.is_staff(user.role) {
    every request in result { db.requests.row(request.id)?.dancer_id == user.id }
  }

  access.requests(db, user).map(((id, saved)) => listed(db, user, id, saved))
}

// Every screen waits for this, so it mustn't grow with the queue.
export query queue_size(user: User, db: State) -> Int { access.queue_size(db, user) }

// Gives the oldest first.
export query of_dancer(
  user: User,
  db: State,
  routine_id: Text,
  dancer_id: Text,
) -> List<ListedRequest> {
  claim if succeeds and not roles.is_staff(user.role) {
    every request in result { db.requests.row(request.id)?.dancer_id == user.id }
  }

  access.requests_of(db, user, routine_id, dancer_id)
    .map(((id, saved)) => listed(db, user, id, saved))
}

// The take-backs are just that dancer's.
pub data RequestToAnswer {
  request: ListedRequest,
  routine: Outline,
  changes: List<ListedChange>,
  take_backs: List<ListedTakeBack>,
}

// Gives none once the request has been answered or canceled.
export query one(user: User, db: State, id: Text) -> RequestToAnswer? {
  saved = try access.request_to_answer(db, user.role, id)
  routine = access.routine(db, user, saved.routine_id)
  RequestToAnswer {
    request: listed(db, user, id, saved),
    routine: routines.outline(db, user, saved.routine_id, routine),
    changes: steps.listed_changes(db, routine),
    take_backs: sign_offs.listed_take_backs(db, user, saved.routine_id, saved.dancer_id),
  }
}

export mutation ask(
  user: User,
  edit db: State,
  edit tx: Tx,
  routine_id: Text,
  span: Span,
  note: Note,
) {
  routine = access.routine_of_dancer(db, user, routine_id, user.id)
  routine.check_has(span)
  for other in db.requests.all_with_key(it => it.part, (routine_id, user.id)).values() {
    if other.span.overlaps(span) {
      fail calls.invalid("You're already waiting to be checked on {counts.describe([other.span])}.")
    }
  }

  revision = routine.changes.size
  db.requests.insert(tx.new_id(), CheckRequest {
    routine_id,
    dancer_id: tx.user_id,
    span,
    revision,
    note,
    at: tx.now,
  })
}

export mutation cancel(edit db: State, edit tx: Tx, id: Text) {
  access.check_own_request(db, tx, id)
  db.requests.remove(id)
}

export mutation answer(edit db: State, edit tx: Tx, id: Text, sign_off: SignOff) {
  claim succeeds
    == ((old db).requests.row(id) is some(asked)
      and sign_off.watched == asked.span
      and sign_offs.is_acceptable(old db, old tx, asked.routine_id, [asked.dancer_id], sign_off))
  claim if succeeds and (old db).requests.row(id) is some(asked) {
    db.requests.row(id) is none
      and sign_offs.is_saved(old db, db, asked.routine_id, [asked.dancer_id], sign_off)
  }

  saved = access.request_to_answer(db, tx.role, id) else fail calls.invalid(
    "Nothing was saved, because this request has been answered or canceled."
  )
  sign_offs.record(edit db, edit tx, saved.routine_id, [saved.dancer_id], sign_off)
  if sign_off.watched != saved.span {
    fail calls.invalid("This request is for {counts.describe([saved.span])}.")
  }

  db.requests.remove(id)
}

// Closes a dancer's requests that the spans cover between them. The spans mustn't overlap.
pub fn close_within(edit db: State, routine_id: Str, dancer_id: Str, spans: [Span]) {
  for (id, saved) in db.requests.all_with_key(it => it.part, (routine_id, dancer_id)).to_list() {
    covered = counts.total(spans.filter_map(span => span.shared_with(saved.span)))
    if covered == saved.span.length() { db.requests.remove(id) }
  }
}

// Takes the counts that a routine no longer has out of its requests.
pub fn trim(edit db: State, routine_id: Str, length: Count) {
  for (id, saved) in db.requests.all().to_list() {
    if saved.routine_id != routine_id { continue }
    match saved.span.shared_with(Span(1, length)) {
      some(span) => db.requests.put(id, CheckRequest { ..saved, span })
      none => db.requests.remove(id)
    }
  }
}
