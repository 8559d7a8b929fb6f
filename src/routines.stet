// The production's routines.
import calls { Edit }
import server/backend { Now, Tx, User }
import ../share/counts { Count, Span, max_count }
import ../share/seen_changes { SeenChanges }
import ./access
import ./clearance { Change }
import ./on_record
import ./progress { Progress }
import ./requests
import ./roles
import ./sections { PlacedSection }
import ./shots { Readiness }
import ./state { Details, Routine, State, longer_note, shorter_note }
import ./steps
import ./steps { ListedChange }

// What everyone who may see a routine is told about it. A dialog works out what it has seen and
// missed from `change_times` and `recuts`. Only a choreographer is sent the names of the hidden
// sections, which a recut would remove.
pub data Outline {
  key id: Text,
  details: Details,
  length: Count,
  sections: List<PlacedSection>,
  hidden_sections: List<Text>,
  is_in_cast: Bool,
  change_times: List<Int>,
  recuts: List<ListedChange>,
}

pub fn outline(db: State, user: User, id: Str, routine: Routine) -> Outline {
  Outline {
    id,
    details: routine.details,
    length: routine.length,
    sections: sections.placed(db, id, routine),
    hidden_sections: if roles.is_choreographer(user.role) {
      sections.hidden(db, id, routine)
    } else {
      []
    },
    is_in_cast: routine.cast.has(user.id),
    change_times: routine.change_times(),
    recuts: steps.listed_recuts(db, routine),
  }
}

// `mine` is for someone in the cast, and `company` is for staff, until the routine has wrapped.
pub data ListedRoutine { routine: Outline, mine: Progress?, company: Readiness? }

export query list(user: User, db: State, now: Now) -> List<ListedRoutine> {
  access.routines(db, user).map(((id, routine)) => listed(db, user, now, id, routine))
}

fn listed(db: State, user: User, now: Moment, id: Str, routine: Routine) -> ListedRoutine {
  proved require on_record.has_routine(db, id, routine)

  var found = ListedRoutine { routine: outline(db, user, id, routine), mine: none, company: none }
  if routine.cast.has(user.id) {
    found.mine = progress.from_standings(progress.standings_of(db, user, id, routine, user.id))
  }

  if roles.is_staff(user.role) and not routine.details.is_wrapped {
    found.company = shots.readiness(db, user, now, id, routine)
  }

  found
}

export query one(user: User, db: State, id: Text) -> Outline {
  outline(db, user, id, access.routine(db, user, id))
}

// What the choreographer enters for a routine.
pub data Setup { details: Details, length: Count }

// Returns the new routine's id.
export mutation add(edit db: State, edit tx: Tx, setup: Setup) -> Text {
  roles.check_choreographer(tx.role)
  id = tx.new_id()
  db.routines.insert(id, Routine { details: setup.details, length: setup.length })
  id
}

// A dialog that was opened before a recut goes on showing `shown_length`. If that's left as it is,
// the routine keeps the length that it has now.
export mutation update(
  edit db: State,
  edit tx: Tx,
  id: Text,
  edited: Edit<Setup>,
  seen: SeenChanges = SeenChanges {},
  shown_length: Count? = none,
) -> Setup {
  // Clearance goes from the counts that are cut or added, and stays on all the others.
  claim if succeeds and on_record.is_valid(old db) {
    (was, now) = (on_record.length(old db, id), on_record.length(db, id))
    now == result.length
      and on_record.everyone_loses_just(old db, db, id, min(was, now) + 1, max(was, now))
  }

  claim if succeeds and on_record.length(db, id) != on_record.length(old db, id) {
    on_record.has_same_numbers(old db, id, seen, max_count)
  }

  var routine = access.routine_to_set(db, tx, id)
  is_recut = not routine.recuts_since(seen.opened_revision).is_empty()
  untouched = if is_recut { shown_length else routine.length } else { routine.length }
  Setup { details, length } = edited.over(Setup { details: routine.details, length: untouched })
  routine.details = details
  if length != untouched {
    routine.check_numbers(seen, max_count)
    resize(edit routine, tx, length)
    requests.trim(edit db, id, length)
  }

  db.routines.put(id, routine)
  Setup { details, length: routine.length }
}

// This counts as a change of steps. Otherwise counts that were cut and later added again would come
// back with their old clearance.
fn resize(edit routine: Routine, tx: Tx, length: Count) {
  span = Span(min(length, routine.length) + 1, max(length, routine.length))
  note = if length < routine.length { shorter_note } else { longer_note }
  routine.changes.push(Change { span, note, author_id: tx.user_id, at: tx.now })
  routine.length = length
}
