// Dancers who can't perform today. No reason is asked for or saved.
import calls
import server/backend { Now, Tx, User }
import ./access
import ./state { State }

// Returns none unless they're out now.
pub fn back_at(db: State, dancer_id: Str, now: Moment) -> Moment? {
  back = try db.absences.get(dancer_id)
  if now < back { back } else { none }
}

export query mine(user: User, db: State, now: Now) -> Moment? { back_at(db, user.id, now) }

export mutation mark_out(user: User, edit db: State, edit tx: Tx, dancer_id: Text, back: Moment) {
  access.check_self_or_staff(user, dancer_id)
  if not db.names.has(dancer_id) { fail calls.not_found("There's no such dancer.") }
  if back <= tx.now { fail calls.invalid("Choose a day after today.") }
  db.absences.put(dancer_id, back)
}

export mutation mark_in(user: User, edit db: State, dancer_id: Text) {
  access.check_self_or_staff(user, dancer_id)
  db.absences.remove(dancer_id)
}
