// Who dances in each routine.
import calls
import fields
import extra/text_order
import server/backend { Now, Tx, User }
import ./absences
import ./access
import ./account
import ./on_record
import ./progress
import ./requests
import ./state { State }

// `back_at` is none for someone who is in today.
pub data CastMember { key id: Text, name: Text, counts_cleared: Int, back_at: Moment? }

pub CastMember is fields.Fields

export query list(user: User, db: State, now: Now, id: Text) -> List<CastMember> {
  routine = access.routine_to_oversee(db, user, id)
  var cast = routine.cast.map(dancer_id => CastMember {
    id: dancer_id,
    name: account.name_of(db, dancer_id),
    counts_cleared: progress.standings_of(db, user, id, routine, dancer_id)
      .count(it => it is :cleared),
    back_at: absences.back_at(db, dancer_id, now),
  })

  text_order.sort_by(edit cast, member => member.name)
  cast
}

export mutation add(edit db: State, edit tx: Tx, id: Text, dancer_ids: List<Text>) {
  var routine = access.routine_to_set(db, tx, id)
  if dancer_ids.is_empty() { fail calls.invalid("Choose at least one dancer.") }
  for dancer_id in dancer_ids {
    if tx.members.get(dancer_id)?.disabled != false {
      fail calls.invalid("One of those dancers has left the production.")
    }

    routine.cast.add(dancer_id)
  }

  db.routines.put(id, routine)
}

export mutation remove(edit db: State, edit tx: Tx, id: Text, dancer_id: Text) {
  _ = access.routine_to_set(db, tx, id)
  release(edit db, id, dancer_id)
}

// For someone who has left the production, so that no shot is planned around them.
pub fn release_everywhere(edit db: State, dancer_id: Str) {
  for id in db.routines.all().keys() {
    invariant on_record.adds_no_request(old db, db)
    invariant every other: Text {
      (now, was) = (db.routines.row(other), (old db).routines.row(other))
      identical(now?.changes, was?.changes) and now?.length == was?.length
    }

    release(edit db, id, dancer_id)
  }
}

fn release(edit db: State, id: Str, dancer_id: Str) {
  _ = db.routines.update(id, routine => { routine.cast.swap_remove(dancer_id) })
  requests.close_all(edit db, id, dancer_id)
}
