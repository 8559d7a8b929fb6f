// Staff take a dancer's clearance back, as when a sign-off was a mistake.
import server/backend { Tx, User }
import ../share/counts { Span }
import ../share/seen_changes { SeenChanges }
import ./access
import ./account
import ./clearance { Note, Ruling }
import ./on_record
import ./on_record { RulingKey }
import ./roles
import ./rulings
import ./state { Routine, State }
import ./whereabouts
import ./whereabouts { Whereabouts }

export mutation make(
  edit db: State,
  edit tx: Tx,
  routine_id: Text,
  dancer_id: Text,
  span: Span,
  note: Note,
  seen: SeenChanges = SeenChanges {},
) {
  claim succeeds
    == (rulings.may_rule_on(old db, old tx, routine_id, [dancer_id], span)
      and on_record.has_same_numbers(old db, routine_id, seen, span.last))
  claim if succeeds {
    on_record.sets_just(old db, db, routine_id, [dancer_id], [span], is_given: false)
  }

  // It's recorded even where there was no clearance to remove, so that it stops an open screen.
  claim if succeeds {
    any key: RulingKey {
      key.0 == routine_id
        and key.1 == dancer_id
        and (old db).rulings.row(key) is none
        and on_record.ruling(db, key) is some(added)
        and added.verdict is :taken_back
        and added.spans == [span]
    }
  }

  routine = access.routine_to_rule_on(db, tx, routine_id, [dancer_id])
  routine.check_numbers(seen, span.last)
  routine.check_has(span)
  ruling = Ruling {
    verdict: :taken_back,
    watched: span,
    spans: [span],
    revision: routine.changes.size,
    note,
    author_id: tx.user_id,
    at: tx.now,
  }

  id = tx.new_id()
  rulings.add(edit db, routine_id, [dancer_id], id, ruling)
  prove identical(on_record.ruling(db, (routine_id, dancer_id, id)), some(ruling))
}

pub data ListedTakeBack {
  key id: Text,
  dancer_id: Text,
  dancer: Text,
  spans: List<Span>,
  whereabouts: Whereabouts?,
  note: Text,
  author: Text,
  at: Moment,
}

// This has those of dancers who have left the cast too, since one may be cast again, and added to a
// screen that's open.
export query list(user: User, db: State, routine_id: Text) -> List<ListedTakeBack> {
  claim if succeeds { roles.is_staff(user.role) }

  listed(db, user, routine_id, access.routine_to_oversee(db, user, routine_id), none)
}

// Gives the newest first.
pub fn listed(
  db: State,
  user: User,
  routine_id: Str,
  routine: Routine,
  dancer_id: Text?,
) -> List<ListedTakeBack> {
  var found = access.take_backs(db, user, routine_id, dancer_id)
    .map(((key, saved)) => ListedTakeBack {
      id: key.2,
      dancer_id: key.1,
      dancer: account.name_of(db, key.1),
      spans: saved.spans,
      whereabouts: whereabouts.of_ruling(routine, saved),
      note: saved.note,
      author: account.name_of(db, saved.author_id),
      at: saved.at,
    })

  found.sort_by(shown => shown.id)
  found.reversed()
}
