// What sign-offs, take-backs and undos have in common. Each is saved as a ruling on its dancer.
import server/backend { Tx }
import server/private_rows { Private }
import ../share/counts { Span }
import ./clearance { Ruling }
import ./on_record
import ./on_record { RulingKey }
import ./roles
import ./state { State }

pub spec fn may_rule_on(
  db: State,
  tx: Tx,
  routine_id: Str,
  dancer_ids: [Text],
  span: Span,
) -> Bool {
  roles.is_staff(tx.role)
    and span.last <= on_record.length(db, routine_id)
    and dancer_ids.size > 0
    and every dancer_id in dancer_ids {
      dancer_id != tx.user_id and on_record.is_in_cast(db, routine_id, dancer_id)
    }
}

// Gives each dancer their own copy of the ruling.
pub fn add(edit db: State, routine_id: Str, dancer_ids: [Text], id: Str, ruling: Ruling) {
  claim identical(db.routines, (old db).routines)
  claim on_record.adds_just(old db, db, routine_id, dancer_ids, id, ruling)
  claim every dancer_id in dancer_ids {
    every count: Int {
      if db.routines.row(routine_id) is some(routine) and ruling.is_about(routine.changes, count) {
        on_record.is_cleared(db, routine_id, dancer_id, count)
          == ruling.clears(routine.changes, count)
      }
    }
  }

  // The store promises that a new id sorts last, but a proof doesn't know that.
  if dancer_ids.any(dancer_id => has_later_ruling(db, (routine_id, dancer_id, id))) {
    panic("a new ruling has to come after its dancer's others")
  }

  distinct_ids = Set.of(dancer_ids)
  for dancer_id in distinct_ids {
    invariant every key: RulingKey {
      was = (old db).rulings.row(key)
      if key.0 == routine_id and key.2 == id and dancer_ids.has(key.1) and not _rest.has(key.1) {
        was is none and identical(db.rulings.row(key), some(Private(key.1, ruling)))
      } else {
        identical(db.rulings.row(key), was)
      }
    }

    db.rulings.insert((routine_id, dancer_id, id), Private(dancer_id, ruling))
  }

  prove every dancer_id in dancer_ids {
    every count: Int {
      if ruling.is_about(on_record.changes(db, routine_id), count) {
        on_record.is_last_word(db, (routine_id, dancer_id, id), count)
      }
    }
  }
}

fn has_later_ruling(db: State, key: RulingKey) -> Bool {
  claim result or every other: RulingKey {
    if other.0 == key.0 and other.1 == key.1 and key < other { db.rulings.row(other) is none }
  }

  for newest in db.rulings.all().under((key.0, key.1)).reversed() { return key < newest.key() }
  false
}
