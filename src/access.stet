// Who may see and do what. Queries and mutations get their rows from these functions, and don't
// test the user themselves, except by their role.
import calls
import server/backend { Tx, User }
import server/private_rows
import ./clearance { Ruling }
import ./on_record
import ./on_record { RulingKey }
import ./roles
import ./state { CheckRequest, Routine, State }

// ## Routines

fn may_see(user: User, saved: Routine) -> Bool {
  roles.is_staff(user.role) or saved.cast.has(user.id)
}

spec fn is_visible(db: State, user: User, id: Str) -> Bool {
  on_record.is_in_cast(db, id, user.id)
    or (roles.is_staff(user.role) and db.routines.row(id) is not none)
}

// The routines that the user may see, with their ids, oldest first.
pub fn routines(db: State, user: User) -> List<(Text, Routine)> {
  claim every (id, saved) in result {
    is_visible(db, user, id) and on_record.has_routine(db, id, saved)
  }

  claim every id: Text {
    if is_visible(db, user, id) {
      any row in result { row.0 == id }
    }
  }

  db.routines.all().to_list().filter(((_, saved)) => may_see(user, saved))
}

// A dancer can't tell a routine that they aren't in from one that doesn't exist.
pub fn routine(db: State, user: User, id: Str) -> Routine {
  claim succeeds == is_visible(db, user, id)
  claim if succeeds { on_record.has_routine(db, id, result) }

  if db.routines.get(id) is some(saved) and may_see(user, saved) { return saved }
  fail calls.not_found("There's no such routine, or you aren't in its cast.")
}

// For a screen that shows the whole cast.
pub fn routine_to_oversee(db: State, user: User, id: Str) -> Routine {
  roles.check_staff(user.role)
  any_routine(db, id)
}

pub fn routine_to_set(db: State, tx: Tx, id: Str) -> Routine {
  roles.check_choreographer(tx.role)
  any_routine(db, id)
}

fn any_routine(db: State, id: Str) -> Routine {
  db.routines.get(id) else fail calls.not_found("There's no such routine.")
}

// ## Dancers

pub fn routine_of_dancer(db: State, user: User, id: Str, dancer_id: Str) -> Routine {
  check_self_or_staff(user, dancer_id)
  saved = routine(db, user, id)
  check_in_cast(db, saved, dancer_id)
  saved
}

pub fn routine_to_rule_on(db: State, tx: Tx, id: Str, dancer_ids: [Text]) -> Routine {
  roles.check_staff(tx.role)
  if dancer_ids.has(tx.user_id) {
    fail calls.forbidden("Someone else has to rule on your own dancing.")
  }

  saved = any_routine(db, id)
  for dancer_id in dancer_ids { check_in_cast(db, saved, dancer_id) }
  saved
}

// Whether a screen should offer what `routine_to_rule_on` allows.
pub fn may_rule_on(user: User, dancer_id: Str) -> Bool {
  roles.is_staff(user.role) and user.id != dancer_id
}

// Gives the oldest first. Only this and `take_backs` let a call read a ruling (main.stet).
pub fn rulings(db: State, user: User, routine_id: Str, dancer_id: Str) -> List<Ruling> {
  claim succeeds == (user.id == dancer_id or user.role >= roles.Role.assistant.rank())
  claim if succeeds and db.routines.row(routine_id) is some(saved) {
    every count: Int {
      clearance.is_cleared(saved.changes, result, count)
        == on_record.is_cleared(db, routine_id, dancer_id, count)
    }
  }

  claim every key: RulingKey {
    if succeeds and key.0 == routine_id and key.1 == dancer_id and on_record.is_newest(db, key) {
      ends_with_newest(db, key, result)
    }
  }

  check_self_or_staff(user, dancer_id)
  reader = private_rows.read_as(dancer_id)
  stored = db.rulings.all().under((routine_id, dancer_id)).to_list()
  found =
    stored.map(((_, row)) => copy (row.read(reader) else panic("a ruling's owner is in its key")))
  prove every count: Int {
    if db.routines.row(routine_id) is some(saved) {
      clearance.is_cleared(saved.changes, found, count)
          == on_record.is_cleared(db, routine_id, dancer_id, count)
        and if stored.size > 0 {
          clearance.is_cleared(saved.changes, found[..stored.size - 1], count)
            == on_record.is_cleared_before(db, stored[stored.size - 1].0, count)
        }
    }
  } by {
    on_record.list_agrees(db, routine_id, dancer_id, stored, found, count)
  }

  found
}

// The list's last ruling is the one with this key, and the rest are those before it.
pub spec fn ends_with_newest(db: State, key: RulingKey, found: [Ruling]) -> Bool {
  found.size > 0
    and identical(on_record.ruling(db, key), some(found[found.size - 1]))
    and every count: Int {
      if db.routines.row(key.0) is some(saved) {
        clearance.is_cleared(saved.changes, found[..found.size - 1], count)
          == on_record.is_cleared_before(db, key, count)
      }
    }
}

pub fn newest_ruling_id(db: State, user: User, routine_id: Str, dancer_id: Str) -> Text? {
  claim succeeds == is_self_or_staff(user, dancer_id)
  claim every id: Text {
    if succeeds {
      (result == id) == on_record.is_newest(db, (routine_id, dancer_id, id))
    }
  }

  check_self_or_staff(user, dancer_id)
  for newest in db.rulings.all().under((routine_id, dancer_id)).reversed() { return newest.key().2 }
  none
}

// With no `dancer_id`, this gives those of everyone who has ever been in the routine's cast.
pub fn take_backs(
  db: State,
  user: User,
  routine_id: Str,
  dancer_id: Text?,
) -> List<(RulingKey, Ruling)> {
  claim succeeds == roles.is_staff(user.role)
  claim if succeeds {
    every (key, saved) in result {
      is_take_back_of(db, routine_id, dancer_id, key)
        and identical(on_record.ruling(db, key), some(saved))
    }
  }

  claim every key: RulingKey {
    if succeeds and is_take_back_of(db, routine_id, dancer_id, key) {
      any row in result { row.0 == key }
    }
  }

  roles.check_staff(user.role)
  stored = match dancer_id {
    some(id) => db.rulings.all().under((routine_id, id)).to_list()
    none => db.rulings.all().under(routine_id).to_list()
  }

  stored.filter_map(((key, row)) => {
    saved = row.read(private_rows.read_as(key.1)) else panic("a ruling's owner is in its key")
    if saved.verdict is :taken_back { (key, copy saved) } else { none }
  })
}

spec fn is_take_back_of(db: State, routine_id: Str, dancer_id: Text?, key: RulingKey) -> Bool {
  key.0 == routine_id
    and (dancer_id is none or dancer_id == key.1)
    and on_record.is_take_back(db, key)
}

fn is_self_or_staff(user: User, dancer_id: Str) -> Bool {
  user.id == dancer_id or roles.is_staff(user.role)
}

pub fn check_self_or_staff(user: User, dancer_id: Str) {
  if not is_self_or_staff(user, dancer_id) {
    fail calls.forbidden("That's only for that dancer and the staff.")
  }
}

fn check_in_cast(db: State, saved: Routine, dancer_id: Str) {
  if saved.cast.has(dancer_id) { return }
  fail calls.not_found("{db.names.get(dancer_id) else "That dancer"} isn't in this routine's cast.")
}

// ## Requests

pub spec fn is_listed_for(db: State, user: User, id: Str) -> Bool {
  db.requests.row(id) is some(asked) and (asked.dancer_id == user.id or roles.is_staff(user.role))
}

// The requests that the user may see, with their ids, oldest first.
pub fn requests(db: State, user: User) -> List<(Text, CheckRequest)> {
  claim every (id, saved) in result {
    is_listed_for(db, user, id) and identical(db.requests.row(id), some(saved))
  }

  claim every id: Text {
    if is_listed_for(db, user, id) {
      any row in result { row.0 == id }
    }
  }

  db.requests.all().to_list().filter(((_, saved)) => is_self_or_staff(user, saved.dancer_id))
}

pub fn requests_of(
  db: State,
  user: User,
  routine_id: Str,
  dancer_id: Str,
) -> List<(Text, CheckRequest)> {
  claim succeeds
    == (is_self_or_staff(user, dancer_id) and on_record.is_in_cast(db, routine_id, dancer_id))
  claim if succeeds {
    every (id, saved) in result {
      on_record.is_request_of(db, routine_id, dancer_id, id)
        and identical(db.requests.row(id), some(saved))
    }
  }

  claim every id: Text {
    if succeeds and on_record.is_request_of(db, routine_id, dancer_id, id) {
      any row in result { row.0 == id }
    }
  }

  _ = routine_of_dancer(db, user, routine_id, dancer_id)
  db.requests.all_with_key(it => it.part, (routine_id, dancer_id)).to_list()
}

// Only staff have a queue.
pub fn queue_size(db: State, user: User) -> Int {
  if roles.is_staff(user.role) { db.requests.size() } else { 0 }
}

pub fn request_to_answer(db: State, rank: Int, id: Str) -> CheckRequest? {
  roles.check_staff(rank)
  db.requests.get(id)
}

pub fn check_own_request(db: State, tx: Tx, id: Str) {
  if db.requests.get(id)?.dancer_id != tx.user_id {
    fail calls.not_found("That request has already been answered or canceled.")
  }
}
