// What makes a stretch usable, in terms of the saved data. The claims in shots.stet use these, and
// nothing here runs. Each `id` is a routine's.
import ../share/counts { Span }
import ./on_record
import ./state { State }
import ./stretch
import ./stretch { Dancer }

pub spec fn can_perform(db: State, now: Moment, id: Str, dancer_id: Str, span: Span) -> Bool {
  on_record.is_in_cast(db, id, dancer_id)
    and not on_record.is_out(db, dancer_id, now)
    and every count in span.first..=span.last { on_record.is_cleared(db, id, dancer_id, count) }
}

// Enough dancers, including all of the leads, could each perform the whole span.
pub spec fn is_usable(
  db: State,
  now: Moment,
  id: Str,
  needed: Int,
  lead_ids: [Text],
  span: Span,
) -> Bool {
  routine = db.routines.row(id) else return false
  span.last <= routine.length
    and routine.cast.keys().count(dancer_id => can_perform(db, now, id, dancer_id, span)) >= needed
    and every lead_id in lead_ids { can_perform(db, now, id, lead_id, span) }
}

// How many of the cast are in.
pub spec fn present(db: State, now: Moment, id: Str) -> Int {
  routine = db.routines.row(id) else return 0
  routine.cast.keys().count(dancer_id => not on_record.is_out(db, dancer_id, now))
}

// `found` is the earliest of the longest usable stretches inside `within`. It's none only if there
// are none.
pub spec fn is_longest(
  db: State,
  now: Moment,
  id: Str,
  needed: Int,
  lead_ids: [Text],
  within: Span,
  found: Span?,
) -> Bool {
  is_sound = if found is some(best) {
    best.is_within(within) and is_usable(db, now, id, needed, lead_ids, best)
  }

  is_sound and every span: Span {
    if span.is_within(within) and is_usable(db, now, id, needed, lead_ids, span) {
      found is some(best) and stretch.is_as_good(best, span.first, span.last)
    }
  }
}

// ## From the saved data to stretch.stet

spec fn is_true_of(db: State, now: Moment, id: Str, dancer: Dancer) -> Bool {
  on_record.is_in_cast(db, id, dancer.id)
    and dancer.is_out == on_record.is_out(db, dancer.id, now)
    and dancer.standings.size == on_record.length(db, id)
    and every count in 1..=dancer.standings.size {
      (dancer.standings[count - 1] is :cleared) == on_record.is_cleared(db, id, dancer.id, count)
    }
}

// `cast` has each dancer in the routine once, as they're saved.
pub spec fn is_cast(db: State, now: Moment, id: Str, lead_ids: [Text], cast: [Dancer]) -> Bool {
  routine = db.routines.row(id) else return false
  cast.map(dancer => dancer.id) == routine.cast.keys() and every dancer in cast {
    is_true_of(db, now, id, dancer) and dancer.is_lead == lead_ids.has(dancer.id)
  }
}

proof fn span_agrees(
  db: State,
  now: Moment,
  id: Str,
  needed: Int,
  lead_ids: [Text],
  cast: [Dancer],
  span: Span,
) {
  require is_cast(db, now, id, lead_ids, cast) and span.last <= on_record.length(db, id)
  require every lead_id in lead_ids { on_record.is_in_cast(db, id, lead_id) }
  claim stretch.is_usable(cast, needed, span.first, span.last)
    == is_usable(db, now, id, needed, lead_ids, span)

  prove every dancer in cast {
    dancer.is_ready(span.first, span.last) == can_perform(db, now, id, dancer.id, span)
  }
}

// stretch.stet finds the same spans usable, except that it knows nothing of a lead who has left the
// cast.
pub spec fn agrees(db: State, now: Moment, id: Str, lead_ids: [Text], cast: [Dancer]) -> Bool {
  has_leads = every lead_id in lead_ids { on_record.is_in_cast(db, id, lead_id) }
  every needed: Int {
    every span: Span {
      if span.last <= on_record.length(db, id) {
        is_usable(db, now, id, needed, lead_ids, span)
          == (has_leads and stretch.is_usable(cast, needed, span.first, span.last))
      }
    }
  }
}

pub proof fn cast_agrees(db: State, now: Moment, id: Str, lead_ids: [Text], cast: [Dancer]) {
  require is_cast(db, now, id, lead_ids, cast)
  claim agrees(db, now, id, lead_ids, cast)

  if every lead_id in lead_ids { on_record.is_in_cast(db, id, lead_id) } {
    prove every needed: Int {
      every span: Span {
        if span.last <= on_record.length(db, id) {
          is_usable(db, now, id, needed, lead_ids, span)
            == stretch.is_usable(cast, needed, span.first, span.last)
        }
      }
    } by {
      span_agrees(db, now, id, needed, lead_ids, cast, span)
    }
  }
}
