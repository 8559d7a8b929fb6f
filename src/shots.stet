// Tells the staff what could be filmed today.
import extra/text_order
import server/backend { Now, User }
import ../share/counts { Span }
import ./absences
import ./access
import ./account
import ./clearance { Standing }
import ./on_record
import ./progress
import ./progress { Progress }
import ./roles
import ./sections
import ./state { Routine, State }
import ./stretch
import ./stretch { Dancer }
import ./usable

pub type Headcount = Int where it >= 1, "A shot needs at least one dancer."

// With no `needed`, it's for everyone who is in today. With no section, it may be anywhere.
pub data Shot { needed: Headcount? = none, lead_ids: List<Text> = [], section_id: Text? = none }

pub data ChartRow {
  key id: Text,
  name: Text,
  progress: Progress,
  is_out: Bool,
  is_in_stretch: Bool,
}

// The longest stretch that there is for this many dancers.
pub data TradeOff { key dancers: Headcount, span: Span }

pub data Plan { needed: Int, span: Span?, rows: List<ChartRow>, trade_offs: List<TradeOff> }

export query plan(user: User, db: State, now: Now, id: Text, shot: Shot) -> Plan {
  claim succeeds == (roles.is_staff(user.role) and db.routines.row(id) is not none)
  claim if succeeds {
    result.needed == (shot.needed else max(1, usable.present(db, now, id)))
  }

  claim if succeeds and db.routines.row(id) is some(saved) {
    scope = sections.span_or_whole(db, id, saved, shot.section_id)
    usable.is_longest(db, now, id, result.needed, shot.lead_ids, scope, result.span)
  }

  claim if succeeds { is_chart(db, now, id, result.span, result.rows) }
  claim if succeeds and db.routines.row(id) is some(saved) {
    scope = sections.span_or_whole(db, id, saved, shot.section_id)
    are_trade_offs(db, now, id, shot.lead_ids, scope, result.trade_offs)
  }

  // A shot is never offered with too few dancers to fill it.
  claim if succeeds and result.span is not none {
    result.rows.count(row => row.is_in_stretch) >= (shot.needed else 1)
  }

  routine = access.routine_to_oversee(db, user, id)
  cast = cast_of(db, user, now, id, routine, shot.lead_ids)
  within = sections.span_or_whole(db, id, routine, shot.section_id)
  needed = shot.needed else everyone_in(cast)

  // A saved link may name a lead who has since left the cast.
  has_leads = shot.lead_ids.all(lead_id => routine.cast.has(lead_id))
  span = if has_leads { stretch.longest(cast, needed, within) } else { none }
  Plan {
    needed,
    span,
    rows: chart(db, cast, span),
    trade_offs: if has_leads { trade_offs(cast, within) } else { [] },
  }
}

// Each of the cast has one row, and is in the stretch just if they could perform it.
spec fn is_chart(db: State, now: Moment, id: Str, span: Span?, rows: [ChartRow]) -> Bool {
  routine = db.routines.row(id) else return false
  is_permutation(rows.map(row => row.id), routine.cast.keys()) and every row in rows {
    row.is_in_stretch == (span is some(found) and usable.can_perform(db, now, id, row.id, found))
      and row.is_out == on_record.is_out(db, row.id, now)
      and row.name == (db.names.row(row.id) else "Someone")
      and row.progress.is_true_of(db, id, row.id)
  }
}

// Each is the longest for its number of dancers, and no usable stretch beats them all.
spec fn are_trade_offs(
  db: State,
  now: Moment,
  id: Str,
  lead_ids: [Text],
  within: Span,
  listed: [TradeOff],
) -> Bool {
  is_ranked(listed)
    and (every it in listed {
      usable.is_longest(db, now, id, it.dancers, lead_ids, within, it.span)
    })
    and every needed: Headcount {
      every span: Span {
        if span.is_within(within) and usable.is_usable(db, now, id, needed, lead_ids, span) {
          has_match(listed, needed, span)
        }
      }
    }
}

spec fn has_match(listed: [TradeOff], needed: Int, span: Span) -> Bool {
  any it in listed { it.dancers >= needed and it.span.length() >= span.length() }
}

spec fn is_ranked(listed: [TradeOff]) -> Bool {
  every i in 1..listed.size {
    listed[i].dancers < listed[i - 1].dancers
      and listed[i].span.length() > listed[i - 1].span.length()
  }
}

// `together` is what everyone who is in today has in common, and `span` is its longest stretch.
pub data Readiness { cast_size: Int, present: Int, together: Progress, span: Span? }

pub fn readiness(db: State, user: User, now: Moment, id: Str, routine: Routine) -> Readiness {
  proved require on_record.has_routine(db, id, routine)
  claim if succeeds {
    result.present == usable.present(db, now, id)
      and usable.is_longest(
        db,
        now,
        id,
        max(1, result.present),
        [],
        Span(1, routine.length),
        result.span,
      )
  }

  cast = cast_of(db, user, now, id, routine, [])
  needed = everyone_in(cast)
  in_common = List.filled_by(routine.length, i => {
    if stretch.can_shoot(cast, needed, Span(i + 1, i + 1)) {
      Standing.cleared
    } else {
      Standing.not_cleared
    }
  })

  Readiness {
    cast_size: cast.size,
    present: cast.count(dancer => not dancer.is_out),
    together: progress.from_standings(in_common),
    span: stretch.longest(cast, needed, Span(1, routine.length)),
  }
}

fn cast_of(
  db: State,
  user: User,
  now: Moment,
  id: Str,
  routine: Routine,
  lead_ids: [Text],
) -> List<Dancer> {
  proved require on_record.has_routine(db, id, routine)
  claim if roles.is_staff(user.role) { succeeds }
  claim if succeeds { usable.is_cast(db, now, id, lead_ids, result) }
  claim if succeeds { usable.agrees(db, now, id, lead_ids, result) } by {
    usable.cast_agrees(db, now, id, lead_ids, result)
  }

  routine.cast.map(
    dancer_id => Dancer(
      dancer_id,
      progress.standings_of(db, user, id, routine, dancer_id),
      is_lead: lead_ids.has(dancer_id),
      is_out: absences.back_at(db, dancer_id, now) is not none,
    )
  )
}

// This is at least 1, since the whole routine would be usable for a shot of nobody.
fn everyone_in(cast: [Dancer]) -> Int { max(1, cast.count(dancer => not dancer.is_out)) }

fn chart(db: State, cast: [Dancer], span: Span?) -> List<ChartRow> {
  proved require cast.all_distinct(dancer => dancer.id)
  claim is_permutation(result.map(row => row.id), cast.map(dancer => dancer.id))
  claim every row in result {
    any dancer in cast {
      row.id == dancer.id
        and row.is_out == dancer.is_out
        and row.name == (db.names.row(row.id) else "Someone")
        and row.progress.shows(dancer.standings)
        and row.is_in_stretch == (span is some(found) and dancer.is_ready(found.first, found.last))
    }
  }

  claim if span is some(found) {
    result.count(row => row.is_in_stretch)
      == cast.count(dancer => dancer.is_ready(found.first, found.last))
  }

  performers = if span is some(found) { stretch.performers(cast, found) } else { [] }
  var rows = cast.map(dancer => ChartRow {
    id: dancer.id,
    name: account.name_of(db, dancer.id),
    progress: progress.from_standings(dancer.standings),
    is_out: dancer.is_out,
    is_in_stretch: performers.any(performer => performer.id == dancer.id),
  })

  // A proof can follow this sort, but not text_order's own.
  rows.sort_by(row => text_order.sort_key(row.name))
  rows
}

// Starts with the most dancers, and lists a smaller number only if it gives a longer stretch.
fn trade_offs(cast: [Dancer], within: Span) -> List<TradeOff> {
  claim is_ranked(result)
  claim every it in result { stretch.is_longest(cast, it.dancers, within, it.span) }
  claim every needed: Headcount {
    every other: Span {
      if other.is_within(within) and stretch.is_usable(cast, needed, other.first, other.last) {
        has_match(result, needed, other)
      }
    }
  }

  records = stretch.longest_for_each(cast, within)
  var found = List<TradeOff>()
  for dancers in reverse 1..cast.size + 1 {
    invariant every it in found { it.dancers >= dancers }
    invariant every i, record in records {
      if i >= dancers and record is some(best) { has_match(found, i + 1, best) }
    }

    span = records[dancers - 1] else continue
    if span.length() > (found.last()?.span.length() else 0) {
      found.push(TradeOff { dancers, span })
    }

    prove found.last() is some(it) and it.dancers >= dancers and it.span.length() >= span.length()
  }

  prove every needed: Headcount {
    every other: Span {
      if other.is_within(within) and stretch.is_usable(cast, needed, other.first, other.last) {
        needed <= cast.size
          and records[needed - 1] is some(best)
          and best.length() >= other.length()
      }
    }
  }

  found
}
