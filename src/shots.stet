// Tells the staff what could be filmed today.
import extra/text_order
import server/backend { Now, User }
import ../share/counts { Span }
import ./absences
import ./access
import ./account
import ./clearance { Standing }
import ./on_record
import ./progress
import ./progress { Progress }
import ./roles
import ./sections
import ./state { Routine, State }
import ./stretch
import ./stretch { Dancer }
import ./usable

pub type Headcount = Int where it >= 1, "A shot needs at least one dancer."

// With no `needed`, it's for everyone who is in today. With no section, it may be anywhere.
pub data Shot { needed: Headcount? = none, lead_ids: List<Text> = [], section_id: Text? = none }

pub data ChartRow {
  key id: Text,
  name: Text,
  progress: Progress,
  is_out: Bool,
  is_in_stretch: Bool,
}

// The longest stretch that there is for this many dancers.
pub data TradeOff { key dancers: Headcount, span: Span }

pub data Plan { needed: Int, span: Span?, rows: List<ChartRow>, trade_offs: List<TradeOff> }

export query plan(user: User, db: State, now: Now, id: Text, shot: Shot) -> Plan {
  claim succeeds == (roles.is_staff(user.role) and db.routines.row(id) is not none)
  claim if succeeds {
    result.needed == (shot.needed else max(1, usable.present(db, now, id)))
  }

  claim if succeeds and db.routines.row(id) is some(saved) {
    scope = sections.span_or_whole(db, id, saved, shot.section_id)
    usable.is_longest(db, now, id, result.needed, shot.lead_ids, scope, result.span)
  }

  routine = access.routine_to_oversee(db, user, id)
  cast = cast_of(db, user, now, id, routine, shot.lead_ids)
  within = sections.span_or_whole(db, id, routine, shot.section_id)
  needed = shot.needed else everyone_in(cast)

  // A saved link may name a lead who has since left the cast.
  has_leads = shot.lead_ids.all(lead_id => routine.cast.has(lead_id))
  span = if has_leads { stretch.longest(cast, needed, within) } else { none }
  prove every other: Span {
    if has_leads and other.is_within(within) {
      stretch.is_usable(cast, needed, other.first, other.last)
        == usable.is_usable(db, now, id, needed, shot.lead_ids, other)
    }
  } by {
    usable.cast_agrees(db, now, id, needed, shot.lead_ids, cast, other)
  }

  Plan {
    needed,
    span,
    rows: chart(db, cast, span),
    trade_offs: if has_leads { trade_offs(cast, within) } else { [] },
  }
}

// `together` is what everyone who is in today has in common, and `span` is its longest stretch.
pub data Readiness { cast_size: Int, present: Int, together: Progress, span: Span? }

pub fn readiness(db: State, user: User, now: Moment, id: Str, routine: Routine) -> Readiness {
  proved require on_record.has_routine(db, id, routine)

  cast = cast_of(db, user, now, id, routine, [])
  needed = everyone_in(cast)
  in_common = List.filled_by(routine.length, i => {
    if stretch.can_shoot(cast, needed, Span(i + 1, i + 1)) {
      Standing.cleared
    } else {
      Standing.not_cleared
    }
  })

  Readiness {
    cast_size: cast.size,
    present: cast.count(dancer => not dancer.is_out),
    together: progress.from_standings(in_common),
    span: stretch.longest(cast, needed, Span(1, routine.length)),
  }
}

fn cast_of(
  db: State,
  user: User,
  now: Moment,
  id: Str,
  routine: Routine,
  lead_ids: [Text],
) -> List<Dancer> {
  proved require on_record.has_routine(db, id, routine)
  claim if roles.is_staff(user.role) { succeeds }
  claim if succeeds { usable.is_cast(db, now, id, lead_ids, result) }

  routine.cast.map(
    dancer_id => Dancer(
      dancer_id,
      progress.standings_of(db, user, id, routine, dancer_id),
      is_lead: lead_ids.has(dancer_id),
      is_out: absences.back_at(db, dancer_id, now) is not none,
    )
  )
}

// This is at least 1, since the whole routine would be usable for a shot of nobody.
fn everyone_in(cast: [Dancer]) -> Int { max(1, cast.count(dancer => not dancer.is_out)) }

fn chart(db: State, cast: [Dancer], span: Span?) -> List<ChartRow> {
  performers = if span is some(found) { stretch.performers(cast, found) } else { [] }
  var rows = cast.map(dancer => ChartRow {
    id: dancer.id,
    name: account.name_of(db, dancer.id),
    progress: progress.from_standings(dancer.standings),
    is_out: dancer.is_out,
    is_in_stretch: performers.any(performer => performer.id == dancer.id),
  })

  text_order.sort_by(edit rows, row => row.name)
  rows
}

// Starts with the most dancers, and lists a smaller number only if it gives a longer stretch.
fn trade_offs(cast: [Dancer], within: Span) -> List<TradeOff> {
  var found = List<TradeOff>()
  for dancers in reverse 1..cast.size + 1 {
    span = stretch.longest(cast, dancers, within) else continue
    if span.length() > (found.last()?.span.length() else 0) {
      found.push(TradeOff { dancers, span })
    }
  }

  found
}
