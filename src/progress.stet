// What a dancer is cleared on, and where their gaps are.
import server/backend { User }
import ../share/counts
import ../share/counts { Span }
import ../share/stamps
import ../share/stamps { Stamp }
import ./access
import ./account
import ./clearance
import ./clearance { Ruling, Standing, Verdict }
import ./on_record
import ./roles
import ./state { Routine, State }
import ./whereabouts
import ./whereabouts { Whereabouts }

pub fn standings_of(
  db: State,
  user: User,
  routine_id: Str,
  routine: Routine,
  dancer_id: Str,
) -> List<Standing> {
  proved require on_record.has_routine(db, routine_id, routine)
  claim succeeds == (user.id == dancer_id or roles.is_staff(user.role))
  claim if succeeds {
    result.size == routine.length and every i, standing in result {
      (standing is :cleared) == on_record.is_cleared(db, routine_id, dancer_id, i + 1)
    }
  }

  clearance.standings(
    routine.length,
    routine.changes,
    access.rulings(db, user, routine_id, dancer_id),
  )
}

pub fn is_cleared_on(standings: [Standing], span: Span) -> Bool {
  require span.last <= standings.size
  claim result == every count in span.first..=span.last { standings[count - 1] is :cleared }

  standings[span.first - 1..span.last].all(standing => standing is :cleared)
}

// `gaps` has every count that isn't cleared, and `changed` has those that a change took away.
pub data Progress { cleared: List<Span>, gaps: List<Span>, changed: List<Span> }

pub spec fn Progress.is_true_of(self, db: State, routine_id: Str, dancer_id: Str) -> Bool {
  every count: Int {
    exists = 1 <= count <= on_record.length(db, routine_id)
    is_cleared = on_record.is_cleared(db, routine_id, dancer_id, count)
    counts.covers(@cleared, count) == (exists and is_cleared)
      and counts.covers(@gaps, count) == (exists and not is_cleared)
  }
}

pub spec fn Progress.shows(self, standings: [Standing]) -> Bool {
  every count: Int {
    exists = 1 <= count <= standings.size
    counts.covers(@cleared, count) == (exists and standings[count - 1] is :cleared)
      and counts.covers(@gaps, count) == (exists and standings[count - 1] is not :cleared)
  }
}

pub fn from_standings(standings: [Standing]) -> Progress {
  require standings.size <= counts.max_count
  claim result.shows(standings)

  Progress {
    cleared: counts.spans_of(standings.map(standing => standing is :cleared)),
    gaps: counts.spans_of(standings.map(standing => standing is not :cleared)),
    changed: counts.spans_of(standings.map(standing => standing is :changed)),
  }
}

pub data ListedRuling {
  verdict: Verdict,
  watched: Span,
  spans: List<Span>,
  whereabouts: Whereabouts?,
  note: Text,
  author: Text,
  at: Moment,
}

// The rulings are newest first. `undoable_id` is the first one's, if it's a take-back that the
// viewer can undo. `latest_change` says how the counts in `progress` are numbered.
pub data Record {
  name: Text,
  progress: Progress,
  latest_change: Stamp,
  rulings: List<ListedRuling>,
  undoable_id: Text?,
}

export query of_dancer(user: User, db: State, routine_id: Text, dancer_id: Text) -> Record {
  claim succeeds
    == ((user.id == dancer_id or roles.is_staff(user.role))
      and on_record.is_in_cast(db, routine_id, dancer_id))
  claim if succeeds { result.progress.is_true_of(db, routine_id, dancer_id) }
  claim every id: Text {
    key = (routine_id, dancer_id, id)
    if succeeds {
      (result.undoable_id == id)
        == (roles.is_staff(user.role)
          and user.id != dancer_id
          and on_record.is_newest(db, key)
          and any count: Int { on_record.is_undoable(db, key, count) })
    }
  }

  routine = access.routine_of_dancer(db, user, routine_id, dancer_id)
  rulings = access.rulings(db, user, routine_id, dancer_id)
  undoable = clearance.undoable(routine.length, routine.changes, rulings)
  prove undoable.is_empty() or counts.covers(undoable, undoable[0].first)
  can_undo = access.may_rule_on(user, dancer_id) and not undoable.is_empty()
  Record {
    name: account.name_of(db, dancer_id),
    progress: from_standings(clearance.standings(routine.length, routine.changes, rulings)),
    latest_change: stamps.latest(routine.change_times()),
    rulings: rulings.reversed().map(ruling => listed(db, routine, ruling)),
    undoable_id: if can_undo {
      access.newest_ruling_id(db, user, routine_id, dancer_id)
    } else {
      none
    },
  }
}

fn listed(db: State, routine: Routine, ruling: Ruling) -> ListedRuling {
  Ruling { verdict, watched, spans, note, author_id, at, .. } = ruling
  ListedRuling {
    verdict,
    watched,
    spans,
    whereabouts: whereabouts.of_ruling(routine, ruling),
    note,
    author: account.name_of(db, author_id),
    at,
  }
}
