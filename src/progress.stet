// What a dancer is cleared on, and where their gaps are.
import server/backend { User }
import ../share/counts
import ../share/counts { Span }
import ./access
import ./account
import ./clearance
import ./clearance { Ruling, Standing, Verdict }
import ./state { Routine, State }

pub fn standings_of(
  db: State,
  user: User,
  routine_id: Str,
  routine: Routine,
  dancer_id: Str,
) -> List<Standing> {
  clearance.standings(
    routine.length,
    routine.changes,
    access.rulings(db, user, routine_id, dancer_id),
  )
}

// `gaps` has every count that isn't cleared, and `changed` has those that a change took away.
pub data Progress { cleared: List<Span>, gaps: List<Span>, changed: List<Span> }

pub fn from_standings(standings: [Standing]) -> Progress {
  require standings.size <= counts.max_count
  claim every i, standing in standings {
    counts.covers(result.cleared, i + 1) == (standing is :cleared)
      and counts.covers(result.gaps, i + 1) == (standing is not :cleared)
  }

  Progress {
    cleared: counts.spans_of(standings.map(standing => standing is :cleared)),
    gaps: counts.spans_of(standings.map(standing => standing is not :cleared)),
    changed: counts.spans_of(standings.map(standing => standing is :changed)),
  }
}

pub data ListedRuling {
  verdict: Verdict,
  watched: Span,
  spans: List<Span>,
  note: Text,
  author: Text,
  at: Moment,
}

// The rulings are newest first.
pub data Record { name: Text, progress: Progress, rulings: List<ListedRuling> }

export query of_dancer(user: User, db: State, routine_id: Text, dancer_id: Text) -> Record {
  routine = access.routine_of_dancer(db, user, routine_id, dancer_id)
  rulings = access.rulings(db, user, routine_id, dancer_id)
  Record {
    name: account.name_of(db, dancer_id),
    progress: from_standings(clearance.standings(routine.length, routine.changes, rulings)),
    rulings: rulings.reversed().map(ruling => listed(db, ruling)),
  }
}

fn listed(db: State, ruling: Ruling) -> ListedRuling {
  Ruling { verdict, watched, spans, note, author_id, at, .. } = ruling
  ListedRuling { verdict, watched, spans, note, author: account.name_of(db, author_id), at }
}
