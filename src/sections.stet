// A routine's named parts, such as its chorus. They're landmarks, and have no bearing on clearance.
import calls { Edit, Seen }
import server/backend { Tx }
import ../share/counts { Count, Span }
import ./access
import ./clearance { Note }
import ./state { Routine, State, Title }

pub data Section { name: Title, first: Count, steps: Note }
pub data PlacedSection { key id: Text, section: Section, span: Span }

fn shown(saved: state.Section) -> Section {
  Section { name: saved.name, first: saved.first, steps: saved.steps }
}

// Returns the sections in order. One that starts after the routine's end, because counts were cut,
// is left out.
pub fn placed(db: State, routine_id: Str, routine: Routine) -> List<PlacedSection> {
  var rows = db.sections.all().under(routine_id).to_list()
  rows.retain(((_, section)) => section.first <= routine.length)
  rows.sort_by(((_, section)) => section.first)
  List.filled_by(rows.size, i => {
    ((_, id), section) = rows[i]
    last = if rows.get(i + 1) is some((_, next)) { next.first - 1 } else { routine.length }
    PlacedSection { id, section: shown(section), span: Span(section.first, last) }
  })
}

export mutation add(edit db: State, edit tx: Tx, routine_id: Text, section: Section) {
  routine = access.routine_to_set(db, tx, routine_id)
  save(edit db, routine, (routine_id, tx.new_id()), section)
}

export mutation update(
  edit db: State,
  edit tx: Tx,
  routine_id: Text,
  id: Text,
  edited: Edit<Section>,
) -> Section {
  routine = access.routine_to_set(db, tx, routine_id)
  saved =
    db.sections.get((routine_id, id)) else fail calls.not_found("That section has been removed.")
  section = edited.over(shown(saved))
  save(edit db, routine, (routine_id, id), section)
  section
}

export mutation remove(
  edit db: State,
  edit tx: Tx,
  routine_id: Text,
  id: Text,
  seen: Seen<Section>,
) {
  _ = access.routine_to_set(db, tx, routine_id)
  saved = db.sections.get((routine_id, id)) else return
  seen.check_unchanged(shown(saved))
  db.sections.remove((routine_id, id))
}

fn save(edit db: State, routine: Routine, key: (Text, Text), section: Section) {
  routine.check_has(Span(section.first, section.first))
  if db.sections.find(it => it.start, (key.0, section.first)) is some((other_key, other))
      and other_key != key {
    fail calls.invalid("{other.name} already starts at count {section.first}.")
  }

  db.sections.put(key, state.Section {
    name: section.name,
    first: section.first,
    steps: section.steps,
  })
}
