// A routine's named parts, such as its chorus. They're landmarks, and only bear on clearance when
// the choreographer says that a new description means new steps.
import calls { Edit, Seen }
import server/backend { Tx }
import ../share/counts { Count, Span }
import ../share/renumbering
import ../share/renumbering { Recut }
import ../share/seen_changes { SeenChanges }
import ./access
import ./clearance { Change, Note }
import ./on_record
import ./state { Routine, State, Title }
import ./steps

pub data Section { name: Title, first: Count, steps: Note }
pub data PlacedSection { key id: Text, section: Section, span: Span }

fn shown(saved: state.Section) -> Section {
  Section { name: saved.name, first: saved.first, steps: saved.steps }
}

// The section as a screen shows it, if that had it starting at `first` when it opened.
fn as_seen(routine: Routine, saved: state.Section, seen: SeenChanges, first: Count) -> Section {
  missed = routine.recuts_since(seen.opened_revision)
  Section { ..shown(saved), first: renumbering.start_as_seen(missed, first, saved.first) }
}

// Returns the sections in order. One that starts after the routine's end, because counts were cut,
// is left out.
pub fn placed(db: State, routine_id: Str, routine: Routine) -> List<PlacedSection> {
  claim every it in result {
    db.sections.row((routine_id, it.id)) is some(saved)
      and it.span.first == saved.first
      and runs_until_next(db, routine_id, routine, it.span)
  }

  claim every key: (Text, Text) {
    if key.0 == routine_id
        and db.sections.row(key) is some(saved)
        and saved.first <= routine.length {
      any it in result { it.id == key.1 }
    }
  }

  rows = rows_in_order(db, routine_id, routine.length)
  List.filled_by(rows.size, i => {
    ((_, id), section) = rows[i]
    last = if rows.get(i + 1) is some((_, next)) { next.first - 1 } else { routine.length }
    PlacedSection { id, section: shown(section), span: Span(section.first, last) }
  })
}

// The names of the sections that start past the routine's end.
pub fn hidden(db: State, routine_id: Str, routine: Routine) -> List<Text> {
  db.sections.all()
    .under(routine_id)
    .values()
    .filter(section => section.first > routine.length)
    .map(section => Text(section.name))
}

fn rows_in_order(db: State, routine_id: Str, length: Count) -> List<((Text, Text), state.Section)> {
  claim every (key, section) in result {
    key.0 == routine_id
      and identical(db.sections.row(key), some(section))
      and section.first <= length
  }

  claim every key: (Text, Text) {
    if key.0 == routine_id and db.sections.row(key) is some(saved) and saved.first <= length {
      any row in result { row.0 == key }
    }
  }

  claim every j in 0..result.size {
    every i in 0..j { result[i].1.first <= result[j].1.first }
  }

  var rows = db.sections.all().under(routine_id).to_list()
  rows.retain(((_, section)) => section.first <= length)
  rows.sort_by(((_, section)) => section.first)
  rows
}

// A saved link may name a section that has since gone.
pub fn span_or_whole(db: State, routine_id: Str, routine: Routine, id: Text?) -> Span {
  claim if id is some(named)
      and db.sections.row((routine_id, named)) is some(saved)
      and saved.first <= routine.length {
    result.first == saved.first and runs_until_next(db, routine_id, routine, result)
  } else {
    result == Span(1, routine.length)
  }

  placed(db, routine_id, routine).first_where(it => it.id == id)?.span else Span(1, routine.length)
}

spec fn starts_at(db: State, routine_id: Str, count: Int) -> Bool {
  any key: (Text, Text) {
    key.0 == routine_id and db.sections.row(key) is some(saved) and saved.first == count
  }
}

spec fn runs_until_next(db: State, routine_id: Str, routine: Routine, span: Span) -> Bool {
  span.last <= routine.length
    and (span.last == routine.length or starts_at(db, routine_id, span.last + 1))
    and every count in span.first + 1..=span.last { not starts_at(db, routine_id, count) }
}

export mutation add(
  edit db: State,
  edit tx: Tx,
  routine_id: Text,
  section: Section,
  seen: SeenChanges = SeenChanges {},
) {
  claim if succeeds {
    on_record.has_same_numbers(old db, routine_id, seen, section.first)
  }

  routine = access.routine_to_set(db, tx, routine_id)
  routine.check_numbers(seen, section.first)
  save(edit db, routine, (routine_id, tx.new_id()), section)
}

// What the choreographer says that a new description means.
pub type Rewrite = wording | new_steps(NewSteps)
pub data NewSteps { span: Span, note: Note }

// A dialog that was opened before a recut goes on showing `shown_first`. If that's left as it is,
// the section stays where the recut put it.
export mutation update(
  edit db: State,
  edit tx: Tx,
  routine_id: Text,
  id: Text,
  edited: Edit<Section>,
  rewrite: Rewrite?,
  seen: SeenChanges = SeenChanges {},
  shown_first: Count? = none,
) -> Section {
  claim if succeeds {
    db.sections.row((routine_id, id)) is some(saved)
      and saved.steps == result.steps
      and saved.first == result.first
  }

  claim if succeeds and (old db).sections.row((routine_id, id))?.first != result.first {
    on_record.has_same_numbers(old db, routine_id, seen, result.first)
  }

  // Nobody stays cleared under a new description, unless the choreographer has said that they do.
  claim if succeeds and rewrite is none {
    (old db).sections.row((routine_id, id))?.steps == result.steps
  }

  claim if succeeds and rewrite is none | some(:wording) {
    identical(db.routines, (old db).routines) and identical(db.rulings, (old db).rulings)
  }

  claim if succeeds and rewrite is some(:new_steps(NewSteps { span, note })) {
    span.last <= on_record.length(old db, routine_id)
      and on_record.has_same_numbers(old db, routine_id, seen, span.last)
      and on_record.changes(db, routine_id)
        == on_record.changes(old db, routine_id)
          + [Change { span, note, author_id: tx.user_id, at: tx.now }]
  }

  claim if succeeds
      and rewrite is some(:new_steps(NewSteps { span, .. }))
      and on_record.is_valid(old db) {
    on_record.everyone_loses_just(old db, db, routine_id, span.first, span.last)
  }

  routine = access.routine_to_set(db, tx, routine_id)
  saved =
    db.sections.get((routine_id, id)) else fail calls.not_found("That section has been removed.")
  untouched = as_seen(routine, saved, seen, shown_first else saved.first)
  var section = edited.over(untouched)
  if section.first == untouched.first {
    section.first = saved.first
  } else {
    routine.check_numbers(seen, section.first)
  }

  save(edit db, routine, (routine_id, id), section)
  match rewrite {
    some(:new_steps(changed)) =>
      steps.change(edit db, edit tx, routine_id, changed.span, changed.note, seen)
    some(:wording) => {}
    none => if section.steps != saved.steps {
      fail calls.invalid("Choose whether the steps changed, or only the wording.")
    }
  }

  section
}

export mutation remove(
  edit db: State,
  edit tx: Tx,
  routine_id: Text,
  id: Text,
  section: Seen<Section>,
  seen: SeenChanges = SeenChanges {},
) {
  routine = access.routine_to_set(db, tx, routine_id)
  saved = db.sections.get((routine_id, id)) else return
  section.check_unchanged(as_seen(routine, saved, seen, section.value.first))
  db.sections.remove((routine_id, id))
}

// `routine` is as it was before the recut. The sections that were hidden aren't put back.
pub fn follow_recut(edit db: State, routine_id: Str, routine: Routine, recut: Recut) {
  kept = placed(db, routine_id, routine).filter(it => not recut.removes(it.span))
  for key in db.sections.all().under(routine_id).keys() { db.sections.remove(key) }
  for it in kept {
    Section { name, first, steps } = it.section
    db.sections.put((routine_id, it.id), state.Section {
      name,
      first: recut.moved_start(first),
      steps,
    })
  }
}

fn save(edit db: State, routine: Routine, key: (Text, Text), section: Section) {
  routine.check_has(Span(section.first, section.first))
  if db.sections.find(it => it.start, (key.0, section.first)) is some((other_key, other))
      and other_key != key {
    fail calls.invalid("{other.name} already starts at count {section.first}.")
  }

  db.sections.put(key, state.Section {
    name: section.name,
    first: section.first,
    steps: section.steps,
  })
}
