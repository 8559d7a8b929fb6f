// What the server saves. Rows are held in memory, and each change is synced to a log on disk before
// the reply is sent. rules.stet has what every change must obey.
import calls
import server/members
import server/private_rows { Private }
import server/saved_state
import server/store
import ../share/counts { Count, Span }
import ../share/renumbering { Recut }
import ../share/seen_changes { SeenChanges }
import ./clearance
import ./clearance { Change, Note, Ruling }
import ./on_record
import ./roles { Role }
import ./rules

// A form shows the message that follows each `where`.
pub type UserName = Text
  where not it.is_blank() and it.char_count() <= 100, "Enter a name of up to 100 characters."

pub type Title = Text
  where not it.is_blank() and it.char_count() <= 80, "Enter a title of up to 80 characters."

pub type PhraseLength = Int where 2 <= it <= 12, "Enter a number from 2 to 12."
pub type Tempo = Int where 20 <= it <= 400, "Enter a tempo from 20 to 400, or leave it blank."

// The parts of a routine that have no bearing on clearance. Most routines are counted in phrases of
// eight, and the tempo is in counts a minute.
pub data Details {
  title: Title,
  phrase_length: PhraseLength = 8,
  tempo: Tempo? = none,
  is_wrapped: Bool = false,
}

// `cast` has the dancers' user ids.
pub data Routine {
  details: Details,
  length: Count,
  cast: Set<Text> = Set(),
  changes: List<Change> = [],
}

pub fn Routine.check_has(self, span: Span) {
  if span.last > @length {
    fail calls.invalid("{@details.title} ends at count {@length}.")
  }
}

pub fn Routine.change_times(self) -> List<Int> { @changes.map(change => change.at.ms()) }

// Refuses a call from a screen that a recut has left with the wrong number for any count up to
// `last`, or that has seen a change that a restore has lost.
pub fn Routine.check_numbers(self, seen: SeenChanges, last: Count) {
  claim succeeds
    == (seen.opened_revision <= @changes.size
      and on_record.includes(@changes, seen.latest)
      and not clearance.is_renumbered_since(@changes, seen.opened_revision, last))

  if seen.latest.is_lost_from(@change_times()) {
    fail calls.invalid(
      "Nothing was saved, because a backup was restored, and it lacks a change that this screen had seen."
    )
  }

  if seen.opened_revision > @changes.size {
    fail calls.invalid("This screen doesn't match the saved routine. Reload it.")
  }

  if clearance.missed_recut(@changes, seen.opened_revision, last) is not none {
    fail calls.invalid(
      "Nothing was saved, because the routine was recut after you opened this screen."
    )
  }
}

// Gives the oldest first.
pub fn Routine.recuts_since(self, revision: Size) -> List<Recut> {
  var found = List<Recut>()
  for i in revision..@changes.size {
    if @changes[i].recut() is some(recut) { found.push(recut) }
  }

  found
}

// A new length is saved as a change of steps with one of these notes. That's how whereabouts.stet
// finds one in a saved routine, so they can't be reworded.
pub const shorter_note: Note = "Cut from the end."
pub const longer_note: Note = "Added at the end."

// A section runs until the next one starts. `steps` describes it for the dancers.
pub data Section { name: Title, first: Count, steps: Note }

pub data SectionIndexes { start: store.Index<(Text, Int)> }

pub SectionIndexes is store.Indexes<(Text, Text), Section> {
  fn add_keys(edit self, key: (Text, Text), section: Section) {
    @start.add_unique((key.0, section.first))
  }
}

// A dancer's request to be checked, which is saved only while it waits. `revision` is the routine's
// when they asked, or after the last recut that reached `span`. `had_new_steps` is the warning that
// it had by then.
pub data CheckRequest {
  routine_id: Text,
  dancer_id: Text,
  span: Span,
  revision: Size,
  note: Note,
  at: Moment,
  had_new_steps: Bool = false,
}

// A part is one dancer's place in one routine.
pub data RequestIndexes { part: store.Index<(Text, Text)> }

pub RequestIndexes is store.Indexes<Text, CheckRequest> {
  fn add_keys(edit self, _id: Text, request: CheckRequest) {
    @part.add((request.routine_id, request.dancer_id))
  }
}

pub type State {
  // By user id. Show these to others, and not email addresses.
  pub names: store.Table<Text, UserName> = store.Table(),
  pub absences: store.Table<Text, Moment> = store.Table(),   // when each dancer is due back
  pub routines: store.Table<Text, Routine> = store.Table(),  // by id
  pub requests: store.Table<Text, CheckRequest, store.InMemory, RequestIndexes> = store.Table(),

  // By the routine's id and their own.
  pub sections: store.Table<(Text, Text), Section, store.InMemory, SectionIndexes> = store.Table(),

  // By the routine's id, the dancer's and their own, so each dancer's are in the order that they
  // were made. The dancer is their owner.
  pub rulings: store.Table<(Text, Text, Text), Private<Ruling>> = store.Table(),
}

pub State is store.Tables

pub const database = saved_state.Database<State>.new()

// Users sign in with an email address that they've shown is theirs. Their session is in a cookie.
pub const store_options: saved_state.Options = saved_state.Options {
  members: members.Options {
    token_transport: :cookie,
    names: :confirmed_emails,
    top_role: Role.choreographer.rank(),  // so that one who leaves can be removed by another
  },
}

pub State is saved_state.Stored {
  keeps_members = true
  keeps_jobs = true
  staff_role = Role.assistant.rank()  // The lowest rank for an export that takes `Staff`.

  // This runs after every change, whichever mutation or job made it. If a rule is broken, nothing
  // is saved. One that's followed by `proved require` is also proved for every mutation.
  fn rules(before: State, after: State, edit tx: saved_state.Tx) {
    // A new table won't compile until it's listed here, which is a reminder to give it rules.
    State { names: _, absences: _, routines: _, requests: _, sections: _, rulings: _ } = after

    tx.guard_rule("only staff can set someone else's name", rules.may_set_names(before, after, tx))
    tx.guard_rule("only a choreographer renames anyone", rules.may_rename(before, after, tx))
    tx.guard_rule("only staff can mark someone else out", rules.may_mark_out(before, after, tx))
    tx.guard_rule(
      "a request is made by its dancer, and closed by them or by staff",
      rules.may_request(before, after, tx),
    )

    tx.guard_rule(
      "an undo gives back just what the take-back before it removed",
      rules.undos_only_give_back(before, after),
    )

    kept_limit = tx.keeps_rule(
      "no request is added past a dancer's 50 in a routine",
      rules.limits_requests(before, after),
    )
    proved require kept_limit

    kept_routines = tx.keeps_rule(
      "only a choreographer sets a routine",
      rules.may_set_routines(before, after, tx),
    )
    proved require kept_routines

    kept_changes =
      tx.keeps_rule("a change of steps stays on the record", rules.keeps_changes(before, after))
    proved require kept_changes

    kept_lengths = tx.keeps_rule(
      "a new length comes with a change of the counts that were cut or added",
      rules.records_new_lengths(before, after),
    )
    proved require kept_lengths

    kept_rulings =
      tx.keeps_rule("a sign-off stays on the record", rules.keeps_rulings(before, after))
    proved require kept_rulings

    kept_judges = tx.keeps_rule(
      "only staff sign off, in their own name, and never themselves",
      rules.may_rule(before, after, tx),
    )
    proved require kept_judges

    kept_up_to_date = tx.keeps_rule(
      "a sign-off that missed a change to its counts is refused",
      rules.rulings_are_up_to_date(before, after),
    )
    proved require kept_up_to_date
  }

  // This runs after every change too, and at a start on any rows that another build has saved.
  fn invariants(before: State, after: State, edit checks: saved_state.Checks) {
    checks.guard_rule("no ruling is ahead of its routine", rules.no_ruling_is_ahead(before, after))
    proved require if on_record.is_valid(before) and checks.have_passed() {
      on_record.is_valid(after)
    }
  }
}
