// The choreographer's dialogs for adding a routine and editing one.
import editing { Draft }
import router
import widgets/dialog
import ../../share/counts { Count }
import ../../src/routines { Outline, Setup }
import ../../src/state { Details }
import ./dialog_opening { Outdated, dialog_opening }
import ./layout { Field }
import ./rewinding { rewinding }

pub view NewRoutineDialog(on.close) {
  var draft = Draft<Setup>.blank()

  <dialog.Dialog aria-label="Add a routine" on.close={on.close()}>
    <h2>"Add a routine"</h2>
    <form
      edits={edit @draft}
      key={1}
      on.submit={
        id = await Server.routines.add(form)
        router.push("/routines/{id}/cast")
      }
    >
      <SetupFields setup={edit @draft}/>
      <footer>
        <button type="button" on.click={on.close()}>"Cancel"</button>
        <button class="primary">"Add routine"</button>
      </footer>
    </form>
  </dialog.Dialog>
}

pub view EditRoutineDialog(routine: Outline, on.close) {
  live opening = dialog_opening(routine)

  // The length follows other people's edits, but not a recut, which mustn't stop a new title.
  var length_before: Count = routine.length
  live shown_length = if @opening.missed.changes.is_empty() {
    routine.length
  } else {
    @length_before
  }

  live saved = Setup { details: routine.details, length: @shown_length }
  live rewind = rewinding("edit-routine", @saved, routine, @opening)
  var draft = Draft.of(@rewind.followed)

  task follow_length {
    restart on @shown_length

    @length_before = @shown_length
  }

  action start_again() {
    skip if running

    (typed, was) = (copy @draft.details, @rewind.began_with)
    rewound = Setup {
      details: typed_over(typed, was.details, routine.details),
      length: @rewind.unedited_length(was.length),
    }

    await @rewind.start_again(
      rewound,
      () => editing.enter(edit @draft.length, ""),
      () => @draft.details = typed,
    )
  }

  <dialog.Dialog aria-label="Edit the routine" on.close={on.close()}>
    <h2>"Edit the routine"</h2>
    <form
      id="edit-routine"
      edits={edit @draft}
      key={@opening.fields_key}
      on.submit={
        await Server.routines.update(
          routine.id,
          form,
          seen: @opening.seen,
          shown_length: @shown_length,
        )
        on.close()
      }
    >
      <SetupFields setup={edit @draft}/>
      <label>
        <input type="checkbox" checked={edit @draft.details.is_wrapped}/>
        "It's wrapped, so put it away"
      </label>
      if @opening.is_outdated {
        if @draft.length.value() != @shown_length {
          <Outdated opening={@opening} on.start_again={start_again()}/>
        }
      } else if @draft.length.value() is some(length) and length < routine.length {
        <p class="alert warning">
          "Everything after count {length} will be cut, and everyone's clearance there will be gone for good."
        </p>
      }
      <footer>
        <button type="button" on.click={on.close()}>"Cancel"</button>
        <button class="primary">"Save"</button>
      </footer>
    </form>
  </dialog.Dialog>
}

// Returns `saved`, with the value from `began_with` for each part that has been typed over.
fn typed_over(typed: Draft<Details>, began_with: Details, saved: Details) -> Details {
  Details { title, phrase_length, tempo, is_wrapped } = began_with
  var found = saved
  if typed.title.text() != saved.title { found.title = title }
  if typed.phrase_length.value() != saved.phrase_length { found.phrase_length = phrase_length }
  if typed.tempo.text() != (saved.tempo.map(it => "{it}") else "") { found.tempo = tempo }
  if typed.is_wrapped.value() != saved.is_wrapped { found.is_wrapped = is_wrapped }
  found
}

view SetupFields(edit setup: Draft<Setup>) {
  <Field label="Title" value={edit @setup.details.title} required autofocus autocomplete="off"/>
  <Field label="Length in counts" value={edit @setup.length} inputmode="numeric" required/>
  <div class="pair">
    <Field
      label="Counts in a phrase"
      value={edit @setup.details.phrase_length}
      inputmode="numeric"
      required
    />
    <Field
      label="Counts a minute"
      value={edit @setup.details.tempo}
      inputmode="numeric"
      placeholder="Optional"
    />
  </div>
}
