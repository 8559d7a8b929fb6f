// The choreographer's dialogs for adding a section and editing one.
import editing { Draft }
import widgets/dialog
import ../../share/counts { Count, Span }
import ../../share/renumbering
import ../../src/routines { Outline }
import ../../src/sections { PlacedSection, Section }
import ./dialog_opening { Outdated, dialog_opening }
import ./layout { Field }
import ./rewinding { rewinding }
import ./span_dialog { SpanFields }
import ./steps_screen { ChangeWarning }

pub view NewSectionDialog(routine: Outline, on.close) {
  var draft = Draft<Section>.blank()
  live opening = dialog_opening(routine)

  fn start_again() {
    @opening.start_again()
    editing.enter(edit @draft.first, "")
  }

  <dialog.Dialog aria-label="Add a section" on.close={on.close()}>
    <h2>"Add a section"</h2>
    <form
      edits={edit @draft}
      key={routine.id}
      on.submit={
        await Server.sections.add(routine.id, form, seen: @opening.seen)
        on.close()
      }
    >
      <SectionFields section={edit @draft}/>
      if @opening.missed.outdates([@draft.first.value()]) {
        <Outdated opening={@opening} on.start_again={start_again()}/>
      }
      <SaveOrCancel on.close={on.close()}/>
    </form>
  </dialog.Dialog>
}

pub view EditSectionDialog(routine: Outline, opened: PlacedSection, on.close) {
  live current = routine.sections.first_where(placed => placed.id == opened.id)
  live section = (@current else opened).section
  live opening = dialog_opening(routine)

  // The start follows other people's edits, but not a recut, which mustn't stop a new name.
  var shown_first: Count = opened.section.first
  live first = renumbering.start_as_seen(@opening.missed.recuts(), @shown_first, @section.first)
  live saved = Section { ..@section, first: @first }
  live rewind = rewinding("edit-section", @saved, routine, @opening)
  var draft = Draft.of(@rewind.followed)
  live has_new_start = @draft.first.value() != @first
  live is_start_refused = @has_new_start and @opening.missed.outdates([@draft.first.value()])
  live is_rewritten = @draft.steps.text() != @section.steps
  var rewriting = Rewriting {}

  task forget_choice {
    restart on @is_rewritten

    if not @is_rewritten { @rewriting = Rewriting {} }
  }

  action start_again() {
    skip if running

    (typed, chosen, had_new_start) = (copy @draft, copy @rewriting, @has_new_start)
    var rewound = copy @section
    was = @rewind.began_with
    if typed.name.text() != @section.name { rewound.name = was.name }
    if @is_rewritten { rewound.steps = was.steps }
    if had_new_start {
      rewound.first = @rewind.unedited_start(was.first, @section.first)
    }

    @shown_first = @section.first
    await @rewind.start_again(
      rewound,
      () => editing.enter(edit @draft.first, ""),
      () => {
        (@draft.name, @draft.steps) = (typed.name, typed.steps)
        @rewriting = Rewriting { ..chosen, suggests_counts: not chosen.has_new_steps }
        if not had_new_start { @draft.first.set(@first) }
      },
    )
  }

  <dialog.Dialog aria-label="Edit the section" on.close={on.close()}>
    <h2>"Edit the section"</h2>
    <form
      id="edit-section"
      edits={edit @draft}
      key={@opening.fields_key}
      on.submit={
        await Server.sections.update(
          routine.id,
          opened.id,
          form,
          seen: @opening.seen,
          shown_first: @shown_first,
        )
        on.close()
      }
    >
      if @current is none {
        <p class="alert warning">"This section is no longer in the routine."</p>
      }
      <SectionFields section={edit @draft}/>
      if @is_start_refused {
        <Outdated opening={@opening} on.start_again={start_again()}/>
      }
      if @is_rewritten {
        <RewriteChoice
          id={opened.id}
          first={@draft.first.value() else @first}
          listed={routine.sections}
          entered={edit @rewriting}
          opening={@opening}
          is_warned={@is_start_refused}
          on.start_again={start_again()}
        />
      }
      <SaveOrCancel on.close={on.close()}/>
    </form>
  </dialog.Dialog>
}

data Rewriting { has_new_steps: Bool = false, suggests_counts: Bool = true, note: Text = "" }

// `first` is where the section will start once it's saved.
view RewriteChoice(
  id: Text,
  first: Count,
  listed: [PlacedSection],
  edit entered: Rewriting,
  opening: dialog_opening,
  is_warned: Bool,
  on.start_again,
) {
  // The suggested counts mustn't move with someone else's edit, as in SpanDialog.
  var sections: List<PlacedSection> = listed

  <fieldset name="rewrite">
    <legend>"You've rewritten the description. Is the dancing different?"</legend>
    <label>
      <input
        type="radio"
        name="rewrite"
        value="wording"
        required
        on.change={@entered.has_new_steps = false}
      />
      "Only the wording changed"
    </label>
    <label>
      <input
        type="radio"
        name="rewrite"
        value="new_steps"
        checked={@entered.has_new_steps}
        required
        on.change={@entered.has_new_steps = true}
      />
      "The steps changed"
    </label>
  </fieldset>
  if @entered.has_new_steps {
    <ChangeWarning/>
    <SpanFields
      suggested={if @entered.suggests_counts { span_from(@sections, id, first) } else { none }}
      note_label="What changed"
      note={edit @entered.note}
      opening={opening}
      is_warned={is_warned}
      on.start_again={on.start_again()}
      prefix="rewrite.new_steps."
    />
  }
}

// The counts that a section has if it starts at `first`, or none if that's past the routine's end.
fn span_from(listed: [PlacedSection], id: Str, first: Count) -> Span? {
  next = listed.first_where(other => other.id != id and other.span.first > first)
  last = if next is some(placed) { placed.span.first - 1 } else { (try listed.last()).span.last }
  if first <= last { Span(first, last) } else { none }
}

view SectionFields(edit section: Draft<Section>) {
  <div class="pair">
    <Field label="Name" value={edit @section.name} required autofocus autocomplete="off"/>
    <Field label="Starts at count" value={edit @section.first} inputmode="numeric" required/>
  </div>

  // As in Field, the div holds any message, such as the one about someone else's edit.
  <div>
    <label>
      "The steps" <textarea value={edit @section.steps} placeholder="Optional"></textarea>
    </label>
  </div>
}

view SaveOrCancel(on.close) {
  <footer>
    <button type="button" on.click={on.close()}>"Cancel"</button>
    <button class="primary">"Save"</button>
  </footer>
}
