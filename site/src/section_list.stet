// A routine's sections, with the choreographer's buttons for each.
import calls
import editing { Draft }
import icons { Icon }
import widgets/dialog
import ../../share/counts { Count, Span }
import ../../src/sections { PlacedSection, Section }
import ./layout { Field }
import ./span_dialog { SpanFields }
import ./steps_screen { ChangeButton, ChangeWarning }
import ./wording

pub view SectionList(
  routine_id: Text,
  listed: [PlacedSection],
  may_edit: Bool,
  on.change_steps: Span,
) {
  var is_adding = false

  <header>
    <h2>"Sections"</h2>
    if may_edit {
      <button class="ghost small" on.click={@is_adding = true}>
        <Icon name={icons.plus}/>"Add section"
      </button>
    }
  </header>
  if listed.is_empty() {
    <p class="empty">"No part of this routine has been named yet."</p>
  }
  <ul class="list sections" tabindex="-1">
    for placed in listed {
      <li>
        <div>
          <strong>{placed.section.name}</strong>
          <small>{wording.heading(placed.span)}</small>
          <p class="note">{placed.section.steps}</p>
        </div>
        if may_edit {
          <ChangeButton
            class="small"
            aria-label="Change steps in {placed.section.name}"
            on.click={on.change_steps(placed.span)}
          />
          <SectionButtons routine_id={routine_id} placed={placed} listed={listed}/>
        }
      </li>
    }
  </ul>
  if @is_adding {
    <NewSectionDialog routine_id={routine_id} on.close={@is_adding = false}/>
  }
}

view SectionButtons(routine_id: Text, placed: PlacedSection, listed: [PlacedSection]) {
  live name = placed.section.name
  live decision = calls.deciding_on(placed.section)
  var is_editing = false

  <button class="ghost icon small" aria-label="Edit {@name}" on.click={@is_editing = true}>
    <Icon name={icons.pencil}/>
  </button>
  <button
    class="ghost icon small"
    aria-label="Remove {@name}"
    on.click={
      detail = "Its name and description go. Its counts and their clearance stay."
      if await dialog.confirm("Remove {@name}?", detail: detail, accept: "Remove section") {
        await Server.sections.remove(routine_id, placed.id, @decision.seen)
      }
    }
  >
    <Icon name={icons.trash_2}/>
  </button>
  if @is_editing {
    <EditSectionDialog
      routine_id={routine_id}
      placed={placed}
      listed={listed}
      on.close={@is_editing = false}
    />
  }
}

view NewSectionDialog(routine_id: Text, on.close) {
  var draft = Draft<Section>.blank()

  <dialog.Dialog aria-label="Add a section" on.close={on.close()}>
    <h2>"Add a section"</h2>
    <form
      edits={edit @draft}
      key={routine_id}
      on.submit={
        await Server.sections.add(routine_id, form)
        on.close()
      }
    >
      <SectionFields section={edit @draft}/>
      <SaveOrCancel on.close={on.close()}/>
    </form>
  </dialog.Dialog>
}

view EditSectionDialog(routine_id: Text, placed: PlacedSection, listed: [PlacedSection], on.close) {
  var draft = Draft.of(placed.section)

  <dialog.Dialog aria-label="Edit the section" on.close={on.close()}>
    <h2>"Edit the section"</h2>
    <form
      edits={edit @draft}
      key={placed.id}
      on.submit={
        await Server.sections.update(routine_id, placed.id, form)
        on.close()
      }
    >
      <SectionFields section={edit @draft}/>
      if @draft.steps.text() != placed.section.steps {
        <RewriteChoice
          id={placed.id}
          first={@draft.first.value() else placed.span.first}
          listed={listed}
        />
      }
      <SaveOrCancel on.close={on.close()}/>
    </form>
  </dialog.Dialog>
}

// `first` is where the section will start once it's saved.
view RewriteChoice(id: Text, first: Count, listed: [PlacedSection]) {
  var has_new_steps = false

  // The suggested counts mustn't move with someone else's edit, as in SpanDialog.
  var sections: List<PlacedSection> = listed

  <fieldset name="rewrite">
    <legend>"You've rewritten the description. Is the dancing different?"</legend>
    <label>
      <input
        type="radio"
        name="rewrite"
        value="wording"
        required
        on.change={@has_new_steps = false}
      />
      "Only the wording changed"
    </label>
    <label>
      <input
        type="radio"
        name="rewrite"
        value="new_steps"
        required
        on.change={@has_new_steps = true}
      />
      "The steps changed"
    </label>
  </fieldset>
  if @has_new_steps {
    <ChangeWarning/>
    <SpanFields
      suggested={span_from(@sections, id, first)}
      note_label="What changed"
      seen_revision={0}
      missed={[]}
      on.start_again={}
      prefix="rewrite.new_steps."
    />
  }
}

// The counts that a section has if it starts at `first`, or none if that's past the routine's end.
fn span_from(listed: [PlacedSection], id: Str, first: Count) -> Span? {
  next = listed.first_where(other => other.id != id and other.span.first > first)
  last = if next is some(placed) { placed.span.first - 1 } else { (try listed.last()).span.last }
  if first <= last { Span(first, last) } else { none }
}

view SectionFields(edit section: Draft<Section>) {
  <div class="pair">
    <Field label="Name" value={edit @section.name} required autofocus autocomplete="off"/>
    <Field label="Starts at count" value={edit @section.first} inputmode="numeric" required/>
  </div>
  <label>
    "The steps" <textarea value={edit @section.steps} placeholder="Optional"></textarea>
  </label>
}

view SaveOrCancel(on.close) {
  <footer>
    <button type="button" on.click={on.close()}>"Cancel"</button>
    <button class="primary">"Save"</button>
  </footer>
}
