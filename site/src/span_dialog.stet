// A dialog that asks for a range of counts and a note.
import widgets/dialog
import ../../share/counts { Span }
import ../../share/seen_changes { SeenChanges }
import ../../src/clearance { Note }
import ../../src/routines { Outline }
import ./dialog_opening { Outdated, dialog_opening }
import ./layout { Field }

pub data NotedSpan { span: Span, note: Note, seen: SeenChanges }

// The fields start with `span`, if there is one. The children say what saving will do.
pub view SpanDialog(
  title: Str,
  routine: Outline,
  span: Span?,
  note_label: Str,
  accept: Str,
  children: view(),
  on.save: NotedSpan,
  on.close,
) {
  // The counts mustn't move under someone who has checked them and gone on to the note.
  var suggested = span
  var typed_note = ""
  live opening = dialog_opening(routine)

  fn save(span: Span, note: Note) {
    await on.save(NotedSpan { span, note, seen: @opening.seen })
    await on.close()
  }

  fn start_again() {
    @opening.start_again()
    @suggested = none
  }

  <dialog.Dialog aria-label={title} on.close={on.close()}>
    <h2>{title}</h2>
    <form
      on.submit={
        // allow(unchecked-edit): The span is only a suggestion, and nothing is replaced.
        await save(form)
      }
    >
      children()
      <SpanFields
        key={@opening.fields_key}
        suggested={@suggested}
        note_label={note_label}
        note={edit @typed_note}
        opening={@opening}
        on.start_again={start_again()}
      />
      <footer>
        <button type="button" on.click={on.close()}>"Cancel"</button>
        <button class="primary">{accept}</button>
      </footer>
    </form>
  </dialog.Dialog>
}

// The fields for a form's `span` and `note`. `prefix` is the path to those, if they're in a record.
// `is_warned` says that the form is already offering to start again.
pub view SpanFields(
  suggested: Span?,
  note_label: Str,
  edit note: Text,
  opening: dialog_opening,
  is_warned: Bool = false,
  prefix: Literal = "",
  on.start_again,
) {
  live suggested_first = suggested.map(span => "{span.first}") else ""
  live suggested_last = suggested.map(span => "{span.last}") else ""

  // What has been typed over the suggestion.
  var first: Text? = none
  var last: Text? = none

  <div class="pair">
    <Field
      label="From count"
      name="{prefix}span.first"
      value={@suggested_first}
      on.input={@first = value}
      inputmode="numeric"
      required
      autofocus
    />
    <Field
      label="To count"
      name="{prefix}span.last"
      value={@suggested_last}
      on.input={@last = value}
      inputmode="numeric"
      required
    />
  </div>

  named =
    [@first else @suggested_first, @last else @suggested_last].map(text => text.trim().to_int())

  if opening.missed.outdates(named) and not is_warned {
    <Outdated opening={opening} on.start_again={on.start_again()}/>
  }
  <label>
    {note_label} <textarea name="{prefix}note" value={edit @note} placeholder="Optional"></textarea>
  </label>
}
