// A dialog that asks for a range of counts and a note.
import widgets/dialog
import ../../share/counts { Span }
import ../../src/clearance { Note }
import ../../src/routines { Outline }
import ../../src/steps { ListedChange }
import ./layout { Field }
import ./missed_recuts
import ./missed_recuts { MissedRecuts }

// `seen_revision` is the routine's when the dialog was opened, or started again.
pub data NotedSpan { span: Span, note: Note, seen_revision: Size }

// The fields start with `span`, if there is one. The children say what saving will do.
pub view SpanDialog(
  title: Str,
  routine: Outline,
  span: Span?,
  note_label: Str,
  accept: Str,
  children: view(),
  on.save: NotedSpan,
  on.close,
) {
  // The counts mustn't move under someone who has checked them and gone on to the note.
  var suggested = span
  var seen_revision = routine.revision
  var note = ""

  <dialog.Dialog aria-label={title} on.close={on.close()}>
    <h2>{title}</h2>
    <form
      on.submit={
        // allow(unchecked-edit): The span is only a suggestion, and nothing is replaced.
        await on.save(form)
        await on.close()
      }
    >
      children()
      <input type="hidden" name="seen_revision" value={@seen_revision}/>
      <SpanFields
        key={@seen_revision}
        suggested={@suggested}
        note_label={note_label}
        note={edit @note}
        missed={missed_recuts.since(routine, @seen_revision)}
        on.start_again={(@seen_revision, @suggested) = (routine.revision, none)}
      />
      <footer>
        <button type="button" on.click={on.close()}>"Cancel"</button>
        <button class="primary">{accept}</button>
      </footer>
    </form>
  </dialog.Dialog>
}

// The fields for a form's `span` and `note`. `prefix` is the path to those, if they're in a record.
// `missed` has the recuts since the form was opened.
pub view SpanFields(
  suggested: Span?,
  note_label: Str,
  edit note: Text,
  missed: [ListedChange],
  prefix: Literal = "",
  on.start_again,
) {
  live suggested_first = suggested.map(span => "{span.first}") else ""
  live suggested_last = suggested.map(span => "{span.last}") else ""

  // What has been typed over the suggestion.
  var first: Text? = none
  var last: Text? = none

  <div class="pair">
    <Field
      label="From count"
      name="{prefix}span.first"
      value={@suggested_first}
      on.input={@first = value}
      inputmode="numeric"
      required
      autofocus
    />
    <Field
      label="To count"
      name="{prefix}span.last"
      value={@suggested_last}
      on.input={@last = value}
      inputmode="numeric"
      required
    />
  </div>

  named =
    [@first else @suggested_first, @last else @suggested_last].map(text => text.trim().to_int())

  if missed_recuts.renumber_any(missed, named) {
    <MissedRecuts missed={missed} on.start_again={on.start_again()}/>
  }
  <label>
    {note_label} <textarea name="{prefix}note" value={edit @note} placeholder="Optional"></textarea>
  </label>
}
