// A dialog that asks for a range of counts and a note.
import widgets/dialog
import ../../share/counts { Span }
import ../../src/clearance { Note }
import ./layout { Field }

pub data NotedSpan { span: Span, note: Note }

// The fields start with `span`, if there is one. The children say what saving will do.
pub view SpanDialog(
  title: Str,
  span: Span?,
  note_label: Str,
  accept: Str,
  children: view(),
  on.save: NotedSpan,
  on.close,
) {
  // The counts mustn't move under someone who has checked them and gone on to the note.
  var suggested = span

  <dialog.Dialog aria-label={title} on.close={on.close()}>
    <h2>{title}</h2>
    <form
      on.submit={
        // allow(unchecked-edit): The span is only a suggestion, and nothing is replaced.
        await on.save(form)
        await on.close()
      }
    >
      children()
      <SpanFields suggested={@suggested} note_label={note_label}/>
      <footer>
        <button type="button" on.click={on.close()}>"Cancel"</button>
        <button class="primary">{accept}</button>
      </footer>
    </form>
  </dialog.Dialog>
}

// The fields for a form's `span` and `note`. `prefix` is the path to those, if they're in a record.
pub view SpanFields(suggested: Span?, note_label: Str, prefix: Literal = "") {
  <div class="pair">
    <Field
      label="From count"
      name="{prefix}span.first"
      value={suggested?.first}
      inputmode="numeric"
      required
      autofocus
    />
    <Field
      label="To count"
      name="{prefix}span.last"
      value={suggested?.last}
      inputmode="numeric"
      required
    />
  </div>
  <label>{note_label} <textarea name="{prefix}note" placeholder="Optional"></textarea></label>
}
