// The choreographer's dialog for putting counts into a routine, or cutting them out.
import calls
import locale
import widgets/dialog
import ../../share/counts
import ../../share/counts { Count, Span, max_count }
import ../../share/renumbering { Recut, Splice }
import ../../src/clearance { Note }
import ../../src/recuts
import ../../src/routines { Outline }
import ./dialog_opening { Outdated, dialog_opening }
import ./layout { Field }
import ./wording

type Position = Int where 0 <= it <= max_count, "Enter a count, or 0 for the start."

// The first two are for putting counts in, and the others are for a cut.
data Numbers {
  amount: Count? = none,
  after: Position? = none,
  first: Count? = none,
  last: Count? = none,
}

fn Numbers.recut(self, splice: Splice) -> Recut? {
  (first, last): (Int, Int) = match splice {
    :put_in => ((try @after) + 1, (try @after) + (try @amount))
    :cut => (try @first, try @last)
  }

  if first <= last <= max_count { Recut { splice, span: Span(first, last) } } else { none }
}

pub view RecutDialog(routine: Outline, on.close) {
  var splice = Splice.put_in
  var numbers = Numbers {}
  live opening = dialog_opening(routine)

  fn start_again() {
    @opening.start_again()
    @numbers = Numbers {}
  }

  fn save(recut: Recut, note: Note) {
    await Server.recuts.make(routine.id, recut, note, @opening.seen)
    await on.close()
  }

  fn put_in(amount: Count, position: Position, note: Note) {
    recut = Numbers { amount, after: position }.recut(:put_in)
      else fail calls.invalid("A recut has to leave 1 to 4,000 counts.")
    await save(recut, note)
  }

  fn cut(span: Span, note: Note) { await save(Recut { splice: :cut, span }, note) }

  <dialog.Dialog aria-label="Recut the routine" on.close={on.close()}>
    <h2>"Recut the routine"</h2>
    <form
      on.submit={
        // allow(unchecked-edit): The fields start empty, and nothing is replaced.
        if @splice is :put_in { await put_in(form) } else { await cut(form) }
      }
    >
      <div class="segmented" role="group" aria-label="Kind of recut">
        <button type="button" aria-pressed={@splice is :put_in} on.click={@splice = :put_in}>
          "Put counts in"
        </button>
        <button type="button" aria-pressed={@splice is :cut} on.click={@splice = :cut}>
          "Cut counts"
        </button>
      </div>
      <NumberFields key={@opening.fields_key} splice={@splice} numbers={edit @numbers}/>
      if @opening.is_outdated {
        <Outdated opening={@opening} on.start_again={start_again()}/>
      }
      <div role="status">
        if not @opening.is_outdated and @numbers.recut(@splice) is some(recut) {
          <Preview routine={routine} recut={recut}/>
        }
      </div>
      <label>"Note" <textarea name="note" placeholder="Optional"></textarea></label>
      <footer>
        <button type="button" on.click={on.close()}>"Cancel"</button>
        <button class="primary">"Save the recut"</button>
      </footer>
    </form>
  </dialog.Dialog>
}

view NumberFields(splice: Splice, edit numbers: Numbers) {
  <div class="pair">
    if splice is :put_in {
      <Field
        label="How many counts"
        name="amount"
        value={edit @numbers.amount}
        inputmode="numeric"
        required
        autofocus
      />
      <Field
        label="After count"
        name="position"
        value={edit @numbers.after}
        inputmode="numeric"
        placeholder="0 for the start"
        required
      />
    } else {
      <Field
        label="From count"
        name="span.first"
        value={edit @numbers.first}
        inputmode="numeric"
        required
      />
      <Field
        label="To count"
        name="span.last"
        value={edit @numbers.last}
        inputmode="numeric"
        required
      />
    }
  </div>
}

// This says nothing of a recut that would be refused.
view Preview(routine: Outline, recut: Recut) {
  if not recut.is_inside(routine.length) { return }

  length = recut.length_after(routine.length) else return
  going = routine.sections
      .filter(placed => recut.removes(placed.span))
      .map(placed => Text(placed.section.name))
    + routine.hidden_sections.map(name => "{name} (hidden past the end)")

  <div class="preview stack">
    <strong>{moves(routine.length, recut)}</strong>
    if not going.is_empty() {
      <strong class="warning">"{locale.list(going)} will go."</strong>
    }
    if recut.splice is :cut {
      <p>
        "Clearance on {counts.describe([recut.span])} will be gone for good. The rest moves with its steps."
      </p>
    } else {
      <p>
        "Nobody will be cleared on the new {counts.describe([recut.span])}. Other clearance moves with its steps."
      </p>
    }
    <p>"{routine.details.title} will have {length.with_noun("count", "counts")}."</p>
  </div>
}

// As in "Counts 17–64 become 25–72."
fn moves(length: Count, recut: Recut) -> Text {
  first = if recut.splice is :cut { recut.span.last + 1 } else { recut.span.first }
  if first > length { return "No counts move." }
  later = Span(first, length)
  verb = if later.length() == 1 { "becomes" } else { "become" }
  "{wording.heading(later)} {verb} {counts.numbers(recut.moved([later]))}."
}
