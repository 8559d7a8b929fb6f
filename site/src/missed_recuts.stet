// Tells a screen or a dialog that a recut has left it with old numbers.
import ../../share/counts { Count }
import ../../share/renumbering
import ../../src/routines { Outline }
import ../../src/steps { ListedChange }
import ./steps_screen { ChangeList }

// The recuts that a screen which opened at `seen_revision` hasn't seen, newest first.
pub fn since(routine: Outline, seen_revision: Size) -> List<ListedChange> {
  routine.recuts.filter(change => change.revision > seen_revision)
}

// Whether the server will refuse these counts, from a screen that has missed these recuts.
pub fn renumber_any(missed: [ListedChange], named: [Int?]) -> Bool {
  named.any(entered => entered is some(count) and missed.any(recut => recut.span.first <= count))
}

pub fn start_as_seen(missed: [ListedChange], seen: Count, current: Count) -> Count {
  renumbering.start_as_seen(missed.reversed().filter_map(change => change.recut), seen, current)
}

pub view MissedRecuts(missed: [ListedChange], on.start_again) {
  <div class="missed stack" role="alert">
    <strong class="warning">"The routine has been recut since you opened this."</strong>
    <ChangeList changes={missed}/>
    <p class="muted">"What's entered here goes by the old numbers, so it can't be saved."</p>
    <div class="row">
      <button type="button" on.click={on.start_again()}>"Start again with the new numbers"</button>
    </div>
  </div>
}
