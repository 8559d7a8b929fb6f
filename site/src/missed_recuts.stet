// Tells a screen or a dialog that a recut has left it with old numbers.
import ../../share/counts { Count, Span }
import ../../share/renumbering
import ../../share/renumbering { Recut }
import ../../src/routines { Outline }
import ../../src/steps { ListedChange }
import ./steps_screen { ChangeList }

// The recuts that a screen which opened at `seen_revision` hasn't seen, newest first.
pub fn since(routine: Outline, seen_revision: Size) -> List<ListedChange> {
  routine.recuts.filter(change => change.revision > seen_revision)
}

// Whether the server will refuse these counts, from a screen that has missed these recuts.
pub fn renumber_any(missed: [ListedChange], named: [Int?]) -> Bool {
  named.any(entered => entered is some(count) and missed.any(recut => recut.span.first <= count))
}

fn oldest_first(missed: [ListedChange]) -> List<Recut> {
  missed.reversed().filter_map(change => change.recut)
}

pub fn start_as_seen(missed: [ListedChange], seen: Count, current: Count) -> Count {
  renumbering.start_as_seen(oldest_first(missed), seen, current)
}

// Whether these recuts leave nothing of a request.
pub fn remove_all(missed: [ListedChange], asked: Span) -> Bool {
  var left = asked
  for recut in oldest_first(missed) { left = recut.stretched(left) else return true }
  false
}

pub view MissedRecuts(missed: [ListedChange], children: view(), on.start_again) {
  <div class="missed stack" role="alert">
    <strong class="warning">"The routine has been recut since you opened this."</strong>
    <ChangeList changes={missed}/>
    children()
    <p class="muted">"What's entered here goes by the old numbers, so it can't be saved."</p>
    <div class="row">
      <button type="button" on.click={on.start_again()}>"Start again with the new numbers"</button>
    </div>
  </div>
}
