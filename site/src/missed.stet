// What a screen or a dialog has missed since it was opened, and the warnings that say so. The page
// asks here whether counts have old numbers, and the server decides in `Routine.check_numbers`.
import ../../share/renumbering { Recut }
import ../../share/seen_changes { SeenChanges }
import ../../share/stamps
import ../../share/stamps { Stamp }
import ../../src/routines { Outline }
import ../../src/steps { ListedChange }
import ./steps_screen { ChangeList }

// `changes` are the ones that it would warn of, newest first. `has_lost_change` says that a restore
// has lost one that it had seen, and `latest` is the routine's latest now.
pub data Missed { changes: List<ListedChange>, has_lost_change: Bool, latest: Stamp }

// A change of steps stops no dialog, so this has just the recuts.
pub fn Missed.of_recuts(seen: SeenChanges, routine: Outline) -> Missed {
  since(seen, routine.recuts, routine.change_times)
}

// A sign-off screen goes by its own list of changes, since the routine's outline is shared with the
// layout, and may be behind when the screen appears.
pub fn Missed.of_changes(seen: SeenChanges, changes: [ListedChange]) -> Missed {
  since(seen, changes, times_of(changes))
}

// Gives the oldest first, as a stamp needs them.
pub fn times_of(changes: [ListedChange]) -> List<Int> {
  changes.reversed().map(change => change.at.ms())
}

fn since(seen: SeenChanges, listed: [ListedChange], times: [Int]) -> Missed {
  Missed {
    changes: listed.filter(change => change.revision > seen.opened_revision),
    has_lost_change: seen.opened_revision > times.size or seen.latest.is_lost_from(times),
    latest: stamps.latest(times),
  }
}

// Gives the oldest first.
pub fn Missed.recuts(self) -> List<Recut> { @changes.reversed().filter_map(change => change.recut) }

// Whether any of these counts has an old number, so that the server would refuse it.
pub fn Missed.outdates(self, named: [Int?]) -> Bool {
  @has_lost_change or named.any(entered => {
    entered is some(count)
      and @changes.any(change => change.recut is not none and change.span.first <= count)
  })
}

// A screen has seen whatever it warns of, and `on.see` gives it the stamp for that. Otherwise the
// warning would just go, if a restore lost its change.
pub view Warning(missed: Missed, children: view(), on.see: Stamp) {
  task note_warning {
    restart on missed.changes.size

    on.see(missed.latest)
  }

  <div class="missed stack" role="alert">children()</div>
}

// Says why counts that `missed` outdates can't be saved. The children go under a list of recuts.
pub view OldNumbers(missed: Missed, children: view(), on.see: Stamp, on.start_again) {
  if missed.has_lost_change {
    <div class="missed stack" role="alert">
      <strong class="warning">"A backup has been restored since you opened this."</strong>
      <p class="muted">
        "It lacks a change or a recut that this screen had seen. The counts here may be on other steps now, so they can't be saved."
      </p>
      <div class="row">
        <button type="button" on.click={on.start_again()}>"Start again"</button>
      </div>
    </div>
  } else {
    <Warning missed={missed} on.see={on.see(value)}>
      <strong class="warning">"The routine has been recut since you opened this."</strong>
      <ChangeList changes={missed.changes}/>
      children()
      <p class="muted">"What's entered here goes by the old numbers, so it can't be saved."</p>
      <div class="row">
        <button type="button" on.click={on.start_again()}>
          "Start again with the new numbers"
        </button>
      </div>
    </Warning>
  }
}
