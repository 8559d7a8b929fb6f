// A dialog holds what it has seen for as long as it's drawn. A sign-off screen has to hold that
// through a reload, so it uses unfinished.stet instead.
import ../../share/counts { max_count }
import ../../share/seen_changes { SeenChanges }
import ../../share/stamps
import ../../share/stamps { Stamp }
import ../../src/routines { Outline }
import ./missed { Missed, OldNumbers }

// What a dialog has seen and missed of its routine, since it was opened or started again.
pub helper dialog_opening(routine: Outline) {
  var opened = stamps.latest(routine.change_times)
  var warned_of: Stamp? = none
  var restarts = 0

  pub live seen = SeenChanges { opened_revision: @opened.revision, latest: @warned_of else @opened }
  pub live missed = Missed.of_recuts(@seen, routine)

  // Whether the server would refuse a new length or a recut, which depend on every count.
  pub live is_outdated = @missed.outdates([max_count])

  // For the fields that hold counts. A new key empties them, and stops the page from putting back
  // what was typed under other numbers.
  pub live fields_key = "{@opened.revision} {@opened.at_ms} {@restarts}"

  pub fn see(stamp: Stamp) { @warned_of = stamp }

  pub fn start_again() {
    (@opened, @warned_of) = (@missed.latest, none)
    @restarts += 1
  }
}

// Says why a dialog's counts can't be saved.
pub view Outdated(opening: dialog_opening, on.start_again) {
  <OldNumbers
    missed={opening.missed}
    on.see={opening.see(value)}
    on.start_again={on.start_again()}
  />
}
