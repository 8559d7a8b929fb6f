// A dialog holds what it has seen for as long as it's drawn. A sign-off screen has to hold that
// through a reload, so it uses entries.stet instead.
import ../../share/counts { Count, max_count }
import ../../share/renumbering
import ../../share/renumbering { Recut }
import ../../share/seen_changes { SeenChanges }
import ../../share/stamps
import ../../share/stamps { Stamp }
import ../../src/routines { Outline }
import ../../src/steps { ListedChange }
import ./missed { Missed, OldNumbers }

// What a dialog has seen and missed of its routine, since it was opened or started again.
pub helper dialog_opening(routine: Outline) {
  var opened = stamps.latest(routine.change_times)
  var warned_of: Stamp? = none
  var recuts_seen = routine.recuts
  var restarts = 0

  pub live seen = SeenChanges { opened_revision: @opened.revision, latest: @warned_of else @opened }
  pub live missed = Missed.of_recuts(@seen, routine)

  // Whether the server would refuse a new length or a recut, which depend on every count.
  pub live is_outdated = @missed.outdates([max_count])

  // For the fields that hold counts. A new key empties them, and stops the page from putting back
  // what was typed under other numbers.
  pub live fields_key = "{@opened.revision} {@opened.at_ms} {@restarts}"

  // These give what recuts alone, or the loss of them, would have made of a length or a section's
  // start. So it differs from the current one just if that has been edited.
  pub fn length_after_recuts(was: Count) -> Count {
    count_or_other(was - growth(@recuts_seen) + growth(routine.recuts), routine.length)
  }

  pub fn start_after_recuts(was: Count, current: Count) -> Count {
    (lost, made) = (without(@recuts_seen, routine.recuts), without(routine.recuts, @recuts_seen))
    restored = renumbering.number_before(oldest_first(lost), was)
    count_or_other(
      restored.map(start => renumbering.start_after(oldest_first(made), start)),
      current,
    )
  }

  pub fn see(stamp: Stamp) { @warned_of = stamp }

  pub fn start_again() {
    (@opened, @warned_of) = (@missed.latest, none)
    @recuts_seen = routine.recuts
    @restarts += 1
  }
}

fn oldest_first(recuts: [ListedChange]) -> List<Recut> {
  recuts.reversed().filter_map(change => change.recut)
}

// Those of `recuts` that aren't among `others`.
fn without(recuts: [ListedChange], others: [ListedChange]) -> List<ListedChange> {
  recuts.filter(
    recut => not others.any(other => (other.revision, other.at) == (recut.revision, recut.at))
  )
}

fn growth(recuts: [ListedChange]) -> Int { oldest_first(recuts).sum(recut => recut.shift()) }

// `current` is a count, so it has been edited if `number` isn't one.
fn count_or_other(number: Int?, current: Count) -> Count {
  if number is some(found) and Count.of(found) is some(count) { return count }
  if current == 1 { 2 } else { 1 }
}

// Says why a dialog's counts can't be saved.
pub view Outdated(opening: dialog_opening, on.start_again) {
  <OldNumbers
    missed={opening.missed}
    on.see={opening.see(value)}
    on.start_again={on.start_again()}
  />
}
