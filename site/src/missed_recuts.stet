// Tells a screen or a dialog that a recut or a restore has left it with old numbers.
import ../../share/counts { Count, Span }
import ../../share/renumbering
import ../../share/renumbering { Recut }
import ../../share/seen_changes { SeenChanges }
import ../../share/stamps
import ../../share/stamps { Stamp }
import ../../src/routines { Outline }
import ../../src/steps { ListedChange }
import ./steps_screen { ChangeList }

// The recuts that a screen hasn't seen, newest first.
pub fn since(routine: Outline, seen: SeenChanges) -> List<ListedChange> {
  routine.recuts.filter(change => change.revision > seen.opened_revision)
}

// Whether the server will refuse these counts, from a screen that has missed these recuts.
pub fn renumber_any(missed: [ListedChange], named: [Int?]) -> Bool {
  named.any(entered => entered is some(count) and missed.any(recut => recut.span.first <= count))
}

fn oldest_first(missed: [ListedChange]) -> List<Recut> {
  missed.reversed().filter_map(change => change.recut)
}

pub fn start_as_seen(missed: [ListedChange], seen: Count, current: Count) -> Count {
  renumbering.start_as_seen(oldest_first(missed), seen, current)
}

// Whether these recuts leave nothing of a request.
pub fn remove_all(missed: [ListedChange], asked: Span) -> Bool {
  var left = asked
  for recut in oldest_first(missed) { left = recut.stretched(left) else return true }
  false
}

// What a dialog has seen of its routine, since it was opened or started again.
pub helper dialog_opening(routine: Outline) {
  var opened = stamps.latest(routine.change_times)
  var warned_of: Stamp? = none
  var recuts_seen = routine.recuts
  var restarts = 0

  pub live seen = SeenChanges { opened_revision: @opened.revision, latest: @warned_of else @opened }
  pub live missed = since(routine, @seen)
  pub live is_restored = @seen.latest.is_lost_from(routine.change_times)

  // For the fields that hold counts. A new key empties them, and stops the page from putting back
  // what was typed under other numbers.
  pub live fields_key = "{@opened.revision} {@opened.at_ms} {@restarts}"

  // These say whether the server will refuse a save that names these counts, or a new length or a
  // recut.
  pub fn refuses(named: [Int?]) -> Bool { @is_restored or renumber_any(@missed, named) }
  pub live is_outdated = @is_restored or not @missed.is_empty()

  // These give what recuts alone, or the loss of them, would have made of a length or a section's
  // start. So it differs from the current one just if that has been edited.
  pub fn length_after_recuts(was: Count) -> Count {
    count_or_other(was - growth(@recuts_seen) + growth(routine.recuts), routine.length)
  }

  pub fn start_after_recuts(was: Count, current: Count) -> Count {
    (lost, made) = (without(@recuts_seen, routine.recuts), without(routine.recuts, @recuts_seen))
    restored = renumbering.number_before(oldest_first(lost), was)
    count_or_other(
      restored.map(start => renumbering.start_after(oldest_first(made), start)),
      current,
    )
  }

  pub fn note_warning() {
    if not @is_restored { @warned_of = stamps.latest(routine.change_times) }
  }

  pub fn start_again() {
    (@opened, @warned_of) = (stamps.latest(routine.change_times), none)
    @recuts_seen = routine.recuts
    @restarts += 1
  }
}

// Those of `recuts` that aren't among `others`.
fn without(recuts: [ListedChange], others: [ListedChange]) -> List<ListedChange> {
  recuts.filter(
    recut => not others.any(other => (other.revision, other.at) == (recut.revision, recut.at))
  )
}

fn growth(recuts: [ListedChange]) -> Int { oldest_first(recuts).sum(recut => recut.shift()) }

// `current` is a count, so it has been edited if `number` isn't one.
fn count_or_other(number: Int?, current: Count) -> Count {
  if number is some(found) and Count.of(found) is some(count) { return count }
  if current == 1 { 2 } else { 1 }
}

// Says why a dialog's counts can't be saved.
pub view Outdated(opening: dialog_opening, on.start_again) {
  // If a restore lost what's being warned of, the warning would otherwise just go.
  task note_warning {
    restart on opening.missed.size

    opening.note_warning()
  }

  if opening.is_restored {
    <Restored on.start_again={on.start_again()}/>
  } else {
    <MissedRecuts missed={opening.missed} on.start_again={on.start_again()}/>
  }
}

pub view Restored(on.start_again) {
  <div class="missed stack" role="alert">
    <strong class="warning">"A backup has been restored since you opened this."</strong>
    <p class="muted">
      "It lacks a change or a recut that this screen had seen. The counts here may be on other steps now, so they can't be saved."
    </p>
    <div class="row"><button type="button" on.click={on.start_again()}>"Start again"</button></div>
  </div>
}

pub view MissedRecuts(missed: [ListedChange], children: view(), on.start_again) {
  <div class="missed stack" role="alert">
    <strong class="warning">"The routine has been recut since you opened this."</strong>
    <ChangeList changes={missed}/>
    children()
    <p class="muted">"What's entered here goes by the old numbers, so it can't be saved."</p>
    <div class="row">
      <button type="button" on.click={on.start_again()}>"Start again with the new numbers"</button>
    </div>
  </div>
}
