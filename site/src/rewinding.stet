// How a form that edits a saved value is started again, after a recut or a restore.
//
// Stet's forms ask Keep mine or Use theirs about each change that arrives while they're being typed
// in. That's right for someone else's edit, and wrong for a recut. So the form is rewound to the
// value that the typing began with, as it would be under today's numbers, and is then given the
// saved value. What arrives is just other people's edits.
import form_state
import ../../share/counts { Count }
import ../../share/renumbering
import ../../share/renumbering { Recut }
import ../../src/routines { Outline }
import ../../src/steps { ListedChange }
import ./dialog_opening { dialog_opening }

// The form's draft has to be of `followed`, and its key has to be `opening.fields_key`.
pub helper rewinding<T: Copy + Equal + Owned>(
  form_id: Str,
  saved: T,
  routine: Outline,
  opening: dialog_opening,
) {
  // What was saved when the typing began, or just before the numbers went out of date, and the
  // recuts that it's numbered by.
  var base = saved
  var base_recuts = routine.recuts
  var is_rewound = false

  pub live began_with = @base
  pub live followed = if @is_rewound { @base } else { saved }

  task follow_saved {
    restart on saved

    if not (form_state.is_dirty(form_id) or opening.is_outdated) { @base = saved }
  }

  // These give what recuts alone, or the loss of them, would have made of a length or a section's
  // start in `began_with`. So it differs from the current one just if someone has edited that.
  pub fn unedited_length(was: Count) -> Count {
    as_count(was - growth(@base_recuts) + growth(routine.recuts), routine.length)
  }

  pub fn unedited_start(was: Count, current: Count) -> Count {
    (lost, made) = (without(@base_recuts, routine.recuts), without(routine.recuts, @base_recuts))
    before_lost = renumbering.number_before(lost, was)
    as_count(before_lost.map(start => renumbering.start_after(made, start)), current)
  }

  // `rewound` has the unedited value of each part that was typed in, and the saved value of the
  // rest. The closures edit the draft, which only its own view can do.
  pub fn start_again(rewound: T, empty_count: fn(), type_again: fn()) {
    (@base, @base_recuts, @is_rewound) = (rewound, routine.recuts, true)
    opening.start_again()
    await next_draw()

    // The new key has given it a fresh draft, and emptying a field counts as typing in that.
    empty_count()
    @is_rewound = false
    await next_draw()

    // It has now heard of other people's edits, and will ask about any that this types over.
    type_again()
  }
}

// Those of `recuts` that aren't among `others`, oldest first.
fn without(recuts: [ListedChange], others: [ListedChange]) -> List<Recut> {
  recuts.reversed()
    .filter(
      recut => not others.any(other => (other.revision, other.at) == (recut.revision, recut.at))
    )
    .filter_map(change => change.recut)
}

fn growth(recuts: [ListedChange]) -> Int { recuts.sum(change => change.recut?.shift() else 0) }

// Recuts alone may leave no such count, as when more was cut than the routine had at first. It must
// then have been edited. A draft can't be rewound to a blank, and a form only asks about a part
// that changes, so the lowest count besides `current` stands in. It's never shown or saved.
fn as_count(unedited: Int?, current: Count) -> Count {
  if unedited is some(number) and Count.of(number) is some(count) { return count }
  if current == 1 { 2 } else { 1 }
}
