// The form in which an assistant ticks the counts that they're clearing.
import calls
import widgets/relative_time { RelativeTime }
import ../../share/counts
import ../../share/counts { Span }
import ../../share/stamps { Stamp }
import ../../src/clearance { Note }
import ../../src/routines { Outline }
import ../../src/sign_offs { SignOff }
import ../../src/steps { ListedChange }
import ../../src/take_backs { ListedTakeBack }
import ./count_sheet { CountSheet }
import ./missed { Missed, OldNumbers, Warning }
import ./now_counts { NowCounts }
import ./steps_screen { ChangeList }
import ./unfinished
import ./unfinished { Unfinished }

// `entered` has to start as `unfinished.resume` gives it for `screen`, and `missed` is what that
// has missed of `changes`.
pub view SignOffForm(
  screen: Text,
  edit entered: Unfinished,
  missed: Missed,
  routine: Outline,
  changes: [ListedChange],
  take_backs: [ListedTakeBack],
  dancer_ids: [Text],
  watched: Span?,
  on.save: SignOff,
  on.cancel,
) {
  live has_old_numbers = @entered.has_old_numbers(missed)
  live missed_steps = missed.changes.filter(change => change.recut is none)
  live missed_take_backs = take_backs.filter(
    take_back => take_back.id > @entered.seen_take_back and dancer_ids.has(take_back.dancer_id)
  )
  live missed_spans = @missed_steps.map(change => change.span)
    + @missed_take_backs.flat_map(take_back => take_back.whereabouts?.spans else take_back.spans)
  live passed = if watched is some(span) { without(span, @entered.held_back) } else { [] }
  live has_missed_counts = counts.share_a_count(@missed_spans, @passed)

  task keep_entered {
    restart on @entered

    unfinished.keep(screen, @entered)
  }

  fn hold_back(span: Span) {
    for count in span.first..=span.last { @entered.held_back.add(count) }
  }

  fn toggle(span: Span) {
    if is_ticked(@passed, span) {
      hold_back(span)
    } else {
      @entered.held_back.retain(count => not span.has(count))
    }
  }

  fn see(stamp: Stamp) { @entered.seen.value.latest = stamp }

  fn start_again() {
    @entered = @entered.without_counts().having_seen(changes, take_backs)
  }

  fn save() {
    span = watched else return
    note = Note.of(@entered.note) else fail calls.invalid("Keep the note to 1,000 characters.")
    Unfinished { seen, seen_take_back, .. } = @entered
    await on.save(SignOff {
      watched: span,
      passed: @passed,
      seen: seen.value,
      seen_take_back,
      note,
    })

    unfinished.forget(screen)
  }

  <form class="card sign-off" key={routine.id} on.submit={await save()}>
    if watched is some(span) {
      <p class="muted">
        "The filled counts will be cleared. Tap one to leave it out, or tap a phrase's number for all of its counts. Leaving one out doesn't take back an earlier sign-off."
      </p>
      // The sections have moved with the recut, and would be drawn over the wrong counts.
      sheet = if @has_old_numbers { Outline { ..routine, sections: [] } } else { routine }
      <Ticks routine={sheet} span={span} passed={@passed} on.toggle={toggle(value)}/>
    } else {
      <p class="empty">
        "Enter the first and last counts that you're watching, from 1 to {routine.length}."
      </p>
    }
    <label>
      "Note"
      <textarea value={edit @entered.note} placeholder="What to work on. Optional."></textarea>
    </label>
    if @has_old_numbers {
      <OldNumbers missed={missed} on.see={see(value)} on.start_again={start_again()}>
        <MissedTakeBacks take_backs={@missed_take_backs}/>
      </OldNumbers>
    } else if @has_missed_counts {
      <Warning missed={missed} on.see={see(value)}>
        <MissedCounts
          changes={@missed_steps}
          take_backs={@missed_take_backs}
          on.leave_out={for span in @missed_spans { hold_back(span) }}
          on.catch_up={@entered = @entered.having_seen(changes, take_backs)}
        />
      </Warning>
    }
    <footer>
      <button
        type="button"
        on.click={
          unfinished.forget(screen)
          on.cancel()
        }
      >
        "Cancel"
      </button>
      <button class="primary" disabled={watched is none}>
        if @passed.is_empty() { "Clear nothing yet" } else { "Clear {counts.describe(@passed)}" }
      </button>
    </footer>
  </form>
}

fn without(span: Span, held_back: Set<Int>) -> List<Span> {
  counts.spans_of(List.filled_by(span.last, i => span.has(i + 1) and not held_back.has(i + 1)))
}

fn is_ticked(passed: [Span], span: Span) -> Bool { passed.any(other => span.is_within(other)) }

view Ticks(routine: Outline, span: Span, passed: [Span], on.toggle: Span) {
  <CountSheet routine={routine} span={span}>
    view margin(phrase, number) {
      <button
        type="button"
        class="plain phrase-number"
        aria-label="Phrase {number}, {counts.describe([phrase])}"
        aria-pressed={is_ticked(passed, phrase)}
        on.click={on.toggle(phrase)}
      >
        {number}
      </button>
    }
    view cell(count) {
      is_on = counts.covers(passed, count)
      <button
        type="button"
        class="plain count"
        class.cleared={is_on}
        class.not-cleared={not is_on}
        aria-label="Count {count}"
        aria-pressed={is_on}
        on.click={on.toggle(Span(count, count))}
      >
        {count}
      </button>
    }
  </CountSheet>
}

view MissedCounts(
  changes: [ListedChange],
  take_backs: [ListedTakeBack],
  on.leave_out,
  on.catch_up,
) {
  if not changes.is_empty() {
    <strong class="warning">"The steps have changed since you opened this screen."</strong>
    <ChangeList changes={changes}/>
  }
  <MissedTakeBacks take_backs={take_backs}/>
  <div class="row">
    <button type="button" on.click={on.leave_out()}>"Leave those counts out"</button>
    <button type="button" on.click={on.catch_up()}>
      if changes.is_empty() { "Start again" } else { "Start again with the new steps" }
    </button>
  </div>
}

view MissedTakeBacks(take_backs: [ListedTakeBack]) {
  if take_backs.is_empty() { return }
  <strong class="warning">"Clearance has been taken back since you opened this screen."</strong>
  <ul class="list take-backs">
    for take_back in take_backs {
      <li>
        <div>
          <strong>"{take_back.dancer}, {counts.describe(take_back.spans)}"</strong>
          <NowCounts whereabouts={take_back.whereabouts}/>
          <p class="note">{take_back.note}</p>
          <small>"{take_back.author}, " <RelativeTime at={take_back.at} is_past={true}/></small>
        </div>
      </li>
    }
  </ul>
}
