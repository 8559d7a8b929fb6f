// One dancer's counts in a routine: what's cleared, where the gaps are, and what assistants said.
import calls
import widgets/relative_time { RelativeTime }
import ../../share/counts
import ../../share/counts { Span }
import ../../src/account
import ../../src/progress { ListedRuling, Progress }
import ../../src/requests
import ../../src/routines { Outline }
import ../../src/take_backs
import ../../src/undos
import ./asking { AskDialog, WaitingList }
import ./count_sheet { CountSheet }
import ./now_counts { NowCounts }
import ./routine_layout { RoutineLayout }
import ./shading
import ./span_dialog { SpanDialog }
import ./wording

view DancerScreen(
  id: Text,
  dancer_id: Text,
) at "/routines/{id}/dancers/{dancer_id}" in RoutineLayout {
  live me = await Server.account.me()
  live routine = await Server.routines.one(id)
  live record = await Server.progress.of_dancer(id, dancer_id)
  live waiting = await Server.requests.of_dancer(id, dancer_id)
  live asked = @waiting.map(request => request.span)
  live seen = @record.latest_change
  live is_mine = dancer_id == @me.id
  var is_asking = false
  var suggested: Span? = none

  fn ask(span: Span?) { (@is_asking, @suggested) = (true, span) }

  <header>
    <h2 class="summary">
      if @is_mine { "You're" } else { "{@record.name} is" }
      " cleared on {counts.total(@record.progress.cleared)} of {@routine.length} counts"
    </h2>
    <div class="row">
      if @is_mine {
        <button class="primary" on.click={ask(none)}>"Ask to be checked"</button>
      } else {
        <TakeBackButton routine={@routine} dancer_id={dancer_id} name={@record.name}/>
      }
    </div>
  </header>
  <div class="with-aside">
    <aside class="stack">
      <WaitingList waiting={@waiting} is_mine={@is_mine}/>
      <h2>"Gaps"</h2>
      if @record.progress.gaps.is_empty() {
        <p class="empty">"There are none. Every count is cleared."</p>
      }
      <ul class="list gaps">
        for gap in @record.progress.gaps key gap.first {
          <li>
            <GapText gap={gap} routine={@routine} changed={@record.progress.changed}/>
            if @is_mine {
              <button
                disabled={first_unasked(gap, @asked) is none}
                class="small"
                aria-label="Ask for {counts.describe([gap])}"
                on.click={ask(first_unasked(gap, @asked))}
              >
                "Ask"
              </button>
            } else {
              <a
                class="button small"
                aria-label="Sign off {counts.describe([gap])}"
                href="/routines/{id}/sign-off?dancer={dancer_id}&from={gap.first}&to={gap.last}&revision={@seen.revision}&at={@seen.at_ms}"
              >
                "Sign off"
              </a>
            }
          </li>
        }
      </ul>
    </aside>
    <div class="card stack">
      <Sheet routine={@routine} shown={@record.progress} asked={@asked}/>
    </div>
    <aside class="stack">
      <h2>"Sign-offs"</h2>
      if @record.rulings.is_empty() { <p class="empty">"Nothing has been checked yet."</p> }
      <ul class="list rulings">
        for i, ruling in @record.rulings key i {
          <RulingRow ruling={ruling}>
            if i == 0 and @record.undoable_id is some(take_back_id) {
              <UndoButton routine_id={id} dancer_id={dancer_id} take_back_id={take_back_id}/>
            }
          </RulingRow>
        }
      </ul>
    </aside>
  </div>

  // This is outside the list of gaps, since the one that it was opened from may move or go.
  if @is_asking {
    <AskDialog routine={@routine} span={@suggested} on.close={@is_asking = false}/>
  }
}

// The first run of a gap's counts that the dancer isn't already waiting on.
fn first_unasked(gap: Span, asked: [Span]) -> Span? {
  counts.spans_of(List.filled_by(gap.last, i => gap.has(i + 1) and not counts.covers(asked, i + 1)))
    .first()
}

view Sheet(routine: Outline, shown: Progress, asked: [Span]) {
  <shading.Legend has_requests={true}/>
  <CountSheet routine={routine} span={Span(1, routine.length)}>
    view margin(_phrase, number) { <span class="phrase-number">{number}</span> }
    view cell(count) {
      shade = shading.of(shown, count)
      <span
        class="count {shade.class}"
        class.asked={counts.covers(asked, count)}
        title={shade.label}
      >
        {count}
      </span>
    }
  </CountSheet>
}

view GapText(gap: Span, routine: Outline, changed: [Span]) {
  live to_relearn = changed.filter(span => span.is_within(gap))

  <div>
    <strong>{wording.heading(gap)}</strong>
    <small>{wording.place(routine, gap)}</small>
    if not @to_relearn.is_empty() {
      <small class="warning">"New steps on {counts.describe(@to_relearn)}"</small>
    }
  </div>
}

view RulingRow(ruling: ListedRuling, children: view()) {
  <li>
    <div>
      <strong>{outcome(ruling)}</strong>
      <NowCounts whereabouts={ruling.whereabouts}/>
      <p class="note">{ruling.note}</p>
      <small>"{ruling.author}, " <RelativeTime at={ruling.at} is_past={true}/></small>
    </div>
    children()
  </li>
}

view UndoButton(routine_id: Text, dancer_id: Text, take_back_id: Text) {
  // Someone else's take-back may arrive under the button, and the next press wasn't meant for that.
  live decision = calls.deciding_on(take_back_id)

  <button class="small" on.click={await Server.undos.make(routine_id, dancer_id, @decision.seen)}>
    "Undo"
  </button>
}

fn outcome(ruling: ListedRuling) -> Text {
  if ruling.verdict is :taken_back { return "Took back {counts.describe(ruling.spans)}" }
  if ruling.verdict is :undone {
    return "Undid the take-back, and cleared {counts.describe(ruling.spans)} again"
  }

  if ruling.spans.is_empty() { return "Not yet on {counts.describe([ruling.watched])}" }
  cleared = "Cleared {counts.describe(ruling.spans)}"
  if ruling.spans == [ruling.watched] {
    cleared
  } else {
    "{cleared} out of {ruling.watched.numbers()}"
  }
}

view TakeBackButton(routine: Outline, dancer_id: Text, name: Str) {
  var is_open = false

  <button class="ghost" on.click={@is_open = true}>"Take back clearance"</button>
  if @is_open {
    <SpanDialog
      key={routine.id}
      title="Correct a sign-off"
      routine={routine}
      span={none}
      note_label="Why"
      accept="Take it back"
      on.save={
        await Server.take_backs.make(routine.id, dancer_id, value.span, value.note, value.seen)
      }
      on.close={@is_open = false}
    >
      <p class="muted">
        "{name} will need to be checked on these counts again. Nobody else is affected."
      </p>
    </SpanDialog>
  }
}
