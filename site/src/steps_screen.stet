// A routine's steps, and how they've changed.
import icons { Icon }
import widgets/relative_time { RelativeTime }
import ../../share/counts { Span }
import ../../src/account
import ../../src/routines { Outline }
import ../../src/steps { ListedChange }
import ./now_counts { NowCounts }
import ./recut_dialog { RecutDialog }
import ./routine_dialogs { EditRoutineDialog }
import ./routine_layout { RoutineLayout }
import ./section_list { SectionList }
import ./span_dialog { SpanDialog }
import ./wording

view StepsScreen(id: Text) at "/routines/{id}/steps" in RoutineLayout {
  live me = await Server.account.me()
  live routine = await Server.routines.one(id)
  live changes = await Server.steps.changes(id)
  var is_editing = false
  var is_recutting = false
  var is_changing = false
  var suggested: Span? = none

  fn change_steps(span: Span?) { (@is_changing, @suggested) = (true, span) }

  if @me.is_choreographer {
    <div class="row">
      <ChangeButton class="primary" on.click={change_steps(none)}/>
      <button class="ghost" on.click={@is_recutting = true}>
        <Icon name={icons.scissors}/>"Recut"
      </button>
      <button class="ghost" on.click={@is_editing = true}>
        <Icon name={icons.settings}/>"Edit routine"
      </button>
    </div>
  }
  <div class="columns" style.--column-width="20rem">
    <section class="wide">
      <SectionList
        key={@routine.id}
        routine={@routine}
        may_edit={@me.is_choreographer}
        on.change_steps={change_steps(value)}
      />
    </section>
    <section>
      <h2>"Changes"</h2>
      if @changes.is_empty() {
        <p class="empty">"The steps haven't changed since they were set."</p>
      }
      <ChangeList changes={@changes}/>
    </section>
  </div>
  if @is_editing {
    <EditRoutineDialog key={@routine.id} routine={@routine} on.close={@is_editing = false}/>
  }
  if @is_recutting {
    <RecutDialog key={@routine.id} routine={@routine} on.close={@is_recutting = false}/>
  }

  // This is outside the list of sections, since the one that it was opened from may go.
  if @is_changing {
    <ChangeDialog routine={@routine} span={@suggested} on.close={@is_changing = false}/>
  }
}

pub view ChangeButton(...button) {
  <button ...><Icon name={icons.footprints}/>"Change steps"</button>
}

view ChangeDialog(routine: Outline, span: Span?, on.close) {
  <SpanDialog
    key={routine.id}
    title="Change the steps"
    routine={routine}
    span={span}
    note_label="What changed"
    accept="Record the change"
    on.save={await Server.steps.change(routine.id, value.span, value.note, value.seen)}
    on.close={on.close()}
  >
    <ChangeWarning/>
  </SpanDialog>
}

pub view ChangeWarning() {
  <p class="alert warning">
    "Everyone loses their clearance on these counts, and keeps the rest. This can't be undone."
  </p>
}

pub view ChangeList(changes: [ListedChange]) {
  <ul class="list changes">
    for change in changes {
      <li>
        <div>
          <strong>
            match change.recut {
              some(recut) => "{wording.recut_heading(recut)}"
              none => "{wording.heading(change.span)}"
            }
          </strong>
          <NowCounts whereabouts={change.whereabouts}/>
          <p class="note">{change.note}</p>
          <small>"{change.author}, " <RelativeTime at={change.at} is_past={true}/></small>
        </div>
      </li>
    }
  </ul>
}
