// A routine's steps, and how they've changed.
import icons { Icon }
import widgets/relative_time { RelativeTime }
import ../../share/counts { Span }
import ../../src/account
import ../../src/routines
import ../../src/steps { ListedChange }
import ./routine_dialogs { EditRoutineDialog }
import ./routine_layout { RoutineLayout }
import ./section_list { SectionList }
import ./span_dialog { SpanDialog }
import ./wording

view StepsScreen(id: Text) at "/routines/{id}/steps" in RoutineLayout {
  live me = await Server.account.me()
  live routine = await Server.routines.one(id)
  live changes = await Server.steps.changes(id)
  var is_editing = false

  if @me.is_choreographer {
    <div class="row">
      <ChangeButton routine_id={id} span={none} class="primary"/>
      <button class="ghost" on.click={@is_editing = true}>
        <Icon name={icons.settings}/>"Edit routine"
      </button>
    </div>
  }
  <div class="columns" style.--column-width="20rem">
    <section class="wide">
      <SectionList routine_id={id} listed={@routine.sections} may_edit={@me.is_choreographer}/>
    </section>
    <section>
      <h2>"Changes"</h2>
      if @changes.is_empty() {
        <p class="empty">"The steps haven't changed since they were set."</p>
      }
      <ChangeList changes={@changes}/>
    </section>
  </div>
  if @is_editing {
    <EditRoutineDialog routine={@routine} on.close={@is_editing = false}/>
  }
}

pub view ChangeButton(routine_id: Text, span: Span?, ...button) {
  var is_open = false

  <button on.click={@is_open = true} ...><Icon name={icons.footprints}/>"Change steps"</button>
  if @is_open {
    <SpanDialog
      title="Change the steps"
      span={span}
      note_label="What changed"
      accept="Record the change"
      on.save={await Server.steps.change(routine_id, value.span, value.note)}
      on.close={@is_open = false}
    >
      <ChangeWarning/>
    </SpanDialog>
  }
}

pub view ChangeWarning() {
  <p class="alert warning">
    "Everyone loses their clearance on these counts, and keeps the rest. This can't be undone."
  </p>
}

pub view ChangeList(changes: [ListedChange]) {
  <ul class="list changes">
    for change in changes {
      <li>
        <div>
          <strong>{wording.heading(change.span)}</strong>
          <p class="note">{change.note}</p>
          <small>"{change.author}, " <RelativeTime at={change.at} is_past={true}/></small>
        </div>
      </li>
    }
  </ul>
}
