// The first screen lists the routines that someone may see.
import icons { Icon }
import router
import widgets/dialog
import ../../src/account
import ../../src/routines { Outline }
import ./layout { Field, Shell }
import ./wording

view RoutinesScreen() at "/" in Shell {
  live me = await Server.account.me()
  live listed = await Server.routines.list()
  var is_adding = false

  <title>"Routines"</title>
  <header>
    <h1>"Routines"</h1>
    if @me.is_choreographer {
      <button class="primary" on.click={@is_adding = true}>
        <Icon name={icons.plus}/>"New routine"
      </button>
    }
  </header>
  if @listed.is_empty() {
    <p class="empty">
      if @me.is_staff {
        "No routine has been set yet."
      } else {
        "You haven't been cast in a routine yet."
      }
    </p>
  }
  <ul class="routines">
    for routine in @listed { <RoutineCard routine={routine}/> }
  </ul>
  if @is_adding { <NewRoutineDialog on.close={@is_adding = false}/> }
}

view RoutineCard(routine: Outline) {
  <li class="routine card stack">
    <hgroup>
      <h2><a href="/routines/{routine.id}/cast">{routine.details.title}</a></h2>
      <p>{wording.extent(routine.length, routine.details)}</p>
    </hgroup>
  </li>
}

view NewRoutineDialog(on.close) {
  <dialog.Dialog aria-label="Add a routine" on.close={on.close()}>
    <h2>"Add a routine"</h2>
    <form
      on.submit={
        id = await Server.routines.add(form)
        router.push("/routines/{id}/cast")
      }
    >
      <Field label="Title" name="title" required autofocus autocomplete="off"/>
      <Field label="Length in counts" name="length" inputmode="numeric" required/>
      <div class="pair">
        <Field
          label="Counts in a phrase"
          name="phrase_length"
          inputmode="numeric"
          value="8"
          required
        />
        <Field label="Counts a minute" name="tempo" inputmode="numeric" placeholder="Optional"/>
      </div>
      <footer>
        <button type="button" on.click={on.close()}>"Cancel"</button>
        <button class="primary">"Add routine"</button>
      </footer>
    </form>
  </dialog.Dialog>
}
