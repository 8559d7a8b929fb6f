// The first screen lists the routines that someone may see.
import icons { Icon }
import ../../src/account
import ../../src/routines { Outline }
import ./layout { Shell }
import ./routine_dialogs { NewRoutineDialog }
import ./wording

view RoutinesScreen() at "/" in Shell {
  live me = await Server.account.me()
  live listed = await Server.routines.list()
  var is_adding = false

  <title>"Routines"</title>
  <header>
    <h1>"Routines"</h1>
    if @me.is_choreographer {
      <button class="primary" on.click={@is_adding = true}>
        <Icon name={icons.plus}/>"New routine"
      </button>
    }
  </header>
  if @listed.is_empty() {
    <p class="empty">
      if @me.is_staff {
        "No routine has been set yet."
      } else {
        "You haven't been cast in a routine yet."
      }
    </p>
  }
  <ul class="routines">
    for routine in @listed { <RoutineCard routine={routine} me={@me}/> }
  </ul>
  if @is_adding { <NewRoutineDialog on.close={@is_adding = false}/> }
}

view RoutineCard(routine: Outline, me: account.Me) {
  live address: Href = if me.is_staff {
    "/routines/{routine.id}/cast"
  } else {
    "/routines/{routine.id}/dancers/{me.id}"
  }

  <li class="routine card stack">
    <hgroup>
      <h2><a href={@address}>{routine.details.title}</a></h2>
      <p>{wording.extent(routine.length, routine.details)}</p>
    </hgroup>
  </li>
}
