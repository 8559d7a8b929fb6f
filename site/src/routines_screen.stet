// The first screen lists the routines that someone may see.
import icons { Icon }
import ../../src/absences
import ../../src/account
import ../../src/routines { Outline }
import ./attendance { Attendance, AttendanceButton }
import ./layout { Shell }
import ./routine_dialogs { NewRoutineDialog }
import ./wording

view RoutinesScreen() at "/" in Shell {
  live me = await Server.account.me()
  live listed = await Server.routines.list()
  live back_at = await Server.absences.mine()
  var is_adding = false

  <title>"Routines"</title>
  <header>
    <h1>"Routines"</h1>
    if @listed.any(routine => routine.is_in_cast) { <MyAttendance me={@me} back_at={@back_at}/> }
    if @me.is_choreographer {
      <button class="primary" on.click={@is_adding = true}>
        <Icon name={icons.plus}/>"New routine"
      </button>
    }
  </header>
  if @listed.is_empty() {
    <p class="empty">
      if @me.is_staff {
        "No routine has been set yet."
      } else {
        "You haven't been cast in a routine yet."
      }
    </p>
  }
  <ul class="routines">
    for routine in @listed { <RoutineCard routine={routine} me={@me}/> }
  </ul>
  if @is_adding { <NewRoutineDialog on.close={@is_adding = false}/> }
}

view MyAttendance(me: account.Me, back_at: Moment?) {
  <div class="row">
    if back_at is not none { <Attendance back_at={back_at}/> }
    <AttendanceButton dancer_id={me.id} name={me.name} is_out={back_at is not none}>
      if back_at is none { "I'm out today" } else { "I'm back" }
    </AttendanceButton>
  </div>
}

view RoutineCard(routine: Outline, me: account.Me) {
  live address: Href = if me.is_staff {
    "/routines/{routine.id}"
  } else {
    "/routines/{routine.id}/dancers/{me.id}"
  }

  <li class="routine card stack">
    <hgroup>
      <h2><a href={@address}>{routine.details.title}</a></h2>
      <p>{wording.extent(routine.length, routine.details)}</p>
    </hgroup>
  </li>
}
