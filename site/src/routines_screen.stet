// The first screen lists the routines that someone may see.
import icons { Icon }
import ../../share/counts
import ../../src/absences
import ../../src/account
import ../../src/progress { Progress }
import ../../src/routines { ListedRoutine }
import ../../src/shots { Readiness }
import ./attendance { Attendance, AttendanceButton }
import ./chart { Track }
import ./layout { Shell }
import ./routine_dialogs { NewRoutineDialog }
import ./wording

view RoutinesScreen() at "/" in Shell {
  live me = await Server.account.me()
  live listed = await Server.routines.list()
  live back_at = await Server.absences.mine()
  live wrapped = @listed.filter(card => card.routine.details.is_wrapped)
  var is_adding = false

  <title>"Routines"</title>
  <header>
    <h1>"Routines"</h1>
    if @listed.any(card => card.routine.is_in_cast) { <MyAttendance me={@me} back_at={@back_at}/> }
    if @me.is_choreographer {
      <button class="primary" on.click={@is_adding = true}>
        <Icon name={icons.plus}/>"New routine"
      </button>
    }
  </header>
  if @listed.is_empty() {
    <p class="empty">
      if @me.is_staff {
        "No routine has been set yet."
      } else {
        "You haven't been cast in a routine yet."
      }
    </p>
  }
  <Cards cards={@listed.filter(card => not card.routine.details.is_wrapped)} me={@me}/>
  if not @wrapped.is_empty() {
    <details><summary>"Wrapped"</summary><Cards cards={@wrapped} me={@me}/></details>
  }
  if @is_adding { <NewRoutineDialog on.close={@is_adding = false}/> }
}

view MyAttendance(me: account.Me, back_at: Moment?) {
  <div class="row">
    if back_at is not none { <Attendance back_at={back_at}/> }
    <AttendanceButton dancer_id={me.id} name={me.name} is_out={back_at is not none}>
      if back_at is none { "I'm out today" } else { "I'm back" }
    </AttendanceButton>
  </div>
}

view Cards(cards: [ListedRoutine], me: account.Me) {
  <ul class="routines">
    for card in cards key card.routine.id {
      routine = card.routine
      address: Href = if me.is_staff {
        "/routines/{routine.id}"
      } else {
        "/routines/{routine.id}/dancers/{me.id}"
      }
      <li class="routine card stack">
        <hgroup>
          <h2><a href={address}>{routine.details.title}</a></h2>
          <p>{wording.extent(routine.length, routine.details)}</p>
        </hgroup>
        if card.company is some(company) {
          <CompanySummary company={company} length={routine.length}/>
        }
        if card.mine is some(mine) { <MySummary mine={mine} length={routine.length}/> }
      </li>
    }
  </ul>
}

view CompanySummary(company: Readiness, length: Int) {
  <Track shown={company.together} length={length}/>
  <div class="row summary">
    <strong>
      if company.span is some(span) {
        "Longest with everyone: {span.numbers()}"
      } else {
        "No stretch with everyone yet"
      }
    </strong>
    <span class="muted end">"{company.present} of {company.cast_size} in today"</span>
  </div>
}

view MySummary(mine: Progress, length: Int) {
  <Track shown={mine} length={length}/>
  <div class="row summary">
    <strong>"You're cleared on {counts.total(mine.cleared)} of {length}"</strong>
    if not mine.changed.is_empty() { <span class="badge warning">"New steps"</span> }
    <span class="muted end">{mine.gaps.size.with_noun("gap", "gaps")}</span>
  </div>
}
