// The heading and the links that go above each of a routine's screens.
import router
import ../../src/account
import ../../src/routines
import ./layout { Shell }
import ./wording

pub view RoutineLayout(id: Text, children: view()) at "/routines/{id}" in Shell {
  live me = await Server.account.me()
  live routine = await Server.routines.one(id)
  live part = router.segments().get(2) else ""

  <title>{@routine.details.title}</title>
  <header>
    <hgroup>
      <h1>{@routine.details.title}</h1>
      <p>{wording.extent(@routine.length, @routine.details)}</p>
    </hgroup>
    <nav class="parts" aria-label="This routine">
      <a href="/routines/{id}/steps" aria-current={if @part == "steps" { "page" }}>
        "Steps"
      </a>
      if @me.is_staff {
        <a href="/routines/{id}/cast" aria-current={if @part == "cast" { "page" }}>
          "Cast"
        </a>
      }
    </nav>
  </header>
  children()
}
