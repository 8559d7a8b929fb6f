// The heading and the links that go above each of a routine's screens.
import router
import ../../src/account
import ../../src/routines
import ./layout { Shell }
import ./wording

pub view RoutineLayout(id: Text, children: view()) at "/routines/{id}" in Shell {
  live me = await Server.account.me()
  live routine = await Server.routines.one(id)

  <title>{@routine.details.title}</title>
  <header>
    <hgroup>
      <h1>{@routine.details.title}</h1>
      <p>{wording.extent(@routine.length, @routine.details)}</p>
    </hgroup>
    <nav class="parts" aria-label="This routine">
      if @me.is_staff { <PartLink to="/routines/{id}" label="Shots"/> }
      if @routine.is_in_cast {
        <PartLink to="/routines/{id}/dancers/{@me.id}" label="My counts"/>
      }
      if @me.is_staff { <PartLink to="/routines/{id}/sign-off" label="Sign off"/> }
      <PartLink to="/routines/{id}/steps" label="Steps"/>
      if @me.is_staff { <PartLink to="/routines/{id}/cast" label="Cast"/> }
    </nav>
  </header>

  // A routine's plain address is that of its Shots screen, whose query refuses a dancer.
  if not @me.is_staff and router.segments().size == 2 {
    <GoToMyCounts to="/routines/{id}/dancers/{@me.id}"/>
  } else {
    children()
  }
}

// The link shows until the page's script has come.
view GoToMyCounts(to: Href) {
  task go { router.replace(to) }

  <a href={to}>"Go to your counts"</a>
}

view PartLink(to: Href, label: Str) {
  <a href={to} aria-current={if "{to}" == "/{router.segments().join("/")}" { "page" }}>
    {label}
  </a>
}
