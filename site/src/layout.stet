// What the screens share.
import avatar { Avatar }
import icons { Icon }
import router
import widgets/dialog
import widgets/toasts
import widgets/tooltips
import ../../src/account
import ../../src/requests
import ./sign_in { SignInAgain }

// Goes around every screen.
pub view Layout(children: view()) {
  <title>"Cleared by the Count"</title>
  if Server.session_ended { <SignInAgain/> }

  // An invisible screen keeps its typing and its scroll position.
  <div class.signed-out={Server.session_ended}>children()</div>

  // The last title wins, and the screen's may be private.
  if Server.session_ended { <title>"Sign in again"</title> }
}

// Goes around the screens that need no account.
pub view LobbyLayout(children: view()) in Layout { <Lobby>children()</Lobby> }

pub view Lobby(children: view()) {
  <main class="lobby stack">
    <div>
      <Brand/>
      <p class="muted">"Who has which counts, and what can be filmed today."</p>
    </div>
    <div class="count-in" aria-hidden="true">
      for count in 1..9 {
        <span class="count" class.cleared={count > 4} class.not-cleared={count <= 4}>{count}</span>
      }
    </div>
    children()
  </main>
}

// Goes around the screens of someone who is signed in.
pub view Shell(children: view()) in Layout {
  live me = await Server.account.me()
  live queue_size = await Server.requests.queue_size()
  live area = router.segments().first() else "routines"

  task live { await Server.follow_changes() }

  <div class="shell">
    <header>
      <Brand/>
      <nav>
        <a href="/" aria-current={if @area == "routines" { "page" }}>
          <Icon name={icons.music}/>"Routines"
        </a>
        if @me.is_staff {
          <a href="/checks" aria-current={if @area == "checks" { "page" }}>
            <Icon name={icons.list_checks}/>
            "Checks"
            if @queue_size > 0 { <span class="badge">{@queue_size}</span> }
          </a>
          <a href="/people" aria-current={if @area == "people" { "page" }}>
            <Icon name={icons.users}/>"People"
          </a>
        }
        <a href="/account" aria-current={if @area == "account" { "page" }}>
          <Icon name={icons.circle_user}/>"Account"
        </a>
      </nav>
      <div class="row">
        <span class="person">
          <Avatar name={@me.name}/><span class="wide-only">{@me.name}</span>
        </span>
        <button class="ghost small" on.click={Server.sign_out("/")}>"Sign out"</button>
      </div>
    </header>
    <main class="flow">children()</main>
  </div>
  <dialog.ConfirmDialog/>
  <toasts.ToastList/>
  <tooltips.Tooltips/>
}

view Brand() {
  <a class="brand" href="/"><Icon name={icons.clapperboard}/>"Cleared by the Count"</a>
}

// An input and its label. If what's typed is refused, Stet puts the reason after the label, inside
// the div.
pub view Field(label: Str, ...input) {<div><label>{label} <input .../></label></div>}
