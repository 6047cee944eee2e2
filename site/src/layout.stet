// The frames around the screens.
import avatar { Avatar }
import icons { Icon }
import router
import widgets/dialog
import widgets/toasts
import ./sign_in { SignInAgain }
import ../../src/account

// Goes around every screen.
pub view Layout(children: view()) {
  <title>"Rings That Fit Together"</title>
  if Server.session_ended { <SignInAgain/> }

  // An invisible screen keeps its typing and its scroll position.
  <div class.signed-out={Server.session_ended}>children()</div>

  // The last title wins, and the screen's may be private.
  if Server.session_ended { <title>"Sign in again"</title> }
}

// Goes around the screens that a visitor can see.
pub view Lobby(children: view()) in Layout { <LobbyFrame>children()</LobbyFrame> }

pub view LobbyFrame(children: view()) {
  <main class="flow narrow lobby">
    <hgroup>
      <Logo/>
      <p class="lobby-title">"Rings That Fit Together"</p>
      <p>"Count the leftover rings, and find the ones that make good bearings."</p>
    </hgroup>
    children()
  </main>
}

// Goes around the screens that need an account.
pub view Shell(children: view()) in Layout {
  live name = await Server.account.my_name()
  live is_leader = await Server.account.is_leader()
  live section = router.segments().first() else ""

  // Several people draw on the same bins, so every screen follows what the others do.
  task live { await Server.follow_changes() }

  // A page that the server drew, and that has asked for nothing since, reloads when its session
  // ends. That would open its screen afresh, and let a late save through.
  task stay_through_sign_in { Server.refresh() }

  <div class="shell">
    <header>
      <a class="brand" href="/"><Logo/>"Rings That Fit"</a>
      <nav>
        <a href="/" aria-current={if @section is not "people" | "account" { "page" }}>
          <Icon name={icons.circle_dot}/>"Overview"
        </a>
        if @is_leader {
          <a href="/people" aria-current={if @section == "people" { "page" }}>
            <Icon name={icons.users}/>"People"
          </a>
        }
        <a href="/account" aria-current={if @section == "account" { "page" }}>
          <Icon name={icons.key_round}/>"Account"
        </a>
      </nav>
      <div class="row">
        <Avatar name={@name}/>
        <span class="wide-only">{@name}</span>
        <button class="ghost" on.click={Server.sign_out("/")}>"Sign out"</button>
      </div>
    </header>
    <main class="flow">children()</main>
  </div>
  <dialog.ConfirmDialog/>
  <toasts.ToastList/>
}

// A ball bearing, seen from the side.
pub view Logo() {
  <svg class="logo" viewBox="-16 -16 32 32" aria-hidden="true">
    <circle r="14" fill="none" stroke="var(--outer)" stroke-width="3"/>
    <circle r="5" fill="none" stroke="var(--inner)" stroke-width="3"/>
    for angle in 0..360 by 45 {
      <circle cy="-9.5" r="2.5" fill="var(--ball)" transform="rotate({angle})"/>
    }
  </svg>
}

// An input and its label. If what's typed is refused, Stet puts the reason after the label, inside
// the div.
pub view Field(label: Str, ...input) {<div><label>{label} <input .../></label></div>}
