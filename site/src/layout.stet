// The frames that go around the screens.
import router
import widgets/dialog
import widgets/toasts
import ../../src/account
import ../../src/time_zone
import ./navigation { NavLink, TopBar }
import ./sign_in { SignInAgain }
import ./time_zone_screen { TimeZoneWarning }

// Goes around every screen.
pub view Layout(children: view()) {
  <title>"Catch-Up Log"</title>
  if Server.session_ended { <SignInAgain/> }

  // An invisible screen keeps its typing and its scroll position.
  <div class.signed-out={Server.session_ended}>
    children()
    <dialog.ConfirmDialog/>
    <toasts.ToastList/>
  </div>

  // The last title wins, and the screen's may be private.
  if Server.session_ended { <title>"Sign in again"</title> }
}

pub view VisitorScreen(children: view()) in Layout {
  <main class="centered stack">children()</main>
}

// Goes around the screens that need an account, and keeps them up to date with everyone's entries.
pub view Shell(children: view()) in Layout {
  live me = await Server.account.me()

  task live { await Server.follow_changes() }

  <div class="shell" class.dark={router.url.starts_with("/board")}>
    <TopBar me={@me}/>
    children()
  </div>
}

// For a screen that's read from top to bottom.
pub view Screen(children: view()) in Shell { <main class="flow">children()</main> }

pub view SetupScreen(children: view()) in Screen {
  live zone_name = await Server.time_zone.name()

  <h1>"Setup"</h1>
  <nav class="subnav" aria-label="Setup">
    <NavLink to="/setup/course">"Course"</NavLink>
    <NavLink to="/setup/classes">"Classes"</NavLink>
    <NavLink to="/setup/seats">"Seats"</NavLink>
    <NavLink to="/setup/accounts">"Accounts"</NavLink>
    <NavLink to="/setup/time-zone">"Time zone"</NavLink>
  </nav>
  <TimeZoneWarning at_center={@zone_name}/>
  children()
}
