// The page. Each screen is a view with an address, in one of the files that's imported here.
import calls { CallError }
import site
import ./account_screen
import ./board_screen
import ./classes_screen
import ./course_screen
import ./entry_screen
import ./home_screen
import ./layout { Layout }
import ./learners_screen
import ./log_screen
import ./people_screen
import ./register_screen
import ./reset_screens
import ./seats_screen
import ./side_room_screens
import ./sign_in { SignInForm }
import ./start_screen
import ./time_zone_screen

const config = site.Config {}

// This takes a screen's place if there's no such address, or if a query that the screen awaits is
// refused. It's then drawn inside that screen's layouts, so it brings its own margins.
view ErrorPage(error: CallError) at else in Layout {
  <div class="centered stack">
    // If a session has just ended, the layout is already offering a sign-in.
    if error.kind is :signed_out and not Server.session_ended {
      <SignInForm/>
    } else {
      <h1>{error.message}</h1>
      <a href="/">"Back to the start"</a>
    }
  </div>
}
