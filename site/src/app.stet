// The page. Each screen is a view with an address. To add one, write it in a file of its own and
// import that file here.
import calls { CallError }
import site
import ./layout { Doorway, Layout }
import ./account_screen
import ./case_screen
import ./cases_screen
import ./club_screen
import ./clubs_screen
import ./game_screen
import ./log_screen
import ./penalty_screen
import ./people_screen
import ./player_screen
import ./report_screen
import ./reset_screens
import ./schedule_screen
import ./sign_in { SignInForm }
import ./suspend_screen
import ./tonight_screen

// The page's settings, which an ordinary app leaves as they are.
const config = site.Config {}

// This takes a screen's place if there's no such address, or if a query that the screen awaits is
// refused.
view ErrorPage(error: CallError) at else in Layout {
  // If a session has just ended, the layout is already offering a sign-in.
  if error.kind is :signed_out and not Server.session_ended {
    <Doorway><SignInForm/></Doorway>
  } else {
    <div class="stack problem">
      <h1>{error.message}</h1>
      <a href="/">"Go to tonight's games"</a>
    </div>
  }
}
