// The page. Each screen is a view with an address, in one of the files that's imported here.
import calls { CallError }
import site
import ./layout { Lobby }
import ./account_screen
import ./course_screen
import ./home_screen
import ./people_screen
import ./reset_screens
import ./results_screens
import ./samples_screen
import ./session_screen
import ./sign_in { SignInForm }
import ./tags_screen
import ./training_screen
import ./welcome { Welcome }

// The page's settings, which an ordinary app leaves as they are.
const config = site.Config {}

// This takes a screen's place if there's no such address, or if a query that the screen awaits is
// refused.
view ErrorPage(error: CallError) at else in Lobby {
  // If a session has just ended, the layout is already offering a sign-in.
  if error.kind is :signed_out and not Server.session_ended {
    <Welcome/>
    <SignInForm/>
  } else {
    <h1>{error.message}</h1>
    <a href="/">"Go to your courses"</a>
  }
}
