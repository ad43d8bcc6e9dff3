// The page. Each screen is a view with an address, and is only served if its file is imported here.
import calls { CallError }
import site
import ./layout { Shell }
import ./account_screen
import ./catalog_screen
import ./people_screen
import ./reset_screens
import ./sign_in { SignInForm }
import ./posting_screens
import ./workshop_screen
import ./my_seats_screen
import ./roster_screen
import ./desk_screen
import ./door_screen
import ./how_it_works_screen
import ./check_in
import ../../src/door

// Checking in an absent party can't be undone, so no other part of the page checks anyone in.
claim never uses door.check_in except [check_in.check_in_at_once, check_in.LatecomerDialog]

// The page uses Stet's default settings.
const config = site.Config {}

// This takes a screen's place if there's no such address, or if a query that the screen awaits is
// refused.
view ErrorPage(error: CallError) at else in Shell {
  // If a session has just ended, the layout is already offering a sign-in.
  if error.kind is :signed_out and not Server.session_ended {
    <SignInForm/>
  } else {
    <h1>{error.message}</h1>
    <a href="/">"See the workshops"</a>
  }
}
