// The page. Each screen is a view with an address. To add one, write it in a file of its own and
// import that file here.
import calls { CallError }
import site
import widgets/dialog
import ../../src/incidents
import ../../src/spells
import ./layout { Doorway, Layout }
import ./account_screen
import ./all_lots_screen
import ./board_screen
import ./clock { BrowserClock, DeviceClock }
import ./goods_screen
import ./incident_screen
import ./incidents_screen
import ./lot_screen
import ./people_screen
import ./reset_screens
import ./sign_in { SignInForm }
import ./signed_screen

// Someone else's change can put another button under the pointer, so no one press stops a clock.
claim before Server.incidents.end() { dialog.confirm returned true }
claim before Server.spells.end() { dialog.confirm returned true }

with DeviceClock = BrowserClock {}

// The page's settings, which an ordinary app leaves as they are.
const config = site.Config {}

// This takes a screen's place if there's no such address, or if a query that the screen awaits is
// refused.
view ErrorPage(error: CallError) at else in Layout {
  // If a session has just ended, the layout is already offering a sign-in.
  if error.kind is :signed_out and not Server.session_ended {
    <Doorway><SignInForm/></Doorway>
  } else {
    <div class="empty">
      <h1>{error.message}</h1>
      <a href="/">"Go to the first screen"</a>
    </div>
  }
}
