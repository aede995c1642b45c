// The page. Each screen is a view with an address. To add one, write it in a file of its own and
// import that file here.
import calls { CallError }
import site
import widgets/dialog
import ../../src/applications
import ../../src/clerk
import ./layout { Layout }
import ./account_screen
import ./apply_screen
import ./docket_screen
import ./file_screen
import ./home_screen
import ./limits_screen
import ./people_screen
import ./record_screen
import ./request_screen
import ./reset_screens
import ./revise_screen
import ./welcome { Welcome }

// None of these can be undone, so no screen does one until the person has confirmed.
claim before Server.clerk.complete(_, _) { dialog.confirm returned true }
claim before Server.clerk.refer(_, _) { dialog.confirm returned true }
claim before Server.applications.withdraw(_, _) { dialog.confirm returned true }

// The page's settings, which an ordinary app leaves as they are.
const config = site.Config {}

// This takes a screen's place if there's no such address, or if a query that the screen awaits is
// refused.
view ErrorPage(error: CallError) at else in Layout {
  // If a session has just ended, the layout is already offering a sign-in.
  if error.kind is :signed_out and not Server.session_ended {
    <Welcome/>
  } else {
    <main class="flow narrow">
      <h1>{error.message}</h1>
      <a href="/">"Go to the home page"</a>
    </main>
  }
}
