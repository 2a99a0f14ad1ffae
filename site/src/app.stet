// The page. Each screen is a view with an address, in one of the files that's imported here.
import calls { CallError }
import site
import widgets/dialog
import ../../src/results
import ./layout { Layout, Porch }
import ./account_screen
import ./bag_screen
import ./catch_form
import ./catch_screen
import ./catches_screen
import ./changes_screen
import ./derbies_screen
import ./people_screen
import ./reset_screens
import ./results_panel
import ./setup_screens
import ./species_screen
import ./standings_screen
import ./vouch_screen
import ./sign_in { SignInForm }

const config = site.Config {}

// No screen makes the results final unless the organizer has said yes to a question about the very
// tally that it sends.
claim before Server.results.finalize(seen: seen) {
  any results_panel.question(asked) returned text {
    asked == seen.value and dialog.confirm(detail: text) returned true
  }
}

// This takes a screen's place if there's no such address, or if a query that the screen awaits is
// refused.
view ErrorPage(error: CallError) at else in Layout {
  // If a session has just ended, the layout is already offering a sign-in.
  if error.kind is :signed_out and not Server.session_ended {
    <Porch><SignInForm/></Porch>
  } else {
    <div class="empty">
      <h2>{error.message}</h2>
      <a href="/">"Go to the derbies"</a>
    </div>
  }
}
