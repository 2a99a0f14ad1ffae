// The page. Each screen is a view with an address, in one of the files that's imported here.
import calls { CallError }
import site
import ./layout { Layout, Porch }
import ./account_screen
import ./bag_screen
import ./catch_form
import ./catch_screen
import ./catches_screen
import ./changes_screen
import ./derbies_screen
import ./people_screen
import ./reset_screens
import ./setup_screens
import ./species_screen
import ./standings_screen
import ./vouch_screen
import ./sign_in { SignInForm }

const config = site.Config {}

// This takes a screen's place if there's no such address, or if a query that the screen awaits is
// refused.
view ErrorPage(error: CallError) at else in Layout {
  // If a session has just ended, the layout is already offering a sign-in.
  if error.kind is :signed_out and not Server.session_ended {
    <Porch><SignInForm/></Porch>
  } else {
    <div class="empty">
      <h2>{error.message}</h2>
      <a href="/">"Go to the derbies"</a>
    </div>
  }
}
