// The page. Each screen is a view with an address. They're in the files that are imported here.
import calls { CallError }
import site
import ./layout { Layout }
import ./account_screen
import ./home_screen
import ./ladder_screen
import ./overview_screen
import ./people_screen
import ./progress_screens
import ./slip_screen
import ./weigh_screen
import ./sign_in { Doorway, Welcome }

const config = site.Config {}

// This takes a screen's place if there's no such address, or if a query that the screen awaits is
// refused.
view ErrorPage(error: CallError) at else in Layout {
  // If a session has just ended, the layout is already offering a sign-in.
  if error.kind is :signed_out and not Server.session_ended {
    <Welcome/>
  } else {
    <Doorway>
      <h2>{error.message}</h2>
      <a href="/">"Go to the start"</a>
    </Doorway>
  }
}
