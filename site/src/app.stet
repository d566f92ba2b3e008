// The page. Each screen is a view with an address. To add one, write it in a file of its own and
// import that file here.
import calls { CallError }
import site
import ./layout { Layout, Notice }
import ./account_screen
import ./match_screen
import ./matches_screen
import ./people_screen
import ./projector_screen
import ./reset_screens
import ./rules_screen
import ./standings_screen
import ./team_screen
import ./teams_screen
import ./welcome { Welcome }

const config = site.Config {}

// This takes a screen's place if there's no such address, or if a query that the screen awaits is
// refused.
view ErrorPage(error: CallError) at else in Layout {
  // If a session has just ended, the layout is already offering a sign-in.
  if error.kind is :signed_out and not Server.session_ended {
    <Welcome/>
  } else {
    <Notice title={error.message}>
      <div class="row">
        <a class="button" href="/">"Back to the league"</a>
        <button class="ghost" on.click={Server.sign_out("/")}>"Sign out"</button>
      </div>
    </Notice>
  }
}
