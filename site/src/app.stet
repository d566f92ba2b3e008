// The page. Each screen is a view with an address. To add one, write it in a file of its own and
// import that file here.
import calls { CallError }
import icons { Icon }
import site
import ./layout { Layout }
import ./account_screen
import ./match_screen
import ./matches_screen
import ./people_screen
import ./projector_screen
import ./reset_screens
import ./rules_screen
import ./standings_screen
import ./team_screen
import ./teams_screen
import ./welcome { Welcome }

const config = site.Config {}

// This takes a screen's place if there's no such address, or if a query that the screen awaits is
// refused.
view ErrorPage(error: CallError) at else in Layout {
  // If a session has just ended, the layout is already offering a sign-in.
  if error.kind is :signed_out and not Server.session_ended {
    <Welcome/>
  } else {
    <div class="notice">
      <Icon name={icons.book_open}/>
      <h1>{error.message}</h1>
      if error.code == "waiting" {
        <p class="muted">"This page opens by itself once they have."</p>
        <div class="row">
          <a class="button" href="/account">"Your account"</a>
          <button on.click={Server.sign_out("/")}>"Sign out"</button>
        </div>
      } else {
        <a class="button" href="/">"Go to the matches"</a>
      }
    </div>
  }
}
