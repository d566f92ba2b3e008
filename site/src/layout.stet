// What the screens share.
import avatar { Avatar }
import icons { Icon }
import router
import widgets/dialog
import widgets/toasts
import ../../src/account
import ./sign_in { SignInAgain }

// Goes around every screen, including the sign-in form.
pub view Layout(children: view()) {
  // Every screen follows what the others in the league do, even one that has been refused.
  task live { await Server.follow_changes() }

  <title>"Whole Bench Bible Quiz"</title>
  if Server.session_ended { <SignInAgain/> }

  // An invisible screen keeps its typing and its scroll position.
  <div class.signed-out={Server.session_ended}>children()</div>
  <dialog.ConfirmDialog/>
  <toasts.ToastList/>

  // The last title wins, and the screen's may be private.
  if Server.session_ended { <title>"Sign in again"</title> }
}

// Goes around the screens that need no account.
pub view Plain(children: view()) in Layout { <main class="flow narrow">children()</main> }

// Goes around the screens of someone who is signed in.
pub view Shell(children: view()) in Layout {
  live name = await Server.account.my_name()
  live is_organizer = await Server.account.is_organizer()

  <div class="shell">
    <header>
      <a class="brand" href="/"><Icon name={icons.book_open}/>"Whole Bench"</a>
      <nav>
        <Place href="/" section="matches" label="Matches"><Icon name={icons.calendar_days}/></Place>
        <Place href="/teams" section="teams" label="Teams"><Icon name={icons.shield}/></Place>
        <Place href="/standings" section="standings" label="Standings">
          <Icon name={icons.trophy}/>
        </Place>
        <Place href="/rules" section="rules" label="Rules"><Icon name={icons.scroll_text}/></Place>
        if @is_organizer {
          <Place href="/people" section="people" label="People"><Icon name={icons.users}/></Place>
        }
      </nav>
      <div class="row">
        <a class="me" href="/account" aria-label="Your account">
          <Avatar name={@name}/><span class="my-name">{@name}</span>
        </a>
        <button class="ghost small" on.click={Server.sign_out("/")}>"Sign out"</button>
      </div>
    </header>
    <main class="flow">children()</main>
  </div>
}

// A link in the bar. It's marked as current on every screen whose address begins with `section`.
view Place(section: Str, label: Str, children: view(), ...a) {
  live current = router.segments().first() else "matches"

  <a aria-current={if @current == section { "page" }} ...>
    children() {label}
  </a>
}

// Puts the parts that aren't blank on one line, as in "Round 2 · Chapel".
pub fn dotted(parts: [Text]) -> Text { parts.filter(part => not part.is_blank()).join(" · ") }
