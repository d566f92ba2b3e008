// What a visitor sees.
import icons { Icon }
import ./sign_in { SignInForm }

pub view Welcome() {
  <main class="welcome">
    <div class="pitch">
      <Icon name={icons.book_open}/>
      <h1>"Whole Bench Bible Quiz"</h1>
      <p>
        "Live scoring for youth quiz matches, where a star retires with honors and a team wins by bringing its whole bench into play."
      </p>
      <blockquote>
        "“For the body is not one member, but many.”"
        <cite>"1 Corinthians 12:14"</cite>
      </blockquote>
    </div>
    <div class="door"><SignInForm/></div>
  </main>
}
