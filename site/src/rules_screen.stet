// The rules of a match, for someone who is new to it.
import icons { Icon }
import ../../share/rulebook {
  members_before_bonus, points_for_bonus, points_for_rebound, points_for_right, rights_for_honors,
  wrongs_to_go_out,
}
import ./layout { Shell }

view RulesScreen() at "/rules" in Shell {
  <title>"How a match works"</title>
  <h1>"How a match works"</h1>
  <div class="tiles">
    <Rule title="Answers">
      view icon() { <Icon name={icons.message_circle_question_mark}/> }
      "The quizmaster asks each question aloud, and the scorekeeper records who responded. A right answer is worth {points_for_right} points, and a wrong one costs none."
    </Rule>
    <Rule title="Rebounds">
      view icon() { <Icon name={icons.redo_2}/> }
      "In a match with rebounds, a missed question passes to the teams that haven't tried it, until someone is right, nobody answers, or nobody is left to try. A right rebound is worth {points_for_rebound} points, and otherwise counts like any answer. A tie-breaker passes only among those tied for the lead."
    </Rule>
    <Rule title="Retiring">
      view icon() { <Icon name={icons.award}/> }
      "A quizzer retires with honors after {rights_for_honors} right answers, and is out after {wrongs_to_go_out} wrong ones. A retired quizzer can't score, so the rest of the bench has to step up."
    </Rule>
    <Rule title="The bench bonus">
      view icon() { <Icon name={icons.star}/> }
      "Once {members_before_bonus} members of a team have got one right, each new member who does earns the team {points_for_bonus} extra points."
    </Rule>
    <Rule title="Challenges">
      view icon() { <Icon name={icons.flag}/> }
      "A coach can challenge the latest ruling, until a rebound or the next question is recorded. Nothing more can be recorded while a challenge is open."
    </Rule>
    <Rule title="Decisions">
      view icon() { <Icon name={icons.gavel}/> }
      "Only the quizmaster decides a challenge, and that's final. The ruling stands, it's overturned, or the question is thrown out, which cancels every try at it. Overturning an answer also reverses any bonus or retirement that it caused."
    </Rule>
    <Rule title="Corrections">
      view icon() { <Icon name={icons.pencil}/> }
      "If an answer was recorded for the wrong quizzer, the scorekeeper can correct it to a teammate, unless that teammate would then have an answer that counts after retiring. The ruling stays, and the marks and bonuses follow the new name. An answer that was challenged or canceled can't be corrected, and none can during a challenge, with a tie-breaker on the sheet, or once the result is final."
    </Rule>
    <Rule title="The result">
      view icon() { <Icon name={icons.trophy}/> }
      "Teams that share the lead after the last question go to tie-breakers, unless the quizmaster lets the tie stand. A result counts once the quizmaster makes it final."
    </Rule>
  </div>
}

view Rule(title: Str, icon: view(), children: view()) {
  <div class="card rule">
    icon()
    <h2>{title}</h2>
    <p>children()</p>
  </div>
}
