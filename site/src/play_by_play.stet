// Every entry of a match, from the latest, with its challenge if it had one.
import icons { Icon }
import ../../src/board { Board }
import ../../src/play_log { Effect, LoggedChallenge, LoggedPlay }
import ./correcting { CorrectMenu, CorrectionsPaused }
import ./play_words { decision_words, short_name, who_answered }
import ./scoring_desk

pub view PlayByPlay(board: Board, desk: scoring_desk.desk) {
  if board.plays.is_empty() { <p class="empty">"Each question will be listed here."</p> }
  if desk.is_staffed { <CorrectionsPaused board={board}/> }
  <ol class="plays">
    for play in board.plays.reversed() {
      <li>
        <span class="question">{short_name(board, play)}</span>
        <div>
          <PlayLine board={board} play={play}/>
          if play.answer?.first_recorded_as is some(name) {
            <p class="remark">"first recorded as {name}"</p>
          }
          if play.challenge is some(challenge) { <ChallengeLines challenge={challenge}/> }
        </div>
        if board.steps.has(:correct) {
          <CorrectMenu board={board} play={play} is_disabled={desk.is_saving}/>
        }
      </li>
    }
  </ol>
}

pub view PlayLine(board: Board, play: LoggedPlay) {
  <p class="play">
    if play.is_rebound { <span class="badge primary">"Rebound"</span> }
    if play.answer is some(answer) {
      <strong class="side-{answer.side}">{who_answered(board, answer)}</strong>
      if play.counted?.ruling != answer.as_ruled.ruling {
        <del class="muted">{answer.as_ruled.ruling.name}</del>
      }
      if play.counted is some(effect) {
        <Badges effect={effect}/>
      } else if play.challenge?.verdict?.decision == :thrown_out {
        <span class="badge">"Thrown out"</span>
      } else {
        <span class="badge">"Canceled"</span>
      }
    } else {
      <span class="muted">"No answer"</span>
    }
  </p>
}

view Badges(effect: Effect) {
  if effect.ruling is :right {
    <span class="badge success"><Icon name={icons.check}/>"Right +{effect.points}"</span>
  } else {
    <span class="badge danger"><Icon name={icons.x}/>"Wrong"</span>
  }
  if effect.bonus > 0 {
    <span class="badge gold"><Icon name={icons.star}/>"Bench bonus +{effect.bonus}"</span>
  }
  match effect.status {
    :eligible => {}
    :honors => <span class="badge gold"><Icon name={icons.award}/>"Retires with honors"</span>
    :out => <span class="badge">"Out of the match"</span>
  }
}

pub view ChallengeLines(challenge: LoggedChallenge) {
  <RemarkLine what="{challenge.coach} challenged" remark={challenge.reason}/>
  if challenge.verdict is some(verdict) {
    <RemarkLine
      what="{verdict.quizmaster} {decision_words(verdict.decision)}"
      remark={verdict.note}
    />
  }
}

view RemarkLine(what: Str, remark: Str) {
  <p class="remark">
    if remark.is_blank() {
      "{what}."
    } else {
      "{what}: " <span class="quote">"“{remark.trim()}”"</span>
    }
  </p>
}
