// How the scorekeeper gives an answer to the quizzer who really gave it.
import calls { Seen }
import icons { Icon }
import widgets/menus { MenuItem }
import ../../src/board { BenchSeat, Board }
import ../../src/officiating
import ../../src/play_log { LoggedPlay }
import ./play_words { question_name }

// It lists even a teammate who has retired, since they may not have by then. If they had, the
// server says so.
pub view CorrectMenu(board: Board, play: LoggedPlay, is_disabled: Bool) {
  answer = play.answer else return
  teammates = board.benches[answer.side].seats.filter(it => it.seat != answer.seat)

  if play.challenge is not none or play.counted is none or teammates.is_empty() { return }

  <menus.Menu
    class="small"
    aria-label="Correct {answer.name}'s answer to {question_name(board, play).lower_ascii()}"
    popup_label="Who really answered"
    disabled={is_disabled}
  >
    view label() { <Icon name={icons.pencil}/>"Correct" }
    <Choices board={board} play={play} teammates={teammates}/>
  </menus.Menu>
}

view Choices(board: Board, play: LoggedPlay, teammates: [BenchSeat]) {
  // allow(unchecked-edit): a var keeps the revision from when the menu opened, through any refresh.
  var shown = Seen.of(board.revision)

  for teammate in teammates {
    <MenuItem
      on.click={
        await Server.officiating.correct(board.summary.id, @shown, play.position, teammate.seat)
      }
    >
      {teammate.name}
    </MenuItem>
  }
}

// Tells the scorekeeper why "Correct" has gone, while the match is still under way.
pub view CorrectionsPaused(board: Board) {
  if board.plays.is_empty() or board.steps.has(:correct) { return }

  <p class="muted">
    if board.summary.has_open_challenge {
      "Nothing can be corrected until the quizmaster has decided the challenge."
    } else {
      "Nothing can be corrected while a tie-breaker is on the sheet."
    }
  </p>
}
