// How the quizmaster makes a result final.
import calls
import widgets/dialog
import ../../src/board { Board }
import ../../src/officiating
import ./match_words { outcome }

// Draw it afresh for each revision, so that its question goes away if the score changes meanwhile.
pub view FinishButton(board: Board) {
  live decision = calls.deciding_on(board.revision)
  live left = board.summary.questions - board.summary.asked
  live label = if @left > 0 {
    "End the match early"
  } else if board.summary.is_tied {
    "Let the tie stand"
  } else {
    "Make the result final"
  }

  <button
    class.primary={@left <= 0 and not board.summary.is_tied}
    on.click={
      if await dialog.confirm("{@label}?", detail: warning(board, @left), accept: "Make it final") {
        await Server.officiating.finish(board.summary.id, @decision.seen)
      }
    }
  >
    {@label}
  </button>
}

fn warning(board: Board, left: Int) -> Text {
  unasked: Text = if left > 0 {
    ", with {left.with_noun("question", "questions")} not asked"
  } else {
    ""
  }

  "{outcome(board.summary)}{unasked}. Nothing can be challenged or changed after this."
}
