// Where a match stands, and its latest ruling. `children` has what this person can do about it.
import locale
import ../../src/board { Board }
import ./match_words { progress }
import ./play_by_play { ChallengeLines, PlayLine }
import ./play_words { question_name }

pub view MatchStatus(board: Board, children: view()) {
  live summary = board.summary
  live rebounding = board.benches.filter(bench => bench.has_rebound).map(bench => copy bench.name)

  <div
    class="state"
    class.halted={@summary.has_open_challenge}
    class.over={@summary.phase is :final}
  >
    <div class="news" role="status">
      <div class="stage">
        <h2>{progress(@summary)}</h2>
        if not @rebounding.is_empty() {
          <strong class="rebound">"Rebound for {locale.list(@rebounding)}"</strong>
        } else if board.is_rebound_for_nobody {
          <strong class="rebound">"Nobody is left for the rebound"</strong>
        } else if @summary.phase is :playing {
          <progress
            aria-label="Questions asked"
            max={@summary.questions}
            value={min(@summary.asked, @summary.questions)}
          ></progress>
        }
      </div>
      <div class="latest"><Latest board={board}/></div>
    </div>
    children()
  </div>
}

view Latest(board: Board) {
  if not board.summary.has_officials {
    <p>"An organizer has to name the quizmaster and the scorekeeper before it can start."</p>
  } else if board.summary.phase is :scheduled {
    <p>"The quizmaster or the scorekeeper starts the match when the benches are ready."</p>
  } else if board.summary.phase is :final {
    <p>{closing_words(board)}</p>
  } else if board.plays.last() is some(play) {
    <small class="muted">"Latest: {question_name(board, play)}"</small>
    <PlayLine board={board} play={play}/>
    if play.challenge is some(challenge) { <ChallengeLines challenge={challenge}/> }
  } else {
    <p>"Nothing has been recorded yet."</p>
  }
}

fn closing_words(board: Board) -> Text {
  honored = board.benches.flat_map(bench => bench.seats.filter(seat => seat.status is :honors))
  if honored.is_empty() { return "The result is final." }
  "The result is final. Honors go to {locale.list(honored.map(seat => copy seat.name))}."
}
