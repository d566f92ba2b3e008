// The scorekeeper's controls. They pick the quizzer who responded, and then give the ruling.
import calls { Seen }
import icons { Icon }
import widgets/dialog
import widgets/shortcuts
import ../../src/board { BenchSeat, Board }
import ../../src/officiating
import ../../src/plays { Answer, Ruling }
import ./benches { Benches, Quizzer }
import ./desk_keys
import ./play_words { question_name }

// A pick lasts only until the match changes, so a second press can't record a second answer.
data Pick { seat: Size, revision: Int }

pub helper desk(board: Board) {
  var pick: Pick? = none
  var listener = shortcuts.Listener()

  pub live is_staffed =
    board.summary.phase is :playing and board.summary.my_duties.has(:scorekeeper)

  // An entry names the revision that it follows, so none can be made until the last is saved.
  pub live is_saving = not Server.officiating.record.pending.is_empty()
    or not Server.officiating.take_back.pending.is_empty()
    or not Server.officiating.correct.pending.is_empty()

  // allow(unchecked-edit): the scorekeeper watches the match move on, so needn't be told each time.
  live shown = Seen.of(board.revision)

  pub live picked = {
    seats = board.benches.flat_map(bench => copy bench.seats)
    seats.first_where(
      it => it.may_answer
        and not @is_saving
        and @pick == Pick { seat: it.seat, revision: board.revision }
    )
  }

  pub fn toggle(seat: Size) {
    @pick = if @picked?.seat == seat { none } else { Pick { seat, revision: board.revision } }
  }

  pub fn press(key: KeyEvent) {
    // A key that's held down would otherwise run through the questions.
    if key.repeat or not @is_staffed or @is_saving { return }
    command = @listener.press(key, desk_keys.commands(board)) else return
    match command {
      :pick(seat) => toggle(seat)
      :rule(ruling) => rule(ruling)
      :no_answer => if board.steps.has(:record) { record_no_answer() }
      :take_back => if board.steps.has(:take_back) { take_back() }
    }
  }

  pub action rule(ruling: Ruling) {
    skip if running

    answer = Answer { seat: @picked?.seat else return, ruling }
    await Server.officiating.record(board.summary.id, @shown, answer)
  }

  pub action record_no_answer() {
    skip if running

    await Server.officiating.record(board.summary.id, @shown, none)
  }

  pub action take_back() {
    skip if running

    (id, seen) = (copy board.summary.id, copy @shown)
    latest = board.plays.last() else return
    question = question_name(board, latest).lower_ascii()
    entry: Text = if latest.is_rebound { "the rebound of {question}" } else { question }
    detail =
      "This is for a slip of the hand. It's wiped from the sheet, so that you can record it again."
    if await dialog.confirm("Take back {entry}?", detail: detail, accept: "Take it back") {
      await Server.officiating.take_back(id, seen)
    }
  }
}

pub view ScoringDesk(board: Board, controls: desk) {
  <Benches board={board}>
    view seat(quizzer) {
      <button
        class="plain pick"
        aria-label={quizzer.name}
        aria-pressed={controls.picked?.seat == quizzer.seat}
        disabled={controls.is_saving or not quizzer.may_answer}
        on.click={controls.toggle(quizzer.seat)}
      >
        <Quizzer seat={quizzer}/>
      </button>
    }
  </Benches>
  <div class="desk" role="group" aria-label="Record the answer">
    <p class="prompt">{prompt(board, controls.picked, controls.is_saving)}</p>
    <button
      class="ruling right"
      disabled={controls.picked is none}
      on.click={controls.rule(:right)}
    >
      <Icon name={icons.check}/>"Right"
    </button>
    <button
      class="ruling wrong"
      disabled={controls.picked is none}
      on.click={controls.rule(:wrong)}
    >
      <Icon name={icons.x}/>"Wrong"
    </button>
    <button
      disabled={controls.is_saving or not board.steps.has(:record)}
      on.click={controls.record_no_answer()}
    >
      "No answer"
    </button>
    <button
      class="ghost"
      disabled={controls.is_saving or not board.steps.has(:take_back)}
      on.click={controls.take_back()}
    >
      <Icon name={icons.undo_2}/>"Take back"
    </button>
  </div>
}

fn prompt(board: Board, picked: read BenchSeat?, is_saving: Bool) -> Text {
  if is_saving { return "Saving…" }
  if picked is some(quizzer) { return "{quizzer.name} answered" }
  if board.is_rebound_for_nobody { return "Press “No answer” to end the question" }
  if board.steps.has(:record) { return "Tap the quizzer who responded" }
  if board.summary.has_open_challenge {
    return "Waiting for the quizmaster to decide the challenge"
  }

  "Waiting for the quizmaster to make the result final"
}
