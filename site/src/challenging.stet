// A coach's challenge, and the quizmaster's decision. Draw each form afresh for each ruling.
import calls { Seen }
import icons { Icon }
import ../../src/board { Board }
import ../../src/officiating
import ../../src/play_log { LoggedAnswer, LoggedPlay }
import ./play_words { describe, question_name }

// It takes just one press, since the next question may be seconds away.
pub view ChallengeForm(board: Board, play: LoggedPlay) {
  // allow(unchecked-edit): a change that leaves the ruling as it was needn't stop the press.
  live shown = Seen.of(board.revision)

  <form
    class="row challenge"
    on.submit={await Server.officiating.challenge(board.summary.id, @shown, form)}
  >
    <div>
      <input
        name="reason"
        aria-label="Reason"
        placeholder="Reason (optional)"
        autocomplete="off"
        data-never-store=""
      />
    </div>
    <button class="primary">
      <Icon name={icons.flag}/>"Challenge {question_name(board, play).lower_ascii()}"
    </button>
  </form>
}

pub view DecisionForm(board: Board, answer: LoggedAnswer, is_rebound: Bool) {
  live shown = calls.deciding_on(board.revision)

  <form
    class="decision"
    on.submit={await Server.officiating.decide(board.summary.id, @shown.seen, form)}
  >
    <fieldset>
      <legend class="sr-only">"Your decision"</legend>
      <Choice
        value="stands"
        title="Let it stand"
        result="{answer.name} is {describe(answer.as_ruled)}."
      />
      <Choice
        value="overturned"
        title="Overturn it"
        result="{answer.name} is {describe(answer.if_overturned)}."
      />
      <Choice
        value="thrown_out"
        title="Throw the question out"
        result={
          if is_rebound {
            "Every try at it is canceled, and you ask another."
          } else {
            "It counts for nothing, and you ask another."
          }
        }
      />
    </fieldset>
    <div class="row">
      <div class="note">
        <input
          name="note"
          aria-label="Note"
          placeholder="Your reason (optional)"
          autocomplete="off"
          data-never-store=""
        />
      </div>
      <button class="primary"><Icon name={icons.gavel}/>"Decide"</button>
    </div>
  </form>
}

view Choice(value: Str, title: Str, result: Str) {
  <label class="choice">
    <input
      type="radio"
      name="decision"
      value={value}
      aria-label={title}
      required
      data-never-store=""
    />
    <span><strong>{title}</strong><small>{result}</small></span>
  </label>
}
