// The reasons why a match refuses a step or a change, in the words that the person is shown.

pub table Refusal   | message: Str {
  not_started       | "This match hasn't started yet."
  already_started   | "This match has already started."
  is_final          | "This match's result is final."
  empty_bench       | "Each team needs at least one quizzer who is playing."
  already_seated    | "That quizzer is already seated."
  bench_is_full     | "A team seats at most 20 quizzers in a match."
  not_seated        | "That quizzer isn't seated in this match."
  retired           | "That quizzer is retired, and can't answer again in this match."
  already_tried     | "That team has already tried this question."
  no_questions_left | "The last question has been asked."
  not_in_tie        | "Only a team that's tied for the lead can answer a tie-breaker."
  sheet_is_full     | "The score sheet is full. The quizmaster can end the match as it stands."
  nothing_recorded  | "No question has been recorded yet."
  challenge_is_open | "A challenge is open, and the quizmaster has to decide it first."
  rebound_is_open   | "A rebound is open, and the scorekeeper has to record it first."
  already_decided   | "The quizmaster has decided that question, and the decision is final."
  no_ruling         | "Nobody answered the latest question, so there's no ruling to challenge."
  no_challenge      | "There's no challenge to decide."
  has_tie_breaker   | "Nothing can be corrected while a tie-breaker is on the sheet."
  no_such_entry     | "That entry isn't on the sheet. It may have been taken back."
  nobody_answered   | "Nobody answered, so there's no name to correct."
  was_challenged    | "That answer was challenged, so it can't be corrected."
  was_canceled      | "That answer was canceled with its question, so it can't be corrected."
  other_team        | "An answer can only be corrected to a quizzer of the same team."
  same_quizzer      | "That answer is already that quizzer's."
  retired_by_then   | "That quizzer had already retired by then, so the answer can't be theirs."
  retires_too_soon  | "That would retire that quizzer before a later answer of theirs."
}
