// How the screens put a play into words.
import ../../src/board { Board }
import ../../src/play_log { Effect, LoggedAnswer, LoggedPlay }
import ../../src/plays { Decision }

// The questions after the last are tie-breakers, and are numbered afresh.
pub fn question_name(board: Board, play: LoggedPlay) -> Text {
  extra = play.number - board.summary.questions
  if extra > 0 { "Tie-breaker {extra}" } else { "Question {play.number}" }
}

pub fn short_name(board: Board, play: LoggedPlay) -> Text {
  extra = play.number - board.summary.questions
  if extra > 0 { "T{extra}" } else { "{play.number}" }
}

pub fn who_answered(board: Board, answer: LoggedAnswer) -> Text {
  "{answer.name} ({board.benches.get(answer.side)?.name else ""})"
}

// For example, "right, 20 points, plus a bench bonus of 10".
pub fn describe(effect: Effect) -> Text {
  var words: Text = if effect.ruling is :right { "right, {effect.points} points" } else { "wrong" }
  if effect.bonus > 0 { words += ", plus a bench bonus of {effect.bonus}" }
  match effect.status {
    :eligible => words
    :honors => "{words}, and retires with honors"
    :out => "{words}, and is out of the match"
  }
}

pub table decision_words(decision: Decision) -> Str {
  :stands     => "let the ruling stand"
  :overturned => "overturned the ruling"
  :thrown_out => "threw the question out"
}
