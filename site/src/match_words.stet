// How the screens put a match into words.
import locale
import ../../src/access { Duty }
import ../../src/matches { MatchSummary }
import ./layout { dotted }

pub fn when_and_where(summary: MatchSummary) -> Text {
  dotted([locale.date(summary.day), locale.time(summary.starts), summary.room])
}

pub fn teams_line(summary: MatchSummary) -> Text {
  summary.sides.map(side => copy side.name).join(" vs. ")
}

// Where the match stands, in a few words.
pub fn progress(summary: MatchSummary) -> Text {
  if summary.phase is :scheduled { return "Not started" }
  if summary.phase is :final { return outcome(summary) }
  if summary.has_open_challenge { return "Challenge open" }
  if summary.asked < summary.questions {
    return "Question {summary.asked + 1} of {summary.questions}"
  }

  if summary.is_tied {
    "Tie-breaker {summary.asked - summary.questions + 1}"
  } else {
    "Awaiting the result"
  }
}

// Who has won, or would if the match ended now.
pub fn outcome(summary: MatchSummary) -> Text {
  leaders = locale.list(summary.sides.filter(side => side.leads).map(side => copy side.name))
  if summary.is_tied { "A tie between {leaders}" } else { "Won by {leaders}" }
}

pub table duty_label(duty: Duty) -> Str {
  :quizmaster  => "You're quizmaster"
  :scorekeeper => "You keep score"
  :coach       => "You coach"
}
