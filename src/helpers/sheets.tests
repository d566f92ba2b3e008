// Plays and score sheets, for tests that need no server.
import ../plays { Answer, Challenge, Decision, Play, Verdict }
import ../scoring { Seat }
import ../sheet { Questions, Sheet }

// Seats 0 to 3 are one team's, and 4 to 6 are the other's.
pub fn seven_seats() -> List<Seat> {
  List.filled_by(7, position => Seat { quizzer_id: "q{position}", side: position / 4 })
}

pub fn right(seat: Size) -> Play { Play { answer: Answer { seat, ruling: :right } } }
pub fn wrong(seat: Size) -> Play { Play { answer: Answer { seat, ruling: :wrong } } }

pub fn verdict(decision: Decision) -> Verdict {
  Verdict { decision, quizmaster_id: "quinn", note: "" }
}

pub fn decided(play: Play, decision: Decision) -> Play {
  Play { ..play, challenge: Challenge { coach_id: "cora", reason: "", verdict: verdict(decision) } }
}

pub fn sheet_after(played: [Play], questions: Questions = 20) -> Sheet {
  var sheet = Sheet { team_ids: ["eagles", "lions"], questions }
  sheet.start(seven_seats())
  for play in played { sheet.record(play.answer) }
  sheet
}
