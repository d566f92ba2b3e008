// What's written on a score sheet for each question.
import ./move_specs

pub type Ruling = right | wrong

// `seat` is the quizzer's position among the sheet's seats.
pub data Answer { seat: Size, ruling: Ruling }

pub type Remark = Text where it.char_count() <= 200, "Keep it to 200 characters."

pub type Decision = stands | overturned | thrown_out
pub data Verdict { decision: Decision, quizmaster_id: Text, note: Remark }

// A challenge is open until it has a verdict.
pub data Challenge { coach_id: Text, reason: Remark, verdict: Verdict? = none }

// One try at a question. `answer` is none if nobody responded, and keeps the ruling as it was first
// made. `can_pass` is whether another team could take the question after a miss. That's settled as
// the answer is recorded, whatever its ruling, so that a late arrival can't reopen a question.
// `first_seat` is whom the answer was first recorded for, if it has been corrected to someone else.
pub data Play {
  answer: Answer?,
  challenge: Challenge? = none,
  can_pass: Bool = false,
  first_seat: Size? = none,
}

// This play, once its answer has been corrected to the quizzer in `seat`.
pub fn Play.corrected_to(self, seat: Size) -> Play {
  given = @answer else return self
  original = @first_seat else given.seat
  Play {
    ..self,
    answer: Answer { ..given, seat },
    first_seat: if original == seat { none } else { original },
  }
}

pub fn Play.decision(self) -> Decision? {
  claim if @challenge is some(made) and made.verdict is some(verdict) {
    result == verdict.decision
  } else {
    result is none
  }

  @challenge?.verdict?.decision
}

pub fn Play.is_under_challenge(self) -> Bool {
  claim result == (@challenge is some(made) and made.verdict is none)

  @challenge is not none and @decision() is none
}

// The answer as it counts, after any decision. Every score and retirement is worked out from this
// and none is saved, so an overturned answer leaves nothing behind.
pub fn Play.outcome(self) -> Answer? {
  claim if @decision() is none | some(:stands) { result == @answer }

  answer = try @answer
  match @decision() {
    none | some(:stands) => answer
    some(:overturned) => Answer { seat: answer.seat, ruling: opposite(answer.ruling) }
    some(:thrown_out) => none
  }
}

pub table opposite(ruling: Ruling) -> Ruling {
  :right => :wrong
  :wrong => :right
}

// Whether the question is still open after this try.
pub fn Play.passes(self) -> Bool {
  claim result
    == (@can_pass and @answer is some(given) and match @decision() {
      none | some(:stands) => given.ruling is :wrong
      some(:overturned) => given.ruling is :right
      some(:thrown_out) => false
    })

  @can_pass and @outcome()?.ruling == :wrong
}

// Whether the try that follows these plays is a rebound.
pub fn leads_to_rebound(plays: [Play]) -> Bool {
  claim result == (plays.size > 0 and plays[plays.size - 1].passes())

  plays.last() is some(latest) and latest.passes()
}

// Where the question that follows these plays had its first try, or will have.
pub fn first_try(plays: [Play]) -> Size {
  claim result <= plays.size and not leads_to_rebound(plays[..result])
  claim every i in result..plays.size { plays[i].passes() }

  (plays.find_last_where(play => not play.passes()) else -1) + 1
}

// Whether the try at `position` is at a question that was thrown out, then or on a later try.
pub fn is_canceled(plays: [Play], position: Size) -> Bool {
  claim result == move_specs.is_thrown_out(plays, position)

  plays[position..].first_where(play => not play.passes())?.decision() == :thrown_out
}
