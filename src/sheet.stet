// A match's score sheet, and what it says about where the match stands. moves.stet has the ways to
// change one.
part moves
part sheet_proofs

import calls
import ../share/rulebook { max_bench, max_plays, max_questions }
import ./correction_proofs
import ./move_specs
import ./plays { Answer, Challenge, Play, Verdict, first_try, is_canceled, leads_to_rebound }
import ./refusals { Refusal }
import ./scoring { Seat, Tally }

pub type Phase = scheduled | playing | final

pub type Questions = Int where 1 <= it <= max_questions, "Choose from 1 to 50 questions."

// No sheet can be made, or read from the disk, in which a quizzer has two seats, a retired one has
// an answer that counts, a team has tried a question twice, a question has passed in a match
// without rebounds, or play has gone on past an open challenge.
pub data Sheet {
  team_ids: List<Text>,
  questions: Questions,
  phase: Phase = :scheduled,
  seats: List<Seat> = [],
  plays: List<Play> = [],
  has_rebounds: Bool = false,
}
  where (phase != :scheduled or (seats.is_empty() and plays.is_empty()))
    and every i in 0..seats.size {
      every j in 0..i { seats[i].quizzer_id != seats[j].quizzer_id }
    }
    and every i in 0..plays.size { may_try(seats, plays[..i], plays[i].answer) }
    and every i in 0..plays.size {
      not is_from_retired(plays[..i], plays[i].answer) or is_canceled(plays, i)
    }
    and every i in 0..plays.size { has_rebounds or not plays[i].can_pass }
    and every i in 0..plays.size - 1 { not plays[i].is_under_challenge() }

// Whether an answer comes from a quizzer who is seated, and whose team hadn't tried the question.
fn may_try(seats: [Seat], earlier: [Play], given: Answer?) -> Bool {
  answer = given else return true
  answer.seat < seats.size and not has_tried(seats, earlier, seats[answer.seat].side)
}

// Whether an answer comes from a quizzer whom the `earlier` plays had retired.
fn is_from_retired(earlier: [Play], given: Answer?) -> Bool {
  given is some(answer) and scoring.status(earlier, answer.seat) != :eligible
}

// Whether a team has already tried the question that follows these plays.
fn has_tried(seats: [Seat], plays: [Play], side: Int) -> Bool {
  plays[first_try(plays)..].any(play => {
    play.answer is some(answer) and seats.get(answer.seat)?.side == side
  })
}

pub fn Sheet.tally(self, side: Int) -> Tally { scoring.tally(@seats, @plays, side) }

pub fn Sheet.scores(self) -> List<Int> {
  claim result.size == @team_ids.size
  claim every side, score in result { score == @tally(side).score() }

  List.filled_by(@team_ids.size, side => @tally(side).score())
}

// Whether no team has more points than this one.
pub fn Sheet.leads(self, side: Int) -> Bool {
  claim if 0 <= side < @team_ids.size {
    result == every other in 0..@team_ids.size { @tally(other).score() <= @tally(side).score() }
  }

  @tally(side).score() == @scores().max()
}

pub fn Sheet.is_tied(self) -> Bool {
  claim result == any side in 0..@team_ids.size {
    any other in 0..side { @leads(side) and @leads(other) }
  }

  scores = @scores()
  best = scores.max()
  scores.count(score => score == best) > 1
}

// A question counts once it has ended, unless it was thrown out, since then it's replaced.
pub fn count_asked(plays: [Play]) -> Size {
  claim result == plays.size - plays.count(play => play.passes() or play.decision() == :thrown_out)

  plays.count(play => not play.passes() and play.decision() != :thrown_out)
}

// From then on, only tie-breakers may be asked.
pub fn Sheet.has_asked_all(self) -> Bool { count_asked(@plays) >= @questions }

pub fn Sheet.has_open_rebound(self) -> Bool { leads_to_rebound(@plays) }

pub fn Sheet.has_open_challenge(self) -> Bool {
  // The rules and the moves both call this, so only this claim would notice a mistake in it.
  claim result == any play in @plays { play.challenge is some(made) and made.verdict is none }

  @plays.any(play => play.is_under_challenge())
}

pub fn Sheet.is_seated(self, quizzer_id: Str) -> Bool {
  claim result == any seat in @seats { seat.quizzer_id == quizzer_id }

  @seats.any(seat => seat.quizzer_id == quizzer_id)
}
