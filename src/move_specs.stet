// What the claims say of each step of a match. These are written from NOTES.md, and don't use
// moves.stet or the rulebook.
import ./plays { Answer, Challenge, Play, Remark, Ruling, Verdict }
import ./scoring { Seat, count }
import ./sheet { Sheet, count_asked }

// ## When a step is accepted
// The rules would all hold if every step were refused, so these say exactly when one isn't.

pub spec fn can_start(played: Sheet, seats: [Seat]) -> Bool {
  played.phase is :scheduled and every side in 0..played.team_ids.size {
    any seat in seats { seat.side == side }
  }
}

pub spec fn can_seat(played: Sheet, quizzer_id: Str, side: Int) -> Bool {
  played.phase is :playing
    and played.seats.count(seat => seat.side == side) < 20
    and every seat in played.seats { seat.quizzer_id != quizzer_id }
}

// After the last question there are only tie-breakers, for the teams that share the lead.
pub spec fn can_record(played: Sheet, given: Answer?) -> Bool {
  is_extra = count_asked(played.plays) >= played.questions
  if played.phase != :playing or played.has_open_challenge() { return false }
  if played.plays.size >= 200 or (is_extra and not played.is_tied()) { return false }

  answer = given else return true
  answer.seat < played.seats.size
    and count(played.plays, answer.seat, :right) < 4
    and count(played.plays, answer.seat, :wrong) < 3
    and (not is_extra or played.leads(played.seats[answer.seat].side))
    and not has_missed(played, played.seats[answer.seat].side)
}

// Whether a team has missed the question that's open: its try passed, and so has each one since.
pub spec fn has_missed(played: Sheet, side: Int) -> Bool {
  any i in 0..played.plays.size {
    played.plays[i].answer is some(answer)
      and played.seats.get(answer.seat)?.side == side
      and every j in i..played.plays.size { played.plays[j].passes() }
  }
}

pub spec fn can_take_back(played: Sheet) -> Bool {
  played.phase is :playing and played.plays.last() is some(latest) and latest.challenge is none
}

// An answer that wasn't challenged or canceled can go to a teammate, if no challenge is open, no
// play is a tie-breaker, and the teammate would have no answer that counts after retiring.
pub spec fn can_correct(played: Sheet, position: Size, seat: Size) -> Bool {
  plays = played.plays
  if played.phase != :playing or played.has_open_challenge() { return false }

  given = plays.get(position)?.answer else return false
  plays[position].challenge is none
    and not is_thrown_out(plays, position)
    and every i in 0..plays.size { count_asked(plays[..i]) < played.questions }
    and seat < played.seats.size
    and seat != given.seat
    and played.seats[seat].side == played.seats[given.seat].side
    and is_eligible_with(plays[..position], seat, none)
    and every i in position + 1..plays.size {
      if plays[i].answer?.seat == seat and not is_thrown_out(plays, i) {
        is_eligible_with(plays[..i], seat, given.ruling)
      }
    }
}

// Whether a quizzer is eligible after these plays, and one more answer if `extra` has its ruling.
spec fn is_eligible_with(plays: [Play], seat: Size, extra: Ruling?) -> Bool {
  count(plays, seat, :right) + (if extra == :right { 1 } else { 0 }) < 4
    and count(plays, seat, :wrong) + (if extra == :wrong { 1 } else { 0 }) < 3
}

// Whether a try's question was thrown out, then or after it had passed.
pub spec fn is_thrown_out(plays: [Play], position: Size) -> Bool {
  any i in position..plays.size {
    plays[i].decision() == :thrown_out and every j in position..i { plays[j].passes() }
  }
}

pub spec fn can_challenge(played: Sheet) -> Bool {
  played.phase is :playing
    and played.plays.last() is some(latest)
    and latest.answer is not none
    and latest.challenge is none
}

// An open challenge can always be decided, so it can't hold a match up for good.
pub spec fn can_decide(played: Sheet) -> Bool {
  played.phase is :playing and played.has_open_challenge()
}

pub spec fn can_finish(played: Sheet) -> Bool {
  played.phase is :playing
    and not played.has_open_challenge()
    and count_asked(played.plays) > 0
    and played.plays.last()?.passes() != true
}

// ## What an answer, a correction, a challenge and its decision write

// In a match with rebounds, a question can pass if someone on another team could have answered
// instead, unless this is the 200th entry.
pub spec fn entry(was: Sheet, given: Answer?) -> Play {
  can_pass = was.has_rebounds
    and was.plays.size < 199
    and given is some(answer)
    and any seat in 0..was.seats.size {
      was.seats[seat].side != was.seats.get(answer.seat)?.side
        and can_record(was, Answer { seat, ruling: :right })
    }

  Play { answer: given, can_pass }
}

// Whether the answer at `position` is now that of the quizzer in `seat`, and nothing else has
// changed but its note of whose it first was. It has none if that's the same quizzer.
pub spec fn moves_answer(was: [Play], now: [Play], position: Size, seat: Size) -> Bool {
  given = was.get(position)?.answer else return false
  original = was[position].first_seat else given.seat
  now.size == was.size
    and every i in 0..was.size { i == position or now[i] == was[i] }
    and now[position] == Play {
      ..was[position],
      answer: Answer { seat, ruling: given.ruling },
      first_seat: if seat == original { none } else { original },
    }
}

pub spec fn adds_challenge(was: Sheet, now: Sheet, coach_id: Str, reason: Remark) -> Bool {
  keeps_all_but_latest_challenge(was, now)
    and now.plays.last()?.challenge is some(made)
    and made.coach_id == coach_id
    and made.reason == reason
    and made.verdict is none
}

pub spec fn adds_verdict(was: Sheet, now: Sheet, verdict: Verdict) -> Bool {
  keeps_all_but_latest_challenge(was, now)
    and was.plays.last()?.challenge is some(open)
    and now.plays.last()?.challenge == Challenge { ..open, verdict }
}

spec fn keeps_all_but_latest_challenge(was: Sheet, now: Sheet) -> Bool {
  latest = was.plays.size - 1
  (now.team_ids, now.questions, now.phase) == (was.team_ids, was.questions, was.phase)
    and now.has_rebounds == was.has_rebounds
    and now.seats == was.seats
    and now.plays.size == was.plays.size > 0
    and now.plays[..latest] == was.plays[..latest]
    and now.plays[latest].answer == was.plays[latest].answer
    and now.plays[latest].can_pass == was.plays[latest].can_pass
    and now.plays[latest].first_seat == was.plays[latest].first_seat
}
