// How a saved match may change, from how it `was` to how it is `now`. `State.rules` holds every
// mutation to these. They don't use moves.stet or access.stet, so a slip there can't excuse itself.
import ./plays { Play, is_canceled }
import ./scoring { Seat }
import ./sheet { Sheet, count_asked }
import ./state { Match }

// Whether the things that only an organizer sets are as they were.
pub fn is_arranged_alike(was: Match, now: Match) -> Bool {
  (was.title, was.day, was.starts, was.room) == (now.title, now.day, now.starts, now.room)
    and (was.quizmaster_id, was.scorekeeper_id) == (now.quizmaster_id, now.scorekeeper_id)
    and has_same_terms(was.sheet, now.sheet)
}

fn has_same_terms(was: Sheet, now: Sheet) -> Bool {
  (was.team_ids, was.questions, was.has_rebounds) == (now.team_ids, now.questions, now.has_rebounds)
}

// Whether a match that had started still has its teams, its length, its choice of rebounds and two
// officials.
pub fn keeps_its_terms(was: Match, now: Match) -> Bool {
  was.sheet.phase is :scheduled
    or (now.sheet.phase != :scheduled
      and has_same_terms(was.sheet, now.sheet)
      and (was.quizmaster_id is none or now.quizmaster_id is not none)
      and (was.scorekeeper_id is none or now.scorekeeper_id is not none))
}

// Whether the match hasn't just started, or did so with both officials and nobody's bench empty.
pub fn starts_ready(was: Match, now: Match) -> Bool {
  if was.sheet.phase != :scheduled or now.sheet.phase is :scheduled { return true }
  now.sheet.phase is :playing
    and now.sheet.plays.is_empty()
    and now.quizmaster_id is not none
    and now.scorekeeper_id is not none
    and every side in 0..now.sheet.team_ids.size { now.sheet.seats.any(seat => seat.side == side) }
}

// Whether the match has just started, or has gained a seat.
pub fn has_new_seating(was: Sheet, now: Sheet) -> Bool {
  (was.phase is :scheduled and now.phase != :scheduled) or now.seats.size != was.seats.size
}

// Whether each team that has gained a seat has at most 20.
pub fn overfills_no_bench(was: Sheet, now: Sheet) -> Bool {
  every i in was.seats.size..now.seats.size { count_seated(now.seats, now.seats[i].side) <= 20 }
}

pub fn count_seated(seats: [Seat], side: Int) -> Size { seats.count(seat => seat.side == side) }

// Whether the same answers are on both sheets, whatever has been challenged or decided.
pub fn has_same_answers(was: Sheet, now: Sheet) -> Bool {
  was.plays.size == now.plays.size
    and every i in 0..now.plays.size { is_recorded_alike(was.plays[i], now.plays[i]) }
}

fn is_recorded_alike(was: Play, now: Play) -> Bool {
  now.answer == was.answer and now.can_pass == was.can_pass and now.first_seat == was.first_seat
}

// Whether the answers are the same, apart from one that was added at the end or taken from it.
pub fn keeps_earlier_answers(was: Sheet, now: Sheet) -> Bool {
  was.plays.size - 1 <= now.plays.size <= was.plays.size + 1
    and every i in 0..min(was.plays.size, now.plays.size) {
      is_recorded_alike(was.plays[i], now.plays[i])
    }
    and (now.plays.size <= was.plays.size or now.plays[was.plays.size].first_seat is none)
}

// Whether one answer has been corrected, with no tie-breaker on the sheet, and no other play has
// changed.
pub fn is_correction(was: Sheet, now: Sheet) -> Bool {
  was.plays.size == now.plays.size
    and every i in 0..was.plays.size { count_asked(was.plays[..i]) < was.questions }
    and any at in 0..was.plays.size {
      goes_to_teammate(was, was.plays[at], now.plays[at])
        and not is_canceled(was.plays, at)
        and every i in 0..was.plays.size { i == at or now.plays[i] == was.plays[i] }
    }
}

// Whether an answer that was never challenged has changed only in which of its team gave it, and
// still tells whom it was first recorded for.
fn goes_to_teammate(played: Sheet, was: Play, now: Play) -> Bool {
  (some(slip), some(mended)) = (was.answer, now.answer) else return false
  mended.seat != slip.seat
    and played.seats.get(mended.seat)?.side == played.seats.get(slip.seat)?.side
    and (mended.ruling, now.can_pass) == (slip.ruling, was.can_pass)
    and was.challenge is none
    and now.challenge is none
    and (now.first_seat else mended.seat) == (was.first_seat else slip.seat)
    and now.first_seat != mended.seat
}

// Whether every challenge that's new is of the ruling that was the latest, and is made by a coach
// in their own name.
pub fn challenges_are_in_order(was: Sheet, now: Sheet, user_id: Str, is_coach: Bool) -> Bool {
  every i in 0..now.plays.size {
    if now.plays[i].challenge is some(made) and was.plays.get(i)?.challenge is none {
      is_coach
        and made.coach_id == user_id
        and i == was.plays.size - 1
        and was.plays[i].answer is not none
    } else {
      true
    }
  }
}

// Whether every decision that's new is made by the quizmaster, in their own name.
pub fn decisions_are_in_order(was: Sheet, now: Sheet, user_id: Str, is_quizmaster: Bool) -> Bool {
  every i in 0..now.plays.size {
    verdict = now.plays[i].challenge?.verdict
    verdict == was.plays.get(i)?.challenge?.verdict
      or (is_quizmaster and verdict?.quizmaster_id == user_id)
  }
}

// Whether every decision that's new is made by someone other than whoever challenged.
pub fn decisions_are_impartial(was: Sheet, now: Sheet) -> Bool {
  every i in 0..now.plays.size {
    challenge = now.plays[i].challenge
    challenge?.verdict == was.plays.get(i)?.challenge?.verdict
      or challenge?.verdict is none
      or challenge?.verdict?.quizmaster_id != challenge?.coach_id
  }
}

// Whether every challenge is still there as it was made, and every play that had been decided is
// just as it was.
pub fn keeps_challenges(was: Sheet, now: Sheet) -> Bool {
  every i in 0..was.plays.size { keeps_challenge(was.plays[i], now.plays.get(i)) }
}

fn keeps_challenge(was: Play, now: Play?) -> Bool {
  if was.decision() is not none { return now == was }
  made = was.challenge else return true
  now?.challenge is some(kept) and (kept.coach_id, kept.reason) == (made.coach_id, made.reason)
}

// Whether everyone who was seated still has the same seat, on the same team.
pub fn keeps_seats(was: Sheet, now: Sheet) -> Bool {
  every i in 0..was.seats.size { now.seats.get(i) == was.seats[i] }
}
