// What a correction does to the marks and the scores, and the harm that it must never do.
import ./move_specs { is_thrown_out, moves_answer }
import ./plays { Answer, Play, Ruling, first_try, is_canceled, leads_to_rebound }
import ./scoring { Seat, count }
import ./scoring_specs { members_right, rebounds_right }
import ./sheet { Sheet, count_asked }

// What `seat` gains in answers that count as `ruling`, if the one at `position` is among these
// plays and goes to the quizzer in `to`.
pub spec fn gain(plays: [Play], position: Size, to: Size, seat: Int, ruling: Ruling) -> Int {
  given = plays.get(position)?.answer else return 0
  if ruling != given.ruling { return 0 }
  (if seat == to { 1 } else { 0 }) - (if seat == given.seat { 1 } else { 0 })
}

// At each point of the match, just that one mark has moved.
pub proof fn one_mark_moves(
  was: [Play],
  now: [Play],
  position: Size,
  to: Size,
  end: Int,
  seat: Int,
  ruling: Ruling,
) {
  require moves_answer(was, now, position, to)
  require was[position].challenge is none and not is_thrown_out(was, position)
  require 0 <= end <= was.size
  decreases end
  claim count(now[..end], seat, ruling)
    == count(was[..end], seat, ruling) + gain(was[..end], position, to, seat, ruling)

  if end > 0 {
    prove first_try(now[..end - 1]) == first_try(was[..end - 1])
    one_mark_moves(was, now, position, to, end - 1, seat, ruling)
    one_mark_moves(was, now, position, to, first_try(was[..end - 1]), seat, ruling)
  }
}

// The same of every point, quizzer and ruling at once. Nor is any try canceled or brought back.
pub proof fn moves_only_that_mark(was: [Play], now: [Play], position: Size, to: Size) {
  require moves_answer(was, now, position, to)
  require was[position].challenge is none and not is_thrown_out(was, position)
  claim every end in 0..=was.size {
    every seat: Int {
      every ruling: Ruling {
        count(now[..end], seat, ruling)
          == count(was[..end], seat, ruling) + gain(was[..end], position, to, seat, ruling)
      }
    }
  }

  claim every at in 0..was.size { is_canceled(now, at) == is_canceled(was, at) }

  prove every end in 0..=was.size {
    every seat: Int {
      every ruling: Ruling {
        count(now[..end], seat, ruling)
          == count(was[..end], seat, ruling) + gain(was[..end], position, to, seat, ruling)
      }
    }
  } by {
    one_mark_moves(was, now, position, to, end, seat, ruling)
  }
}

// Nothing calls the functions below. Each makes a real correction on any sheet at all, and is
// proved to return true.

// The teammate gains one mark, the quizzer who had it loses one, and nobody else's change.
pub fn marks_follow_the_name(
  was: Sheet,
  position: Size,
  to: Size,
  seat: Int,
  ruling: Ruling,
) -> ProofOnly<Bool> {
  claim result

  var now = copy was
  now.correct(position, to) catch _ { return proof_only(true) }
  proof one_mark_moves(was.plays, now.plays, position, to, was.plays.size, seat, ruling)
  spec slip = was.plays[position].answer
  proof_only(
    count(now.plays, seat, ruling) - count(was.plays, seat, ruling)
      == if slip?.ruling != ruling {
        0
      } else if seat == to {
        1
      } else if slip?.seat == seat {
        -1
      } else {
        0
      }
  )
}

// Every entry keeps its ruling, its challenge, its number and whether it's a rebound, and so does
// the question that's being asked.
pub fn no_ruling_changes(was: Sheet, position: Size, to: Size, at: Size) -> ProofOnly<Bool> {
  require at <= was.plays.size
  claim result

  var now = copy was
  now.correct(position, to) catch _ { return proof_only(true) }
  spec (before, after) = (was.plays.get(at), now.plays.get(at))
  proof_only(
    after?.answer?.ruling == before?.answer?.ruling
      and after?.outcome()?.ruling == before?.outcome()?.ruling
      and after?.challenge == before?.challenge
      and count_asked(now.plays[..at]) == count_asked(was.plays[..at])
      and leads_to_rebound(now.plays[..at]) == leads_to_rebound(was.plays[..at])
  )
}

// No other team's score changes, and the team's own changes only by its bench bonuses.
pub fn no_other_score_changes(was: Sheet, position: Size, to: Size, side: Int) -> ProofOnly<Bool> {
  claim result

  var now = copy was
  now.correct(position, to) catch _ { return proof_only(true) }
  proof keeps_rebounds(was.seats, was.plays, now.plays, position, to, side, was.plays.size)
  proof if side != was.seats[to].side {
    keeps_members(was.seats, was.plays, now.plays, position, to, side, was.seats.size)
  }

  spec (before, after) = (was.tally(side), now.tally(side))
  spec answering = was.seats.get(was.plays[position].answer?.seat else never)?.side
  proof_only(
    after.score() - before.score()
      == if side == answering { 10 * (after.bonuses() - before.bonuses()) } else { 0 }
  )
}

// A first correction can always be corrected back, which leaves no trace of either.
pub fn correcting_back_undoes_it(was: Sheet, position: Size, to: Size) -> Bool {
  claim result

  var now = copy was
  now.correct(position, to) catch _ { return true }
  slip = was.plays[position].answer else return false
  proof moves_only_that_mark(was.plays, now.plays, position, to)
  now.correct(position, slip.seat) catch _ { return false }
  now == was or was.plays[position].first_seat is not none
}

// Whether the answer at `position` has gone to `to` from a quizzer of the same team.
spec fn stays_in_team(seats: [Seat], was: [Play], now: [Play], position: Size, to: Size) -> Bool {
  moves_answer(was, now, position, to)
    and was[position].challenge is none
    and not is_thrown_out(was, position)
    and was[position].answer is some(given)
    and to < seats.size
    and seats.get(given.seat)?.side == seats[to].side
}

proof fn keeps_rebounds(
  seats: [Seat],
  was: [Play],
  now: [Play],
  position: Size,
  to: Size,
  side: Int,
  end: Int,
) {
  require stays_in_team(seats, was, now, position, to) and 0 <= end <= was.size
  decreases end
  claim rebounds_right(seats, now[..end], side) == rebounds_right(seats, was[..end], side)

  if end > 0 { keeps_rebounds(seats, was, now, position, to, side, end - 1) }
}

proof fn keeps_members(
  seats: [Seat],
  was: [Play],
  now: [Play],
  position: Size,
  to: Size,
  side: Int,
  end: Int,
) {
  require stays_in_team(seats, was, now, position, to) and 0 <= end <= seats.size
  require side != seats[to].side
  decreases end
  claim members_right(seats, now, side, end) == members_right(seats, was, side, end)

  if end > 0 {
    one_mark_moves(was, now, position, to, was.size, end - 1, :right)
    keeps_members(seats, was, now, position, to, side, end - 1)
  }
}
