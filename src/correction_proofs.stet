// What a correction does to the marks and the scores, and the harm that it must never do.
import ./move_specs { is_thrown_out, moves_answer }
import ./plays { Answer, Play, Ruling, first_try, leads_to_rebound }
import ./scoring { Seat, count }
import ./scoring_proofs { members_right, rebounds_right }
import ./sheet { Sheet, count_asked }

// What `seat` gains in answers that count as `ruling`, if the one at `position` is among these
// plays and goes to the quizzer in `to`.
pub spec fn gain(plays: [Play], position: Size, to: Size, seat: Int, ruling: Ruling) -> Int {
  given = plays.get(position)?.answer else return 0
  if ruling != given.ruling { return 0 }
  (if seat == to { 1 } else { 0 }) - (if seat == given.seat { 1 } else { 0 })
}

// At each point of the match, just that one mark has moved.
pub proof fn one_mark_moves(
  was: [Play],
  now: [Play],
  position: Size,
  to: Size,
  end: Int,
  seat: Int,
  ruling: Ruling,
) {
  require moves_answer(was, now, position, to)
  require was[position].challenge is none and not is_thrown_out(was, position)
  require 0 <= end <= was.size
  decreases end
  claim count(now[..end], seat, ruling)
    == count(was[..end], seat, ruling) + gain(was[..end], position, to, seat, ruling)

  if end > 0 {
    prove first_try(now[..end - 1]) == first_try(was[..end - 1])
    one_mark_moves(was, now, position, to, end - 1, seat, ruling)
    one_mark_moves(was, now, position, to, first_try(was[..end - 1]), seat, ruling)
  }
}
