// What the claims mean by a quizzer's answers, a team's members and its rebounds. These don't use
// scoring.stet's way of counting, apart from `count`, which is claimed to equal `answers`.
import ./plays { Play, Ruling, first_try, leads_to_rebound }
import ./scoring { Seat, count }

// Whether a play counts as `ruling` for this seat. It reads only what's written on the sheet, and
// calls none of the code.
pub spec fn counts_as(play: Play, seat: Int, ruling: Ruling) -> Bool {
  answer = play.answer else return false
  answer.seat == seat and match play.challenge?.verdict?.decision {
    none | some(:stands) => answer.ruling == ruling
    some(:overturned) => answer.ruling != ruling
    some(:thrown_out) => false
  }
}

// How many of a seat's answers count as `ruling`. Throwing a question out goes back to before its
// first try.
pub spec fn answers(plays: [Play], seat: Int, ruling: Ruling) -> Int {
  decreases plays.size
  claim 0 <= result <= plays.size

  // Only a miss that has passed can be canceled by a later play.
  claim if ruling is :right or plays.all(play => not play.can_pass) {
    result == plays.count(play => counts_as(play, seat, ruling))
  }

  latest = plays.last() else return 0
  earlier = plays[..plays.size - 1]
  if latest.decision() == :thrown_out { return answers(plays[..first_try(earlier)], seat, ruling) }
  answers(earlier, seat, ruling) + if counts_as(latest, seat, ruling) { 1 } else { 0 }
}

// How many of a team's quizzers in the first `end` seats have a right answer.
pub spec fn members_right(seats: [Seat], plays: [Play], side: Int, end: Int) -> Int {
  decreases end
  claim 0 <= result <= max(end, 0)

  if end <= 0 or end > seats.size { return 0 }
  has_one = seats[end - 1].side == side and count(plays, end - 1, :right) > 0
  members_right(seats, plays, side, end - 1) + if has_one { 1 } else { 0 }
}

// How many of a team's right answers were rebounds.
pub spec fn rebounds_right(seats: [Seat], plays: [Play], side: Int) -> Int {
  decreases plays.size
  claim 0 <= result <= plays.size
  claim if plays.all(play => not play.can_pass) { result == 0 }

  latest = plays.last() else return 0
  earlier = plays[..plays.size - 1]
  is_one = leads_to_rebound(earlier)
    and latest.answer is some(answer)
    and seats.get(answer.seat)?.side == side
    and counts_as(latest, answer.seat, :right)
  rebounds_right(seats, earlier, side) + if is_one { 1 } else { 0 }
}
