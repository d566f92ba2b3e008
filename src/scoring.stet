// How the plays of a match add up, for each quizzer and each team.
import ../share/rulebook {
  members_before_bonus, points_for_bonus, points_for_rebound, points_for_right, rights_for_honors,
  wrongs_to_go_out,
}
import ./plays { Answer, Play, Ruling, first_try, leads_to_rebound }
import ./scoring_specs { answers, counts_as, members_right, rebounds_right }

// A quizzer's place in a match. `side` is their team's position among the match's teams.
pub data Seat { quizzer_id: Text, side: Size }

// The last two are the ways to be retired.
pub type Status = eligible | honors | out

// How many of this seat's answers count as `ruling`.
pub fn count(plays: [Play], seat: Int, ruling: Ruling) -> Size {
  claim never panics
  claim result == answers(plays, seat, ruling)

  given = plays.count(
    play => play.outcome() is some(answer) and answer.seat == seat and answer.ruling == ruling
  )

  // The second test is how `stet check` knows that sheets from before rebounds still load.
  if ruling is :right or not plays.any(play => play.can_pass) { return given }
  given - count_canceled_misses(plays, seat)
}

// How many of this seat's misses passed to another team, and were then thrown out with the
// question.
fn count_canceled_misses(plays: [Play], seat: Int) -> Size {
  claim result == plays.count(play => counts_as(play, seat, :wrong)) - answers(plays, seat, :wrong)

  var canceled = 0, at_stake = 0
  for at, play in plays {
    invariant canceled
      == plays[..at].count(it => counts_as(it, seat, :wrong)) - answers(plays[..at], seat, :wrong)
    invariant at_stake
      == answers(plays[..at], seat, :wrong) - answers(plays[..first_try(plays[..at])], seat, :wrong)

    if play.passes() {
      if play.answer?.seat == seat { at_stake += 1 }
    } else {
      if play.decision() == :thrown_out { canceled += at_stake }
      at_stake = 0
    }
  }

  canceled
}

pub fn status(plays: [Play], seat: Int) -> Status {
  claim never panics
  claim (result is :honors) == (count(plays, seat, :right) >= 4)
  claim (result is :eligible) == (count(plays, seat, :right) < 4 and count(plays, seat, :wrong) < 3)

  if count(plays, seat, :right) >= rights_for_honors { return :honors }
  if count(plays, seat, :wrong) >= wrongs_to_go_out { return :out }
  :eligible
}

// What a team has to show for its right answers. `rebounds` is how many of them were rebounds, and
// `members` is how many different quizzers gave them.
pub data Tally { right: Size, rebounds: Size, members: Size }

pub fn tally(seats: [Seat], plays: [Play], side: Int) -> Tally {
  Tally {
    right: plays.count(play => scores_for(seats, play, side)),
    rebounds: count_rebounds(seats, plays, side),
    members: count_members(seats, plays, side),
  }
}

fn scores_for(seats: [Seat], play: Play, side: Int) -> Bool {
  answer = play.outcome() else return false
  answer.ruling is :right and seats.get(answer.seat)?.side == side
}

fn count_rebounds(seats: [Seat], plays: [Play], side: Int) -> Size {
  claim result == rebounds_right(seats, plays, side)

  var rebounds = 0
  for position, play in plays {
    if leads_to_rebound(plays[..position]) and scores_for(seats, play, side) { rebounds += 1 }
  }

  rebounds
}

fn count_members(seats: [Seat], plays: [Play], side: Int) -> Size {
  claim never panics
  claim result == members_right(seats, plays, side, seats.size)

  var members = 0
  for position, seat in seats {
    if seat.side == side and count(plays, position, :right) > 0 { members += 1 }
  }

  members
}

pub fn Tally.bonuses(self) -> Size { max(0, @members - members_before_bonus) }

pub fn Tally.score(self) -> Int {
  (@right - @rebounds) * points_for_right
    + @rebounds * points_for_rebound
    + @bonuses() * points_for_bonus
}

// Whether `answer` earns its team a bench bonus, if it comes after the plays in `earlier`.
pub fn earns_bonus(seats: [Seat], earlier: [Play], answer: Answer) -> Bool {
  require answer.seat < seats.size

  answer.ruling is :right
    and count(earlier, answer.seat, :right) == 0
    and tally(seats, earlier, seats[answer.seat].side).members >= members_before_bonus
}
