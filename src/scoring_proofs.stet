// What's proved about scores. The numbers are written out here, so that a slip in the rulebook or
// in scoring.stet can't change both a rule and its claim.
import ./plays { Answer, Play, Ruling, first_try, leads_to_rebound }
import ./scoring { Seat, count, earns_bonus, status, tally }
import ./scoring_specs { members_right, rebounds_right }

// Until a question has been asked, no team has a point and no quizzer is retired.
pub proof fn starts_from_nothing(seats: [Seat], plays: [Play], side: Int, seat: Int) {
  require plays.is_empty()
  claim tally(seats, plays, side).score() == 0 and status(plays, seat) is :eligible
}

// A team gains 20 for a right answer or 10 for a right rebound, and 10 more if it's the first from
// a member when two others already have one. No other play changes its score.
pub proof fn each_play_scores(
  seats: [Seat],
  earlier: [Play],
  play: Play,
  later: [Play],
  side: Int,
) {
  require later == earlier + [play]

  spec gain = tally(seats, later, side).score() - tally(seats, earlier, side).score()
  claim if play.outcome() is some(answer)
      and answer.seat < seats.size
      and seats[answer.seat].side == side {
    is_bonus = answer.ruling is :right
      and count(earlier, answer.seat, :right) == 0
      and members_right(seats, earlier, side, seats.size) >= 2
    worth = if leads_to_rebound(earlier) { 10 } else { 20 }
    earns_bonus(seats, earlier, answer) == is_bonus
      and gain == if is_bonus { worth + 10 } else if answer.ruling is :right { worth } else { 0 }
  } else {
    gain == 0
  }

  adds_to_one_seat(seats, earlier, play, later, side, seats.size)
}

proof fn adds_to_one_seat(
  seats: [Seat],
  earlier: [Play],
  play: Play,
  later: [Play],
  side: Int,
  end: Int,
) {
  require later == earlier + [play] and 0 <= end <= seats.size
  decreases end

  spec is_new_member = play.outcome() is some(answer)
    and answer.ruling is :right
    and answer.seat < end
    and seats[answer.seat].side == side
    and count(earlier, answer.seat, :right) == 0
  claim members_right(seats, later, side, end)
    == members_right(seats, earlier, side, end) + if is_new_member { 1 } else { 0 }

  if end > 0 { adds_to_one_seat(seats, earlier, play, later, side, end - 1) }
}

// A new seat changes neither a team's members, among the first `end` seats, nor its rebounds, among
// the first `entries` plays.
pub proof fn empty_seat_adds_nothing(
  seats: [Seat],
  late: Seat,
  more: [Seat],
  plays: [Play],
  side: Int,
  end: Int,
  entries: Int,
) {
  require more == seats + [late] and 0 <= end <= seats.size and 0 <= entries <= plays.size
  require every play in plays {
    if play.answer is some(answer) { answer.seat < seats.size }
  }

  decreases end + entries
  claim members_right(more, plays, side, end) == members_right(seats, plays, side, end)
  claim rebounds_right(more, plays[..entries], side)
    == rebounds_right(seats, plays[..entries], side)

  if end > 0 {
    empty_seat_adds_nothing(seats, late, more, plays, side, end - 1, entries)
  }

  if entries > 0 {
    empty_seat_adds_nothing(seats, late, more, plays, side, end, entries - 1)
  }
}

// It doesn't matter to the scores how the latest answer came to count as it does.
pub proof fn same_outcome_scores_alike(
  seats: [Seat],
  earlier: [Play],
  play: Play,
  other: Play,
  actual: [Play],
  as_if: [Play],
  side: Int,
  seat: Int,
) {
  require actual == earlier + [play] and as_if == earlier + [other]
  require play.outcome() == other.outcome()
  require play.decision() != :thrown_out and other.decision() != :thrown_out
  claim tally(seats, actual, side) == tally(seats, as_if, side)
  claim every ruling: Ruling { count(actual, seat, ruling) == count(as_if, seat, ruling) }

  adds_to_one_seat(seats, earlier, play, actual, side, seats.size)
  adds_to_one_seat(seats, earlier, other, as_if, side, seats.size)
}

// A question that's thrown out counts for nothing, however many tries it had.
pub proof fn throwing_out_leaves_nothing(
  seats: [Seat],
  earlier: [Play],
  play: Play,
  actual: [Play],
  side: Int,
  seat: Int,
) {
  require play.decision() == :thrown_out and actual == earlier + [play]

  spec unasked = earlier[..first_try(earlier)]
  claim tally(seats, actual, side) == tally(seats, unasked, side)
  claim every ruling: Ruling { count(actual, seat, ruling) == count(unasked, seat, ruling) }
  claim status(actual, seat) == status(unasked, seat)

  adds_to_one_seat(seats, earlier, play, actual, side, seats.size)
  misses_change_no_tally(seats, earlier, side, earlier.size)
}

proof fn misses_change_no_tally(seats: [Seat], plays: [Play], side: Int, end: Int) {
  require first_try(plays) <= end <= plays.size
  decreases end
  claim tally(seats, plays[..end], side) == tally(seats, plays[..first_try(plays)], side)

  if end > first_try(plays) {
    misses_change_no_tally(seats, plays, side, end - 1)
    adds_to_one_seat(seats, plays[..end - 1], plays[end - 1], plays[..end], side, seats.size)
  }
}
