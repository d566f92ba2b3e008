// What's proved about how a question passes, and the harm that must never come of it. Nothing calls
// these functions.
import ./move_specs { can_record, has_missed }
import ./plays { Answer, Play, Ruling, Verdict, first_try }
import ./scoring { Seat, count }
import ./scoring_proofs
import ./scoring_specs { counts_as, members_right }
import ./sheet { Sheet, count_asked }

// Of any two answers under one question's number, with no replacement in between, the teams differ
// and the earlier is a miss. So no team tries a question twice, and at most one answer scores.
pub proof fn nobody_tries_twice(
  played: Sheet,
  first: Int,
  second: Int,
  earlier: Answer,
  later: Answer,
) {
  require 0 <= first < second < played.plays.size
  require played.plays[first].answer == earlier and played.plays[second].answer == later
  require count_asked(played.plays[..first]) == count_asked(played.plays[..second])
  require every i in first..second { played.plays[i].decision() != :thrown_out }
  claim played.seats[earlier.seat].side != played.seats[later.seat].side
  claim counts_as(played.plays[first], earlier.seat, :wrong)
}

// Without rebounds, each entry is a question, each team may answer any, and the scores are what
// they were before there were rebounds.
pub proof fn nothing_passes_without_rebounds(played: Sheet, side: Int, seat: Int, ruling: Ruling) {
  require not played.has_rebounds

  spec plays = played.plays
  claim count_asked(plays) == plays.count(play => play.decision() != :thrown_out)
  claim not played.has_open_rebound() and not has_missed(played, side)
  claim count(plays, seat, ruling) == plays.count(play => counts_as(play, seat, ruling))
  claim played.tally(side).score()
    == 20 * played.tally(side).right
      + 10 * max(0, members_right(played.seats, plays, side, played.seats.size) - 2)
}

// Whether the quizzer in `seat` could have answered instead, and is on another team.
spec fn is_rival(was: Sheet, given: Answer, seat: Size) -> Bool {
  can_record(was, Answer { seat, ruling: :right })
    and was.seats[seat].side != was.seats.get(given.seat)?.side
}

// In a match with rebounds, a question stays open just if the answer is a miss, isn't the 200th
// entry, and has a rival. Otherwise the number goes up.
pub fn just_a_miss_passes(was: Sheet, given: Answer?) -> ProofOnly<Bool> {
  claim result

  var now = copy was
  now.record(given) catch _ { return proof_only(true) }
  spec stays_open = was.has_rebounds
    and now.plays.size < 200
    and given is some(answer)
    and answer.ruling is :wrong
    and any seat in 0..was.seats.size { is_rival(was, answer, seat) }
  proof_only(
    now.has_open_rebound() == stays_open
      and count_asked(now.plays) == count_asked(was.plays) + if stays_open { 0 } else { 1 }
  )
}

// The rebound is for those rivals and nobody else, and "no answer" can end it too.
pub fn rebound_is_for_rivals(was: Sheet, given: Answer, other: Answer) -> ProofOnly<Bool> {
  claim result

  var now = copy was
  now.record(given) catch _ { return proof_only(true) }
  if not now.has_open_rebound() { return proof_only(true) }

  spec miss = now.plays[was.plays.size]
  prove every side: Int { now.tally(side).score() == was.tally(side).score() } by {
    scoring_proofs.each_play_scores(was.seats, was.plays, miss, now.plays, side)
  }

  prove count_asked(now.plays) == count_asked(was.plays)
  prove every side: Int {
    if 0 <= side < was.team_ids.size { now.leads(side) == was.leads(side) }
  }

  prove now.scores() == was.scores()
  prove now.is_tied() == was.is_tied()
  prove can_record(now, none)
  prove every side: Int {
    has_missed(now, side) == (has_missed(was, side) or side == was.seats[given.seat].side)
  }

  prove if other.seat != given.seat {
    every ruling: Ruling {
      count(now.plays, other.seat, ruling) == count(was.plays, other.seat, ruling)
    }
  }

  proof_only(can_record(now, other) == is_rival(was, given, other.seat) and can_record(now, none))
}

pub fn late_arrival_reopens_nothing(was: Sheet, late: Seat) -> Bool {
  claim result

  var now = copy was
  now.seat_late_arrival(late) catch _ { return true }
  now.has_open_rebound() == was.has_open_rebound()
    and count_asked(now.plays) == count_asked(was.plays)
}

// An answer that's overturned leaves the question just as open as the other ruling would have.
pub fn overturning_passes_alike(
  was: Sheet,
  given: Answer,
  verdict: Verdict,
  side: Int,
) -> ProofOnly<Bool> {
  require verdict.decision is :overturned
  claim result

  var now = copy was, as_if = copy was
  now.record(given) catch _ { return proof_only(true) }
  now.challenge("", "") catch _ { return proof_only(false) }
  now.decide(verdict) catch _ { return proof_only(false) }
  as_if.record(Answer {
    ..given,
    ruling: if given.ruling is :right { :wrong } else { :right },
  }) catch _ {
    return proof_only(false)
  }

  proof_only(
    now.has_open_rebound() == as_if.has_open_rebound()
      and count_asked(now.plays) == count_asked(as_if.plays)
      and has_missed(now, side) == has_missed(as_if, side)
  )
}

// A question that's thrown out leaves the number as it was when it was first asked, and no team has
// tried the replacement.
pub fn replacement_starts_afresh(was: Sheet, verdict: Verdict, side: Int) -> ProofOnly<Bool> {
  require verdict.decision is :thrown_out
  claim result

  var now = copy was
  now.decide(verdict) catch _ { return proof_only(true) }
  spec unasked = was.plays[..first_try(was.plays[..was.plays.size - 1])]
  proof_only(
    count_asked(now.plays) == count_asked(unasked)
      and not now.has_open_rebound()
      and not has_missed(now, side)
  )
}
