// What each step of a match does to the scores and the retirements. Nothing calls these functions.
// Each takes a real step on any sheet at all, and is proved to return true for every team and seat.
import ./plays { Answer, Play, Remark, Verdict }
import ./scoring { Seat, count, status, tally }
import ./scoring_proofs
import ./scoring_specs { members_right }
import ./sheet { Sheet }

// A right answer gains 20 for its team, or 10 on a rebound, and 10 more if it's the first from a
// third or later member. It counts for the quizzer who gave it, and for nobody else.
pub fn recording_scores(was: Sheet, given: Answer?, side: Int, seat: Size) -> ProofOnly<Bool> {
  claim result

  var now = copy was
  now.record(given) catch _ { return proof_only(true) }
  proof scoring_proofs.each_play_scores(
    was.seats,
    was.plays,
    now.plays[was.plays.size],
    now.plays,
    side,
  )

  spec gain = if given is some(answer)
      and answer.ruling is :right
      and was.seats[answer.seat].side == side {
    is_first = count(was.plays, answer.seat, :right) == 0
    worth = if was.has_open_rebound() { 10 } else { 20 }
    if is_first and members_right(was.seats, was.plays, side, was.seats.size) >= 2 {
      worth + 10
    } else {
      worth
    }
  } else {
    0
  }

  proof_only(
    now.tally(side).score() == was.tally(side).score() + gain and every ruling: plays.Ruling {
      count(now.plays, seat, ruling)
        == count(was.plays, seat, ruling) + if given == Answer { seat, ruling } { 1 } else { 0 }
    }
  )
}

// An answer that's just been recorded can always be taken back, which leaves no trace of it.
pub fn taking_back_undoes_recording(was: Sheet, given: Answer?) -> Bool {
  claim result

  var now = copy was
  now.record(given) catch _ { return true }
  now.take_back() catch _ { return false }
  now == was
}

pub fn late_arrival_changes_no_score(was: Sheet, late: Seat, side: Int, seat: Int) -> Bool {
  claim result

  var now = copy was
  now.seat_late_arrival(late) catch _ { return true }
  prove every ruling: plays.Ruling { count(was.plays, was.seats.size, ruling) == 0 }
  proof scoring_proofs.empty_seat_adds_nothing(
    was.seats, late, now.seats, was.plays, side, was.seats.size, was.plays.size,
  )
  scores_as(now, was.seats, was.plays, side, seat)
    and status(now.plays, was.seats.size) is :eligible
}

pub fn challenge_changes_no_score(
  was: Sheet,
  coach_id: Str,
  reason: Remark,
  side: Int,
  seat: Int,
) -> Bool {
  claim result

  var now = copy was
  now.challenge(coach_id, reason) catch _ { return true }
  spec last = was.plays.size - 1
  proof scoring_proofs.same_outcome_scores_alike(
    was.seats,
    was.plays[..last],
    now.plays[last],
    was.plays[last],
    now.plays,
    was.plays,
    side,
    seat,
  )
  scores_as(now, was.seats, was.plays, side, seat)
}

// A ruling that stands changes nothing. One that's overturned counts as if it had gone the other
// way, and a question that's thrown out as if it had never been asked.
pub fn decision_leaves_nothing_behind(was: Sheet, verdict: Verdict, side: Int, seat: Int) -> Bool {
  claim result

  var now = copy was
  now.decide(verdict) catch _ { return true }

  var as_if = copy was.plays
  latest = as_if.pop() else return false
  spec earlier = as_if
  match (verdict.decision, latest.answer) {
    (:thrown_out, _) => as_if.truncate(plays.first_try(as_if))
    (:overturned, some(answer)) => as_if.push(Play {
      ..latest,
      answer: Answer { ..answer, ruling: if answer.ruling is :right { :wrong } else { :right } },
      challenge: none,
    })
    else => as_if.push(Play { ..latest, challenge: none })
  }

  spec decided = now.plays[earlier.size]
  proof if verdict.decision is :thrown_out {
    scoring_proofs.throwing_out_leaves_nothing(was.seats, earlier, decided, now.plays, side, seat)
  } else {
    scoring_proofs.same_outcome_scores_alike(
      was.seats,
      earlier,
      decided,
      as_if[earlier.size],
      now.plays,
      as_if,
      side,
      seat,
    )
  }

  scores_as(now, was.seats, as_if, side, seat)
}

// Whether a team's tally and a quizzer's record are what these seats and plays would give.
fn scores_as(now: Sheet, seats: [Seat], plays: [Play], side: Int, seat: Int) -> Bool {
  now.tally(side) == tally(seats, plays, side)
    and count(now.plays, seat, :right) == count(plays, seat, :right)
    and count(now.plays, seat, :wrong) == count(plays, seat, :wrong)
    and status(now.plays, seat) == status(plays, seat)
}
