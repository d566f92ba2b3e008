// The story of a match: what each play did, for the page to tell.
part play_log_proofs

import ../share/rulebook { points_for_bonus, points_for_rebound, points_for_right }
import ./account
import ./plays { Answer, Challenge, Decision, Play, Ruling, leads_to_rebound }
import ./scoring { Status }
import ./scoring_proofs
import ./sheet { Sheet }
import ./state { State }

// What a ruling does. `points` leaves out the bench `bonus`, and `status` is the quizzer's
// afterward.
pub data Effect { ruling: Ruling, points: Int, bonus: Int, status: Status }

// Both effects are given, so that a quizmaster can see what a decision would do, and everyone can
// see what one did. `first_recorded_as` is whom it was first recorded for, if that's been
// corrected.
pub data LoggedAnswer {
  seat: Int,
  side: Int,
  name: Text,
  first_recorded_as: Text?,
  as_ruled: Effect,
  if_overturned: Effect,
}

pub data LoggedVerdict { decision: Decision, quizmaster: Text, note: Text }
pub data LoggedChallenge { coach: Text, reason: Text, verdict: LoggedVerdict? }

// Every try at a question has its `number`, which one that's thrown out shares with its
// replacement. `counted` is the effect that stands, if any does.
pub data LoggedPlay {
  key position: Size,
  number: Int,
  is_rebound: Bool,
  answer: LoggedAnswer?,
  challenge: LoggedChallenge?,
  counted: Effect?,
}

// `names` has the name of the quizzer in each seat.
pub fn of_sheet(db: State, played: Sheet, names: [Text]) -> List<LoggedPlay> {
  List.filled_by(played.plays.size, position => {
    play = played.plays[position]
    LoggedPlay {
      position,
      number: sheet.count_asked(played.plays[..position]) + 1,
      is_rebound: leads_to_rebound(played.plays[..position]),
      answer: play.answer.map(answer => logged_answer(played, position, answer, names)),
      challenge: play.challenge.map(challenge => logged_challenge(db, challenge)),
      counted: if plays.is_canceled(played.plays, position) {
        none
      } else {
        play.outcome().map(answer => effect_of(played, position, answer))
      },
    }
  })
}

fn logged_answer(played: Sheet, position: Size, answer: Answer, names: [Text]) -> LoggedAnswer {
  LoggedAnswer {
    seat: answer.seat,
    side: played.seats[answer.seat].side,
    name: names[answer.seat],
    first_recorded_as: played.plays[position].first_seat.map(seat => copy names[seat]),
    as_ruled: effect_of(played, position, answer),
    if_overturned: effect_of(played, position, Answer {
      ..answer,
      ruling: plays.opposite(answer.ruling),
    }),
  }
}

fn effect_of(played: Sheet, position: Size, answer: Answer) -> Effect {
  earlier = played.plays[..position]
  worth = if leads_to_rebound(earlier) { points_for_rebound } else { points_for_right }
  Effect {
    ruling: answer.ruling,
    points: if answer.ruling is :right { worth } else { 0 },
    bonus: if scoring.earns_bonus(played.seats, earlier, answer) { points_for_bonus } else { 0 },
    status: scoring.status(earlier + [Play { answer }], answer.seat),
  }
}

fn logged_challenge(db: State, challenge: Challenge) -> LoggedChallenge {
  LoggedChallenge {
    coach: account.name_of(db, challenge.coach_id),
    reason: challenge.reason,
    verdict: challenge.verdict.map(verdict => LoggedVerdict {
      decision: verdict.decision,
      quizmaster: account.name_of(db, verdict.quizmaster_id),
      note: verdict.note,
    }),
  }
}
