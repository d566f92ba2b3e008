// How a saved match may change, from how it `was` to how it is `now`. `State.rules` holds every
// mutation to these. They don't use moves.stet or access.stet, so a slip there can't excuse itself.
import ./plays { Play }
import ./sheet { Sheet }
import ./state { Match }

// Whether the things that only an organizer sets are as they were.
pub fn is_arranged_alike(was: Match, now: Match) -> Bool {
  (was.title, was.day, was.starts, was.room) == (now.title, now.day, now.starts, now.room)
    and (was.quizmaster_id, was.scorekeeper_id) == (now.quizmaster_id, now.scorekeeper_id)
    and (was.sheet.team_ids, was.sheet.questions) == (now.sheet.team_ids, now.sheet.questions)
}

// Whether the same answers are on both sheets, whatever has been challenged or decided.
pub fn has_same_answers(was: Sheet, now: Sheet) -> Bool {
  was.plays.size == now.plays.size
    and every i in 0..now.plays.size { now.plays[i].answer == was.plays[i].answer }
}

// Whether every challenge that's new is of the play that was the latest, and is made by a coach.
pub fn challenges_are_in_order(was: Sheet, now: Sheet, is_coach: Bool) -> Bool {
  every i in 0..now.plays.size {
    is_new = now.plays[i].challenge is not none and was.plays.get(i)?.challenge is none
    not is_new or (is_coach and i == was.plays.size - 1)
  }
}

// Whether any challenge has been decided that hadn't been.
pub fn has_new_decision(was: Sheet, now: Sheet) -> Bool {
  any i in 0..now.plays.size { now.plays[i].decision() != was.plays.get(i)?.decision() }
}

// Whether every challenge is still there, and every play that had been decided is just as it was.
pub fn keeps_challenges(was: Sheet, now: Sheet) -> Bool {
  every i in 0..was.plays.size { keeps_challenge(was.plays[i], now.plays.get(i)) }
}

fn keeps_challenge(was: Play, now: Play?) -> Bool {
  if was.decision() is not none { return now == was }
  was.challenge is none or now?.challenge is not none
}

// Whether everyone who was seated still has the same seat, on the same team.
pub fn keeps_seats(was: Sheet, now: Sheet) -> Bool {
  every i in 0..was.seats.size { now.seats.get(i) == was.seats[i] }
}
