import ./helpers/sheets { right, seven_seats, sheet_after, verdict, wrong }
import ./plays { Decision }

fn challenge_and(edit sheet: Sheet, decision: Decision) {
  sheet.challenge("cora", "")
  sheet.decide(verdict(decision))
}

test "a match starts once, and needs a quizzer on each bench" {
  var sheet = Sheet { team_ids: ["eagles", "lions"], questions: 20 }
  expect sheet.record(none) fails e and e.code == "not_started"
  expect sheet.start(seven_seats()[..4]) fails e and e.code == "empty_bench"
  sheet.start(seven_seats())
  expect sheet.start(seven_seats()) fails e and e.code == "already_started"
}

test "a retired quizzer can't answer, or come back in another seat" {
  var sheet = sheet_after(each(List.filled(4, right(0)), List.filled(3, wrong(0))))
  expect sheet.record(each(right(0), wrong(0)).answer) fails e and e.code == "retired"
  expect sheet.seat_late_arrival(seven_seats()[0]) fails e and e.code == "already_seated"
  expect sheet.record(right(7).answer) fails e and e.code == "not_seated"
  sheet.record(right(1).answer)
}

test "late arrivals fill a bench to 20, and that leaves the other team's open" {
  var sheet = sheet_after([])
  for number in 5..=20 {
    sheet.seat_late_arrival(Seat { quizzer_id: "late {number}", side: 0 })
  }

  expect sheet.seat_late_arrival(Seat { quizzer_id: "last", side: 0 }) fails e
    and e.code == "bench_is_full"
  sheet.seat_late_arrival(Seat { quizzer_id: "last", side: 1 })
}

test "an open challenge stops everything but a decision" {
  var sheet = sheet_after([right(0)])
  sheet.challenge("cora", "She left out a word.")
  expect sheet.record(each(right(1).answer, none)) fails e and e.code == "challenge_is_open"
  expect sheet.take_back() fails e and e.code == "challenge_is_open"
  expect sheet.challenge("cal", "") fails e and e.code == "challenge_is_open"
  expect sheet.finish() fails e and e.code == "challenge_is_open"
  sheet.decide(verdict(:stands))
  sheet.record(right(1).answer)
  expect sheet.scores() == [40, 0]
}

test "a decision can't be changed, challenged or taken back" {
  var sheet = sheet_after([right(0)])
  challenge_and(edit sheet, each(:stands, :overturned, :thrown_out))
  sheet.record(none)
  expect sheet.challenge("cal", "") fails e and e.code == "no_ruling"
  sheet.take_back()
  expect sheet.take_back() fails e and e.code == "already_decided"
  expect sheet.challenge("cal", "") fails e and e.code == "already_decided"
  expect sheet.decide(verdict(:stands)) fails e and e.code == "no_challenge"
}

test "overturning a fourth right answer can turn honors into a third wrong one" {
  var sheet = sheet_after([wrong(0), wrong(0)] + List.filled(4, right(0)))
  challenge_and(edit sheet, :overturned)
  expect scoring.status(sheet.plays, 0) is :out and sheet.scores() == [60, 0]
}

test "a question that's thrown out is asked again" {
  var sheet = sheet_after([right(0), right(1)], questions: 2)
  expect sheet.record(none) fails e and e.code == "no_questions_left"
  challenge_and(edit sheet, :thrown_out)
  sheet.record(right(1).answer)
}

test "tie-breakers are for the teams that share the lead, until one is ahead" {
  var sheet = Sheet { team_ids: ["eagles", "lions", "rams"], questions: 2 }
  sheet.start(seven_seats() + [Seat { quizzer_id: "ram", side: 2 }])
  for play in [right(0), right(4), wrong(0)] { sheet.record(play.answer) }
  expect sheet.record(right(7).answer) fails e and e.code == "not_in_tie"
  sheet.record(right(5).answer)
  expect sheet.record(right(0).answer) fails e and e.code == "no_questions_left"
}

test "a tie that nobody breaks fills the sheet, and can still be made final" {
  var sheet = sheet_after(List.filled(200, Play { answer: none }))
  expect sheet.record(none) fails e and e.code == "sheet_is_full"
  sheet.finish()
}

test "a result needs a question, and doesn't change once it's final" {
  var sheet = sheet_after([])
  expect sheet.finish() fails e and e.code == "nothing_recorded"
  sheet.record(right(0).answer)
  sheet.finish()
  expect sheet.record(none) fails e and e.code == "is_final"
  expect sheet.take_back() fails e and e.code == "is_final"
  expect sheet.challenge("cora", "") fails e and e.code == "is_final"
  expect sheet.seat_late_arrival(Seat { quizzer_id: "new", side: 0 }) fails e
    and e.code == "is_final"
}

// ## Rebounds

const nobody = Play { answer: none }

fn ram() -> Seat { Seat { quizzer_id: "ram", side: 2 } }

// The teams are those of the `seats`.
fn rebounds_after(
  played: [Play],
  seats: [Seat] = seven_seats(),
  questions: Questions = 20,
) -> Sheet {
  team_ids: List<Text> = List.filled_by(seats[seats.size - 1].side + 1, side => "team {side}")
  var sheet = Sheet { team_ids, questions, has_rebounds: true }
  sheet.start(seats)
  for play in played { sheet.record(play.answer) }
  sheet
}

// The number of the question that's being asked, and the teams that may answer it.
fn open_to(sheet: Sheet) -> (Int, List<Int>) {
  var sides = List<Int>()
  for position, seat in sheet.seats {
    if sheet.why_not_answer(position) is none and not sides.has(seat.side) { sides.push(seat.side) }
  }

  (count_asked(sheet.plays) + 1, sides.sorted())
}

test "a miss passes to each team that hasn't tried the question, for 10 points" {
  var sheet = rebounds_after([wrong(0)], seven_seats() + [ram()])
  expect open_to(sheet) == (1, [1, 2])
  expect sheet.record(right(1).answer) fails e and e.code == "already_tried"
  sheet.record(wrong(7).answer)
  expect open_to(sheet) == (1, [1])
  (last, points) = each((right(4), 10), (wrong(4), 0), (nobody, 0))
  sheet.record(last.answer)
  expect open_to(sheet) == (2, [0, 1, 2]) and sheet.scores() == [0, points, 0]
  sheet.take_back()
  expect open_to(sheet) == (1, [1])
}

test "one no answer ends a rebound that's open to two teams" {
  expect open_to(rebounds_after([wrong(0), nobody], seven_seats() + [ram()])) == (2, [0, 1, 2])
}

test "the last question's rebound is open to a team that's behind, and holds up the result" {
  var sheet = rebounds_after([right(0), wrong(0)], questions: 2)
  expect open_to(sheet) == (2, [1])
  expect sheet.finish() fails e and e.code == "rebound_is_open"
  sheet.record(right(4).answer)
  expect open_to(sheet) == (3, []) and sheet.scores() == [20, 10]
  sheet.finish()
}

test "a tie-breaker ends once those who share the lead have missed it" {
  var sheet = rebounds_after([right(0), right(4), wrong(0)], seven_seats() + [ram()], questions: 2)
  expect open_to(sheet) == (3, [1])
  sheet.record(wrong(4).answer)
  expect open_to(sheet) == (4, [0, 1])
}

test "a late arrival may take a rebound that's open" {
  retiring = List.filled(4, right(7))
  var sheet = rebounds_after(retiring + [wrong(0)], seven_seats() + [ram()])
  expect open_to(sheet) == (5, [1])
  sheet.seat_late_arrival(Seat { quizzer_id: "late", side: 2 })
  expect open_to(sheet) == (5, [1, 2])
  sheet.record(wrong(4).answer)
  expect open_to(sheet) == (5, [2])
}

test "a late arrival doesn't reopen a question, whatever is then decided" {
  (last, decision) = each((wrong(0), Decision.stands), (right(0), Decision.overturned))
  var sheet = rebounds_after(List.filled(4, right(4)) + [last], seven_seats()[..5])
  sheet.seat_late_arrival(seven_seats()[5])
  expect open_to(sheet) == (6, [0, 1])
  challenge_and(edit sheet, decision)
  expect open_to(sheet) == (6, [0, 1])
}

test "throwing a question out cancels every try at it, and no other" {
  earlier = [wrong(0), wrong(4), nobody, wrong(0), right(4), right(5)]
  var sheet = rebounds_after(earlier + [wrong(0), right(7)], seven_seats() + [ram()])
  challenge_and(edit sheet, :overturned)
  sheet.record(each(right(6), wrong(6)).answer)
  expect scoring.status(sheet.plays, 0) is :out

  challenge_and(edit sheet, :thrown_out)
  wrongs = List.filled_by(8, seat => scoring.count(sheet.plays, seat, :wrong))
  expect wrongs == [2, 0, 0, 0, 1, 0, 0, 0] and sheet.scores() == [0, 30, 0]
  expect open_to(sheet) == (4, [0, 1, 2])
  sheet.record(right(0).answer)
  expect sheet.scores() == [20, 30, 0]
}

test "the 200th entry ends its question, even if it's overturned" {
  var sheet = rebounds_after(List.filled(198, nobody) + [wrong(0)], seven_seats() + [ram()])
  expect open_to(sheet) == (199, [1, 2])
  is_overturned = each(false, true)
  sheet.record((if is_overturned { right(4) } else { wrong(4) }).answer)
  if is_overturned { challenge_and(edit sheet, :overturned) }
  expect open_to(sheet) == (200, []) and sheet.scores() == [0, 0, 0]
  sheet.finish()
}

// ## Corrections

// The code of the refusal, if there is one, which has to leave the sheet as it was.
fn refusal_to_correct(was: Sheet, position: Size, seat: Size) -> Text? {
  var sheet = copy was
  sheet.correct(position, seat) catch e {
    expect sheet == was
    return e.code
  }

  none
}

test "a correction remembers the first name, until it goes back to that" {
  original = sheet_after([right(0), right(1), right(1), right(4)])
  var sheet = copy original
  for seat in [2, 3] {
    sheet.correct(1, seat)
    expect sheet.plays == [right(0), Play { ..right(seat), first_seat: 1 }, right(1), right(4)]
    expect sheet.scores() == [70, 20]
  }

  sheet.correct(1, 1)
  expect sheet == original
}

test "an answer is only corrected to another seated quizzer of its team" {
  sheet = sheet_after([right(0), nobody])
  expect refusal_to_correct(sheet, 0, 0) == "same_quizzer"
  expect refusal_to_correct(sheet, 0, 4) == "other_team"
  expect refusal_to_correct(sheet, 0, 7) == "not_seated"
  expect refusal_to_correct(sheet, 1, 1) == "nobody_answered"
  expect refusal_to_correct(sheet, 2, 1) == "no_such_entry"
  expect refusal_to_correct(sheet_after([]), 0, 1) == "nothing_recorded"
}

test "a correction never has a quizzer answer after retiring" {
  (theirs, slip) =
    (each(List.filled(4, right(0)), List.filled(3, wrong(0))), each(right(1), wrong(1)))
  expect refusal_to_correct(sheet_after(theirs + [slip]), theirs.size, 0) == "retired_by_then"

  // An earlier answer only brings their retirement forward if it has the ruling that retired them.
  is_alike = slip.answer?.ruling == theirs[0].answer?.ruling
  expect refusal_to_correct(sheet_after([slip] + theirs), 0, 0)
    == if is_alike { "retires_too_soon" } else { none }
}

test "a correction may retire a quizzer only if they never answered again" {
  earlier = [right(1), right(0), right(0), right(0)]
  expect refusal_to_correct(sheet_after(earlier), 0, 0) is none

  var sheet = sheet_after(earlier + [wrong(0)])
  expect refusal_to_correct(sheet, 0, 0) == "retires_too_soon"
  sheet.correct(4, 2)
  sheet.correct(0, 0)
  expect scoring.status(sheet.plays, 0) is :honors
}

// With two quizzers a side, it takes few tries for one to be close to retiring.
type Place = Int where 0 <= it < 4
type Tries = [(Place, plays.Ruling, Decision?); 24]

test "a question that was thrown out has no say in a correction, and isn't changed by one" (
  tries: Tries,
  has_rebounds: Bool,
) {
  var played = Sheet { team_ids: ["eagles", "lions"], questions: 50, has_rebounds }
  played.start(seven_seats()[2..6])

  // This is the same match, had those questions never been asked. `kept` has where its plays are.
  var unasked = copy played, kept = List<Size>()
  for (seat, ruling, decision) in tries {
    played.record(Answer { seat, ruling }) catch _ { continue }
    if decision is some(chosen) { challenge_and(edit played, chosen) }
    if decision == :thrown_out {
      kept.truncate(first_try(unasked.plays))
    } else {
      kept.push(played.plays.size - 1)
    }

    unasked.plays = kept.map(at => copy played.plays[at])
  }

  for position, at in kept {
    for seat in 0..4 {
      expect refusal_to_correct(played, at, seat) == refusal_to_correct(unasked, position, seat)
      var now = copy played, as_if = copy unasked
      as_if.correct(position, seat) catch _ { continue }
      now.correct(at, seat)
      expect marks(now) == marks(as_if) and now.scores() == as_if.scores()
      expect every i in 0..now.plays.size { kept.has(i) or now.plays[i] == played.plays[i] }
    }
  }
}

fn marks(sheet: Sheet) -> List<(Size, Size)> {
  List.filled_by(sheet.seats.size, seat => {
    (scoring.count(sheet.plays, seat, :right), scoring.count(sheet.plays, seat, :wrong))
  })
}

test "a correction waits for an open challenge, and then reaches past it" {
  var sheet = sheet_after([right(0), right(1)])
  sheet.challenge("cal", "")
  expect refusal_to_correct(sheet, each(0, 1), 2) == "challenge_is_open"
  sheet.decide(verdict(each(:stands, :overturned, :thrown_out)))
  expect refusal_to_correct(sheet, 1, 2) == "was_challenged"
  expect refusal_to_correct(sheet, 0, 2) is none
}

test "a miss can be corrected while its rebound is open, but not once it's canceled" {
  var sheet = rebounds_after([wrong(0)])
  sheet.correct(0, 1)
  expect open_to(sheet) == (1, [1])
  sheet.record(right(4).answer)
  challenge_and(edit sheet, :thrown_out)
  expect refusal_to_correct(sheet, 0, 0) == "was_canceled"
  expect scoring.count(sheet.plays, 1, :wrong) == 0
}

test "any tie-breaker stops corrections, even one that's unanswered, passing or thrown out" {
  tie_breaker = each(nobody, wrong(1), right(1))
  var sheet = rebounds_after([right(0), right(4), tie_breaker], questions: 2)
  expect refusal_to_correct(sheet, each(0, 2), 2) == "has_tie_breaker"
  if tie_breaker == nobody { return }
  challenge_and(edit sheet, :thrown_out)
  expect refusal_to_correct(sheet, 0, 2) == "has_tie_breaker"
}

test "a correction after the last question can break a tie, or make one" {
  played = [right(0), right(1), right(1), right(4), right(4), right(4)]
  var sheet = sheet_after(played, questions: 6)
  sheet.correct(2, 2)
  expect sheet.scores() == [70, 60] and open_to(sheet) == (7, [])
  sheet.correct(0, 1)
  expect sheet.scores() == [60, 60] and open_to(sheet) == (7, [0, 1])
}

test "an answer can be corrected to a late arrival" {
  var sheet = rebounds_after([right(4)], seven_seats()[..5])
  sheet.seat_late_arrival(seven_seats()[5])
  expect refusal_to_correct(sheet, 0, 5) is none
}

test "a correction that brings a quizzer back doesn't reopen a question" {
  played = List.filled(4, right(4)) + [wrong(0)]
  var sheet = rebounds_after(played, seven_seats()[..5])
  sheet.seat_late_arrival(seven_seats()[5])
  sheet.correct(0, 5)
  expect scoring.status(sheet.plays, 4) is :eligible and open_to(sheet) == (6, [0, 1])
}

test "a full sheet can be corrected" {
  seats = List.filled_by(60, seat => Seat { quizzer_id: "q{seat}", side: seat / 20 })
  misses = List.filled_by(147, at => wrong(at % 3 * 20 + at / 3 % 20))
  var sheet = rebounds_after(misses, seats, questions: 50)
  for _ in 147..200 {
    sheet.record(right(19).answer)
    challenge_and(edit sheet, :thrown_out)
  }

  expect sheet.why_not_ask() == :sheet_is_full
  expect refusal_to_correct(sheet, 0, 18) is none
}
