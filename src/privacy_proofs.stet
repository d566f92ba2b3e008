// Proves that someone who is waiting to be let in can learn nothing of the league, not even from a
// refusal. Nothing calls this code. The library turns away visitors, and anyone who isn't an
// organizer from an export that takes `Staff`.
import calls { CallError, Edit, Seen }
import time
import server/backend { Tx, User }
import ./board
import ./matches
import ./officiating
import ./plays { Answer, Decision, Remark }
import ./roles { Role }
import ./rosters
import ./standings
import ./state { QuizzerName, State }
import ./teams

// Every other export that reads a team, a roster or a match. Add a case for each new one.
pub type Request =
  | list_teams
  | one_team(Text)
  | roster(Text)
  | overview(Text?)
  | team_matches(Text)
  | board(Text)
  | standings(time.Date?, time.Date?)
  | add_quizzer(Text, QuizzerName)
  | rename_quizzer(Text, Text, Edit<QuizzerName>)
  | set_playing(Text, Text, Bool)
  | move_quizzer(Text, Text, Text?)
  | remove_quizzer(Text, Text, Seen<QuizzerName>)
  | start(Text)
  | seat_late_arrival(Text, Text, Text)
  | record(Text, Seen<Int>, Answer?)
  | take_back(Text, Seen<Int>)
  | correct(Text, Seen<Int>, Size, Size)
  | challenge(Text, Seen<Int>, Remark)
  | decide(Text, Seen<Int>, Decision, Remark)
  | finish(Text, Seen<Int>)

// Each request is refused, and in the very same way for any two leagues.
pub fn waiting_learns_nothing(
  user: User,
  edit tx: Tx,
  edit league: State,
  edit other_league: State,
  request: Request,
) -> ProofOnly<Bool> fails nothing {
  claim result

  if max(user.role, tx.role) >= Role.member.rank() { return proof_only(true) }
  first = refusal_of(user, edit tx, edit league, request)
  second = refusal_of(user, edit tx, edit other_league, request)
  proof_only(first is not none and identical(first, second))
}

fn refusal_of(user: User, edit tx: Tx, edit db: State, request: Request) -> CallError? {
  send(user, edit tx, edit db, request) catch failure {
    return match failure {
      CallError(refusal) => refusal
      else => none  // Only a member gets far enough to fail in another way.
    }
  }

  none
}

fn send(user: User, edit tx: Tx, edit db: State, request: Request) {
  match request {
    :list_teams => _ = teams.list(user, db)
    :one_team(id) => _ = teams.one(user, db, id)
    :roster(team_id) => _ = rosters.of_team(user, db, team_id)
    :overview(before) => _ = matches.overview(user, db, before)
    :team_matches(team_id) => _ = matches.of_team(user, db, team_id)
    :board(id) => _ = board.of_match(user, db, id)
    :standings(first, last) => _ = standings.between(user, db, first, last)
    :add_quizzer(team_id, name) => rosters.add(edit db, edit tx, team_id, name)
    :rename_quizzer(id, team_id, change) =>
      _ = rosters.rename(edit db, edit tx, id, team_id, change)
    :set_playing(id, team_id, is_playing) =>
      rosters.set_playing(edit db, edit tx, id, team_id, is_playing)
    :move_quizzer(id, team_id, before_id) => rosters.move(edit db, edit tx, id, team_id, before_id)
    :remove_quizzer(id, team_id, seen) => rosters.remove(edit db, edit tx, id, team_id, seen)
    :start(id) => officiating.start(edit db, edit tx, id)
    :seat_late_arrival(id, team_id, quizzer_id) =>
      officiating.seat_late_arrival(edit db, edit tx, id, team_id, quizzer_id)
    :record(id, seen, answer) => officiating.record(edit db, edit tx, id, seen, answer)
    :take_back(id, seen) => officiating.take_back(edit db, edit tx, id, seen)
    :correct(id, seen, position, seat) =>
      officiating.correct(edit db, edit tx, id, seen, position, seat)
    :challenge(id, seen, reason) => officiating.challenge(edit db, edit tx, id, seen, reason)
    :decide(id, seen, decision, note) =>
      officiating.decide(edit db, edit tx, id, seen, decision, note)
    :finish(id, seen) => officiating.finish(edit db, edit tx, id, seen)
  }
}
