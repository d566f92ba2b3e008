// How the teams and the quizzers rank, over the matches whose results are final.
import fields
import time
import server/backend { User }
import ./access { Member }
import ./board
import ./scoring
import ./sheet { Sheet }
import ./state { State }

// `whole_bench` counts the matches in which every seated quizzer got one right.
pub data TeamStanding {
  id: Text,
  name: Text,
  place: Int = 0,
  won: Int = 0,
  tied: Int = 0,
  lost: Int = 0,
  points: Int = 0,
  bonuses: Int = 0,
  whole_bench: Int = 0,
}

pub data QuizzerStanding {
  id: Text,
  name: Text,
  team: Text,
  place: Int = 0,
  matches: Int = 0,
  right: Int = 0,
  wrong: Int = 0,
  honors: Int = 0,
}

pub TeamStanding is fields.Fields
pub QuizzerStanding is fields.Fields

pub data Standings { teams: List<TeamStanding>, quizzers: List<QuizzerStanding> }

// `first_day` and `last_day` are included, and narrow the standings to a meet or a season.
export query between(
  user: User,
  db: State,
  first_day: time.Date?,
  last_day: time.Date?,
) -> Standings {
  member = access.viewer(user)
  var sheets = List<Sheet>()
  for row in access.matches_in(db, member, :final) {
    saved = row.value()
    if (first_day else saved.day) <= saved.day <= (last_day else saved.day) {
      sheets.push(saved.sheet)
    }
  }

  Standings { teams: rank_teams(db, member, sheets), quizzers: rank_quizzers(db, member, sheets) }
}

fn rank_teams(db: State, member: Member, sheets: [Sheet]) -> List<TeamStanding> {
  var by_id = Map<Text, TeamStanding>()
  for played in sheets {
    for side, id in played.team_ids {
      by_id.get_or_insert(id, TeamStanding { id, name: access.team(db, member, id).name })
        .add(played, side)
    }
  }

  var teams = by_id.values()
  places = places_by(teams.map(team => (team.won, team.tied, team.points)))
  for i, place in places { teams[i].place = place }
  teams
}

fn TeamStanding.add(edit self, played: Sheet, side: Int) {
  spec was = old self
  spec score = played.tally(side).score()
  spec is_beaten = any other in 0..played.team_ids.size { played.tally(other).score() > score }
  spec is_matched = any other in 0..played.team_ids.size {
    other != side and played.tally(other).score() == score
  }

  claim if 0 <= side < played.team_ids.size {
    (@won - was.won, @tied - was.tied, @lost - was.lost)
      == if is_beaten { (0, 0, 1) } else if is_matched { (0, 1, 0) } else { (1, 0, 0) }
  }

  claim @points == was.points + score

  if not played.leads(side) {
    @lost += 1
  } else if played.is_tied() {
    @tied += 1
  } else {
    @won += 1
  }

  tally = played.tally(side)
  @points += tally.score()
  @bonuses += tally.bonuses()
  if tally.members == played.seats.count(seat => seat.side == side) { @whole_bench += 1 }
}

fn rank_quizzers(db: State, member: Member, sheets: [Sheet]) -> List<QuizzerStanding> {
  var by_id = Map<Text, QuizzerStanding>()
  for played in sheets {
    names = board.seated_names(db, member, played)
    for position, seat in played.seats {
      team = access.team(db, member, played.team_ids[seat.side]).name
      newcomer = QuizzerStanding { id: seat.quizzer_id, name: names[position], team }
      by_id.get_or_insert(seat.quizzer_id, newcomer).add(played, position)
    }
  }

  var quizzers = by_id.values()
  places = places_by(quizzers.map(quizzer => (quizzer.right, -quizzer.wrong)))
  for i, place in places { quizzers[i].place = place }
  quizzers
}

fn QuizzerStanding.add(edit self, played: Sheet, seat: Int) {
  @matches += 1
  @right += scoring.count(played.plays, seat, :right)
  @wrong += scoring.count(played.plays, seat, :wrong)
  if scoring.status(played.plays, seat) is :honors { @honors += 1 }
}

// The highest record comes first, and equal records share a place, as in 1, 2, 2, 4.
fn places_by<T: Ordered>(records: [T]) -> List<Int> {
  records.map(record => 1 + records.count(other => other > record))
}
