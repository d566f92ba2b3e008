// Everything that a match's screen shows.
import server/backend { User }
import ./access { Member, Step }
import ./account
import ./matches { MatchSummary }
import ./officiating
import ./play_log { LoggedPlay }
import ./schedule { MatchDetails }
import ./scoring { Status }
import ./sheet { Sheet }
import ./state { Match, State }

// `may_answer` is whether the scorekeeper could record an answer from them now.
pub data BenchSeat {
  key seat: Size,
  name: Text,
  right: Int,
  wrong: Int,
  status: Status,
  may_answer: Bool,
}

// Someone on a team's roster who has no seat.
pub data Reserve { key quizzer_id: Text, name: Text }

// `members` is how many of the team's quizzers have a right answer. `has_rebound` is whether one of
// them could take a rebound now.
pub data Bench {
  key side: Int,
  team_id: Text,
  name: Text,
  score: Int,
  members: Int,
  bonuses: Int,
  has_rebound: Bool,
  seats: List<BenchSeat>,
  reserves: List<Reserve>,
}

// `steps` are those that this person could take now. `is_rebound_for_nobody` is whether a
// correction has retired the last quizzer who could take the open rebound.
pub data Board {
  summary: MatchSummary,
  details: MatchDetails,
  revision: Int,
  quizmaster: Text?,
  scorekeeper: Text?,
  benches: List<Bench>,
  is_rebound_for_nobody: Bool,
  plays: List<LoggedPlay>,
  steps: List<Step>,
}

export query of_match(user: User, db: State, id: Text) -> Board {
  member = access.viewer(user)
  saved = access.match_to_watch(db, member, id)
  played = sheet_to_show(db, member, saved)
  names = seated_names(db, member, played)
  benches = List.filled_by(played.team_ids.size, side => bench(db, member, played, side, names))
  is_rebound_for_nobody = played.has_open_rebound()
    and not played.has_open_challenge()
    and not benches.any(it => it.has_rebound)
  Board {
    summary: matches.summary(db, member, id, saved),
    details: schedule.details_of(saved),
    revision: saved.revision,
    quizmaster: saved.quizmaster_id.map(official => account.name_of(db, official)),
    scorekeeper: saved.scorekeeper_id.map(official => account.name_of(db, official)),
    benches,
    is_rebound_for_nobody,
    plays: play_log.of_sheet(db, played, names),
    steps: Step.all.filter(
      step => access.may_take(db, member, saved, step) and is_possible(saved, step)
    ),
  }
}

// Before a match starts, its benches show who would be seated.
fn sheet_to_show(db: State, member: Member, saved: Match) -> Sheet {
  if saved.sheet.phase != :scheduled { return saved.sheet }

  // allow(slow-guard): a sheet has at most 60 seats.
  Sheet { ..saved.sheet, phase: :playing, seats: officiating.lineup(db, member, saved) }
}

fn is_possible(saved: Match, step: Step) -> Bool {
  played = saved.sheet
  match step {
    :start => played.phase is :scheduled and saved.has_officials()
    :seat_late_arrival => played.phase is :playing
    :record => played.why_not_ask() is none
    :take_back => played.why_not_take_back() is none
    :correct => played.why_no_corrections() is none
    :challenge => played.why_not_challenge() is none
    :decide => played.why_not_decide() is none
    :finish => played.why_not_finish() is none
  }
}

pub fn seated_names(db: State, member: Member, played: Sheet) -> List<Text> {
  rosters = played.team_ids.map(team_id => access.roster(db, member, team_id))
  played.seats.map(seat => {
    quizzer = rosters[seat.side].first_where(it => it.id == seat.quizzer_id)
    Text(quizzer?.name else panic("a quizzer who has been seated stays on the roster"))
  })
}

fn bench(db: State, member: Member, played: Sheet, side: Size, names: [Text]) -> Bench {
  (team_id, tally) = (played.team_ids[side], played.tally(side))
  var seats = List<BenchSeat>()
  for position, seat in played.seats {
    if seat.side == side { seats.push(bench_seat(played, position, names[position])) }
  }

  Bench {
    side,
    team_id,
    name: access.team(db, member, team_id).name,
    score: tally.score(),
    members: tally.members,
    bonuses: tally.bonuses(),
    has_rebound: played.has_open_rebound() and seats.any(seat => seat.may_answer),
    seats,
    reserves: access.roster(db, member, team_id)
      .filter(quizzer => not played.is_seated(quizzer.id))
      .map(quizzer => Reserve { quizzer_id: quizzer.id, name: quizzer.name }),
  }
}

fn bench_seat(played: Sheet, seat: Size, name: Str) -> BenchSeat {
  BenchSeat {
    seat,
    name,
    right: scoring.count(played.plays, seat, :right),
    wrong: scoring.count(played.plays, seat, :wrong),
    status: scoring.status(played.plays, seat),
    may_answer: played.why_not_answer(seat) is none,
  }
}
