import test_tabs { BrowserTab, css }
import server/private_rows { Private }
import server/saved_state
import server/scenarios
import ./helpers/game { started }
import ./helpers/league { League, add_team, day, new_league }
import ./main { play }
import ./plays { Answer, Ruling }
import ./rosters
import ./schedule { MatchDetails }
import ./scoring { Seat }
import ./state { Quizzer, Roster, Team }

with scenarios, test_tabs

fn hold_match(league: League, date: Str, script: Str) {
  _ = started(league, "{script} finish", MatchDetails {
    ..league.details,
    title: date,
    day: day(date),
  })
}

fn rows(tab: BrowserTab, section: Str, width: Int) -> List<Text> {
  tab.texts(css("section.{section} td")).chunks(width).map(row => row.join(" "))
}

expect places_by([5, 9, 5, 1]) == [2, 1, 2, 4]

test "the standings count final matches only, and put wins before points" {
  play(() => {
    league = new_league()
    tab = league.cora.open_tab("/standings")
    expect tab.is_visible("There are no results yet.")

    hold_match(league, "2027-01-09", "Abby+ Abby+ Abby+ Abby+ Ben+ Caleb+ Eli-")
    hold_match(league, "2027-02-06", "Eli+ Faith+ Gabe+ Abby+ Ben-")
    hold_match(league, "2027-02-07", "Eli+")
    hold_match(league, "2027-03-06", "Faith+ Abby+")
    _ = started(league, "Dina+")
    tab.reload()
    expect rows(tab, "teams", 8) == ["1 Lions 2 1 1 110 1 1", "2 Eagles 1 1 2 170 1 0"]
    expect rows(tab, "quizzers", 7) == [
      "1 Abby 6 0 1 4 Eagles",
      "2 Faith 2 0 0 4 Lions",
      "3 Eli 2 1 0 4 Lions",
      "4 Caleb 1 0 0 4 Eagles",
      "4 Gabe 1 0 0 4 Lions",
      "6 Ben 1 1 0 4 Eagles",
      "7 Dina 0 0 0 4 Eagles",
    ]

    tab.type("From", "2027-02-06")
    tab.type("To", "2027-02-07")
    expect rows(tab, "teams", 8) == ["1 Lions 2 0 0 90 1 1", "2 Eagles 0 0 2 20 0 0"]
    tab.type("From", "2027-02-08")
    expect tab.is_visible("There are no results from those days.")
  })
}

test "of three teams, only those that share the lead have tied, and a tie ranks above points" {
  play(() => {
    var league = new_league()
    rams = add_team(league.admin, "Rams")
    league.admin.send(Server.rosters.add(rams, "Hope"))
    league.details.team_ids.push(rams)
    hold_match(league, "2027-01-09", "Abby+ Eli+")
    hold_match(league, "2027-01-16", "Eli+ Hope+ Eli+ Hope+ Eli+")

    tab = league.cora.open_tab("/")
    expect tab.texts(css(".badge")) == ["Won by Lions", "A tie between Eagles and Lions"]
    tab.click("Standings")
    expect rows(tab, "teams", 8)
      == ["1 Lions 1 1 0 80 0 0", "2 Eagles 0 1 1 20 0 0", "3 Rams 0 0 2 40 0 1"]
  })
}

test "results are listed from the latest, twenty to a page" {
  play(() => {
    league = new_league()
    for number in reverse 1..=22 { hold_match(league, "2027-01-{number.zero_pad(2)}", "Abby+") }
    tab = league.cora.open_tab("/")
    expect tab.count(css(".tile")) == 20 and tab.texts(css(".tile strong"))[0] == "2027-01-22"
    tab.click("Older results")
    expect tab.texts(css(".tile strong")) == ["2027-01-02", "2027-01-01"]
  })
}

// ## A season at random, compared with a table that's kept by hand

// There are three teams of three, and quizzer n is on team n / 3.
type TeamNumber = Int where 0 <= it < 3
type QuizzerNumber = Int where 0 <= it < 9

// The teams take their sides in turn, beginning with `first`.
data Fixture { first: TeamNumber, has_three: Bool, answers: [(QuizzerNumber, Ruling); 12] }

data TeamRow {
  won: Int = 0,
  tied: Int = 0,
  lost: Int = 0,
  points: Int = 0,
  bonuses: Int = 0,
  whole_bench: Int = 0,
}

data QuizzerRow { matches: Int = 0, right: Int = 0, wrong: Int = 0, honors: Int = 0 }

data Paper {
  teams: List<TeamRow> = List.filled(3, TeamRow {}),
  quizzers: List<QuizzerRow> = List.filled(9, QuizzerRow {}),
}

fn three_teams() -> State {
  var db = state.empty_state()
  for team in 0..3 {
    db.teams.insert("t{team}", Team { name: "Team {team}", church: "", coach_id: none })
    quizzers =
      List.filled_by(3, i => Quizzer { id: "q{team * 3 + i}", name: "Quizzer {team * 3 + i}" })
    db.rosters.insert("t{team}", Private("t{team}", Roster { quizzers }))
  }

  db
}

// Plays a match on a real sheet, and enters it on the paper too.
fn hold(fixture: Fixture, edit paper: Paper) -> Sheet {
  teams = List.filled_by(if fixture.has_three { 3 } else { 2 }, side => (fixture.first + side) % 3)
  seated = List.filled_by(teams.size * 3, seat => teams[seat / 3] * 3 + seat % 3)
  var played = Sheet { team_ids: teams.map(team => Text("t{team}")), questions: 20 }
  played.start(List.filled_by(seated.size, seat => Seat {
    quizzer_id: "q{seated[seat]}",
    side: seat / 3,
  }))

  played.record(none)

  var right = List.filled(9, 0), wrong = List.filled(9, 0)
  for (quizzer, ruling) in fixture.answers {
    seat = seated.find(quizzer) else continue
    if right[quizzer] == 4 or wrong[quizzer] == 3 { continue }
    played.record(Answer { seat, ruling })
    if ruling is :right { right[quizzer] += 1 } else { wrong[quizzer] += 1 }
  }

  played.finish()
  paper.enter(teams, right, wrong)
  played
}

fn Paper.enter(edit self, teams: [Int], right: [Int], wrong: [Int]) {
  // On a bench of three, the only bonus is for the whole bench.
  bonuses = teams.map(team => if right[team * 3..team * 3 + 3].has(0) { 0 } else { 1 })
  scores = List.filled_by(
    teams.size,
    side => right[teams[side] * 3..teams[side] * 3 + 3].sum() * 20 + bonuses[side] * 10,
  )
  for side, team in teams {
    edit row = @teams[team]
    if scores.any(score => score > scores[side]) {
      row.lost += 1
    } else if scores.count(score => score == scores[side]) > 1 {
      row.tied += 1
    } else {
      row.won += 1
    }

    row.points += scores[side]
    row.bonuses += bonuses[side]
    row.whole_bench += bonuses[side]
    for quizzer in team * 3..team * 3 + 3 {
      edit own = @quizzers[quizzer]
      own.matches += 1
      own.right += right[quizzer]
      own.wrong += wrong[quizzer]
      if right[quizzer] == 4 { own.honors += 1 }
    }
  }
}

fn TeamRow.beats(self, other: TeamRow) -> Bool {
  if @won != other.won { return @won > other.won }
  if @tied != other.tied { @tied > other.tied } else { @points > other.points }
}

fn QuizzerRow.beats(self, other: QuizzerRow) -> Bool {
  if @right != other.right { @right > other.right } else { @wrong < other.wrong }
}

test "any season's standings are what they would be by hand" (fixtures: List<Fixture>) {
  var paper = Paper {}, sheets = List<Sheet>()
  for fixture in fixtures { sheets.push(hold(fixture, edit paper)) }
  (db, member) = (three_teams(), access.author(saved_state.fake_tx("fay", Moment.epoch(), 1)))

  teams = rank_teams(db, member, sheets)
  entered = paper.teams.filter(row => row != TeamRow {})
  expect teams.size == entered.size
  for number, row in paper.teams {
    if row == TeamRow {} { continue }
    TeamRow { won, tied, lost, points, bonuses, whole_bench } = row
    place = 1 + entered.count(other => other.beats(row))
    expect teams.has(TeamStanding {
      id: "t{number}",
      name: "Team {number}",
      place,
      won,
      tied,
      lost,
      points,
      bonuses,
      whole_bench,
    })
  }

  quizzers = rank_quizzers(db, member, sheets)
  seated = paper.quizzers.filter(row => row.matches > 0)
  expect quizzers.size == seated.size
  for number, row in paper.quizzers {
    if row.matches == 0 { continue }
    QuizzerRow { matches, right, wrong, honors } = row
    place = 1 + seated.count(other => other.beats(row))
    expect quizzers.has(QuizzerStanding {
      id: "q{number}",
      name: "Quizzer {number}",
      team: "Team {number / 3}",
      place,
      matches,
      right,
      wrong,
      honors,
    })
  }
}
