// Scenes of matches with rebounds.
import calls { Seen }
import tasks
import test_tabs { BrowserTab, css }
import server/scenarios { becomes_true, wait }
import ./helpers/league { League, new_league, quizzer_id }
import ./helpers/screens { rule, score_sheet, shown_seats, stage }
import ./main { play }
import ./officiating { answer_of, started }
import ./plays { Decision }
import ./standings
import ./board
import ./rosters

with scenarios, test_tabs

// A match that's under way, and the scorekeeper's screen.
pub data Game { league: League, id: Text, desk: BrowserTab }

pub fn game_after(league: League, script: Str) -> Game {
  id = started(league, script)
  Game { league, id, desk: league.sam.open_tab("/matches/{id}") }
}

pub fn Game.seen(self) -> Seen<Int> {
  Seen.of(@league.cal.send(Server.board.of_match(@id)).revision)
}

// Records an answer without the desk, which wouldn't offer one that's refused.
pub fn Game.record(self, word: Str) {
  @league.sam.send(Server.officiating.record(@id, @seen(), answer_of(word)))
}

pub fn Game.challenge(self) {
  @league.cal.send(Server.officiating.challenge(@id, @seen(), ""))
}

pub fn Game.decide(self, decision: Decision) {
  @league.quinn.send(Server.officiating.decide(@id, @seen(), decision, ""))
  wait(3s)
}

pub fn Game.challenge_and(self, decision: Decision) {
  @challenge()
  @decide(decision)
}

pub fn Game.take_back(self) {
  @desk.click("Take back")
  @desk.click("Take it back")
}

// The quizzers whom the scorekeeper can choose.
pub fn Game.choices(self) -> Text { @desk.texts(css(".pick:enabled .name")).join(" ") }

const both_teams = "Abby Ben Caleb Dina Eli Faith Gabe"

test "a miss is a rebound for the other team on every screen, and is worth 10" {
  play(() => {
    game = game_after(new_league(has_rebounds: true), "")
    (desk, address) = (game.desk, Text("/matches/{game.id}"))
    (cora, cal) = (game.league.cora.open_tab(address), game.league.cal.open_tab(address))
    projector = game.league.admin.open_tab("{address}/projector")
    rule(desk, "Abby", "Wrong")
    for tab in [desk, cora, cal, projector] {
      expect becomes_true(5s, () => stage(tab) == "Question 1 of 20 | Rebound for Lions | 0-0")
    }

    expect game.record("Ben+") fails e and e.code == "already_tried"
    expect game.choices() == "Eli Faith Gabe"
    for key in "a 2 r".split(' ') { desk.press(key) }
    expect desk.is_disabled("Right") and desk.count(css(".plays li")) == 1

    rule(desk, "Eli", "Right")
    expect stage(desk) == "Question 2 of 20 | 0-10"
    rule(desk, "Faith", "Wrong")
    rule(desk, "Ben", "Wrong")
    expect stage(desk) == "Question 3 of 20 | 0-10"
    rule(desk, "Gabe", "Wrong")
    desk.click("No answer")
    expect stage(desk) == "Question 4 of 20 | 0-10"
    expect desk.texts(css(".plays .question, .plays .play > *")).join(" ")
      == "3 Rebound No answer 3 Gabe (Lions) Wrong 2 Rebound Ben (Eagles) Wrong 2 Faith (Lions) Wrong "
        + "1 Rebound Eli (Lions) Right +10 1 Abby (Eagles) Wrong"

    desk.click("Take back")
    expect desk.is_visible("Take back the rebound of question 3?")
    desk.click("Take it back")
    expect stage(desk) == "Question 3 of 20 | Rebound for Eagles | 0-10"
    expect game.choices() == "Abby Ben Caleb Dina"
    expect score_sheet(desk) == [
      "Quizzer|1|2|3|Total",
      "Eagles||||0",
      "Abby|✕|||0",
      "Ben||✕||0",
      "Caleb||||0",
      "Dina||||0",
      "Bench bonuses||||0",
      "Lions|10|||10",
      "Eli|10|||10",
      "Faith||✕||0",
      "Gabe|||✕|0",
      "Bench bonuses||||0",
    ]
  })
}

test "with three teams, a question passes twice" {
  play(() => {
    game = game_after(new_league(has_rebounds: true, has_rams: true), "Abby-")
    desk = game.desk
    expect stage(desk) == "Question 1 of 20 | Rebound for Lions and Rams | 0-0-0"
    rule(desk, "Eli", "Wrong")
    expect stage(desk) == "Question 1 of 20 | Rebound for Rams | 0-0-0"
    expect game.choices() == "Hope Ian Jude Kim"
    rule(desk, "Hope", "Right")
    expect stage(desk) == "Question 2 of 20 | 0-0-10"
    for name in ["Ian", "Ben", "Faith"] { rule(desk, name, "Wrong") }
    expect stage(desk) == "Question 3 of 20 | 0-0-10"
    expect game.choices() == "{both_teams} Hope Ian Jude Kim"
  })
}

test "a rebound can earn the bench bonus, and overturning it takes both back" {
  play(() => {
    game = game_after(new_league(has_rebounds: true), "Abby+ Ben+ Eli- Caleb+")
    expect stage(game.desk) == "Question 4 of 20 | 60-0"
    expect score_sheet(game.desk)[1..7] == [
      "Eagles|20|40|60|60",
      "Abby|20|||20",
      "Ben||20||20",
      "Caleb|||10|10",
      "Dina||||0",
      "Bench bonuses|||10|10",
    ]

    game.challenge_and(:overturned)
    expect stage(game.desk) == "Question 4 of 20 | 40-0" and game.choices() == both_teams
    expect shown_seats(game.desk, 0)[2] == "Caleb Eligible 0/1"
    expect game.desk.count(css(".earned")) == 0
      and score_sheet(game.desk)[6] == "Bench bonuses||||0"
  })
}

test "a right answer that's overturned passes, and a miss that's overturned ends the question" {
  play(() => {
    game = game_after(new_league(has_rebounds: true), "Abby+ Abby+ Abby+ Abby+")
    desk = game.desk
    expect shown_seats(desk, 0)[0] == "Abby Honors 4/0"
    game.challenge_and(:overturned)
    expect stage(desk) == "Question 4 of 20 | Rebound for Lions | 60-0"
    expect shown_seats(desk, 0)[0] == "Abby Eligible 3/1"

    rule(desk, "Eli", "Wrong")
    game.challenge()
    expect game.league.quinn.open_tab("/matches/{game.id}").texts(css(".choice small")) == [
      "Eli is wrong.",
      "Eli is right, 10 points.",
      "Every try at it is canceled, and you ask another.",
    ]

    game.decide(:overturned)
    expect stage(desk) == "Question 5 of 20 | 60-10"

    rule(desk, "Faith", "Wrong")
    game.challenge()
    expect game.record("Ben+") fails e and e.code == "challenge_is_open"
    expect becomes_true(5s, () => stage(desk) == "Challenge open | 60-10") and game.choices() == ""
    game.decide(:overturned)
    expect stage(desk) == "Question 6 of 20 | 60-30" and game.choices() == both_teams
  })
}

test "throwing out a rebound brings back the quizzer whom the question put out" {
  play(() => {
    game = game_after(new_league(has_rebounds: true), "Eli- none Eli- none Eli-")
    desk = game.desk
    game.challenge_and(:stands)
    expect shown_seats(desk, 1)[0] == "Eli Out 0/3"
    rule(desk, "Abby", "Right")
    expect stage(desk) == "Question 4 of 20 | 10-0"

    game.challenge_and(:thrown_out)
    expect stage(desk) == "Question 3 of 20 | 0-0" and game.choices() == both_teams
    expect shown_seats(desk, 0)[0] == "Abby Eligible 0/0"
    expect shown_seats(desk, 1)[0] == "Eli Eligible 0/2"
    expect desk.texts(css(".plays .play > *, .plays .remark"))[..11].join(" | ")
      == "Rebound | Abby (Eagles) | right | Thrown out | cal challenged. | quinn threw the question out. | "
        + "Eli (Lions) | wrong | Canceled | cal challenged. | quinn let the ruling stand."
    expect desk.is_disabled("Take back")
    expect game.league.sam.send(Server.officiating.take_back(game.id, game.seen())) fails e
      and e.code == "already_decided"

    rule(desk, "Eli", "Right")
    rows = score_sheet(desk)
    expect [rows[0], rows[2], rows[8]] == ["Quizzer|1|2|3|3|Total", "Abby|||||0", "Eli|✕|✕||20|20"]
  })
}

test "the last question's rebound comes before the tie-breaker, which passes among the leaders" {
  play(() => {
    var league = new_league(has_rebounds: true, has_rams: true)
    league.details.questions = 3
    game = game_after(league, "Abby+ Ben- Eli+ Hope-")
    (desk, quizmaster) = (game.desk, league.quinn.open_tab("/matches/{game.id}"))
    expect stage(desk) == "Question 3 of 3 | Rebound for Eagles and Lions | 20-10-0"
    expect quizmaster.count(css(".state button")) == 0
    expect league.quinn.send(Server.officiating.finish(game.id, game.seen())) fails e
      and e.code == "rebound_is_open"

    rule(desk, "Faith", "Right")
    expect stage(desk) == "Tie-breaker 1 | 20-20-0"
    rule(desk, "Caleb", "Wrong")
    expect stage(desk) == "Tie-breaker 1 | Rebound for Lions | 20-20-0"
    expect game.record("Ian+") fails e and e.code == "not_in_tie"
    rule(desk, "Gabe", "Right")
    expect desk.texts(css(".latest .badge")) == ["Rebound", "Right +10", "Bench bonus +10"]

    expect becomes_true(5s, () => quizmaster.is_visible("Make the result final"))
    quizmaster.click("Make the result final")
    quizmaster.click("Make it final")
    table = league.cal.send(Server.standings.between(none, none))
    lions = table.teams.first_where(team => team.name == "Lions") else never
    expect (lions.won, lions.points, lions.bonuses, lions.whole_bench) == (1, 40, 1, 1)
    expect table.quizzers.first_where(quizzer => quizzer.name == "Gabe")?.right == 1
  })
}

test "a question ends if nobody is left to take it, and a late arrival doesn't reopen it" {
  play(() => {
    league = new_league(has_rebounds: true)
    for name in ["Faith", "Gabe"] {
      quizzer = quizzer_id(league.cal, league.lions, name)
      league.cal.send(Server.rosters.set_playing(quizzer, league.lions, false))
    }

    game = game_after(league, "Eli+ Eli+ Eli+ Eli+ Abby-")
    desk = game.desk
    expect stage(desk) == "Question 6 of 20 | 0-80"
    desk.click("Seat a late arrival")
    desk.click("Faith (Lions)")
    expect stage(desk) == "Question 6 of 20 | 0-80"
    rule(desk, "Ben", "Wrong")
    game.take_back()
    expect stage(desk) == "Question 6 of 20 | 0-80"
    expect game.choices() == "Abby Ben Caleb Dina Faith"
    rule(desk, "Ben", "Wrong")
    rule(desk, "Faith", "Right")
    expect stage(desk) == "Question 7 of 20 | 0-90"
  })
}

test "of two rebounds and a challenge of the miss that are sent at once, just one is accepted" {
  play(() => {
    league = new_league(has_rebounds: true, has_rams: true)
    id = started(league, "Abby-")
    simulate(only: [], () => {
      racers = [
        (league.sam, Server.officiating.record(id, Seen.of(2), answer_of("Eli+"))),
        (league.sam, Server.officiating.record(id, Seen.of(2), answer_of("Hope+"))),
        (league.cora, Server.officiating.challenge(id, Seen.of(2), "")),
      ]

      saved = tasks.map_index(3, i => racers[i].0.post_call(racers[i].1).status() == 200)
      summary = league.cal.send(Server.board.of_match(id)).summary
      expect saved.count(it => it) == 1
      expect saved
        == [summary.sides[1].score == 10, summary.sides[2].score == 10, summary.has_open_challenge]
    })
  })
}
