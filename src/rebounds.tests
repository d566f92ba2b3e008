// Scenes of matches with rebounds.
import test_tabs { css }
import server/scenarios { becomes_true }
import ./helpers/game { send_at_once, started }
import ./helpers/league { new_league, quizzer_id }
import ./helpers/screens {
  choices, let_screens_follow, rule, score_sheet, shown_seats, stage, take_back,
}
import ./main { play }
import ./rosters
import ./standings

with scenarios, test_tabs

const both_teams = "Abby Ben Caleb Dina Eli Faith Gabe"

test "a miss is a rebound for the other team on every screen, and is worth 10" {
  play(() => {
    league = new_league(has_rebounds: true)
    game = started(league)
    (desk, projector) = (game.open_desk(), game.open_projector(league.admin))
    (cora, cal) = (game.screen_of(league.cora), game.screen_of(league.cal))
    rule(desk, "Abby", "Wrong")
    for tab in [desk, cora, cal, projector] {
      expect becomes_true(5s, () => stage(tab) == "Question 1 of 20 | Rebound for Lions | 0-0")
    }

    expect game.play("Ben+") fails e and e.code == "already_tried"
    expect choices(desk) == "Eli Faith Gabe"
    for key in "a 2 r".split(' ') { desk.press(key) }
    expect desk.is_disabled("Right") and desk.count(css(".plays li")) == 1

    rule(desk, "Eli", "Right")
    expect stage(desk) == "Question 2 of 20 | 0-10"
    rule(desk, "Faith", "Wrong")
    rule(desk, "Ben", "Wrong")
    expect stage(desk) == "Question 3 of 20 | 0-10"
    rule(desk, "Gabe", "Wrong")
    desk.click("No answer")
    expect stage(desk) == "Question 4 of 20 | 0-10"
    expect desk.texts(css(".plays .question, .plays .play > *")).join(" ")
      == "3 Rebound No answer 3 Gabe (Lions) Wrong 2 Rebound Ben (Eagles) Wrong 2 Faith (Lions) Wrong "
        + "1 Rebound Eli (Lions) Right +10 1 Abby (Eagles) Wrong"

    desk.click("Take back")
    expect desk.is_visible("Take back the rebound of question 3?")
    desk.click("Take it back")
    expect stage(desk) == "Question 3 of 20 | Rebound for Eagles | 0-10"
    expect choices(desk) == "Abby Ben Caleb Dina"
    expect score_sheet(desk) == [
      "Quizzer|1|2|3|Total",
      "Eagles||||0",
      "Abby|✕|||0",
      "Ben||✕||0",
      "Caleb||||0",
      "Dina||||0",
      "Bench bonuses||||0",
      "Lions|10|||10",
      "Eli|10|||10",
      "Faith||✕||0",
      "Gabe|||✕|0",
      "Bench bonuses||||0",
    ]
  })
}

test "with three teams, a question passes twice" {
  play(() => {
    game = started(new_league(has_rebounds: true, has_rams: true), "Abby-")
    desk = game.open_desk()
    expect stage(desk) == "Question 1 of 20 | Rebound for Lions and Rams | 0-0-0"
    rule(desk, "Eli", "Wrong")
    expect stage(desk) == "Question 1 of 20 | Rebound for Rams | 0-0-0"
    expect choices(desk) == "Hope Ian Jude Kim"
    rule(desk, "Hope", "Right")
    expect stage(desk) == "Question 2 of 20 | 0-0-10"
    for name in ["Ian", "Ben", "Faith"] { rule(desk, name, "Wrong") }
    expect stage(desk) == "Question 3 of 20 | 0-0-10"
    expect choices(desk) == "{both_teams} Hope Ian Jude Kim"
  })
}

test "a rebound can earn the bench bonus, and overturning it takes both back" {
  play(() => {
    game = started(new_league(has_rebounds: true), "Abby+ Ben+ Eli- Caleb+")
    desk = game.open_desk()
    expect stage(desk) == "Question 4 of 20 | 60-0"
    expect score_sheet(desk)[1..7] == [
      "Eagles|20|40|60|60",
      "Abby|20|||20",
      "Ben||20||20",
      "Caleb|||10|10",
      "Dina||||0",
      "Bench bonuses|||10|10",
    ]

    game.play("challenge overturned")
    let_screens_follow()
    expect stage(desk) == "Question 4 of 20 | 40-0" and choices(desk) == both_teams
    expect shown_seats(desk, 0)[2] == "Caleb Eligible 0/1"
    expect desk.count(css(".earned")) == 0 and score_sheet(desk)[6] == "Bench bonuses||||0"
  })
}

test "a right answer that's overturned passes, and a miss that's overturned ends the question" {
  play(() => {
    league = new_league(has_rebounds: true)
    game = started(league, "Abby+ Abby+ Abby+ Abby+")
    desk = game.open_desk()
    expect shown_seats(desk, 0)[0] == "Abby Honors 4/0"
    game.play("challenge overturned")
    let_screens_follow()
    expect stage(desk) == "Question 4 of 20 | Rebound for Lions | 60-0"
    expect shown_seats(desk, 0)[0] == "Abby Eligible 3/1"

    rule(desk, "Eli", "Wrong")
    game.play("challenge")
    expect game.screen_of(league.quinn).texts(css(".choice small")) == [
      "Eli is wrong.",
      "Eli is right, 10 points.",
      "Every try at it is canceled, and you ask another.",
    ]

    game.play("overturned")
    let_screens_follow()
    expect stage(desk) == "Question 5 of 20 | 60-10"

    rule(desk, "Faith", "Wrong")
    game.play("challenge")
    expect game.play("Ben+") fails e and e.code == "challenge_is_open"
    expect becomes_true(5s, () => stage(desk) == "Challenge open | 60-10") and choices(desk) == ""
    game.play("overturned")
    let_screens_follow()
    expect stage(desk) == "Question 6 of 20 | 60-30" and choices(desk) == both_teams
  })
}

test "throwing out a rebound brings back the quizzer whom the question put out" {
  play(() => {
    game = started(new_league(has_rebounds: true), "Eli- none Eli- none Eli-")
    desk = game.open_desk()
    game.play("challenge stands")
    let_screens_follow()
    expect shown_seats(desk, 1)[0] == "Eli Out 0/3"
    rule(desk, "Abby", "Right")
    expect stage(desk) == "Question 4 of 20 | 10-0"

    game.play("challenge thrown_out")
    let_screens_follow()
    expect stage(desk) == "Question 3 of 20 | 0-0" and choices(desk) == both_teams
    expect shown_seats(desk, 0)[0] == "Abby Eligible 0/0"
    expect shown_seats(desk, 1)[0] == "Eli Eligible 0/2"
    expect desk.texts(css(".plays .play > *, .plays .remark"))[..11].join(" | ")
      == "Rebound | Abby (Eagles) | right | Thrown out | cal challenged. | quinn threw the question out. | "
        + "Eli (Lions) | wrong | Canceled | cal challenged. | quinn let the ruling stand."
    expect desk.is_disabled("Take back")
    expect game.play("back") fails e and e.code == "already_decided"

    rule(desk, "Eli", "Right")
    rows = score_sheet(desk)
    expect [rows[0], rows[2], rows[8]] == ["Quizzer|1|2|3|3|Total", "Abby|||||0", "Eli|✕|✕||20|20"]
  })
}

test "the last question's rebound comes before the tie-breaker, which passes among the leaders" {
  play(() => {
    var league = new_league(has_rebounds: true, has_rams: true)
    league.details.questions = 3
    game = started(league, "Abby+ Ben- Eli+ Hope-")
    (desk, quizmaster) = (game.open_desk(), game.screen_of(league.quinn))
    expect stage(desk) == "Question 3 of 3 | Rebound for Eagles and Lions | 20-10-0"
    expect quizmaster.count(css(".state button")) == 0
    expect game.play("finish") fails e and e.code == "rebound_is_open"

    rule(desk, "Faith", "Right")
    expect stage(desk) == "Tie-breaker 1 | 20-20-0"
    rule(desk, "Caleb", "Wrong")
    expect stage(desk) == "Tie-breaker 1 | Rebound for Lions | 20-20-0"
    expect game.play("Ian+") fails e and e.code == "not_in_tie"
    rule(desk, "Gabe", "Right")
    expect desk.texts(css(".latest .badge")) == ["Rebound", "Right +10", "Bench bonus +10"]

    expect becomes_true(5s, () => quizmaster.is_visible("Make the result final"))
    quizmaster.click("Make the result final")
    quizmaster.click("Make it final")
    table = league.cal.send(Server.standings.between(none, none))
    lions = table.teams.first_where(team => team.name == "Lions") else never
    expect (lions.won, lions.points, lions.bonuses, lions.whole_bench) == (1, 40, 1, 1)
    expect table.quizzers.first_where(quizzer => quizzer.name == "Gabe")?.right == 1
  })
}

test "a tie-breaker's rebound that's overturned loses its bonus, and leads to another tie-breaker" {
  play(() => {
    var league = new_league(has_rebounds: true)
    league.details.questions = 4
    game = started(league, "Abby+ Eli+ Ben+ Faith+ Gabe- Caleb+")
    expect game.scores() == [60, 40]
    game.play("challenge overturned")
    expect stage(game.open_desk()) == "Tie-breaker 2 | 40-40"
    game.play("Gabe+ finish")
    expect game.scores() == [40, 70]

    teams = league.cal.send(Server.standings.between(none, none)).teams
    expect teams.map(it => (copy it.name, it.won, it.points, it.bonuses, it.whole_bench))
      == [("Eagles", 0, 40, 0, 0), ("Lions", 1, 70, 1, 1)]
  })
}

test "a tie-breaker that's thrown out is asked again, in a column of its own" {
  play(() => {
    var league = new_league(has_rebounds: true)
    league.details.questions = 1
    desk = started(league, "none Abby+ challenge thrown_out").open_desk()
    expect stage(desk) == "Tie-breaker 1 | 0-0"
    rule(desk, "Ben", "Wrong")
    rule(desk, "Eli", "Right")
    expect stage(desk) == "Awaiting the result | 0-10"
    expect score_sheet(desk) == [
      "Quizzer|1|T1|T1|Total",
      "Eagles||||0",
      "Abby||||0",
      "Ben|||✕|0",
      "Caleb||||0",
      "Dina||||0",
      "Bench bonuses||||0",
      "Lions|||10|10",
      "Eli|||10|10",
      "Faith||||0",
      "Gabe||||0",
      "Bench bonuses||||0",
    ]
  })
}

test "a question ends if nobody is left to take it, and a late arrival doesn't reopen it" {
  play(() => {
    league = new_league(has_rebounds: true)
    for name in ["Faith", "Gabe"] {
      quizzer = quizzer_id(league.cal, league.lions, name)
      league.cal.send(Server.rosters.set_playing(quizzer, league.lions, false))
    }

    game = started(league, "Eli+ Eli+ Eli+ Eli+ Abby-")
    desk = game.open_desk()
    expect stage(desk) == "Question 6 of 20 | 0-80"
    desk.click("Seat a late arrival")
    desk.click("Faith (Lions)")
    expect stage(desk) == "Question 6 of 20 | 0-80"
    rule(desk, "Ben", "Wrong")
    take_back(desk)
    expect stage(desk) == "Question 6 of 20 | 0-80"
    expect choices(desk) == "Abby Ben Caleb Dina Faith"
    rule(desk, "Ben", "Wrong")
    rule(desk, "Faith", "Right")
    expect stage(desk) == "Question 7 of 20 | 0-90"
  })
}

test "of two rebounds and a challenge of the miss that are sent at once, just one is accepted" {
  play(() => {
    league = new_league(has_rebounds: true, has_rams: true)
    game = started(league, "Abby-")
    racers = [game.press("Eli+"), game.press("Hope+"), game.press("challenge").by(league.cora)]
    simulate(only: [], () => {
      saved = send_at_once(racers)
      summary = game.board().summary
      expect saved.count(it => it) == 1
      expect saved
        == [summary.sides[1].score == 10, summary.sides[2].score == 10, summary.has_open_challenge]
    })
  })
}
