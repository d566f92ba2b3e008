// Scenes in which the scorekeeper corrects who gave an answer.
import test_tabs { BrowserTab, css }
import server/scenarios { becomes_true, wait }
import ./board
import ./helpers/game { Game, started }
import ./helpers/league { new_league, quizzer_id }
import ./helpers/screens {
  choices, let_screens_follow, rule, score_sheet, shown_seats, stage, take_back,
}
import ./main { play, restart }
import ./rosters
import ./standings

with scenarios, test_tabs

fn open_menu(tab: BrowserTab, name: Str, question: Int) {
  tab.click("Correct {name}'s answer to question {question}")
}

fn correct(tab: BrowserTab, name: Str, question: Int, to: Str) {
  open_menu(tab, name, question)
  tab.click(css("[role=menuitem]", text: to))
}

// `correction` is a step of a script, since the page wouldn't offer it.
fn expect_refused(game: Game, correction: Str, code: Str) {
  asking = Server.board.of_match(game.id)
  shown = game.scorekeeper.send(asking)
  expect game.play(correction) fails e and e.code == code
  expect game.scorekeeper.send(asking) == shown
}

fn story(tab: BrowserTab) -> Text {
  tab.texts(css(".plays .question, .plays .play > *, .plays .remark")).join(" | ")
}

fn offers(tab: BrowserTab) -> Int { tab.count(css(".plays button")) }

test "a correction moves the marks and the bonus, on every screen" {
  play(() => {
    league = new_league(has_rebounds: true)
    game = started(league, "Abby+ Ben+ Ben+ Eli+")
    (desk, projector) = (game.open_desk(), game.open_projector(league.admin))
    (cora, cal) = (game.screen_of(league.cora), game.screen_of(league.cal))
    expect stage(desk) == "Question 5 of 20 | 60-20"
    open_menu(desk, "Ben", 2)
    expect desk.texts(css("[role=menuitem]")) == ["Abby", "Caleb", "Dina"]
    desk.click(css("[role=menuitem]", text: "Caleb"))
    for tab in [desk, cora, cal, projector] {
      expect becomes_true(5s, () => stage(tab) == "Question 5 of 20 | 70-20")
      expect shown_seats(tab, 0)[1..3] == ["Ben Eligible 1/0", "Caleb Eligible 1/0"]
    }

    expect story(cal)
      == "4 | Eli (Lions) | Right +20 | 3 | Ben (Eagles) | Right +20 | Bench bonus +10 | "
        + "2 | Caleb (Eagles) | Right +20 | first recorded as Ben | 1 | Abby (Eagles) | Right +20"
    expect score_sheet(cora)[1..7] == [
      "Eagles|20|40|70||70",
      "Abby|20||||20",
      "Ben|||20||20",
      "Caleb||20|||20",
      "Dina|||||0",
      "Bench bonuses|||10||10",
    ]
  })
}

test "the name that was first recorded outlasts another correction and a restart, until it's corrected back" {
  play(() => {
    desk = started(new_league(has_rebounds: true), "Abby+ Ben+ Ben+ Eli+").open_desk()
    original = story(desk)
    correct(desk, "Ben", 2, to: "Caleb")
    correct(desk, "Caleb", 2, to: "Dina")
    restart()
    desk.reload()
    expect stage(desk) == "Question 5 of 20 | 70-20"
    expect story(desk).contains("2 | Dina (Eagles) | Right +20 | first recorded as Ben | 1")

    correct(desk, "Dina", 2, to: "Ben")
    expect stage(desk) == "Question 5 of 20 | 60-20" and story(desk) == original
    expect desk.count(css(".earned, .remark")) == 0
  })
}

test "a correction undoes honors, counts in the standings, and ends with the result" {
  play(() => {
    league = new_league(has_rebounds: true)
    game = started(league, "Abby+ Abby+ Abby+ Abby+ Eli+")
    desk = game.open_desk()
    expect shown_seats(desk, 0)[0] == "Abby Honors 4/0"
    correct(desk, "Abby", 2, to: "Ben")
    expect stage(desk) == "Question 6 of 20 | 80-20"
    expect shown_seats(desk, 0)[0] == "Abby Eligible 3/0"
    rule(desk, "Abby", "Right")
    expect stage(desk) == "Question 7 of 20 | 100-20"
    expect shown_seats(desk, 0)[0] == "Abby Honors 4/0"

    game.play("finish")
    quizzers = league.cal.send(Server.standings.between(none, none)).quizzers
    expect quizzers.filter(it => it.right > 0).map(it => Text("{it.name} {it.right} {it.honors}"))
      == ["Abby 4 1", "Ben 1 0", "Eli 1 0"]
    expect_refused(game, "5=Faith", "is_final")
    expect becomes_true(5s, () => offers(desk) == 0)
  })
}

test "a corrected miss can put a quizzer out, and its rebound still counts" {
  play(() => {
    desk = started(new_league(has_rebounds: true), "Eli- none Eli- none Faith- Abby+").open_desk()
    correct(desk, "Faith", 3, to: "Eli")
    expect shown_seats(desk, 1)[..2] == ["Eli Out 0/3", "Faith Eligible 0/0"]
    expect stage(desk) == "Question 4 of 20 | 10-0"
  })
}

test "only the scorekeeper corrects, within the team, and even behind a decided challenge" {
  play(() => {
    league = new_league(has_rebounds: true)
    game = started(league, "Abby+ Ben+")
    desk = game.open_desk()
    game.play("challenge")
    expect_refused(game, "1=Dina", "challenge_is_open")
    waiting = "Nothing can be corrected until the quizmaster has decided the challenge."
    expect becomes_true(5s, () => desk.is_visible(waiting)) and offers(desk) == 0
    game.play("stands")
    let_screens_follow()
    rule(desk, "Eli", "Wrong")
    desk.click("No answer")

    expect offers(desk) == 2 and not desk.is_visible("Correct Ben's answer to question 2")
    expect_refused(game, "2=Dina", "was_challenged")
    expect_refused(game, "4=Dina", "nobody_answered")
    expect_refused(game, "1=Eli", "other_team")
    for other in [league.quinn, league.cora, league.admin] {
      expect game.press("1=Dina").by(other).send() fails e and e.kind is :forbidden
      tab = game.screen_of(other)
      expect offers(tab) == 0 and not tab.has_text(css("main"), "corrected")
    }

    correct(desk, "Abby", 1, to: "Dina")
    expect stage(desk) == "Question 4 of 20 | 40-0"
    expect story(desk).ends_with(
      "2 | Ben (Eagles) | Right +20 | cal challenged. | quinn let the ruling stand. | "
        + "1 | Dina (Eagles) | Right +20 | first recorded as Abby"
    )
  })
}

test "nothing is corrected until the tie-breaker has been taken back" {
  play(() => {
    var league = new_league()
    league.details.questions = 2
    game = started(league, "Abby+ Eli+ Ben-")
    desk = game.open_desk()
    expect_refused(game, "1=Ben", "has_tie_breaker")
    expect desk.is_visible("Nothing can be corrected while a tie-breaker is on the sheet.")
    expect offers(desk) == 0

    take_back(desk)
    correct(desk, "Abby", 1, to: "Ben")
    expect stage(desk) == "Tie-breaker 1 | 20-20" and shown_seats(desk, 0)[1] == "Ben Eligible 1/0"
  })
}

test "a corrected rebound loses its bonus, and is still the entry that's taken back" {
  play(() => {
    game = started(new_league(has_rebounds: true), "Abby+ Ben+ Eli- Caleb+")
    desk = game.open_desk()
    expect story(desk).starts_with("3 | Rebound | Caleb (Eagles) | Right +10 | Bench bonus +10 | 3")
    expect stage(desk) == "Question 4 of 20 | 60-0"
    correct(desk, "Caleb", 3, to: "Abby")
    expect desk.texts(css(".latest .play > *")) == ["Rebound", "Abby (Eagles)", "Right +10"]
    expect stage(desk) == "Question 4 of 20 | 50-0"

    take_back(desk)
    expect stage(desk) == "Question 3 of 20 | Rebound for Eagles | 40-0"
    expect shown_seats(desk, 0)[0] == "Abby Eligible 1/0"
  })
}

test "a canceled try isn't offered for correction, though the answer before it is" {
  play(() => {
    game = started(new_league(has_rebounds: true), "Abby+ Eli- Ben+")
    desk = game.open_desk()
    game.play("challenge thrown_out")
    let_screens_follow()
    expect offers(desk) == 1 and desk.is_visible("Correct Abby's answer to question 1")
    expect_refused(game, "2=Faith", "was_canceled")
  })
}

test "the scorekeeper is told why an answer can't go to a quizzer who would have retired" {
  play(() => {
    desk = started(new_league(has_rebounds: true), "Ben+ Abby+ Abby+ Abby+ Abby+ Ben+").open_desk()
    original = story(desk)
    (question, reason) = each((1, "before a later answer of theirs"), (6, "had already retired"))
    correct(desk, "Ben", question, to: "Abby")
    expect desk.has_text(css("body"), reason) and story(desk) == original
  })
}

// Question 2 was really Abby's, so question 6 is her fifth right answer.
const abby_has_five = "Abby+ Caleb+ Ben+ Abby+ Abby+ Abby+"

test "a right answer that was thrown out doesn't block a correction, and stays on the sheet" {
  play(() => {
    game = started(new_league(has_rebounds: true), abby_has_five)
    desk = game.open_desk()
    game.play("challenge thrown_out")
    let_screens_follow()
    expect stage(desk) == "Question 6 of 20 | 110-0"
    correct(desk, "Caleb", 2, to: "Abby")
    for is_restarted in [false, true] {
      if is_restarted {
        restart()
        desk.reload()
      }

      expect stage(desk) == "Question 6 of 20 | 100-0" and desk.count(css(".earned")) == 0
      expect shown_seats(desk, 0)[0] == "Abby Honors 4/0"
      expect story(desk).starts_with(
        "6 | Abby (Eagles) | right | Thrown out | cal challenged. | quinn threw the question out. | "
          + "5 | Abby (Eagles) | Right +20 | Retires with honors | 4"
      )
    }

    expect desk.is_disabled("Abby") and (game.play("Abby+") fails e and e.code == "retired")
    rule(desk, "Ben", "Right")
    expect stage(desk) == "Question 7 of 20 | 120-0"
    correct(desk, "Abby", 2, to: "Caleb")
    expect stage(desk) == "Question 7 of 20 | 130-0"
    expect shown_seats(desk, 0)[0] == "Abby Eligible 3/0"
  })
}

test "a miss that was canceled when its rebound was thrown out doesn't block a correction" {
  play(() => {
    game = started(new_league(has_rebounds: true), "Faith- none Eli- none Eli- none Eli- Abby+")
    desk = game.open_desk()
    game.play("challenge thrown_out")
    let_screens_follow()
    correct(desk, "Faith", 1, to: "Eli")
    expect shown_seats(desk, 1)[..2] == ["Eli Out 0/3", "Faith Eligible 0/0"]
    expect stage(desk) == "Question 4 of 20 | 0-0"
  })
}

test "a quizzer's answer to a replacement question blocks a correction to them, until it's taken back" {
  play(() => {
    game = started(new_league(has_rebounds: true), abby_has_five)
    desk = game.open_desk()
    game.play("challenge thrown_out")
    let_screens_follow()
    rule(desk, "Abby", "Right")
    expect stage(desk) == "Question 7 of 20 | 130-0"
    expect_refused(game, "2=Abby", "retires_too_soon")
    take_back(desk)
    correct(desk, "Caleb", 2, to: "Abby")
    expect stage(desk) == "Question 6 of 20 | 100-0"
  })
}

test "an answer that was overturned still counts, and so blocks a correction" {
  play(() => {
    game = started(new_league(has_rebounds: true), abby_has_five)
    desk = game.open_desk()
    game.play("challenge overturned")
    let_screens_follow()
    desk.click("No answer")
    expect_refused(game, "2=Abby", "retires_too_soon")
    expect stage(desk) == "Question 7 of 20 | 110-0"
  })
}

test "a rebound that a correction leaves to nobody says so, and no answer ends it" {
  play(() => {
    league = new_league(has_rebounds: true)
    gabe = quizzer_id(league.cal, league.lions, "Gabe")
    league.cal.send(Server.rosters.set_playing(gabe, league.lions, false))
    game = started(league, "Eli- none Eli+ Eli+ Eli+ Eli+ Faith- none Faith- none Abby-")
    desk = game.open_desk()
    expect stage(desk) == "Question 8 of 20 | Rebound for Lions | 0-80"
    correct(desk, "Eli", 1, to: "Faith")
    expect stage(desk) == "Question 8 of 20 | Nobody is left for the rebound | 0-80"
    expect choices(desk) == "" and desk.is_visible("Press “No answer” to end the question")

    game.play("challenge")
    expect becomes_true(5s, () => stage(desk) == "Challenge open | 0-80")
    game.play("stands")
    let_screens_follow()
    desk.click("No answer")
    expect stage(desk) == "Question 9 of 20 | 0-80" and choices(desk) == "Abby Ben Caleb Dina"
  })
}

test "a correction doesn't land on an answer that was recorded after its menu opened" {
  play(() => {
    game = started(new_league(has_rebounds: true), "Abby+")
    desk = game.open_desk()
    open_menu(desk, "Abby", 1)
    game.play("back Ben+")
    expect becomes_true(10s, () => story(desk) == "1 | Ben (Eagles) | Right +20")
    desk.click(css("[role=menuitem]", text: "Dina"))
    expect becomes_true(5s, () => desk.has_text(css("body"), "The match changed just before"))
    expect story(desk) == "1 | Ben (Eagles) | Right +20"
  })
}

test "the desk waits for a correction, which is saved once whatever the network does" {
  play(() => {
    game = started(new_league(has_rebounds: true), "Abby+")
    (desk, revision) = (game.open_desk(), game.board().revision)
    desk.set_network(each(:late_request(5s), :late_reply(5s), :lost_request(2)))
    correct(desk, "Abby", 1, to: "Ben")
    expect desk.is_visible("Saving…") and desk.is_disabled("No answer")
    expect desk.count(css(".plays button:enabled")) == 0

    wait(45s)
    expect story(desk) == "1 | Ben (Eagles) | Right +20 | first recorded as Abby"
    expect game.board().revision == revision + 1 and desk.is_enabled("No answer")
  })
}

test "typing a name in the menu for a correction doesn't work the desk's keys" {
  play(() => {
    desk = started(new_league(has_rebounds: true), "Abby+").open_desk()
    open_menu(desk, "Abby", 1)
    for key in "n u".split(' ') { desk.press(key) }
    wait(2s)
    for key in "d i n enter".split(' ') { desk.press(key) }
    expect story(desk) == "1 | Dina (Eagles) | Right +20 | first recorded as Abby"
  })
}

// Each of these would have Abby answer after retiring.
test "a correction is refused for a retirement only if nothing else is wrong with it" {
  play(() => {
    game =
      started(new_league(has_rebounds: true), "Ben+ Abby+ Abby+ Abby+ Abby+ Eli+ Ben+ challenge")
    expect_refused(game, "1=Abby", "challenge_is_open")
    game.play("stands")
    expect_refused(game, "7=Abby", "was_challenged")
    expect_refused(game, "6=Abby", "other_team")
    expect game.play("1=Abby") fails e
      and e.message == "That would retire that quizzer before a later answer of theirs."
    expect game.scores() == [120, 20]
  })
}

test "a correction can put out a quizzer whose third miss was canceled with its question" {
  play(() => {
    league = new_league(has_rebounds: true, has_rams: true)
    desk = started(league, "Abby- none Abby- none Ben- none Abby- Eli- Hope+ challenge thrown_out")
      .open_desk()
    expect shown_seats(desk, 0)[0] == "Abby Eligible 0/2"
    expect shown_seats(desk, 1)[0] == "Eli Eligible 0/0"

    correct(desk, "Ben", 3, to: "Abby")
    expect shown_seats(desk, 0)[..2] == ["Abby Out 0/3", "Ben Eligible 0/0"]
    for name in ["Ben", "Eli"] { rule(desk, name, "Wrong") }
    rule(desk, "Hope", "Right")
    expect stage(desk) == "Question 5 of 20 | 0-0-10"
  })
}
