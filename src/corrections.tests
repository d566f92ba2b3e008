// Scenes in which the scorekeeper corrects who gave an answer.
import calls
import test_tabs { BrowserTab, css }
import server/scenarios { becomes_true, wait }
import ./helpers/league { new_league, quizzer_id }
import ./helpers/screens { rule, score_sheet, shown_seats, stage }
import ./main { play, restart }
import ./officiating { answer_of, bench_order }
import ./rebounds { Game, game_after }
import ./standings
import ./board
import ./rosters

with scenarios, test_tabs

fn open_menu(tab: BrowserTab, name: Str, question: Int) {
  tab.click("Correct {name}'s answer to question {question}")
}

fn correct(tab: BrowserTab, name: Str, question: Int, to: Str) {
  open_menu(tab, name, question)
  tab.click(css("[role=menuitem]", text: to))
}

// A correction that's made without the page, which wouldn't offer it.
fn correction(game: Game, position: Size, name: Str) -> calls.ExportCall<()> {
  Server.officiating.correct(game.id, game.seen(), position, bench_order.find(name) else never)
}

fn expect_refused(game: Game, position: Size, name: Str, code: Str) {
  (sam, asking) = (game.league.sam, Server.board.of_match(game.id))
  shown = sam.send(asking)
  expect sam.send(correction(game, position, name)) fails e and e.code == code
  expect sam.send(asking) == shown
}

fn story(tab: BrowserTab) -> Text {
  tab.texts(css(".plays .question, .plays .play > *, .plays .remark")).join(" | ")
}

fn offers(tab: BrowserTab) -> Int { tab.count(css(".plays button")) }

test "a correction moves the marks and the bonus, on every screen" {
  play(() => {
    game = game_after(new_league(has_rebounds: true), "Abby+ Ben+ Ben+ Eli+")
    (desk, address) = (game.desk, Text("/matches/{game.id}"))
    (cora, cal) = (game.league.cora.open_tab(address), game.league.cal.open_tab(address))
    projector = game.league.admin.open_tab("{address}/projector")
    expect stage(desk) == "Question 5 of 20 | 60-20"
    open_menu(desk, "Ben", 2)
    expect desk.texts(css("[role=menuitem]")) == ["Abby", "Caleb", "Dina"]
    desk.click(css("[role=menuitem]", text: "Caleb"))
    for tab in [desk, cora, cal, projector] {
      expect becomes_true(5s, () => stage(tab) == "Question 5 of 20 | 70-20")
      expect shown_seats(tab, 0)[1..3] == ["Ben Eligible 1/0", "Caleb Eligible 1/0"]
    }

    expect story(cal)
      == "4 | Eli (Lions) | Right +20 | 3 | Ben (Eagles) | Right +20 | Bench bonus +10 | "
        + "2 | Caleb (Eagles) | Right +20 | first recorded as Ben | 1 | Abby (Eagles) | Right +20"
    expect score_sheet(cora)[1..7] == [
      "Eagles|20|40|70||70",
      "Abby|20||||20",
      "Ben|||20||20",
      "Caleb||20|||20",
      "Dina|||||0",
      "Bench bonuses|||10||10",
    ]
  })
}

test "the first name outlasts another correction and a restart, until it's corrected back" {
  play(() => {
    desk = game_after(new_league(has_rebounds: true), "Abby+ Ben+ Ben+ Eli+").desk
    original = story(desk)
    correct(desk, "Ben", 2, to: "Caleb")
    correct(desk, "Caleb", 2, to: "Dina")
    restart()
    desk.reload()
    expect stage(desk) == "Question 5 of 20 | 70-20"
    expect story(desk).contains("2 | Dina (Eagles) | Right +20 | first recorded as Ben | 1")

    correct(desk, "Dina", 2, to: "Ben")
    expect stage(desk) == "Question 5 of 20 | 60-20" and story(desk) == original
    expect desk.count(css(".earned, .remark")) == 0
  })
}

test "a correction undoes honors, counts in the standings, and ends with the result" {
  play(() => {
    game = game_after(new_league(has_rebounds: true), "Abby+ Abby+ Abby+ Abby+ Eli+")
    desk = game.desk
    expect shown_seats(desk, 0)[0] == "Abby Honors 4/0"
    correct(desk, "Abby", 2, to: "Ben")
    expect stage(desk) == "Question 6 of 20 | 80-20"
    expect shown_seats(desk, 0)[0] == "Abby Eligible 3/0"
    rule(desk, "Abby", "Right")
    expect stage(desk) == "Question 7 of 20 | 100-20"
    expect shown_seats(desk, 0)[0] == "Abby Honors 4/0"

    game.league.quinn.send(Server.officiating.finish(game.id, game.seen()))
    quizzers = game.league.cal.send(Server.standings.between(none, none)).quizzers
    expect quizzers.filter(it => it.right > 0).map(it => Text("{it.name} {it.right} {it.honors}"))
      == ["Abby 4 1", "Ben 1 0", "Eli 1 0"]
    expect_refused(game, 4, "Faith", "is_final")
    expect becomes_true(5s, () => offers(desk) == 0)
  })
}

test "a corrected miss can put a quizzer out, and its rebound still counts" {
  play(() => {
    desk = game_after(new_league(has_rebounds: true), "Eli- none Eli- none Faith- Abby+").desk
    correct(desk, "Faith", 3, to: "Eli")
    expect shown_seats(desk, 1)[..2] == ["Eli Out 0/3", "Faith Eligible 0/0"]
    expect stage(desk) == "Question 4 of 20 | 10-0"
  })
}

test "only the scorekeeper corrects, within the team, and even behind a decided challenge" {
  play(() => {
    game = game_after(new_league(has_rebounds: true), "Abby+ Ben+")
    (desk, league) = (game.desk, game.league)
    game.challenge()
    expect_refused(game, 0, "Dina", "challenge_is_open")
    waiting = "Nothing can be corrected until the quizmaster has decided the challenge."
    expect becomes_true(5s, () => desk.is_visible(waiting)) and offers(desk) == 0
    game.decide(:stands)
    rule(desk, "Eli", "Wrong")
    desk.click("No answer")

    expect offers(desk) == 2 and not desk.is_visible("Correct Ben's answer to question 2")
    expect_refused(game, 1, "Dina", "was_challenged")
    expect_refused(game, 3, "Dina", "nobody_answered")
    expect_refused(game, 0, "Eli", "other_team")
    for other in [league.quinn, league.cora, league.admin] {
      expect other.send(correction(game, 0, "Dina")) fails e and e.kind is :forbidden
      tab = other.open_tab("/matches/{game.id}")
      expect offers(tab) == 0 and not tab.has_text(css("main"), "corrected")
    }

    correct(desk, "Abby", 1, to: "Dina")
    expect stage(desk) == "Question 4 of 20 | 40-0"
    expect story(desk).ends_with(
      "2 | Ben (Eagles) | Right +20 | cal challenged. | quinn let the ruling stand. | "
        + "1 | Dina (Eagles) | Right +20 | first recorded as Abby"
    )
  })
}

test "nothing is corrected until the tie-breaker has been taken back" {
  play(() => {
    var league = new_league()
    league.details.questions = 2
    game = game_after(league, "Abby+ Eli+ Ben-")
    desk = game.desk
    expect_refused(game, 0, "Ben", "has_tie_breaker")
    expect desk.is_visible("Nothing can be corrected while a tie-breaker is on the sheet.")
    expect offers(desk) == 0

    game.take_back()
    correct(desk, "Abby", 1, to: "Ben")
    expect stage(desk) == "Tie-breaker 1 | 20-20" and shown_seats(desk, 0)[1] == "Ben Eligible 1/0"
  })
}

test "a corrected rebound loses its bonus, and is still the entry that's taken back" {
  play(() => {
    game = game_after(new_league(has_rebounds: true), "Abby+ Ben+ Eli- Caleb+")
    desk = game.desk
    expect story(desk).starts_with("3 | Rebound | Caleb (Eagles) | Right +10 | Bench bonus +10 | 3")
    expect stage(desk) == "Question 4 of 20 | 60-0"
    correct(desk, "Caleb", 3, to: "Abby")
    expect desk.texts(css(".latest .play > *")) == ["Rebound", "Abby (Eagles)", "Right +10"]
    expect stage(desk) == "Question 4 of 20 | 50-0"

    game.take_back()
    expect stage(desk) == "Question 3 of 20 | Rebound for Eagles | 40-0"
    expect shown_seats(desk, 0)[0] == "Abby Eligible 1/0"
  })
}

test "a canceled try isn't offered, though the answer before it is" {
  play(() => {
    game = game_after(new_league(has_rebounds: true), "Abby+ Eli- Ben+")
    game.challenge_and(:thrown_out)
    expect offers(game.desk) == 1 and game.desk.is_visible("Correct Abby's answer to question 1")
    expect_refused(game, 1, "Faith", "was_canceled")
  })
}

test "the scorekeeper is told why an answer can't go to a quizzer who would have retired" {
  play(() => {
    desk = game_after(new_league(has_rebounds: true), "Ben+ Abby+ Abby+ Abby+ Abby+ Ben+").desk
    original = story(desk)
    (question, reason) = each((1, "before a later answer of theirs"), (6, "had already retired"))
    correct(desk, "Ben", question, to: "Abby")
    expect desk.has_text(css("body"), reason) and story(desk) == original
  })
}

// Question 2 was really Abby's, so question 6 is her fifth right answer.
const abby_has_five = "Abby+ Caleb+ Ben+ Abby+ Abby+ Abby+"

test "a right answer that was thrown out doesn't block a correction, and stays on the sheet" {
  play(() => {
    game = game_after(new_league(has_rebounds: true), abby_has_five)
    desk = game.desk
    game.challenge_and(:thrown_out)
    expect stage(desk) == "Question 6 of 20 | 110-0"
    correct(desk, "Caleb", 2, to: "Abby")
    for is_restarted in [false, true] {
      if is_restarted {
        restart()
        desk.reload()
      }

      expect stage(desk) == "Question 6 of 20 | 100-0" and desk.count(css(".earned")) == 0
      expect shown_seats(desk, 0)[0] == "Abby Honors 4/0"
      expect story(desk).starts_with(
        "6 | Abby (Eagles) | right | Thrown out | cal challenged. | quinn threw the question out. | "
          + "5 | Abby (Eagles) | Right +20 | Retires with honors | 4"
      )
    }

    expect desk.is_disabled("Abby") and (game.record("Abby+") fails e and e.code == "retired")
    rule(desk, "Ben", "Right")
    expect stage(desk) == "Question 7 of 20 | 120-0"
    correct(desk, "Abby", 2, to: "Caleb")
    expect stage(desk) == "Question 7 of 20 | 130-0"
    expect shown_seats(desk, 0)[0] == "Abby Eligible 3/0"
  })
}

test "nor does a miss that was canceled when its rebound was thrown out" {
  play(() => {
    game = game_after(new_league(has_rebounds: true), "Faith- none Eli- none Eli- none Eli- Abby+")
    game.challenge_and(:thrown_out)
    correct(game.desk, "Faith", 1, to: "Eli")
    expect shown_seats(game.desk, 1)[..2] == ["Eli Out 0/3", "Faith Eligible 0/0"]
    expect stage(game.desk) == "Question 4 of 20 | 0-0"
  })
}

test "an answer to the replacement blocks the correction, until it's taken back" {
  play(() => {
    game = game_after(new_league(has_rebounds: true), abby_has_five)
    game.challenge_and(:thrown_out)
    rule(game.desk, "Abby", "Right")
    expect stage(game.desk) == "Question 7 of 20 | 130-0"
    expect_refused(game, 1, "Abby", "retires_too_soon")
    game.take_back()
    correct(game.desk, "Caleb", 2, to: "Abby")
    expect stage(game.desk) == "Question 6 of 20 | 100-0"
  })
}

test "an answer that was overturned still counts, and so blocks the correction" {
  play(() => {
    game = game_after(new_league(has_rebounds: true), abby_has_five)
    game.challenge_and(:overturned)
    game.desk.click("No answer")
    expect_refused(game, 1, "Abby", "retires_too_soon")
    expect stage(game.desk) == "Question 7 of 20 | 110-0"
  })
}

test "a rebound that a correction leaves to nobody says so, and no answer ends it" {
  play(() => {
    league = new_league(has_rebounds: true)
    gabe = quizzer_id(league.cal, league.lions, "Gabe")
    league.cal.send(Server.rosters.set_playing(gabe, league.lions, false))
    game = game_after(league, "Eli- none Eli+ Eli+ Eli+ Eli+ Faith- none Faith- none Abby-")
    desk = game.desk
    expect stage(desk) == "Question 8 of 20 | Rebound for Lions | 0-80"
    correct(desk, "Eli", 1, to: "Faith")
    expect stage(desk) == "Question 8 of 20 | Nobody is left for the rebound | 0-80"
    expect game.choices() == "" and desk.is_visible("Press “No answer” to end the question")

    game.challenge()
    expect becomes_true(5s, () => stage(desk) == "Challenge open | 0-80")
    game.decide(:stands)
    desk.click("No answer")
    expect stage(desk) == "Question 9 of 20 | 0-80" and game.choices() == "Abby Ben Caleb Dina"
  })
}

test "a choice doesn't land on an answer that was recorded after the menu opened" {
  play(() => {
    game = game_after(new_league(has_rebounds: true), "Abby+")
    (desk, sam) = (game.desk, game.league.sam)
    open_menu(desk, "Abby", 1)
    sam.send(Server.officiating.take_back(game.id, game.seen()))
    sam.send(Server.officiating.record(game.id, game.seen(), answer_of("Ben+")))
    expect becomes_true(10s, () => story(desk) == "1 | Ben (Eagles) | Right +20")
    desk.click(css("[role=menuitem]", text: "Dina"))
    expect becomes_true(5s, () => desk.has_text(css("body"), "The match changed just before"))
    expect story(desk) == "1 | Ben (Eagles) | Right +20"
  })
}

test "the desk waits for a correction, which is saved once whatever the network does" {
  play(() => {
    game = game_after(new_league(has_rebounds: true), "Abby+")
    desk = game.desk
    desk.set_network(each(:late_request(5s), :late_reply(5s), :lost_request(2)))
    correct(desk, "Abby", 1, to: "Ben")
    expect desk.is_visible("Saving…") and desk.is_disabled("No answer")
    expect desk.count(css(".plays button:enabled")) == 0

    wait(45s)
    expect story(desk) == "1 | Ben (Eagles) | Right +20 | first recorded as Abby"
    expect game.seen().value == 3 and desk.is_enabled("No answer")
  })
}

test "typing a name in the menu doesn't work the desk's keys" {
  play(() => {
    desk = game_after(new_league(has_rebounds: true), "Abby+").desk
    open_menu(desk, "Abby", 1)
    for key in "n u".split(' ') { desk.press(key) }
    wait(2s)
    for key in "d i n enter".split(' ') { desk.press(key) }
    expect story(desk) == "1 | Dina (Eagles) | Right +20 | first recorded as Abby"
  })
}
