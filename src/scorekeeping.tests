// Scenes at the scorekeeper's desk.
import test_tabs { BrowserTab, css }
import server/scenarios { becomes_true, wait }
import ./helpers/game { scheduled, started }
import ./helpers/league { add_team, new_league, quizzer_id }
import ./helpers/screens { rule, shown_scores, shown_seats }
import ./main { play }
import ./rosters
import ./schedule { MatchDetails }

with scenarios, test_tabs

test "a scorekeeper starts a match and records it, and a coach's screen follows" {
  play(() => {
    league = new_league()
    address = scheduled(league).address()
    (tab, coach) = (league.sam.open_tab("/"), league.cal.open_tab(address))
    expect not coach.is_visible("Start the match")
    tab.click("Round 1: Eagles vs. Lions")
    tab.click("Start the match")
    expect tab.is_disabled("Right") and tab.is_disabled("Take back")

    for _ in 0..4 { rule(tab, "Abby", "Right") }
    rule(tab, "Eli", "Wrong")
    tab.click("No answer")
    expect tab.is_disabled("Abby") and tab.is_disabled("Right")
    expect becomes_true(5s, () => coach.is_visible("Question 7 of 20"))
    expect shown_scores(coach) == ["80", "0"] and shown_seats(coach, 1)[0] == "Eli Eligible 0/1"
    expect not coach.is_visible("Take back")
  })
}

test "a match that can't start yet says why" {
  play(() => {
    league = new_league()
    tab = scheduled(league, MatchDetails { ..league.details, quizmaster_id: none }).open_desk()
    expect tab.has_text(css("main"), "An organizer has to name")
      and not tab.is_visible("Start the match")

    team_ids: List<Text> = [league.eagles, add_team(league.admin, "Rams")]
    tab.visit(scheduled(league, MatchDetails { ..league.details, team_ids }).address())
    tab.click("Start the match")
    expect tab.is_visible("Nobody on this team is playing.")
    expect tab.has_text(css("body"), "Each team needs at least one quizzer who is playing.")
  })
}

test "a scorekeeper can work by the keys, which do nothing for a retired quizzer or a coach" {
  play(() => {
    league = new_league()
    address = started(league, "Eli- Eli- Eli-").address()
    (tab, coach) = (league.sam.open_tab(address), league.cal.open_tab(address))
    for key in "a 2 r r b 1 r b 3 w".split(' ') { tab.press(key) }
    tab.key_down("n")
    tab.key_repeat("n")
    tab.key_up("n")
    coach.press("n")
    expect tab.texts(css(".plays .play > *"))[..5]
      == ["No answer", "Gabe (Lions)", "Wrong", "Ben (Eagles)", "Right +20"]
    expect tab.is_visible("Question 7 of 20")
  })
}

test "taking back a slip takes its bonus with it" {
  play(() => {
    league = new_league()
    tab = started(league, "Abby+ Ben+ Caleb+").open_desk()
    tab.click("Take back")
    expect tab.is_visible("Take back question 3?")
    tab.click("Take it back")
    expect shown_scores(tab) == ["40", "0"] and tab.is_visible("Question 3 of 20")
  })
}

test "an answer that's recorded while the scorekeeper is asked to confirm isn't taken back" {
  play(() => {
    league = new_league()
    game = started(league, "Abby+")
    tab = game.open_desk()
    tab.click("Take back")
    game.play("Eli+")
    expect becomes_true(5s, () => shown_scores(tab) == ["20", "20"])
    tab.click("Take it back")
    expect tab.has_text(css("body"), "The match changed just before you pressed")
    expect shown_scores(tab) == ["20", "20"]
  })
}

test "an answer is recorded once, whatever the network does" {
  play(() => {
    league = new_league()
    tab = started(league).open_desk()
    tab.click("Abby")
    tab.set_network(each(:lost_request(1), :lost_reply(1), :repeat(5s)))
    tab.click("Right")
    wait(45s)
    expect shown_scores(tab) == ["20", "0"] and tab.is_visible("Question 2 of 20")
  })
}

test "the desk says that it's saving an answer, and doesn't take the next until it has" {
  play(() => {
    league = new_league()
    tab = started(league).open_desk()
    tab.set_network(:late_request(5s))
    rule(tab, "Abby", "Right")
    for key in "b 1 r n u".split(' ') { tab.press(key) }
    expect tab.is_visible("Saving…") and tab.count(css("dialog, [aria-pressed=true]")) == 0
    for control in ["Eli", "Right", "Wrong", "No answer"] { expect tab.is_disabled(control) }

    wait(10s)
    expect tab.is_visible("Tap the quizzer who responded")
    expect shown_scores(tab) == ["20", "0"] and tab.is_visible("Question 2 of 20")
  })
}

test "the desk opens again after an outage in which an answer couldn't be saved" {
  play(() => {
    league = new_league()
    tab = started(league).open_desk()
    tab.set_network(:offline)
    rule(tab, "Abby", "Right")
    wait(2m)
    tab.set_network(:ok)
    expect becomes_true(30s, () => tab.is_visible("Abby answered"))
    tab.click("Right")
    expect shown_scores(tab) == ["20", "0"] and tab.is_visible("Question 2 of 20")
  })
}

// Makes an entry as soon as the desk lets them, whatever it's still doing about the last one.
fn enter_at_once(tab: BrowserTab, word: Str, edit on_paper: List<Text>) {
  controls: List<Text> = match word {
    "none" => ["No answer"]
    "undo" => ["Take back", "Take it back"]
    else => [word[..word.size - 1], if word.ends_with("+") { "Right" } else { "Wrong" }]
  }

  wait(1s)  // The page takes anything quicker for a double press.
  for control in controls {
    expect becomes_true(45s, () => tab.is_enabled(control))
    tab.click(control)
  }

  if word == "undo" { _ = on_paper.pop() } else { on_paper.push(word) }
}

test "every entry that the desk lets the scorekeeper make is saved, however slow the last one is" {
  play(() => {
    league = new_league()
    game = started(league, "Gabe+ Gabe-")
    tab = game.open_desk()
    var on_paper: List<Text> = ["Gabe+", "Gabe-"]
    tab.set_network(each(:late_request(5s), :late_reply(5s), :lost_request(2)))
    enter_at_once(tab, each("Abby+", "none", "undo"), edit on_paper)
    enter_at_once(tab, each("Eli-", "none", "undo"), edit on_paper)
    wait(45s)

    saved = game.board().plays.map(entry => {
      answer = entry.answer else return Text("none")
      Text("{answer.name}{if answer.as_ruled.ruling is :right { "+" } else { "-" }}")
    })

    expect saved == on_paper
  })
}

test "a scorekeeper with two devices can't record one question twice" {
  play(() => {
    league = new_league()
    address = started(league).address()
    (laptop, phone) = (league.sam.open_tab(address), league.sam.open_tab(address, browser: "phone"))
    phone.set_network(:late_request(2s))
    rule(phone, "Abby", "Right")
    rule(laptop, "Abby", "Right")
    expect becomes_true(
      10s,
      () => phone.has_text(css("body"), "The match changed just before you pressed"),
    )
    expect shown_scores(laptop) == ["20", "0"]
  })
}

test "no answer from a screen that's still at question 2 doesn't use up question 3" {
  play(() => {
    league = new_league()
    address = started(league, "Abby+").address()
    (laptop, phone) = (league.sam.open_tab(address), league.sam.open_tab(address, browser: "phone"))
    phone.set_network(:late_request(2s))
    phone.click("No answer")
    rule(laptop, "Ben", "Right")
    expect becomes_true(
      10s,
      () => phone.has_text(css("body"), "The match changed just before you pressed"),
    )
    expect laptop.texts(css(".plays .play > *"))
      == ["Ben (Eagles)", "Right +20", "Abby (Eagles)", "Right +20"]
    expect laptop.is_visible("Question 3 of 20")
  })
}

test "a tie goes to tie-breakers, and then the desk closes" {
  play(() => {
    league = new_league()
    game = started(league, "Abby+ Eli+ none", MatchDetails { ..league.details, questions: 2 })
    tab = game.open_desk()
    expect tab.is_visible("Tie-breaker 2")
    rule(tab, "Faith", "Right")
    expect tab.texts(css(".plays .question")) == ["T2", "T1", "2", "1"]
    expect tab.is_visible("Awaiting the result")
      and tab.is_disabled("Ben")
      and tab.is_disabled("No answer")
  })
}

test "a quizzer who arrives late is seated, and can earn the bonus" {
  play(() => {
    league = new_league()
    league.cal.send(
      Server.rosters.set_playing(quizzer_id(league.cal, league.lions, "Gabe"), league.lions, false)
    )
    tab = started(league, "Eli+ Faith+").open_desk()
    tab.click("Seat a late arrival")
    tab.click("Gabe (Lions)")
    rule(tab, "Gabe", "Right")
    expect shown_scores(tab) == ["0", "70"] and not tab.is_visible("Seat a late arrival")
  })
}
