// Scenes in which a coach challenges and the quizmaster decides, each on their own screen.
import test_tabs { BrowserTab, css }
import server/scenarios { becomes_true, wait }
import ./helpers/game { Game, started }
import ./helpers/league { League, new_league }
import ./helpers/screens { let_screens_follow, rule, shown_scores, shown_seats }
import ./main { play }
import ./rosters
import ./schedule { MatchDetails }

with scenarios, test_tabs

// Returns the screens of the Lions' coach, the quizmaster and the scorekeeper.
fn screens(game: Game) -> (BrowserTab, BrowserTab, BrowserTab) {
  (game.screen_of(game.coach), game.screen_of(game.quizmaster), game.open_desk())
}

fn decide(quizmaster: BrowserTab, choice: Str) {
  expect becomes_true(5s, () => quizmaster.is_visible("Decide"))
  quizmaster.click(choice)
  quizmaster.click("Decide")
  let_screens_follow()
}

test "a challenge stops the match, and overturning the answer takes back its bonus" {
  play(() => {
    (coach, quizmaster, desk) = screens(started(new_league(), "Abby+ Ben+ Caleb+"))
    coach.type("Reason", "He named the wrong king.")
    coach.click("Challenge question 3")
    expect becomes_true(5s, () => desk.is_visible("Challenge open"))
    for control in ["Eli", "Right", "No answer", "Take back"] { expect desk.is_disabled(control) }
    expect not coach.is_visible("Decide") and not desk.is_visible("Decide")

    expect quizmaster.texts(css(".choice small"))[..2]
      == ["Caleb is right, 20 points, plus a bench bonus of 10.", "Caleb is wrong."]
    quizmaster.type("Note", "It was Darius.")
    decide(quizmaster, "Overturn it")
    expect shown_scores(coach) == ["40", "0"] and shown_seats(coach, 0)[2] == "Caleb Eligible 0/1"
    expect coach.count(css(".earned")) == 0 and not coach.is_visible("Challenge question 3")
    expect coach.texts(css(".plays .remark")) == [
      "cal challenged: “He named the wrong king.”",
      "quinn overturned the ruling: “It was Darius.”",
    ]

    rule(desk, "Dina", "Right")
    expect shown_scores(desk) == ["70", "0"]
  })
}

test "overturning a retirement, with honors or without, brings the quizzer back" {
  play(() => {
    (coach, quizmaster, desk) = screens(started(new_league(), "Eli- Eli- Abby+ Abby+ Abby+ Abby+"))
    coach.click("Challenge question 6")
    decide(quizmaster, "Overturn it")
    expect shown_seats(coach, 0)[0] == "Abby Eligible 3/1" and desk.is_enabled("Abby")

    rule(desk, "Eli", "Wrong")
    expect becomes_true(5s, () => shown_seats(coach, 1)[0] == "Eli Out 0/3")
    coach.click("Challenge question 7")
    decide(quizmaster, "Overturn it")
    expect shown_seats(coach, 1)[0] == "Eli Eligible 1/2" and desk.is_enabled("Eli")
    expect shown_scores(coach) == ["60", "20"]
  })
}

test "the quizmaster is told of a retirement either way, and overturning can bring a bonus" {
  play(() => {
    league = new_league()
    game = started(league, "Eli+ Eli- Eli+ Eli- Eli+ Eli-")
    (coach, quizmaster, desk) = screens(game)
    coach.click("Challenge question 6")
    expect becomes_true(5s, () => quizmaster.is_visible("Eli is wrong, and is out of the match."))
    expect quizmaster.is_visible("Eli is right, 20 points, and retires with honors.")
    decide(quizmaster, "Overturn it")
    expect shown_seats(coach, 1)[0] == "Eli Honors 4/2"

    for name in ["Abby", "Ben", "Caleb"] { rule(desk, name, "Right") }
    rule(desk, "Dina", "Wrong")
    expect becomes_true(5s, () => coach.is_visible("Challenge question 10"))
    coach.click("Challenge question 10")
    decide(quizmaster, "Overturn it")
    expect shown_scores(coach) == ["100", "80"] and coach.is_visible("Bench bonus +20")
  })
}

test "a ruling that stands is kept, and a question that's thrown out is asked again" {
  play(() => {
    (coach, quizmaster, desk) = screens(started(new_league(), "Abby+"))
    coach.click("Challenge question 1")
    decide(quizmaster, "Let it stand")
    rule(desk, "Ben", "Right")
    expect becomes_true(5s, () => coach.is_visible("Challenge question 2"))
    coach.click("Challenge question 2")
    decide(quizmaster, "Throw the question out")
    expect shown_scores(desk) == ["20", "0"] and desk.is_visible("Question 2 of 20")

    rule(desk, "Eli", "Right")
    expect desk.texts(css(".plays .question, .plays .badge"))
      == ["2", "Right +20", "2", "Thrown out", "1", "Right +20"]
  })
}

test "an answer that's on its way when a challenge opens is refused, and the scorekeeper is told why" {
  play(() => {
    (coach, _, desk) = screens(started(new_league(), "Abby+"))
    desk.set_network(:late_request(2s))
    rule(desk, "Ben", "Right")
    coach.click("Challenge question 1")
    expect becomes_true(
      10s,
      () => desk.has_text(css("body"), "the quizmaster has to decide it first"),
    )
    expect shown_scores(desk) == ["20", "0"]
  })
}

test "a challenge that's overtaken by the next answer is refused, and the coach is told why" {
  play(() => {
    (coach, _, desk) = screens(started(new_league(), "Abby+"))
    coach.type("Reason", "Too slow.")
    coach.set_network(:late_request(2s))
    coach.click("Challenge question 1")
    rule(desk, "Eli", "Right")
    expect becomes_true(
      10s,
      () => coach.has_text(css("body"), "The match changed just before you pressed"),
    )
    expect becomes_true(10s, () => coach.is_visible("Challenge question 2"))
      and coach.value("Reason") == ""
  })
}

test "a decision that arrives late doesn't land on the next challenge" {
  play(() => {
    league = new_league()
    game = started(league, "Abby+ challenge")
    quizmaster = game.screen_of(league.quinn)
    quizmaster.click("Overturn it")
    quizmaster.set_network(:late_request(2s))
    quizmaster.click("Decide")

    game.play("stands Eli+")
    game.press("challenge").by(league.cora).send()
    wait(10s)
    summary = game.board().summary
    expect summary.has_open_challenge and summary.sides.map(side => side.score) == [20, 20]
  })
}

test "a phone that slept through a decision doesn't offer it for the next challenge" {
  play(() => {
    league = new_league()
    game = started(league, "Abby+ challenge")
    phone = game.screen_of(league.quinn)
    phone.click("Overturn it")
    phone.type("Note", "It was Darius.")
    phone.hide()

    game.play("overturned Eli+")
    game.press("challenge").by(league.cora).send()
    phone.show()
    expect becomes_true(5s, () => phone.is_visible("Eli is wrong."))
    expect not phone.is_checked("Overturn it") and phone.value("Note") == ""
  })
}

fn seat_hope(league: League, game: Game) {
  league.cal.send(Server.rosters.add(league.lions, "Hope"))
  game.play("seat=Hope")
}

test "a coach's reason isn't wiped when a late arrival is seated" {
  play(() => {
    league = new_league()
    game = started(league, "Abby+")
    coach = game.screen_of(league.cal)
    coach.type("Reason", "Too slow.")
    seat_hope(league, game)
    let_screens_follow()
    expect coach.value("Reason") == "Too slow."
    coach.click("Challenge question 1")
    expect coach.texts(css(".plays .remark")) == ["cal challenged: “Too slow.”"]
  })
}

type Meanwhile = late_arrival | new_room | next_answer | other_quizzer | other_ruling

// Changes a match whose latest entry is "Abby+", and returns whether that's still the latest.
fn happen(league: League, game: Game, change: Meanwhile) -> Bool {
  match change {
    :late_arrival => seat_hope(league, game)
    :new_room => league.reschedule(game.id, MatchDetails { ..league.details, room: "Gym" })
    :next_answer => game.play("Abby+")
    :other_quizzer => game.play("back Ben+")
    :other_ruling => game.play("back Abby-")
  }

  change is :late_arrival | :new_room
}

test "a coach's reason lasts for just as long as the ruling that it's about" {
  play(() => {
    league = new_league()
    game = started(league, "Abby+")
    phone = game.screen_of(league.cal)
    phone.type("Reason", "Too slow.")
    if each(false, true) { phone.hide() }
    is_same = happen(league, game, each(Meanwhile.all))
    phone.show()
    let_screens_follow()
    expect phone.value("Reason") == if is_same { "Too slow." } else { "" }
  })
}

test "a quizmaster's choice and note last for just as long as the challenge" {
  play(() => {
    league = new_league()
    game = started(league, "Abby+ challenge")
    phone = game.screen_of(league.quinn)
    phone.click("Overturn it")
    phone.type("Note", "It was Darius.")
    if each(false, true) { phone.hide() }
    is_same = happen(league, game, each(:late_arrival, :new_room)) and each(true, false)
    if not is_same {
      game.play("{each("stands", "overturned", "thrown_out")} Abby+ challenge")
    }

    phone.show()
    let_screens_follow()
    expect phone.is_checked("Overturn it") == is_same
    expect phone.value("Note") == if is_same { "It was Darius." } else { "" }
  })
}

test "the quizmaster makes the result final, which ends the challenges" {
  play(() => {
    league = new_league()
    game = started(league, "Eli+ Eli+ Eli+ Eli+", MatchDetails { ..league.details, questions: 5 })
    (coach, quizmaster, desk) = screens(game)
    quizmaster.click("End the match early")
    expect quizmaster.has_text(css("dialog"), "Won by Lions, with 1 question not asked.")

    rule(desk, "Abby", "Right")
    expect becomes_true(5s, () => quizmaster.count(css("dialog")) == 0)
    quizmaster.click("Make the result final")
    quizmaster.click("Make it final")
    expect becomes_true(5s, () => coach.is_visible("The result is final. Honors go to Eli."))
    expect coach.count(css("form")) == 0 and not desk.is_visible("Take back")

    coach.click("Matches")
    expect coach.texts(css("h2, .side > *, .badge"))
      == ["Results", "Eagles", "20", "Lions", "80", "Won by Lions"]
  })
}
