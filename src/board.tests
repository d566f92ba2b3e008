import calls
import test_tabs { css }
import server/scenarios { TestClient }
import ./account { joined }
import ./helpers/game { Game, scheduled, started }
import ./helpers/league { new_league, quizzer_id }
import ./helpers/screens { shown_scores, shown_seats }
import ./main { play }
import ./people { id_of }
import ./rosters

with scenarios

fn steps(person: TestClient, game: Game) -> List<Step> {
  person.send(Server.board.of_match(game.id)).steps
}

test "each person is offered just the steps that are theirs to take now" {
  play(() => {
    league = new_league()
    game = started(league, "Abby+")
    expect steps(league.sam, game) == [:seat_late_arrival, :record, :take_back, :correct]
    expect steps(league.quinn, game) == [:seat_late_arrival, :finish]
    expect steps(league.cal, game) == [:challenge] and steps(league.admin, game).is_empty()

    game.play("challenge")
    expect steps(league.sam, game) == [:seat_late_arrival] and steps(league.cora, game).is_empty()
    expect steps(league.quinn, game) == [:seat_late_arrival, :decide]
  })
}

test "the benches follow the rosters until the match starts, and the names do after it ends" {
  play(() => {
    league = new_league()
    (cora, team_id, game) = (league.cora, league.eagles, scheduled(league))
    (abby, ben) = (quizzer_id(cora, team_id, "Abby"), quizzer_id(cora, team_id, "Ben"))
    cora.send(Server.rosters.set_playing(ben, team_id, false))
    expect game.board().benches[0].seats.size == 3

    game.play("start")
    cora.send(Server.rosters.set_playing(abby, team_id, false))
    cora.send(Server.rosters.move(abby, team_id, none))
    game.play("none finish")
    _ = cora.send(Server.rosters.rename(abby, team_id, calls.Edit.of("Abby", "Abigail")))
    eagles = copy game.board().benches[0]
    expect eagles.seats.map(seat => copy seat.name) == ["Abigail", "Caleb", "Dina"]
    expect eagles.reserves.map(reserve => copy reserve.name) == ["Ben"]
  })
}

// ## Through the page

test "a coach sees the scores, who is still eligible, and what each question did" with test_tabs {
  play(() => {
    league = new_league()
    game = started(league, "Abby+ Eli- Abby+ Ben+ none Eli- Abby- Faith+ Caleb+ Abby+ Eli- Abby+")
    tab = game.screen_of(league.cal)
    expect shown_scores(tab) == ["130", "20"] and tab.is_visible("Question 13 of 20")
    expect shown_seats(tab, 0)
      == ["Abby Honors 4/1", "Ben Eligible 1/0", "Caleb Eligible 1/0", "Dina Eligible 0/0"]
    expect shown_seats(tab, 1) == ["Eli Out 0/3", "Faith Eligible 1/0", "Gabe Eligible 0/0"]
    expect tab.texts(css(".contributors, .earned"))
      == ["3 of 4 have scored", "Bench bonus +10", "1 of 3 have scored"]
    expect tab.count(css(".figures .on")) == 4 and tab.count(css(".figures .on.bonus")) == 1
    expect tab.texts(css(".plays .question, .plays .play > *"))[..15].join(" | ")
      == "12 | Abby (Eagles) | Right +20 | Retires with honors | 11 | Eli (Lions) | Wrong | Out of the match | "
        + "10 | Abby (Eagles) | Right +20 | 9 | Caleb (Eagles) | Right +20 | Bench bonus +10"
    expect not tab.is_visible("Arrange the match")
  })
}

test "the score sheet has each answer under its question, and each team's bonuses and running score"
    with test_tabs {
  play(() => {
    league = new_league()
    game = started(league, "Abby+ Eli- Ben+ none Faith+ Abby+ Dina- challenge overturned")
    tab = game.screen_of(league.cora)
    tab.click("Score sheet")
    expect tab.texts(css("th")).join("|") == "Quizzer|1|2|3|4|5|6|7|Total"
    expect tab.texts(css("td")).chunks(9).map(row => row.join("|")) == [
      "Eagles|20||40|||60|90|90",
      "Abby|20|||||20||40",
      "Ben|||20|||||20",
      "Caleb||||||||0",
      "Dina|||||||20|20",
      "Bench bonuses|||||||10|10",
      "Lions|||||20|||20",
      "Eli||✕||||||0",
      "Faith|||||20|||20",
      "Gabe||||||||0",
      "Bench bonuses||||||||0",
    ]
  })
}

test "the projector follows the match, and has no controls even for an official" with test_tabs {
  play(() => {
    league = new_league()
    game = started(league, "Eli+")
    tab = game.screen_of(league.quinn)
    tab.click("Projector")
    game.play("challenge")
    expect scenarios.becomes_true(5s, () => tab.is_visible("Challenge open"))
    expect shown_scores(tab) == ["0", "20"] and tab.count(css("button")) == 0
  })
}

test "the projector opens by itself once its account has been let in" with test_tabs {
  play(() => {
    league = new_league()
    tab = started(league, "Eli+").open_projector(joined("hall"))
    expect tab.is_visible("This page opens by itself once they have.")
    league.admin.send(Server.people.let_in(id_of(league.admin, "hall")))
    expect scenarios.becomes_true(15s, () => shown_scores(tab) == ["0", "20"])
  })
}

test "the bar leads from a match to the rules that it's scored by, and back" with test_tabs {
  play(() => {
    league = new_league()
    tab = scheduled(league).screen_of(league.cal)
    expect tab.texts(css("[aria-current]")) == ["Matches"]
    tab.click("Rules")
    expect tab.texts(css("[aria-current]")) == ["Rules"]
    for words in [
      "worth 20 points",
      "4 right answers",
      "3 wrong ones",
      "Once 2 members",
      "10 extra",
      "A right rebound is worth 10 points",
    ] {
      expect tab.has_text(css("main"), words)
    }

    tab.click("Matches")
    expect tab.address() == "/"
  })
}

test "an organizer edits a match, and then deletes it" with test_tabs {
  play(() => {
    league = new_league()
    tab = started(league, "Abby+").screen_of(league.admin)
    tab.click("Arrange the match")
    tab.click("Edit the match")
    tab.type("Room", "Gym")
    tab.click("Save")
    expect tab.is_visible("Mar 6, 2027 · 9:30 AM · Gym · Quizmaster: quinn · Scorekeeper: sam")
    expect shown_scores(tab) == ["20", "0"]

    tab.click("Arrange the match")
    tab.click("Delete the match")
    tab.click("Delete")
    expect tab.address() == "/" and tab.count(css(".tile")) == 0
  })
}
