// Follows "Scoring a first match" in README.md, so change the two together.
import test_tabs { css, role }
import server/scenarios
import ./account { signed_in }
import ./helpers/screens { rule, shown_seats, stage }
import ./main { play }

with scenarios, test_tabs

test "the README's first match goes from an empty league to its result, with the scores shown" {
  play(() => {
    tab = signed_in("admin").open_tab("/")
    for (team, quizzers) in [("Eagles", "Abby Ben Caleb"), ("Lions", "Eli Faith")] {
      tab.click("Teams")
      tab.click("Add a team")
      tab.type("Team name", team)
      tab.click("Add team")
      for name in quizzers.words() {
        tab.type("New quizzer", name)
        tab.click("Add quizzer")
      }
    }

    tab.click("Matches")
    tab.click(role(:button, "Schedule a match"))
    tab.type("Title", "Round 1")
    tab.type("Time", "09:30")
    tab.type("Questions", "8")
    for team in ["Eagles", "Lions"] {
      tab.type("Teams (two or three)", team)
      tab.click(role(:option, team))
    }

    for official in ["Quizmaster", "Scorekeeper"] {
      tab.type(official, "admin@example.com")
      tab.click(role(:option))
    }

    tab.click("Schedule")
    tab.click("Round 1: Eagles vs. Lions")
    tab.click("Start the match")
    for (name, ruling, shown) in [
      ("Abby", "Right", "Question 2 of 8 | 20-0"),
      ("Ben", "Wrong", "Question 2 of 8 | Rebound for Lions | 20-0"),
      ("Eli", "Right", "Question 3 of 8 | 20-10"),
      ("Ben", "Right", "Question 4 of 8 | 40-10"),
      ("Caleb", "Right", "Question 5 of 8 | 70-10"),
      ("Abby", "Right", "Question 6 of 8 | 90-10"),
      ("Abby", "Right", "Question 7 of 8 | 110-10"),
      ("Abby", "Right", "Question 8 of 8 | 130-10"),
      ("Faith", "Right", "Awaiting the result | 130-30"),
    ] {
      rule(tab, name, ruling)
      expect stage(tab) == shown
    }

    expect tab.texts(css(".earned")) == ["Bench bonus +10"]
    expect shown_seats(tab, 0)[0] == "Abby Honors 4/0" and tab.is_disabled("Abby")
    tab.click("Make the result final")
    tab.click("Make it final")
    expect stage(tab) == "Won by Eagles | 130-30"
    expect tab.is_visible("The result is final. Honors go to Abby.")

    tab.click("Standings")
    expect tab.texts(css("section.teams td")).join(" ")
      == "1 Eagles 1 0 0 130 1 1 2 Lions 0 0 1 30 0 1"
  })
}
