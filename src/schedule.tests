import test_tabs { BrowserTab, css, role }
import server/scenarios
import ./helpers/game { scheduled }
import ./helpers/league { add_team, day, new_league, set_coach }
import ./helpers/screens { pick_person }
import ./main { play }
import ./matches
import ./people { id_of }
import ./teams

with scenarios

test "an organizer schedules a match, and each person is shown their part in it" with test_tabs {
  play(() => {
    league = new_league()
    watching = league.quinn.open_tab("/")
    expect watching.is_visible("No matches have been scheduled yet.")
    expect not watching.is_visible("Schedule a match")

    tab = league.admin.open_tab("/")
    tab.click(role(:button, "Schedule a match"))
    tab.type("Title", "Round 1")
    tab.type("Time", "09:30")
    pick_person(tab, "Quizmaster", "quinn")
    for team in ["Lions", "Eagles"] {
      tab.click("Schedule")
      expect tab.is_visible("Choose two or three different teams.")
      tab.type("Teams (two or three)", team)
      tab.click(role(:option, team))
    }

    tab.click("Schedule")
    expect tab.texts(css(".tile small, .tile .side, .tile .badge"))
      == ["Mar 1, 2027 · 9:30 AM", "Lions", "Eagles", "Needs officials"]
    expect scenarios.becomes_true(5s, () => watching.is_visible("You're quizmaster"))
  })
}

test "a new match has rebounds unless the organizer turns them off, before it starts"
    with test_tabs {
  play(() => {
    league = new_league()
    tab = league.admin.open_tab("/")
    tab.click(role(:button, "Schedule a match"))
    tab.type("Title", "Round 1")
    tab.type("Time", "09:30")
    for team in ["Eagles", "Lions"] {
      tab.type("Teams (two or three)", team)
      tab.click(role(:option, team))
    }

    pick_person(tab, "Quizmaster", "quinn")
    pick_person(tab, "Scorekeeper", "sam")
    expect tab.is_checked("Rebounds")
    tab.click("Schedule")
    tab.click("Round 1: Eagles vs. Lions")
    expect tab.is_visible("With rebounds")

    for words in ["No rebounds", "With rebounds"] {
      open_editor(tab)
      tab.click("Rebounds")
      tab.click("Save")
      expect tab.is_visible(words)
    }

    league.sam.open_tab(tab.address()).click("Start the match")
    tab.reload()
    open_editor(tab)
    expect tab.is_disabled("Rebounds") and tab.is_checked("Rebounds")
    tab.type("Room", "Gym")
    tab.click("Save")
    expect tab.has_text(css("hgroup"), "Gym") and tab.is_visible("With rebounds")
  })
}

fn open_editor(tab: BrowserTab) {
  tab.click("Arrange the match")
  tab.click("Edit the match")
}

test "matches are listed by when they start, even if that has passed" {
  play(() => {
    league = new_league()
    for (title, date) in [("B", "2027-03-06"), ("C", "9999-12-31"), ("A", "1999-01-01")] {
      _ = league.schedule(MatchDetails { ..league.details, title, day: day(date) })
    }

    listed = league.cal.send(Server.matches.overview(none)).scheduled
    expect listed.map(summary => copy summary.title) == ["A", "B", "C"]
    expect listed[0].my_duties == [:coach]
  })
}

test "a team's screen has its own matches, from the latest" with test_tabs {
  play(() => {
    league = new_league()
    (details, rams) = (league.details, add_team(league.admin, "Rams"))
    _ = league.schedule(MatchDetails { ..details, title: "Final", day: day("2027-04-03") })
    _ = league.schedule(MatchDetails { ..details, title: "Bye", team_ids: [league.lions, rams] })
    _ = league.schedule()
    expect league.cal.open_tab("/teams/{league.eagles}").texts(css(".tile strong"))
      == ["Final", "Round 1"]
  })
}

test "a match needs two or three different teams that exist" {
  play(() => {
    league = new_league()
    (eagles, lions) = (league.eagles, league.lions)
    choices: List<List<Text>> = [
      [],
      [eagles],
      [eagles, eagles],
      [eagles, "gone"],
      [eagles, lions, "3", "4"],
    ]
    for team_ids in choices {
      expect league.schedule(MatchDetails { ..league.details, team_ids }) fails e
        and e.field == "team_ids"
    }
  })
}

test "someone who has been disabled can't be named as either official" {
  play(() => {
    league = new_league()
    (id, (_, left_id)) = (league.schedule(), people.invited("lee"))
    league.admin.send(Server.people.set_disabled(left_id, true))
    for (field, details) in [
      ("quizmaster_id", MatchDetails { ..league.details, quizmaster_id: left_id }),
      ("scorekeeper_id", MatchDetails { ..league.details, scorekeeper_id: left_id }),
    ] {
      expect league.schedule(details) fails e and e.field == field
      expect league.reschedule(id, details) fails e and e.field == field
    }
  })
}

test "nobody is an official of a match in which they coach, whichever they were first" {
  play(() => {
    league = new_league()
    cora_id = id_of(league.admin, "cora")
    expect league.schedule(MatchDetails { ..league.details, quizmaster_id: cora_id }) fails e
      and e.message == "Nobody can be an official of a match in which they coach."

    id = league.schedule()
    expect league.reschedule(id, MatchDetails { ..league.details, scorekeeper_id: cora_id }) fails e
      and e.message.contains("in which they coach")
    expect set_coach(league.admin, league.lions, id_of(league.admin, "quinn")) fails e
      and e.message.contains("in which they coach")
  })
}

test "a team can be deleted once its matches have been" {
  play(() => {
    league = new_league()
    (admin, game) = (league.admin, scheduled(league))
    details = admin.send(Server.teams.one(league.lions)).details
    deleting = Server.teams.delete(league.lions, Seen.of(details))
    expect admin.send(deleting) fails e and e.message.contains("is in a match")
    game.deletion(by: admin).send()
    admin.send(deleting)
  })
}

test "a match isn't edited or deleted from a screen that's out of date" {
  play(() => {
    league = new_league()
    game = scheduled(league)
    stale = game.deletion(by: league.admin)
    league.reschedule(game.id, MatchDetails { ..league.details, room: "Gym" })
    expect league.reschedule(game.id, league.details) fails e and e.code == "changed_elsewhere"
    expect stale.send() fails e and e.code == "changed_elsewhere"
  })
}
