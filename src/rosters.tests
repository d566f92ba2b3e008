import test_tabs { css }
import server/scenarios { TestClient, anonymous }
import ./account { joined, signed_in }
import ./helpers/game { started }
import ./helpers/league { League, add_team, new_league, quizzer_id, set_coach }
import ./main { play }
import ./people { invited }
import ./standings

with scenarios

// Returns a coach, and the id of their team.
fn coach_with_team(name: Str) -> (TestClient, Text) {
  (coach, coach_id) = invited(name)
  (coach, add_team(signed_in("admin"), "{name}'s team", coach_id))
}

test "a coach keeps a roster, and another member can only read it" with test_tabs {
  play(() => {
    (cora, team_id) = coach_with_team("cora")
    tab = cora.open_tab("/teams/{team_id}")
    expect tab.is_visible("This team has no quizzers yet.")
    for name in ["Abby", "Ben", "Calbe", "Dina"] {
      tab.type("New quizzer", name)
      tab.click("Add quizzer")
    }

    tab.click("Rename Calbe")
    tab.type("Name", "Caleb")
    tab.click("Save")
    tab.click("Ben is playing")
    tab.click("Remove Dina")
    tab.click("Remove")
    tab.click("Move Caleb")
    for key in ["up", "up", "enter"] { tab.press(key) }

    reader = invited("fay").0.open_tab("/teams/{team_id}")
    expect reader.texts(css(".roster .name, .roster .badge"))
      == ["Caleb", "Abby", "Ben", "Sitting out"]
    expect not reader.is_visible("Add quizzer")
  })
}

test "a quizzer is moved to just before another, or else last" {
  play(() => {
    (cora, team_id) = coach_with_team("cora")
    for name in ["Abby", "Ben", "Caleb"] { cora.send(Server.rosters.add(team_id, name)) }
    (abby, caleb) = (quizzer_id(cora, team_id, "Abby"), quizzer_id(cora, team_id, "Caleb"))
    moves: List<(Text?, Text)> = [(caleb, "Ben Abby Caleb"), (none, "Ben Caleb Abby")]
    for (before_id, order) in moves {
      cora.send(Server.rosters.move(abby, team_id, before_id))
      listed = cora.send(Server.rosters.of_team(team_id)).quizzers
      expect listed.map(quizzer => Text(quizzer.name)).join(" ") == order
    }
  })
}

test "a roster refuses a second quizzer with the same name, and a twenty-first who is playing" {
  play(() => {
    (cora, team_id) = coach_with_team("cora")
    for number in 1..=20 { cora.send(Server.rosters.add(team_id, "Kid {number}")) }
    expect cora.send(Server.rosters.add(team_id, "Abby")) fails e
      and e.message == "A team can have 20 quizzers playing. One of them has to sit out first."

    renaming =
      Server.rosters.rename(quizzer_id(cora, team_id, "Kid 1"), team_id, Edit.of("Kid 1", "kid 2"))
    for refused in [
      cora.post_call(renaming),
      cora.post_call(Server.rosters.add(team_id, "KID 3")),
    ] {
      expect refused.contains("already has a quizzer with that name")
    }
  })
}

test "a second space doesn't make a second name" {
  play(() => {
    (cora, team_id) = coach_with_team("cora")
    cora.send(Server.rosters.add(team_id, "Ann Lee"))
    expect cora.send(Server.rosters.add(team_id, "Ann  Lee")) fails e and e.field == "name"
  })
}

test "a quizzer who has been renamed isn't removed from a screen that's out of date" {
  play(() => {
    (cora, team_id) = coach_with_team("cora")
    cora.send(Server.rosters.add(team_id, "Abby"))
    id = quizzer_id(cora, team_id, "Abby")
    _ = signed_in("admin").send(Server.rosters.rename(id, team_id, Edit.of("Abby", "Anna")))
    expect cora.send(Server.rosters.remove(id, team_id, Seen.of("Abby"))) fails e
      and e.code == "changed_elsewhere"
  })
}

test "a stranger can't read a roster, and only its present coach or an organizer changes it" {
  play(() => {
    ((cora, team_id), (cal, cal_id)) = (coach_with_team("cora"), invited("cal"))
    signed_in("admin").send(Server.rosters.add(team_id, "Abby"))
    reading = Server.rosters.of_team(team_id)
    expect anonymous().send(reading) fails e and e.kind is :signed_out
    expect joined("mal").send(reading) fails e and e.kind is :forbidden

    set_coach(signed_in("admin"), team_id, cal_id)
    abby = quizzer_id(cora, team_id, "Abby")
    expect cora.send(Server.rosters.rename(abby, team_id, Edit.of("Abby", "Ab"))) fails e
      and e.kind is :forbidden
    for call in [
      Server.rosters.add(team_id, "Ben"),
      Server.rosters.set_playing(abby, team_id, false),
      Server.rosters.move(abby, team_id, none),
      Server.rosters.remove(abby, team_id, Seen.of("Abby")),
    ] {
      expect cora.send(call) fails e and e.kind is :forbidden
      cal.send(call)
    }
  })
}

test "a seat in any match keeps a quizzer on the roster, and one in play keeps their name too" {
  play(() => {
    league = new_league(has_rebounds: true)
    League { admin, cora, eagles, .. } = league
    (abby, dina) = (quizzer_id(cora, eagles, "Abby"), quizzer_id(cora, eagles, "Dina"))
    first = started(league, "Abby+ finish")
    cora.send(Server.rosters.set_playing(dina, eagles, false))
    second = started(league)

    renaming_abby = Server.rosters.rename(abby, eagles, Edit.of("Abby", "Abigail"))
    expect cora.send(renaming_abby) fails e and e.message.contains("in a match that's under way")
    _ = cora.send(Server.rosters.rename(dina, eagles, Edit.of("Dina", "Dinah")))
    expect cora.send(Server.rosters.remove(dina, eagles, Seen.of("Dinah"))) fails e
      and e.message.contains("has been in a match")

    second.deletion(by: admin).send()
    _ = cora.send(renaming_abby)
    removing_abby = Server.rosters.remove(abby, eagles, Seen.of("Abigail"))
    expect cora.send(removing_abby) fails e and e.message.contains("has been in a match")
    expect first.board().benches[0].seats.map(seat => copy seat.name)
      == ["Abigail", "Ben", "Caleb", "Dinah"]

    first.deletion(by: admin).send()
    cora.send(removing_abby)
    table = cora.send(Server.standings.between(none, none))
    expect table.teams.is_empty() and table.quizzers.is_empty()
  })
}
