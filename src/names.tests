import calls { Edit }
import server/scenarios
import ./account { signed_in }
import ./helpers/league { add_team, quizzer_id }
import ./main { play }
import ./rosters
import ./teams { TeamDetails }

// Each of these is drawn as "Zoë Lee", or is that in another case.
const doubles: List<Text> = [
  "ZOË lee",
  " Zoë Lee ",
  "Zoë  Lee",
  "Zoë\tLee",
  "Zoë\u{a0}Lee",
  "Zoe\u{308} Lee",
  "Zoe\u{200d}\u{308} Lee",
  "Zo\u{ad}ë Lee",
  "Zoë \u{200b} Lee",
  "Zoë Lee\u{200e}",
]

const others: List<Text> = ["Zoe Lee", "ZoëLee", "Zoë Lee B.", "Lee Zoë"]

test "a team or a quizzer can be given any name but one that looks like another's" with scenarios {
  play(() => {
    admin = signed_in("admin")
    (team_id, other_id) = (add_team(admin, "Zoë Lee"), add_team(admin, "Ann"))
    for name in ["Zoë Lee", "Ann"] { admin.send(Server.rosters.add(team_id, name)) }
    ann = quizzer_id(admin, team_id, "Ann")
    was = TeamDetails { name: "Ann", church: "", coach_id: none }

    route = each(0..4)
    for name in doubles + [each(others)] {
      reply = match route {
        0 => admin.post_call(Server.rosters.add(team_id, name))
        1 => admin.post_call(Server.rosters.rename(ann, team_id, Edit.of("Ann", name)))
        2 => admin.post_call(Server.teams.add(TeamDetails { ..was, name }))
        else =>
          admin.post_call(Server.teams.update(other_id, Edit.of(was, TeamDetails { ..was, name })))
      }

      if reply.status() == 200 { expect others.has(name) } else { expect doubles.has(name) }
      expect reply.status() == 200 or reply.contains("that name.")
    }
  })
}
