// What the claims in rosters.stet say of a change to a roster. These don't use access.stet.
import server/backend { Tx }
import server/private_rows
import ./roles { Role }
import ./state { Quizzer, State }

// Whether the caller is this team's coach or an organizer, and `test` is true of its roster.
pub spec fn keeps(db: State, tx: Tx, team_id: Str, test: fn([Quizzer]) -> Bool) -> Bool {
  team = db.teams.row(team_id) else return false
  if tx.role < Role.member.rank() { return false }
  if tx.role < Role.organizer.rank() and team.coach_id != tx.user_id { return false }

  stored = db.rosters.row(team_id) else return test([])
  stored.read(private_rows.read_as(team_id)) is some(roster) and test(roster.quizzers)
}

pub spec fn count_playing(quizzers: [Quizzer]) -> Int {
  quizzers.count(quizzer => quizzer.is_playing)
}
