// Every team in the league.
import ../../src/teams
import ./layout { Shell }

view TeamsScreen() at "/" in Shell {
  live listed = await Server.teams.list()

  <title>"Teams"</title>
  <h1>"Teams"</h1>
  if @listed.is_empty() { <p class="empty">"There are no teams yet."</p> }
  <ul class="list">
    for team in @listed { <li>{team.name}</li> }
  </ul>
}
