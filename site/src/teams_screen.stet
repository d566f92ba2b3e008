// Every team in the league.
import icons { Icon }
import locale
import ../../src/account
import ../../src/teams { ShownTeam }
import ./layout { Shell }
import ./team_forms { NewTeam }

view TeamsScreen() at "/teams" in Shell {
  live listed = await Server.teams.list()
  live is_organizer = await Server.account.is_organizer()
  var is_adding = false

  <title>"Teams"</title>
  <header>
    <h1>"Teams"</h1>
    if @is_organizer {
      <button class="primary" on.click={@is_adding = true}>"Add a team"</button>
    }
  </header>
  if @listed.is_empty() { <p class="empty">"There are no teams yet."</p> }
  <div class="tiles">
    for team in by_name(@listed) { <TeamTile team={team}/> }
  </div>
  if @is_adding { <NewTeam on.close={@is_adding = false}/> }
}

pub fn by_name(take listed: List<ShownTeam>) -> List<ShownTeam> {
  locale.sort_by(edit listed, team => team.details.name)
  listed
}

pub fn coach_line(team: ShownTeam) -> Text {
  if team.coach is some(name) { "Coached by {name}" } else { "No coach yet" }
}

view TeamTile(team: ShownTeam) {
  <a class="card tile" href="/teams/{team.id}" aria-label={team.details.name}>
    <div class="row">
      <h2>{team.details.name}</h2>
      if team.is_mine { <span class="badge primary end">"Your team"</span> }
    </div>
    if not team.details.church.is_blank() {
      <p><Icon name={icons.church}/>{team.details.church}</p>
    }
    <p><Icon name={icons.megaphone}/>{coach_line(team)}</p>
  </a>
}
