// One team, with its roster and its matches.
import calls
import router
import widgets/dialog
import ../../src/account
import ../../src/matches
import ../../src/rosters
import ../../src/teams { ShownTeam }
import ./layout { Shell, dotted }
import ./matches_screen { MatchTile }
import ./roster { Roster }
import ./team_forms { TeamEditor }
import ./teams_screen { coach_line }

view TeamScreen(id: Text) at "/teams/{id}" in Shell {
  live team = await Server.teams.one(id)
  live quizzers = await Server.rosters.of_team(id)
  live fixtures = await Server.matches.of_team(id)
  live is_organizer = await Server.account.is_organizer()

  <title>{@team.details.name}</title>
  <header>
    <hgroup>
      <h1>{@team.details.name}</h1>
      <p>{dotted([@team.details.church, coach_line(@team)])}</p>
    </hgroup>
    if @is_organizer { <OrganizerButtons team={@team}/> }
  </header>
  <div class="columns">
    <section>
      <h2>"Quizzers"</h2>
      <Roster team_id={id} roster={@quizzers}/>
    </section>
    <section>
      <h2>"Matches"</h2>
      if @fixtures.is_empty() { <p class="empty">"This team has no matches yet."</p> }
      <div class="tiles">
        for summary in @fixtures { <MatchTile summary={summary}/> }
      </div>
    </section>
  </div>
}

view OrganizerButtons(team: ShownTeam) {
  live decision = calls.deciding_on(team.details)
  var is_editing = false

  <div class="row">
    <button on.click={@is_editing = true}>"Edit team"</button>
    <button
      class="ghost"
      on.click={
        question = "Delete {team.details.name} and its roster?"
        if await dialog.confirm(question, accept: "Delete", is_destructive: true) {
          await Server.teams.delete(team.id, @decision.seen)
          router.replace("/teams")
        }
      }
    >
      "Delete team"
    </button>
  </div>
  if @is_editing { <TeamEditor team={team} on.close={@is_editing = false}/> }
}
