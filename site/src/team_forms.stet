// The dialogs in which an organizer adds a team, or edits one.
import editing { Draft }
import router
import ../../src/people
import ../../src/teams { ShownTeam, TeamDetails }
import ./forms { Field, FormButtons, FormDialog }
import ./person_field { PersonField }

pub view NewTeam(on.close) {
  var draft = Draft<TeamDetails>.blank()

  <FormDialog title="Add a team" on.close={on.close()}>
    <form
      edits={edit @draft}
      key="new"
      on.submit={
        id = await Server.teams.add(form)
        router.push("/teams/{id}")
      }
    >
      <TeamFields team={edit @draft} coach_id={none}/>
      <FormButtons submit="Add team" on.cancel={on.close()}/>
    </form>
  </FormDialog>
}

pub view TeamEditor(team: ShownTeam, on.close) {
  var draft = Draft.of(team.details)

  <FormDialog title="Edit the team" on.close={on.close()}>
    <form
      edits={edit @draft}
      key={team.id}
      on.submit={
        await Server.teams.update(team.id, form)
        on.close()
      }
    >
      <TeamFields team={edit @draft} coach_id={team.details.coach_id}/>
      <FormButtons submit="Save" on.cancel={on.close()}/>
    </form>
  </FormDialog>
}

view TeamFields(edit team: Draft<TeamDetails>, coach_id: Text?) {
  live everyone = Server.people.list()

  <Field label="Team name" value={edit @team.name} required autofocus/>
  <Field label="Church" value={edit @team.church}/>
  if @everyone is some(everyone) {
    <PersonField
      label="Coach"
      everyone={everyone}
      saved_id={coach_id}
      person_id={edit @team.coach_id}
    />
  }
}
