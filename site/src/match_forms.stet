// The dialogs in which an organizer schedules a match, or edits one.
import editing { Draft }
import locale
import text_search
import widgets/combobox { MultiSelect, Option }
import ../../src/people
import ../../src/schedule { MatchDetails }
import ../../src/teams { ShownTeam }
import ./forms { Field, FormButtons, FormDialog }
import ./person_field { PersonField }
import ./teams_screen { by_name }

pub view NewMatch(on.close) {
  var today = locale.local_date(Clock.now())
  var draft = Draft<MatchDetails>.blank().preset((edit new) => {
    if @today is some(day) { new.day.set(day) }
    new.has_rebounds.set(true)
  })

  <FormDialog title="Schedule a match" on.close={on.close()}>
    <form
      edits={edit @draft}
      key="new"
      on.submit={
        _ = await Server.schedule.add(form)
        on.close()
      }
    >
      <MatchFields details={edit @draft} saved={none} has_started={false}/>
      <FormButtons submit="Schedule" on.cancel={on.close()}/>
    </form>
  </FormDialog>
}

pub view MatchEditor(id: Text, saved: MatchDetails, has_started: Bool, on.close) {
  var draft = Draft.of(saved)

  <FormDialog title="Edit the match" on.close={on.close()}>
    <form
      edits={edit @draft}
      key={id}
      on.submit={
        await Server.schedule.update(id, form)
        on.close()
      }
    >
      <MatchFields details={edit @draft} saved={saved} has_started={has_started}/>
      <FormButtons submit="Save" on.cancel={on.close()}/>
    </form>
  </FormDialog>
}

view MatchFields(edit details: Draft<MatchDetails>, saved: read MatchDetails?, has_started: Bool) {
  live everyone = Server.people.list()

  <Field label="Title" placeholder="Round 1" value={edit @details.title} required autofocus/>
  if not has_started { <TeamsField team_ids={edit @details.team_ids}/> }
  <div class="pair">
    <Field label="Day" type="date" value={edit @details.day} required/>
    <Field label="Time" type="time" value={edit @details.starts} required/>
    <Field label="Room" value={edit @details.room}/>
    <Field
      label="Questions"
      type="number"
      value={edit @details.questions}
      disabled={has_started}
      required
    />
  </div>
  <label>
    <input type="checkbox" checked={edit @details.has_rebounds} disabled={has_started}/>
    "Rebounds"
  </label>
  if @everyone is some(everyone) {
    <PersonField
      label="Quizmaster"
      everyone={everyone}
      saved_id={saved?.quizmaster_id}
      person_id={edit @details.quizmaster_id}
    />
    <PersonField
      label="Scorekeeper"
      everyone={everyone}
      saved_id={saved?.scorekeeper_id}
      person_id={edit @details.scorekeeper_id}
    />
  }
}

view TeamsField(edit team_ids: Draft<List<Text>>) {
  live league = Server.teams.list()
  live options =
    by_name(@league else []).map(team => Option { value: team.id, label: team.details.name })
  live chosen = (@team_ids.value() else []).map(id => {
    @options.first_where(option => option.value == id) else Option { value: id, label: "…" }
  })

  var search = ""

  <div class="teams-field">
    <label for="match-teams">"Teams (two or three)"</label>
    <MultiSelect
      id="match-teams"
      placeholder="Find a team"
      form-part={edit @team_ids}
      chosen={@chosen}
      options={@options.filter(option => text_search.contains(option.label, @search))}
      on.search={@search = value}
      on.change={@team_ids.set(value.map(option => copy option.value))}
    />
  </div>
}
