// The league's tables of teams and of quizzers.
import time
import extra/data_table { column }
import ../../src/standings { QuizzerStanding, TeamStanding }
import ./layout { Shell }

// The days are kept in the address, so one meet's standings can be shared by a link.
view StandingsScreen(
  edit from: time.Date? = none,
  edit to: time.Date? = none,
) at "/standings" in Shell {
  live ranked = await Server.standings.between(@from, @to)

  <title>"Standings"</title>
  <header>
    <hgroup>
      <h1>"Standings"</h1>
      <p>"A match counts once its result is final."</p>
    </hgroup>
    <div class="pair">
      <label>"From" <input type="date" value={edit @from}/></label>
      <label>"To" <input type="date" value={edit @to}/></label>
    </div>
  </header>
  if @ranked.teams.is_empty() {
    <p class="empty">
      if @from is none and @to is none {
        "There are no results yet."
      } else {
        "There are no results from those days."
      }
    </p>
  } else {
    <Teams teams={@ranked.teams}/>
    <Quizzers quizzers={@ranked.quizzers}/>
  }
}

view Teams(teams: List<TeamStanding>) {
  live columns = [
    column("place", "Place"),
    column("name", "Team"),
    column("won", "Won"),
    column("tied", "Tied"),
    column("lost", "Lost"),
    column("points", "Points"),
    column("bonuses", "Bench bonuses"),
    column("whole_bench", "Whole bench"),
  ]
  live table = data_table.table(teams, team => team.id, @columns, default_sort: "place")

  <section class="teams">
    <h2>"Teams"</h2>
    <p class="muted">
      "“Whole bench” counts the matches in which every quizzer that a team seated got one right."
    </p>
    <data_table.Table table={@table} label="Teams" cards={false} class="standings">
      view cell(team, field) {
        match field {
          "name" => <a href="/teams/{team.id}">{team.name}</a>
          "place" => <Place place={team.place}/>
          else => "{@table.cell_text(team, field)}"
        }
      }
    </data_table.Table>
    if @table.page_count > 1 { <data_table.Footer table={@table} label="Teams"/> }
  </section>
}

view Quizzers(quizzers: List<QuizzerStanding>) {
  live columns = [
    column("place", "Place"),
    column("name", "Quizzer"),
    column("right", "Right"),
    column("wrong", "Wrong"),
    column("honors", "Honors"),
    column("matches", "Matches"),
    column("team", "Team", filter: true),
  ]
  live table = data_table.table(quizzers, quizzer => quizzer.id, @columns, default_sort: "place")

  <section class="quizzers">
    <h2>"Quizzers"</h2>
    <data_table.DataTable table={@table} label="Quizzers" cards={false} class="standings">
      view cell(quizzer, field) {
        if field == "place" {
          <Place place={quizzer.place}/>
        } else {
          "{@table.cell_text(quizzer, field)}"
        }
      }
    </data_table.DataTable>
  </section>
}

view Place(place: Int) {
  <span class="badge" class.gold={place == 1}>"{place}"</span>
}
