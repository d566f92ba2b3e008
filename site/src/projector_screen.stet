// A match's scores for the whole room to read, with no controls.
import icons { Icon }
import ../../src/board
import ./benches { Benches }
import ./layout { Layout }
import ./match_status { MatchStatus }

view ProjectorScreen(id: Text) at "/matches/{id}/projector" in Layout {
  live shown = await Server.board.of_match(id)
  live longest_bench = @shown.benches.map(bench => bench.seats.size).max() else 0

  // The type is as large as will fit, since nobody can scroll a wall.
  live ems_wide = 4 + @shown.benches.size * 25
  live ems_high = 23 + @longest_bench * 3

  <title>{@shown.summary.title}</title>

  <main class="projector dark" style.font-size="min(100vw / {@ems_wide}, 100dvh / {@ems_high})">
    <div class="top">
      <h1>{@shown.summary.title}</h1>
      <a class="button ghost icon" href="/matches/{id}" aria-label="Leave the projector">
        <Icon name={icons.x}/>
      </a>
    </div>
    <MatchStatus board={@shown}></MatchStatus>
    <Benches board={@shown}/>
  </main>
}
