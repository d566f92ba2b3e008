// A match's scores for the whole room to read, with no controls.
import browser
import icons { Icon }
import ../../src/board
import ./benches { Benches }
import ./layout { Layout }
import ./match_status { MatchStatus }

// The room that each part takes, in ems, if no name takes a second line. A bench has a name, its
// standing and its marks side by side, and the margins are the screen's padding and the gaps.
const bench_width = 25
const margins_width = 4
const seat_height = 3

// All but the seats, rounded up: 1.9 for the title, 8.4 for the news with a decided challenge, 5.8
// for a score, 2.7 for the bonus row, and 3.5 for the margins.
const height_without_seats = 23

view ProjectorScreen(id: Text) at "/matches/{id}/projector" in Layout {
  live shown = await Server.board.of_match(id)
  live longest_bench = @shown.benches.map(bench => bench.seats.size).max() else 0

  // The type's full size is as large as will give each part that room.
  live ems_wide = margins_width + @shown.benches.size * bench_width
  live ems_high = height_without_seats + @longest_bench * seat_height

  <title>{@shown.summary.title}</title>

  <main
    class="projector dark"
    style.--full-size="min(100vw / {@ems_wide}, 100dvh / {@ems_high})"
    on.mount={keep_fitted(element)}
  >
    <div class="top">
      <h1>{@shown.summary.title}</h1>
      <a class="button ghost icon" href="/matches/{id}" aria-label="Leave the projector">
        <Icon name={icons.x}/>
      </a>
    </div>
    <MatchStatus board={@shown}></MatchStatus>
    <Benches board={@shown}/>
  </main>
}

// Nobody can scroll a wall, and how much room a name takes depends on its letters and the font. So
// the screen is measured whenever its size or its contents change, before it's painted.
fn keep_fitted(screen: HTMLElement) {
  ResizeObserver(_ => fit(screen)).observe(screen, box: :border_box)
  MutationObserver(_ => fit(screen))
    .observe(screen, child_list: true, character_data: true, subtree: true)
}

// Gives the type the largest share of its full size at which the screen holds everything.
fn fit(screen: HTMLElement) {
  for cut in 0..100 by 5 {
    screen.style.set_property("--percent", "{100 - cut}")
    if screen.scroll_height <= screen.client_height { return }
  }
}
