// How an official gets the quizzers into their seats.
import icons { Icon }
import widgets/menus { MenuItem }
import ../../src/board { Board }
import ../../src/officiating

pub view StartButton(id: Text) {
  <button class="primary" on.click={await Server.officiating.start(id)}>
    <Icon name={icons.play}/>"Start the match"
  </button>
}

pub view LateArrivals(board: Board) {
  if board.benches.all(bench => bench.reserves.is_empty()) { return }

  <menus.Menu class="ghost" aria-label="Seat a late arrival">
    view label() {
      <Icon name={icons.user_round_plus}/><span class="wide-only">"Seat a late arrival"</span>
    }
    for bench in board.benches {
      for reserve in bench.reserves {
        <MenuItem
          on.click={
            await Server.officiating.seat_late_arrival(
              board.summary.id, bench.team_id, reserve.quizzer_id,
            )
          }
        >
          "{reserve.name} ({bench.name})"
        </MenuItem>
      }
    }
  </menus.Menu>
}
