// Each team's score, and who on its bench can still answer.
import icons { Icon }
import ../../share/rulebook {
  members_before_bonus, points_for_bonus, rights_for_honors, wrongs_to_go_out,
}
import ../../src/board { Bench, BenchSeat, Board }
import ../../src/scoring { Status }

// `seat` draws what's in each seat.
pub view Benches(board: Board, seat: view(BenchSeat) = Quizzer) {
  live is_rebound = board.is_rebound_for_nobody or board.benches.any(bench => bench.has_rebound)

  <div
    class="benches"
    class.three={board.benches.size == 3}
    class.over={board.summary.phase is :final}
  >
    for bench in board.benches {
      <div
        class="bench side-{bench.side}"
        class.waiting={@is_rebound and not bench.has_rebound}
        role="group"
        aria-label={bench.name}
      >
        <div class="banner">
          <h2>{bench.name}</h2>
          <b class="score">"{bench.score}"</b>
        </div>
        <ul>
          for each_seat in bench.seats { <li>seat(each_seat)</li> }
        </ul>
        if bench.seats.is_empty() {
          <p class="nobody muted">"Nobody on this team is playing."</p>
        }
        <BonusMeter bench={bench}/>
      </div>
    }
  </div>
}

pub view Quizzer(seat: BenchSeat) {
  <span class="seat {seat.status.name}">
    <span class="name">{seat.name}</span>
    <span class="standing">
      if seat.status is :honors { <Icon name={icons.award}/> }
      {status_label(seat.status)}
    </span>
    <span class="marks" role="img" aria-label="{seat.right} right, {seat.wrong} wrong">
      <span>
        for i in 0..rights_for_honors { <i class="right" class.on={i < seat.right}></i> }
      </span>
      <span>
        for i in 0..wrongs_to_go_out { <i class="wrong" class.on={i < seat.wrong}></i> }
      </span>
    </span>
  </span>
}

table status_label(status: Status) -> Str {
  :eligible => "Eligible"
  :honors   => "Honors"
  :out      => "Out"
}

// There's a figure for each quizzer, and those from the third on are worth a bonus.
view BonusMeter(bench: Bench) {
  <div class="meter">
    <span class="figures" aria-hidden="true">
      for i in 0..bench.seats.size {
        <span class.on={i < bench.members} class.bonus={i >= members_before_bonus}>
          <Icon name={if i >= members_before_bonus { icons.star } else { icons.user_round }}/>
        </span>
      }
    </span>
    <span class="contributors">"{bench.members} of {bench.seats.size} have scored"</span>
    if bench.bonuses > 0 {
      <strong class="earned">"Bench bonus +{bench.bonuses * points_for_bonus}"</strong>
    }
  </div>
}
