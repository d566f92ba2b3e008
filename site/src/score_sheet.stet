// A match as it's written on paper: a row for each quizzer, and a column for each question.
import fields
import extra/data_table
import ../../src/board { Board }
import ../../src/play_log { LoggedPlay }
import ./play_words { short_name }

// A team's own row has no `seat`, and shows its score as it rose.
data Line { name: Text, side: Int, seat: Int? }

Line is fields.Fields

pub view ScoreSheet(board: Board) {
  live lines = board.benches.flat_map(bench => {
    [Line { name: bench.name, side: bench.side, seat: none }]
      + bench.seats.map(seat => Line { name: seat.name, side: bench.side, seat: seat.seat })
  })

  live columns = [data_table.column("name", "Quizzer", sortable: false)]
    + board.plays.map(
      play => data_table.column("{play.position}", short_name(board, play), has_data: false)
    )
    + [data_table.column("total", "Total", numeric: true, has_data: false)]

  // One page holds every bench.
  live table = data_table.table(
    @lines,
    line => "{line.side}/{line.seat else -1}",
    @columns,
    data_table.Query { page_size: 100 },
  )

  <data_table.Table table={@table} label="Score sheet" cards={false} class="score-sheet pin-first">
    view cell(line, field) {
      <span class="entry side-{line.side}" class.team={line.seat is none}>
        match field {
          "name" => "{line.name}"
          "total" => "{points(board.plays, line)}"
          else => <Mark plays={board.plays} position={field.to_int() else -1} line={line}/>
        }
      </span>
    }
  </data_table.Table>
  <p class="muted legend">
    "★ includes a bench bonus, and ✕ is a wrong answer. A team's row has its running score."
  </p>
}

view Mark(plays: [LoggedPlay], position: Int, line: Line) {
  play = plays.get(position) else return
  effect = play.counted else return

  if not is_on(play, line) { return }

  if line.seat is none {
    if effect.points > 0 { "{points(plays[..position + 1], line)}" }
  } else if effect.ruling is :wrong {
    <b class="wrong" role="img" aria-label="Wrong">"✕"</b>
  } else {
    <b class={if effect.is_bonus { "bonus" } else { "right" }}>
      "{effect.points}{if effect.is_bonus { "★" } else { "" }}"
    </b>
  }
}

fn is_on(play: LoggedPlay, line: Line) -> Bool {
  if line.seat is none { play.answer?.side == line.side } else { play.answer?.seat == line.seat }
}

fn points(plays: [LoggedPlay], line: Line) -> Int {
  plays.sum(play => if is_on(play, line) { play.counted?.points else 0 } else { 0 })
}
