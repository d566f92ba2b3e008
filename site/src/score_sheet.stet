// A match as it's written on paper: a row for each quizzer, and a column for each question.
import fields
import extra/data_table
import ../../src/board { Board }
import ../../src/play_log { LoggedPlay }
import ./play_words { short_name }

// A team's own row shows its score as it rose.
type Kind = team | quizzer(seat: Int) | bonuses

data Line { id: Text, name: Text, side: Int, kind: Kind }

Line is fields.Fields

pub view ScoreSheet(board: Board) {
  live lines = board.benches.flat_map(bench => {
    side = bench.side
    [Line { id: "team {side}", name: bench.name, side, kind: :team }]
      + bench.seats.map(it => Line {
        id: "{it.seat}",
        name: it.name,
        side,
        kind: :quizzer(it.seat),
      })
      + [Line { id: "bonuses {side}", name: "Bench bonuses", side, kind: :bonuses }]
  })

  // A question's column is named for the position of its first try.
  live columns = [data_table.column("name", "Quizzer", sortable: false)]
    + board.plays
      .filter(play => not play.is_rebound)
      .map(play => data_table.column("{play.position}", short_name(board, play), has_data: false))
    + [data_table.column("total", "Total", numeric: true, has_data: false)]

  // One page holds every bench.
  live table =
    data_table.table(@lines, line => copy line.id, @columns, data_table.Query { page_size: 100 })

  <data_table.Table table={@table} label="Score sheet" cards={false} class="score-sheet pin-first">
    view cell(line, field) {
      <span
        class="entry side-{line.side}"
        class.name={field == "name"}
        class.team={line.kind is :team}
        class.bonus={line.kind is :bonuses}
      >
        match field {
          "name" => "{line.name}"
          "total" => "{total(line, board.plays)}"
          else => <Marks plays={board.plays} column={field} line={line}/>
        }
      </span>
    }
  </data_table.Table>
  <p class="muted legend">
    "✕ is a wrong answer. A team's row has its running score, with its bench bonuses."
  </p>
}

// No team tries a question twice, so at most one of its tries leaves a mark on a line.
view Marks(plays: [LoggedPlay], column: Str, line: Line) {
  first_try = column.to_int() else return

  for position in first_try..plays.size {
    if position > first_try and not plays[position].is_rebound { break }
    <Mark plays={plays} position={position} line={line}/>
  }
}

view Mark(plays: [LoggedPlay], position: Int, line: Line) {
  play = plays.get(position) else return
  gained = points_on(line, play)

  match line.kind {
    :team => if gained > 0 { "{total(line, plays[..position + 1])}" }
    :bonuses => if gained > 0 { <b>"{gained}"</b> }
    :quizzer(seat) => if gained > 0 {
      <b class="right">"{gained}"</b>
    } else if play.answer?.seat == seat and play.counted is not none {
      <b class="wrong" role="img" aria-label="Wrong">"✕"</b>
    }
  }
}

// A bonus is the team's, so it's left out of the points of the quizzer who earned it.
fn points_on(line: Line, play: LoggedPlay) -> Int {
  effect = play.counted else return 0
  if play.answer?.side != line.side { return 0 }
  match line.kind {
    :team => effect.points + effect.bonus
    :quizzer(seat) => if play.answer?.seat == seat { effect.points } else { 0 }
    :bonuses => effect.bonus
  }
}

fn total(line: Line, plays: [LoggedPlay]) -> Int { plays.sum(play => points_on(line, play)) }
