// The scorekeeper's keys. A team's letter and a seat's number pick a quizzer, as in "b 2".
import icons { Icon }
import widgets/menus
import widgets/shortcuts { Command, Keys }
import ../../src/board { Board }
import ../../src/plays { Ruling }

pub type DeskKey = pick(Size) | rule(Ruling) | no_answer | take_back

const team_letters: List<Text> = ["a", "b", "c"]

pub fn commands(board: Board) -> List<Command<DeskKey>> {
  var all: List<Command<DeskKey>> = [
    Command { id: :rule(:right), label: "Right", keys: "r" },
    Command { id: :rule(:wrong), label: "Wrong", keys: "w" },
    Command { id: :no_answer, label: "No answer", keys: "n" },
    Command { id: :take_back, label: "Take back", keys: "u" },
  ]

  for bench in board.benches {
    for position, seat in bench.seats {
      // There's no key for a tenth seat.
      keys = Keys.of("{team_letters[bench.side]} {position + 1}") else continue
      all.push(Command { id: :pick(seat.seat), label: seat.name, keys })
    }
  }

  all
}

pub view KeysHelp(board: Board) {
  <menus.Popover class="ghost wide-only" popup_label="The scorekeeper's keys">
    view label() { <Icon name={icons.keyboard}/>"Keys" }
    <shortcuts.Sheet commands={commands(board)}/>
  </menus.Popover>
}
