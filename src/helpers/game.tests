// The one way for a scene to drive a match without the page. A script is a list of these steps:
//
//   Abby+  Abby-  none              a right answer, a wrong one, or no answer
//   back                            taking back the latest entry
//   2=Caleb                         correcting the second entry to Caleb
//   challenge                       a challenge by the coach
//   stands  overturned  thrown_out  the quizmaster's decision
//   start  seat=Hope  finish        starting, seating a late arrival, and making the result final
//
// A quizzer goes by their first name, or else by their seat, as in "#0+". Each step is sent by the
// person whose job it is, from a screen that's up to date. To send one from a screen that's behind,
// make its `press` first, and send that once the match has changed.
import calls { ExportCall, Seen }
import tasks
import test_tabs { BrowserTab }
import server/scenarios { TestClient }
import ../board { Board }
import ../officiating
import ../plays { Answer, Decision }
import ../schedule { MatchDetails }
import ./league { League }

pub data Game { id: Text, scorekeeper: TestClient, quizmaster: TestClient, coach: TestClient }

// The league's match, or one with other details. Its coach is Cal.
pub fn scheduled(league: League, details: MatchDetails? = none) -> Game {
  chosen = details else league.details
  Game {
    id: league.schedule(chosen),
    scorekeeper: league.sam,
    quizmaster: if chosen.quizmaster_id == chosen.scorekeeper_id {
      league.sam
    } else {
      league.quinn
    },
    coach: league.cal,
  }
}

// The same match, once it has started and `script` has been played.
pub fn started(league: League, script: Str = "", details: MatchDetails? = none) -> Game {
  game = scheduled(league, details)
  game.play("start {script}")
  game
}

// `reason` goes with each challenge in the script, and `note` with each decision.
pub fn Game.play(self, script: Str, reason: Str = "", note: Str = "") {
  for step in script.words() { @press(step, reason: reason, note: note).send() }
}

pub fn Game.board(self) -> Board { @coach.send(Server.board.of_match(@id)) }

pub fn Game.scores(self) -> List<Int> { @board().benches.map(bench => bench.score) }

pub fn Game.address(self) -> Text { "/matches/{@id}" }

pub fn Game.screen_of(self, person: TestClient) -> BrowserTab { person.open_tab(@address()) }

pub fn Game.open_desk(self) -> BrowserTab { @screen_of(@scorekeeper) }

pub fn Game.open_projector(self, person: TestClient) -> BrowserTab {
  person.open_tab("{@address()}/projector")
}

// A request that hasn't been sent yet.
pub data Press { person: TestClient, call: ExportCall<()> }

pub fn Press.by(self, person: TestClient) -> Press { Press { ..self, person } }

pub fn Press.send(self) { @person.send(@call) }

// Returns whether each was accepted. Call it inside `simulate`, which varies their order.
pub fn send_at_once(presses: [Press]) -> List<Bool> {
  tasks.map_index(presses.size, i => presses[i].person.post_call(presses[i].call).status() == 200)
}

// One step of a script. It names the match's present revision, unless it's given another.
pub fn Game.press(
  self,
  step: Str,
  revision: Int? = none,
  reason: Str = "",
  note: Str = "",
) -> Press {
  shown = @board()
  seen = Seen.of(revision else shown.revision)
  if Decision.from_name(step) is some(decision) {
    return Press { person: @quizmaster, call: Server.officiating.decide(@id, seen, decision, note) }
  }

  (person, call) = match step.cut('=') {
    ("start", none) => (@scorekeeper, Server.officiating.start(@id))
    ("none", none) => (@scorekeeper, Server.officiating.record(@id, seen, none))
    ("back", none) => (@scorekeeper, Server.officiating.take_back(@id, seen))
    ("challenge", none) => (@coach, Server.officiating.challenge(@id, seen, reason))
    ("finish", none) => (@quizmaster, Server.officiating.finish(@id, seen))
    (_, none) => (@scorekeeper, Server.officiating.record(@id, seen, answer_of(shown, step)))
    ("seat", some(name)) => (@scorekeeper, seating(shown, name))
    (entry, some(name)) => {
      position = (entry.to_int() else panic("not a step")) - 1
      (@scorekeeper, Server.officiating.correct(@id, seen, position, seat_of(shown, name)))
    }
  }

  Press { person, call }
}

// An organizer's request to delete the match, as it is now.
pub fn Game.deletion(self, by: TestClient) -> Press {
  Press { person: by, call: Server.schedule.delete(@id, Seen.of(@board().revision)) }
}

fn answer_of(shown: Board, step: Str) -> Answer {
  if step.strip_suffix("+") is some(name) {
    return Answer { seat: seat_of(shown, name), ruling: :right }
  }

  Answer { seat: seat_of(shown, step.strip_suffix("-") else panic("not a step")), ruling: :wrong }
}

fn seat_of(shown: Board, name: Str) -> Size {
  if name.strip_prefix("#") is some(number) { return number.to_int() else panic("not a seat") }
  seats = shown.benches.flat_map(bench => copy bench.seats)
  seats.first_where(it => it.name.cut(' ').0 == name)?.seat
    else panic("nobody of that name is seated")
}

fn seating(shown: Board, name: Str) -> ExportCall<()> {
  for bench in shown.benches {
    late = bench.reserves.first_where(reserve => reserve.name == name) else continue
    return Server.officiating.seat_late_arrival(shown.summary.id, bench.team_id, late.quizzer_id)
  }

  panic("nobody of that name is waiting for a seat")
}
