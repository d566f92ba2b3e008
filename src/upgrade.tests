// Scenes that start on data folders that earlier releases wrote. Each has the league of
// helpers/league.tests.
import calls { Edit }
import test_tabs
import server/scenarios
import ./account { signed_in }
import ./board
import ./helpers/game { Game }
import ./helpers/screens { rule, shown_seats, stage }
import ./main { play, restart }
import ./matches
import ./schedule { MatchDetails }
import ./sheet { Phase }

with scenarios, test_tabs

// In Round 1, Abby has missed question 1 and Eli has got question 2 right. Round 2 hasn't started.
const before_rebounds = embed "before_rebounds/"

// In Round 1, Abby and Ben have got questions 1 and 2 right. Eli has missed question 3, and Ben's
// right rebound was challenged, and stands. Faith has missed question 4, whose rebound is open.
const before_corrections = embed "before_corrections/"

fn start_on(old_files: [(Str, [u8])]) {
  scenarios.kill()
  scenarios.main_host().edit_disk((edit disk) => disk.files.clear())
  for (name, bytes) in old_files { scenarios.write_file("data/{name}", bytes) }
  scenarios.wait(96h)
  scenarios.start([])
}

// The first match in a phase, which an earlier release saved.
fn saved_game(phase: Phase) -> Game {
  (sam, quinn, cal) = (signed_in("sam"), signed_in("quinn"), signed_in("cal"))
  overview = sam.send(Server.matches.overview(none))
  listed = if phase is :playing { overview.playing } else { overview.scheduled }
  Game { id: listed[0].id, scorekeeper: sam, quizmaster: quinn, coach: cal }
}

fn turn_rebounds_on(id: Str) {
  admin = signed_in("admin")
  details = admin.send(Server.board.of_match(id)).details
  _ = admin.send(Server.schedule.update(id, Edit.of(details, MatchDetails {
    ..details,
    has_rebounds: true,
  })))
}

test "a match that was saved before there were rebounds goes on without them" {
  play(() => {
    start_on(before_rebounds)
    game = saved_game(:playing)
    desk = game.open_desk()
    expect stage(desk) == "Question 3 of 20 | 0-20" and desk.is_visible("No rebounds")
    expect shown_seats(desk, 0)[0] == "Abby Eligible 0/1"
    rule(desk, "Ben", "Wrong")
    expect stage(desk) == "Question 4 of 20 | 0-20"
    expect desk.is_enabled("Caleb") and desk.is_enabled("Faith")
    expect turn_rebounds_on(game.id) fails e and e.message.contains("rebounds can't be turned on")
  })
}

test "a match scheduled before there were rebounds can have them, and keeps one through a restart" {
  play(() => {
    start_on(before_rebounds)
    game = saved_game(:scheduled)
    expect not game.board().details.has_rebounds
    turn_rebounds_on(game.id)
    desk = game.open_desk()
    desk.click("Start the match")
    rule(desk, "Abby", "Wrong")

    restart()
    desk.reload()
    expect stage(desk) == "Question 1 of 20 | Rebound for Lions | 0-0"
  })
}

test "a match that was saved before there were corrections can be corrected" {
  play(() => {
    has_rebounds = each(false, true)
    start_on(if has_rebounds { before_corrections } else { before_rebounds })
    game = saved_game(:playing)
    saved = game.board()
    expect saved.plays.all(entry => entry.answer?.first_recorded_as is none)
    game.play("1=Dina")

    restart()
    corrected = game.board().plays
    expect corrected[0].answer?.name == "Dina" and corrected[0].answer?.first_recorded_as == "Abby"
    expect corrected[1..] == saved.plays[1..]
    expect stage(game.open_desk())
      == if has_rebounds {
        "Question 4 of 20 | Rebound for Eagles | 50-0"
      } else {
        "Question 3 of 20 | 0-20"
      }
  })
}
