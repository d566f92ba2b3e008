// before_rebounds/ is a data folder that the last release without rebounds wrote, in a scene. It
// has the league of league.tests. In Round 1, Abby has missed question 1 and Eli has got question 2
// right. Round 2 hasn't started.
import calls { Edit }
import test_tabs
import server/scenarios
import ./account { signed_in }
import ./board { shown_seats }
import ./main { play }
import ./matches
import ./rebounds { stage }
import ./schedule { MatchDetails }
import ./scorekeeping { rule }

with scenarios, test_tabs

const old_files = embed "before_rebounds/"

fn start_on_old_data() {
  scenarios.kill()
  scenarios.main_host().edit_disk((edit disk) => disk.files.clear())
  for (name, bytes) in old_files { scenarios.write_file("data/{name}", bytes) }
  scenarios.wait(96h)
  scenarios.start([])
}

fn turn_rebounds_on(id: Str) {
  admin = signed_in("admin")
  details = admin.send(Server.board.of_match(id)).details
  _ = admin.send(Server.schedule.update(id, Edit.of(details, MatchDetails {
    ..details,
    has_rebounds: true,
  })))
}

test "a match that was saved before there were rebounds goes on without them" {
  play(() => {
    start_on_old_data()
    sam = signed_in("sam")
    id = copy sam.send(Server.matches.overview(none)).playing[0].id
    desk = sam.open_tab("/matches/{id}")
    expect stage(desk) == "Question 3 of 20 | 0-20" and desk.is_visible("No rebounds")
    expect shown_seats(desk, 0)[0] == "Abby Eligible 0/1"
    rule(desk, "Ben", "Wrong")
    expect stage(desk) == "Question 4 of 20 | 0-20"
    expect desk.is_enabled("Caleb") and desk.is_enabled("Faith")
    expect turn_rebounds_on(id) fails e and e.message.contains("rebounds can't be turned on")
  })
}

test "one that hadn't started can be given them, and keeps an open rebound through a restart" {
  play(() => {
    start_on_old_data()
    sam = signed_in("sam")
    id = copy sam.send(Server.matches.overview(none)).scheduled[0].id
    expect not sam.send(Server.board.of_match(id)).details.has_rebounds
    turn_rebounds_on(id)
    desk = sam.open_tab("/matches/{id}")
    desk.click("Start the match")
    rule(desk, "Abby", "Wrong")

    scenarios.kill()
    scenarios.start([])
    desk.reload()
    expect stage(desk) == "Question 1 of 20 | Rebound for Lions | 0-0"
  })
}
