// A small league for scenes to play in.
import calls { Edit }
import time
import server/scenarios { TestClient }
import ./account { signed_in }
import ./people { invited }
import ./schedule { MatchDetails }
import ./teams { add_team }
import ./rosters

// Cora coaches the Eagles and Cal the Lions. `details` are those of a match between the two, at
// which Quinn is the quizmaster and Sam the scorekeeper.
pub data League {
  admin: TestClient,
  cora: TestClient,
  cal: TestClient,
  quinn: TestClient,
  sam: TestClient,
  eagles: Text,
  lions: Text,
  details: MatchDetails,
}

pub fn new_league() -> League {
  admin = signed_in("admin")
  ((cora, cora_id), (cal, cal_id)) = (invited("cora"), invited("cal"))
  ((quinn, quinn_id), (sam, sam_id)) = (invited("quinn"), invited("sam"))
  (eagles, lions) = (add_team(admin, "Eagles", cora_id), add_team(admin, "Lions", cal_id))
  for name in ["Abby", "Ben", "Caleb", "Dina"] { cora.send(Server.rosters.add(eagles, name)) }
  for name in ["Eli", "Faith", "Gabe"] { cal.send(Server.rosters.add(lions, name)) }
  details = round_one([eagles, lions], quinn_id, sam_id)
  League { admin, cora, cal, quinn, sam, eagles, lions, details }
}

pub fn round_one(team_ids: [Text], quizmaster_id: Text?, scorekeeper_id: Text?) -> MatchDetails {
  MatchDetails {
    title: "Round 1",
    day: day("2027-03-06"),
    starts: time.TimeOfDay.parse("09:30") else never,
    room: "Chapel",
    team_ids,
    quizmaster_id,
    scorekeeper_id,
  }
}

pub fn day(text: Str) -> time.Date { time.Date.parse(text) else panic("not a date") }

// Schedules the match, or one with other details, and returns its id.
pub fn League.schedule(self, details: MatchDetails? = none) -> Text {
  @admin.send(Server.schedule.add(details else @details))
}

pub fn League.reschedule(self, id: Str, details: MatchDetails) {
  _ = @admin.send(Server.schedule.update(id, Edit.of(@details, details)))
}
