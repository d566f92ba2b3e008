// A small league for scenes to play in.
import calls { Edit }
import time
import server/scenarios { TestClient }
import ../account { signed_in }
import ../people { invited }
import ../rosters
import ../schedule { MatchDetails }
import ../state { TeamName }
import ../teams { TeamDetails }

// Cora coaches the Eagles and Cal the Lions. `details` are those of a match between the two, at
// which Quinn is the quizmaster and Sam the scorekeeper.
pub data League {
  admin: TestClient,
  cora: TestClient,
  cal: TestClient,
  quinn: TestClient,
  sam: TestClient,
  eagles: Text,
  lions: Text,
  details: MatchDetails,
}

// With `has_rams`, the match has a third team. With `is_sam_both`, Sam is its quizmaster too.
pub fn new_league(
  has_rebounds: Bool = false,
  has_rams: Bool = false,
  is_sam_both: Bool = false,
) -> League {
  admin = signed_in("admin")
  ((cora, cora_id), (cal, cal_id)) = (invited("cora", by: admin), invited("cal", by: admin))
  ((quinn, quinn_id), (sam, sam_id)) = (invited("quinn", by: admin), invited("sam", by: admin))
  (eagles, lions) = (add_team(admin, "Eagles", cora_id), add_team(admin, "Lions", cal_id))
  for name in ["Abby", "Ben", "Caleb", "Dina"] { cora.send(Server.rosters.add(eagles, name)) }
  for name in ["Eli", "Faith", "Gabe"] { cal.send(Server.rosters.add(lions, name)) }
  var details = round_one([eagles, lions], if is_sam_both { sam_id } else { quinn_id }, sam_id)
  details.has_rebounds = has_rebounds
  if has_rams {
    rams = add_team(admin, "Rams")
    for name in ["Hope", "Ian", "Jude", "Kim"] { admin.send(Server.rosters.add(rams, name)) }
    details.team_ids.push(rams)
  }

  League { admin, cora, cal, quinn, sam, eagles, lions, details }
}

pub fn round_one(team_ids: [Text], quizmaster_id: Text?, scorekeeper_id: Text?) -> MatchDetails {
  MatchDetails {
    title: "Round 1",
    day: day("2027-03-06"),
    starts: time.TimeOfDay.parse("09:30") else never,
    room: "Chapel",
    team_ids,
    quizmaster_id,
    scorekeeper_id,
  }
}

pub fn day(text: Str) -> time.Date { time.Date.parse(text) else panic("not a date") }

// Schedules the match, or one with other details, and returns its id.
pub fn League.schedule(self, details: MatchDetails? = none) -> Text {
  @admin.send(Server.schedule.add(details else @details))
}

pub fn League.reschedule(self, id: Str, details: MatchDetails) {
  _ = @admin.send(Server.schedule.update(id, Edit.of(@details, details)))
}

pub fn add_team(organizer: TestClient, name: TeamName, coach_id: Text? = none) -> Text {
  organizer.send(Server.teams.add(TeamDetails { name, church: "", coach_id }))
}

pub fn set_coach(organizer: TestClient, team_id: Str, coach_id: Str) {
  was = organizer.send(Server.teams.one(team_id)).details
  _ = organizer.send(Server.teams.update(team_id, Edit.of(was, TeamDetails { ..was, coach_id })))
}

pub fn quizzer_id(member: TestClient, team_id: Str, name: Str) -> Text {
  listed = member.send(Server.rosters.of_team(team_id)).quizzers
  copy (listed.first_where(quizzer => quizzer.name == name) else panic("not on the roster")).id
}
