// How organizers put matches on the schedule, and name their officials.
import calls { Edit, Seen }
import time
import server/backend { Staff, Tx }
import ../share/rulebook { usual_questions }
import ./access
import ./people
import ./refusals { Refusal }
import ./sheet { Questions, Sheet }
import ./state { Match, MatchTitle, Room, State }

// What an organizer fills in.
pub data MatchDetails {
  title: MatchTitle,
  day: time.Date,
  starts: time.TimeOfDay,
  room: Room,
  team_ids: List<Text>,
  questions: Questions = usual_questions,
  quizmaster_id: Text?,
  scorekeeper_id: Text?,
  has_rebounds: Bool = false,
}

pub fn details_of(saved: Match) -> MatchDetails {
  Match { title, day, starts, room, quizmaster_id, scorekeeper_id, sheet: played, .. } = saved
  Sheet { team_ids, questions, has_rebounds, .. } = played
  MatchDetails {
    title,
    day,
    starts,
    room,
    team_ids,
    questions,
    quizmaster_id,
    scorekeeper_id,
    has_rebounds,
  }
}

fn match_from(details: MatchDetails, take played: Sheet, revision: Int) -> Match {
  MatchDetails { title, day, starts, room, quizmaster_id, scorekeeper_id, .. } = details
  Match { title, day, starts, room, quizmaster_id, scorekeeper_id, sheet: played, revision }
}

export mutation add(_: Staff, edit db: State, edit tx: Tx, details: MatchDetails) -> Text {
  access.check_organizer(access.author(tx))
  blank = blank_sheet(db, details)
  people.check_can_serve(tx, details.quizmaster_id, field: "quizmaster_id")
  people.check_can_serve(tx, details.scorekeeper_id, field: "scorekeeper_id")
  id = tx.new_id()
  db.insert_match(id, match_from(details, blank, revision: 0))
  id
}

export mutation update(
  _: Staff,
  edit db: State,
  edit tx: Tx,
  id: Text,
  change: Edit<MatchDetails>,
) -> MatchDetails {
  saved = access.match_to_arrange(db, access.author(tx), id)
  details = change.over(details_of(saved))
  played = sheet_for(db, details, saved.sheet)
  if details.quizmaster_id != saved.quizmaster_id {
    people.check_can_serve(tx, details.quizmaster_id, field: "quizmaster_id")
  }

  if details.scorekeeper_id != saved.scorekeeper_id {
    people.check_can_serve(tx, details.scorekeeper_id, field: "scorekeeper_id")
  }

  db.put_match(id, match_from(details, played, revision: saved.revision + 1))
  details
}

// The sheet that a match has once it's been given these details.
fn sheet_for(db: State, details: MatchDetails, saved: Sheet) -> Sheet {
  if saved.phase is :scheduled { return blank_sheet(db, details) }
  if saved.phase is :final { fail calls.invalid(Refusal.is_final.message) }
  if details.team_ids != saved.team_ids or details.questions != saved.questions {
    fail calls.invalid("This match has started, so its teams and questions can't change.")
  }

  if details.has_rebounds != saved.has_rebounds {
    fail calls.invalid("This match has started, so rebounds can't be turned on or off.")
  }

  if details.quizmaster_id is none or details.scorekeeper_id is none {
    fail calls.invalid("This match has started, so it needs both of its officials.")
  }

  saved
}

fn blank_sheet(db: State, details: MatchDetails) -> Sheet {
  MatchDetails { team_ids, questions, has_rebounds, .. } = details
  if not (2 <= team_ids.size <= 3) or Set.of(team_ids).size != team_ids.size {
    fail calls.invalid("Choose two or three different teams.", field: "team_ids")
  }

  if not team_ids.all(id => db.teams.has(id)) {
    fail calls.invalid("One of those teams has been deleted.", field: "team_ids")
  }

  Sheet { team_ids, questions, has_rebounds }
}

export mutation delete(_: Staff, edit db: State, edit tx: Tx, id: Text, revision: Seen<Int>) {
  claim if succeeds { (old db).matches.row(id)?.revision == revision.value }

  saved = access.match_to_arrange(db, access.author(tx), id)
  revision.check_unchanged(saved.revision)
  if saved.sheet.has_open_challenge() { fail calls.invalid(Refusal.challenge_is_open.message) }

  db.remove_match(id)
}
