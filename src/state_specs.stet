// What the claims say of the saved rows. These don't use the code that checks them.
part of state

// What's true of all the saved rows.
pub spec fn State.is_valid(self) -> Bool {
  (every id: Text {
    if @rosters.row(id) is some(stored) { stored.owner == id }
  })
    and every id: Text {
      if @matches.row(id) is some(saved) { @has_all_of(saved.sheet) }
    }
}

pub spec fn State.has_all_of(self, played: Sheet) -> Bool {
  (every team_id in played.team_ids { @teams.row(team_id) is not none })
    and every seat in played.seats {
      seat.side < played.team_ids.size and @lists(played.team_ids[seat.side], seat.quizzer_id)
    }
}

// Whether a quizzer is on a team's roster.
pub spec fn State.lists(self, team_id: Str, quizzer_id: Str) -> Bool {
  stored = @rosters.row(team_id) else return false
  roster = stored.read(private_rows.read_as(team_id)) else return false
  roster.quizzers.any(quizzer => quizzer.id == quizzer_id)
}

// Whether a quizzer is on a team's roster under this name.
pub spec fn State.lists_as(self, team_id: Str, quizzer_id: Str, name: Str) -> Bool {
  stored = @rosters.row(team_id) else return false
  roster = stored.read(private_rows.read_as(team_id)) else return false
  roster.quizzers.any(quizzer => quizzer.id == quizzer_id and quizzer.name == name)
}

spec fn State.no_official_coaches(self) -> Bool {
  every id: Text {
    if @matches.row(id) is some(saved) { @no_official_coaches_in(saved) }
  }
}

// Once a match is over, its officials are free to coach.
spec fn State.no_official_coaches_in(self, saved: Match) -> Bool {
  saved.sheet.phase is :final or every team_id in saved.sheet.team_ids {
    if @teams.row(team_id)?.coach_id is some(coach_id) {
      saved.quizmaster_id != coach_id and saved.scorekeeper_id != coach_id
    }
  }
}
