// The rule that a quizzer keeps their name while their match is under way. The scorekeeper goes by
// names, so a retired quizzer could otherwise score under a teammate's.
part of state

// This is an invariant only because `State.rules` may not look inside a roster.
fn invariants_on_renaming(before: State, after: State, edit checks: saved_state.Checks) {
  names_stay = checks.keeps_rule(
    "a quizzer keeps their name while their match is under way",
    after.rosters.all_changes(
      before.rosters,
      (team_id, _, _) => after.keeps_names_in_play(before, team_id),
    ),
  )
  proved require names_stay
}

// Whether everyone on a team's roster who is in a match that's under way has the name that they had
// `before`.
fn State.keeps_names_in_play(self, before: State, team_id: Str) -> Bool {
  not before.any_quizzer(team_id, quizzer => {
    not @has_name(team_id, quizzer) and @is_in_play(team_id, quizzer.id)
  })
}

fn State.has_name(self, team_id: Str, named: Quizzer) -> Bool {
  claim result == @lists_as(team_id, named.id, named.name)

  @any_quizzer(team_id, quizzer => quizzer.id == named.id and quizzer.name == named.name)
}

// Whether a quizzer has a seat in one of a team's matches that's under way.
pub fn State.is_in_play(self, team_id: Str, quizzer_id: Str) -> Bool {
  claim result == any id: Text {
    @matches.row(id) is some(saved)
      and saved.sheet.phase is :playing
      and saved.sheet.team_ids.has(team_id)
      and saved.sheet.is_seated(quizzer_id)
  }

  @any_match(team_id, played => played.phase is :playing and played.is_seated(quizzer_id))
}
