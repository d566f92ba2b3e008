// What a match refers to: its teams, and the quizzers in its seats. The screens and the standings
// look these up, and panic if one is missing. `State.invariants` sees to it that none is.
part of state

// What's true of all the saved rows.
pub spec fn State.is_valid(self) -> Bool {
  (every id: Text {
    if @rosters.row(id) is some(stored) { stored.owner == id }
  })
    and every id: Text {
      if @matches.row(id) is some(saved) { @has_all_of(saved.sheet) }
    }
}

pub spec fn State.has_all_of(self, played: Sheet) -> Bool {
  (every team_id in played.team_ids { @teams.row(team_id) is not none })
    and every seat in played.seats {
      seat.side < played.team_ids.size and @lists(played.team_ids[seat.side], seat.quizzer_id)
    }
}

// Whether a quizzer is on a team's roster.
pub spec fn State.lists(self, team_id: Str, quizzer_id: Str) -> Bool {
  stored = @rosters.row(team_id) else return false
  roster = stored.read(private_rows.read_as(team_id)) else return false
  roster.quizzers.any(quizzer => quizzer.id == quizzer_id)
}

// Whether a quizzer is on a team's roster under this name.
pub spec fn State.lists_as(self, team_id: Str, quizzer_id: Str, name: Str) -> Bool {
  stored = @rosters.row(team_id) else return false
  roster = stored.read(private_rows.read_as(team_id)) else return false
  roster.quizzers.any(quizzer => quizzer.id == quizzer_id and quizzer.name == name)
}

pub proof fn new_state_is_valid() { claim State {}.is_valid() }

fn State.is_on_roster(self, team_id: Str, quizzer_id: Str) -> Bool {
  claim result == @lists(team_id, quizzer_id)

  stored = @rosters.get(team_id) else return false
  roster = stored.read(private_rows.read_as(team_id)) else return false
  roster.quizzers.any(quizzer => quizzer.id == quizzer_id)
}

// Whether each seat is for a quizzer of the team on that side.
fn State.are_on_rosters(self, team_ids: [Text], seats: [Seat]) -> Bool {
  seats.all(seat => {
    seat.side < team_ids.size and @is_on_roster(team_ids[seat.side], seat.quizzer_id)
  })
}

fn State.has_valid_rows(self) -> Bool {
  claim if result { @is_valid() }

  @rosters.all().to_list().all(((team_id, stored)) => stored.owner == team_id)
    and @matches.all().values().all(saved => {
      saved.sheet.team_ids.all(team_id => @teams.has(team_id))
        and @are_on_rosters(saved.sheet.team_ids, saved.sheet.seats)
    })
}

// Whether everyone who has left a team's roster since `before` has no seat in any of its matches.
fn State.keeps_seated_quizzers(self, before: State, team_id: Str) -> Bool {
  claim result == every quizzer_id: Text {
    if before.lists(team_id, quizzer_id) and not @lists(team_id, quizzer_id) {
      not @has_seated(team_id, quizzer_id)
    }
  }

  stored = before.rosters.get(team_id) else return true
  roster = stored.read(private_rows.read_as(team_id)) else return true
  roster.quizzers.all(
    quizzer => @is_on_roster(team_id, quizzer.id) or not @has_seated(team_id, quizzer.id)
  )
}

// Whether a quizzer has a seat in any of a team's matches.
pub fn State.has_seated(self, team_id: Str, quizzer_id: Str) -> Bool {
  // The invariants and rosters.remove both call this, so only this claim would notice a mistake.
  claim result == any id: Text {
    @matches.row(id) is some(saved)
      and saved.sheet.team_ids.has(team_id)
      and saved.sheet.is_seated(quizzer_id)
  }

  @matches
    .all_with_key(it => it.team, team_id)
    .values()
    .any(saved => saved.sheet.is_seated(quizzer_id))
}

// Whether everyone on a team's roster who is in a match that's under way has the name that they had
// `before`.
fn State.keeps_names_in_play(self, before: State, team_id: Str) -> Bool {
  stored = before.rosters.get(team_id) else return true
  roster = stored.read(private_rows.read_as(team_id)) else return true
  roster.quizzers.all(
    quizzer => @has_name(team_id, quizzer) or not @is_in_play(team_id, quizzer.id)
  )
}

fn State.has_name(self, team_id: Str, named: Quizzer) -> Bool {
  claim result == @lists_as(team_id, named.id, named.name)

  stored = @rosters.get(team_id) else return false
  roster = stored.read(private_rows.read_as(team_id)) else return false
  roster.quizzers.any(quizzer => quizzer.id == named.id and quizzer.name == named.name)
}

// Whether a quizzer has a seat in one of a team's matches that's under way.
pub fn State.is_in_play(self, team_id: Str, quizzer_id: Str) -> Bool {
  claim result == any id: Text {
    @matches.row(id) is some(saved)
      and saved.sheet.phase is :playing
      and saved.sheet.team_ids.has(team_id)
      and saved.sheet.is_seated(quizzer_id)
  }

  @matches
    .all_with_key(it => it.team, team_id)
    .values()
    .any(saved => saved.sheet.phase is :playing and saved.sheet.is_seated(quizzer_id))
}
