// What a match refers to: its teams, and the quizzers in its seats. The screens and the standings
// look these up, and panic if one is missing. These invariants see to it that none is.
part of state

fn invariants_on_references(before: State, after: State, edit checks: saved_state.Checks) {
  State { teams, rosters, matches, .. } = after

  checks.guard_rule(
    "a match's teams exist",
    matches.all_new_values(
      before.matches,
      saved => saved.sheet.team_ids,
      ids => ids.all(id => teams.has(id)),
    )
      and teams.all_changes(
        before.teams,
        (id, _, _) => teams.has(id) or matches.count_by(it => it.team, id) == 0,
      ),
  )

  has_rivals = checks.keeps_rule(
    "a match has two or three different teams",
    matches.all_new_values(
      before.matches,
      saved => saved.sheet.team_ids,
      ids => 2 <= ids.size <= 3 and every i in 0..ids.size {
        every j in 0..i { ids[i] != ids[j] }
      },
    ),
  )
  proved require has_rivals

  checks.guard_rule(
    "a team owns its roster",
    rosters.all_changes(before.rosters, (team_id, _, changed) => {
      changed is none or changed?.owner == team_id
    }),
  )

  checks.guard_rule(
    "a seat is for a quizzer of the team on that side",
    matches.all_new_values(
      before.matches,
      saved => (saved.sheet.team_ids, saved.sheet.seats),
      ((team_ids, seats)) => after.are_on_rosters(team_ids, seats),
    ),
  )

  checks.guard_rule(
    "a quizzer who has been seated stays on the roster",
    rosters.all_changes(before.rosters, (team_id, _, _) => {
      after.keeps_seated_quizzers(before, team_id)
    }),
  )

  // The prover can't follow the rules above through a start, so that tests the rows plainly too.
  checks.guard_rule("the saved rows are valid", not is_start(before) or after.has_valid_rows())
}

// A new release checks the saved rows as one change from an empty state.
fn is_start(before: State) -> Bool { before.matches.size() == 0 and before.rosters.size() == 0 }

fn State.is_on_roster(self, team_id: Str, quizzer_id: Str) -> Bool {
  claim result == @lists(team_id, quizzer_id)

  @any_quizzer(team_id, quizzer => quizzer.id == quizzer_id)
}

// Whether each seat is for a quizzer of the team on that side.
fn State.are_on_rosters(self, team_ids: [Text], seats: [Seat]) -> Bool {
  seats.all(seat => {
    seat.side < team_ids.size and @is_on_roster(team_ids[seat.side], seat.quizzer_id)
  })
}

fn State.has_valid_rows(self) -> Bool {
  claim if result { @is_valid() }

  @rosters.all().to_list().all(((team_id, stored)) => stored.owner == team_id)
    and @matches.all().values().all(saved => {
      saved.sheet.team_ids.all(team_id => @teams.has(team_id))
        and @are_on_rosters(saved.sheet.team_ids, saved.sheet.seats)
    })
}

// Whether everyone who has left a team's roster since `before` has no seat in any of its matches.
fn State.keeps_seated_quizzers(self, before: State, team_id: Str) -> Bool {
  claim result == every quizzer_id: Text {
    if before.lists(team_id, quizzer_id) and not @lists(team_id, quizzer_id) {
      not @has_seated(team_id, quizzer_id)
    }
  }

  not before.any_quizzer(team_id, quizzer => {
    not @is_on_roster(team_id, quizzer.id) and @has_seated(team_id, quizzer.id)
  })
}

// Whether a quizzer has a seat in any of a team's matches.
pub fn State.has_seated(self, team_id: Str, quizzer_id: Str) -> Bool {
  // The invariants and rosters.remove both call this, so only this claim would notice a mistake.
  claim result == any id: Text {
    @matches.row(id) is some(saved)
      and saved.sheet.team_ids.has(team_id)
      and saved.sheet.is_seated(quizzer_id)
  }

  @any_match(team_id, played => played.is_seated(quizzer_id))
}

// This is the invariants' one way into a roster. A team that has no roster has no quizzers.
fn State.any_quizzer(self, team_id: Str, test: fn(Quizzer) -> Bool) -> Bool {
  stored = @rosters.get(team_id) else return false
  roster = stored.read(private_rows.read_as(team_id)) else return false
  roster.quizzers.any(test)
}

fn State.any_match(self, team_id: Str, test: fn(Sheet) -> Bool) -> Bool {
  @matches.all_with_key(it => it.team, team_id).values().any(saved => test(saved.sheet))
}
