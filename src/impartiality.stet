// The rule that nobody is an official of an unfinished match in which they coach.
part of state

fn invariants_on_impartiality(before: State, after: State, edit checks: saved_state.Checks) {
  // Teams seldom change, so such a change tests every match.
  is_impartial = if is_start(before)
      or not after.teams.all_changes(before.teams, (_, _, _) => false) {
    after.has_impartial_rows()
  } else {
    after.matches.all_changes(before.matches, (_, _, changed) => {
      after.is_impartial(changed else return true)
    })
  }

  checks.guard_rule(
    "officials don't coach",
    is_impartial,
    message: "Nobody can be an official of a match in which they coach.",
  )

  // That check misses no change.
  proved require if before.no_official_coaches() and is_impartial and checks.have_passed() {
    after.no_official_coaches()
  }
}

fn State.has_impartial_rows(self) -> Bool {
  claim result == @no_official_coaches()

  @matches.all().values().all(saved => @is_impartial(saved))
}

fn State.is_impartial(self, saved: Match) -> Bool {
  claim result == @no_official_coaches_in(saved)

  saved.sheet.phase is :final or [saved.quizmaster_id, saved.scorekeeper_id].all(official => {
    not @coaches_in(official else return true, saved)
  })
}
