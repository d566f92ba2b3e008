// The rules that every change to the saved data has to follow, by subject.
//
// `keeps_rule` checks a rule on each save, and the `proved require` after it has the prover show
// that no mutation breaks it, including any that's added later. It takes both lines, since a
// `proved require` never runs. Don't move the pair into a helper: a failed proof is reported at the
// `proved require`, and would then no longer say which rule it was.
part of state

pub State is saved_state.Stored {
  keeps_members = true
  keeps_jobs = true
  staff_role = Role.organizer.rank()  // The lowest rank for an export that takes `Staff`.

  // This runs after every change, whichever mutation, job or sign-up made it. If a rule is broken,
  // nothing is saved.
  fn rules(before: State, after: State, edit tx: saved_state.Tx) {
    State { names: _, teams: _, rosters: _, matches: _ } = after  // A new table needs rules too.

    rules_on_people(before, after, edit tx)
    rules_on_teams(before, after, edit tx)
    rules_on_arranging(before, after, edit tx)
    rules_on_seating(before, after, edit tx)
    rules_on_answers(before, after, edit tx)
    rules_on_challenges(before, after, edit tx)
    rules_on_results(before, after, edit tx)

    // No mutation leaves a match without a team or a quizzer, even before the invariants test that.
    if not tx.skips_proof {
      proved require if before.is_valid() { after.is_valid() }
    }
  }

  // These run after every change too, and on all the rows when a new release starts. Each is in
  // the file that it's named for.
  fn invariants(before: State, after: State, edit checks: saved_state.Checks) {
    invariants_on_references(before, after, edit checks)
    invariants_on_renaming(before, after, edit checks)
    proved require if before.is_valid() and checks.have_passed() { after.is_valid() }

    invariants_on_impartiality(before, after, edit checks)
  }
}

fn rules_on_people(before: State, after: State, edit tx: saved_state.Tx) {
  tx.guard_rule(
    "only an organizer can set someone else's name",
    is_organizer(tx) or after.names.all_changes(before.names, (id, _, _) => id == tx.user_id),
  )

  // Anyone can join, so the name that they join with is all that they may save.
  is_member = tx.role >= Role.member.rank()
  renamed_by_member = tx.keeps_rule(
    "only a member can change a name",
    after.names.all_old_rows(before.names, _ => is_member),
  )
  proved require renamed_by_member

  // A coach or an official keeps that title if an admin sends them back to waiting.
  changed_by_member = tx.keeps_rule(
    "only a member can change a roster or a match",
    after.rosters.all_changes(before.rosters, (_, _, _) => is_member)
      and after.matches.all_changes(before.matches, (_, _, _) => is_member),
  )
  proved require changed_by_member
}

fn rules_on_teams(before: State, after: State, edit tx: saved_state.Tx) {
  teams_by_organizer = tx.keeps_rule(
    "only an organizer can change a team",
    after.teams.all_changes(before.teams, (_, _, _) => is_organizer(tx)),
  )
  proved require teams_by_organizer

  rosters_by_coach = tx.keeps_rule(
    "only its coach or an organizer can change a roster",
    after.rosters.all_changes(before.rosters, (team_id, _, _) => {
      is_organizer(tx) or before.teams.get(team_id)?.coach_id == tx.user_id
    }),
  )
  proved require rosters_by_coach
}

fn rules_on_arranging(before: State, after: State, edit tx: saved_state.Tx) {
  arranged_by_organizer = tx.keeps_rule(
    "only an organizer can arrange a match",
    after.matches.all_changes(before.matches, (_, old_match, new_match) => {
      match (old_match, new_match) {
        (some(was), some(now)) => is_organizer(tx) or match_rules.is_arranged_alike(was, now)
        (some(was), none) => is_organizer(tx) and not was.sheet.has_open_challenge()
        (none, some(now)) => is_organizer(tx) and now.sheet.phase is :scheduled
        (none, none) => true
      }
    }),
  )
  proved require arranged_by_organizer

  revision_rises = tx.keeps_rule(
    "every change to a match raises its revision",
    all_edits(before, after, (was, now) => now.revision > was.revision),
  )
  proved require revision_rises

  terms_are_fixed = tx.keeps_rule(
    "a match that has started keeps its teams, length, rebounds and officials",
    all_edits(before, after, match_rules.keeps_its_terms),
  )
  proved require terms_are_fixed
}

fn rules_on_seating(before: State, after: State, edit tx: saved_state.Tx) {
  starts_ready = tx.keeps_rule(
    "a match starts with both officials and a quizzer on each bench",
    all_edits(before, after, match_rules.starts_ready),
  )
  proved require starts_ready

  seated_by_official = tx.keeps_rule(
    "only an official starts a match or seats a quizzer",
    all_edits(before, after, (was, now) => {
      was.quizmaster_id == tx.user_id
        or was.scorekeeper_id == tx.user_id
        or not match_rules.has_new_seating(was.sheet, now.sheet)
    }),
  )
  proved require seated_by_official

  benches_fit = tx.keeps_rule(
    "a team seats at most 20 in a match",
    all_edits(before, after, (was, now) => match_rules.overfills_no_bench(was.sheet, now.sheet)),
  )
  proved require benches_fit
}

fn rules_on_answers(before: State, after: State, edit tx: saved_state.Tx) {
  recorded_by_scorekeeper = tx.keeps_rule(
    "only the scorekeeper records or corrects answers",
    all_edits(before, after, (was, now) => {
      was.scorekeeper_id == tx.user_id or has_same_answers(was.sheet, now.sheet)
    }),
  )
  proved require recorded_by_scorekeeper

  waits_for_decision = tx.keeps_rule(
    "no answer changes while a challenge is open",
    all_edits(before, after, (was, now) => {
      not was.sheet.has_open_challenge() or has_same_answers(was.sheet, now.sheet)
    }),
  )
  proved require waits_for_decision

  one_answer_at_a_time = tx.keeps_rule(
    "an answer is only added or taken back at the end, or corrected to a teammate",
    all_edits(before, after, (was, now) => {
      match_rules.keeps_earlier_answers(was.sheet, now.sheet)
        or match_rules.is_correction(was.sheet, now.sheet)
    }),
  )
  proved require one_answer_at_a_time
}

fn rules_on_challenges(before: State, after: State, edit tx: saved_state.Tx) {
  challenged_by_coach = tx.keeps_rule(
    "only a coach can challenge, and only the latest ruling",
    all_edits(before, after, (was, now) => {
      is_coach = before.coaches_in(tx.user_id, was)
      match_rules.challenges_are_in_order(was.sheet, now.sheet, tx.user_id, is_coach)
    }),
  )
  proved require challenged_by_coach

  decided_by_quizmaster = tx.keeps_rule(
    "only the quizmaster decides a challenge",
    all_edits(before, after, (was, now) => {
      is_quizmaster = was.quizmaster_id == tx.user_id
      match_rules.decisions_are_in_order(was.sheet, now.sheet, tx.user_id, is_quizmaster)
    }),
  )
  proved require decided_by_quizmaster

  // An organizer can change both a team's coach and the quizmaster while a challenge is open.
  decided_by_another = tx.keeps_rule(
    "nobody decides their own challenge",
    all_edits(before, after, (was, now) => {
      match_rules.decisions_are_impartial(was.sheet, now.sheet)
    }),
  )
  proved require decided_by_another

  nothing_undone = tx.keeps_rule(
    "no challenge, decision or seat is taken away or rewritten",
    all_edits(before, after, (was, now) => {
      match_rules.keeps_challenges(was.sheet, now.sheet)
        and match_rules.keeps_seats(was.sheet, now.sheet)
    }),
  )
  proved require nothing_undone
}

fn rules_on_results(before: State, after: State, edit tx: saved_state.Tx) {
  final_is_final = tx.keeps_rule(
    "only the quizmaster makes a result final, and then it's fixed",
    all_edits(before, after, (was, now) => {
      match (was.sheet.phase, now.sheet.phase) {
        (:final, _) => now == was
        (_, :final) => was.quizmaster_id == tx.user_id
          and not was.sheet.has_open_challenge()
          and not was.sheet.has_open_rebound()
          and now.sheet == Sheet { ..was.sheet, phase: :final }
        else => true
      }
    }),
  )
  proved require final_is_final
}

fn is_organizer(tx: saved_state.Tx) -> Bool { tx.role >= Role.organizer.rank() }

// Tests each match that a change has edited, as it was and as it is now.
fn all_edits(before: State, after: State, rule: fn(Match, Match) -> Bool) -> Bool {
  after.matches.all_changes(before.matches, (_, old_match, new_match) => {
    rule(old_match else return true, new_match else return true)
  })
}
