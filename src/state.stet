// What the server saves, and the rules that it follows. Rows are held in memory, and each change is
// synced to a log on disk before the reply is sent.
import time
import unicode
import server/members
import server/private_rows { Private }
import server/saved_state
import server/store
import ../share/rulebook { max_roster }
import ./match_rules { has_same_answers }
import ./roles { Role }
import ./sheet { Sheet }

// A form shows the message that follows each `where`.
pub type UserName = Text
  where not it.is_blank() and it.char_count() <= 100, "Enter a name of up to 100 characters."

pub type TeamName = Text
  where not it.is_blank() and it.char_count() <= 40, "Enter a name of up to 40 characters."

pub type Church = Text where it.char_count() <= 60, "Keep the church's name to 60 characters."

pub data Team { name: TeamName, church: Church, coach_id: Text? }

pub data TeamIndexes { name: store.Index<Text> }

pub TeamIndexes is store.Indexes<Text, Team> {
  fn add_keys(edit self, _id: Text, team: Team) { @name.add_unique(unicode.name_key(team.name)) }
}

pub type QuizzerName = Text
  where not it.is_blank() and it.char_count() <= 40, "Enter a name of up to 40 characters."

pub data Quizzer { id: Text, name: QuizzerName, is_playing: Bool = true }
pub data Roster { quizzers: List<Quizzer> } where quizzers.size <= max_roster

pub type MatchTitle = Text
  where not it.is_blank() and it.char_count() <= 60, "Enter a title of up to 60 characters."

pub type Room = Text where it.char_count() <= 40, "Keep the room's name to 40 characters."

// `revision` goes up with each change, so a screen that's out of date can be told from one that
// only looks the same, as after an answer is taken back.
pub data Match {
  title: MatchTitle,
  day: time.Date,
  starts: time.TimeOfDay,
  room: Room,
  quizmaster_id: Text?,
  scorekeeper_id: Text?,
  sheet: Sheet,
  revision: Int,
}

pub fn Match.has_officials(self) -> Bool {
  @quizmaster_id is not none and @scorekeeper_id is not none
}

// A match's phase, and then when it starts.
pub type Timetable = (Int, time.Date, time.TimeOfDay)

pub data MatchIndexes { timetable: store.Index<Timetable>, team: store.Index<Text> }

pub MatchIndexes is store.Indexes<Text, Match> {
  fn add_keys(edit self, _id: Text, saved: Match) {
    @timetable.add((Int(saved.sheet.phase), saved.day, saved.starts))
    for team_id in saved.sheet.team_ids { @team.add(team_id) }
  }
}

pub type State {
  // By user id. Show these to others, and not email addresses.
  pub names: store.Table<Text, UserName> = store.Table(),
  pub teams: store.Table<Text, Team, store.InMemory, TeamIndexes> = store.Table(),  // by id

  // By team id. The quizzers are children, so their names are saved only here, and are private.
  pub rosters: store.Table<Text, Private<Roster>> = store.Table(),
  pub matches: store.Table<Text, Match, store.InMemory, MatchIndexes> = store.Table(),  // by id
}

pub State is store.Tables

pub const database = saved_state.Database<State>.new()

// Users sign in with an email address that they've shown is theirs. Their session is in a cookie.
pub const store_options: saved_state.Options = saved_state.Options {
  members: members.Options {
    token_transport: :cookie,
    names: :confirmed_emails,
    // So that an admin who leaves can be removed by another. Any admin can then demote or disable
    // the rest, so say that in your README.
    top_role: Role.admin.rank(),
  },
}

pub State is saved_state.Stored {
  keeps_members = true
  keeps_jobs = true
  staff_role = Role.organizer.rank()  // The lowest rank for an export that takes `Staff`.

  // This runs after every change, whichever mutation, job or sign-up made it. If a rule is broken,
  // nothing is saved.
  fn rules(before: State, after: State, edit tx: saved_state.Tx) {
    State { names, teams, rosters, matches } = after
    is_organizer = tx.role >= Role.organizer.rank()

    only_own_name = names.all_changes(before.names, (member_id, _, _) => member_id == tx.user_id)
    tx.guard_rule("only an organizer can set someone else's name", only_own_name or is_organizer)

    teams_by_organizer = teams.all_changes(before.teams, (_, _, _) => is_organizer)
    kept_teams_by_organizer =
      tx.keeps_rule("only an organizer can change a team", teams_by_organizer)
    proved require kept_teams_by_organizer

    rosters_by_coach = rosters.all_changes(before.rosters, (team_id, _, _) => {
      is_organizer or before.teams.get(team_id)?.coach_id == tx.user_id
    })

    kept_rosters_by_coach =
      tx.keeps_rule("only its coach or an organizer can change a roster", rosters_by_coach)
    proved require kept_rosters_by_coach

    arranged_by_organizer = matches.all_changes(before.matches, (_, old_match, new_match) => {
      match (old_match, new_match) {
        (some(was), some(now)) => is_organizer or match_rules.is_arranged_alike(was, now)
        (some(was), none) => is_organizer and not was.sheet.has_open_challenge()
        (none, some(now)) => is_organizer and now.sheet.plays.is_empty()
        (none, none) => true
      }
    })

    kept_arranged_by_organizer =
      tx.keeps_rule("only an organizer can arrange a match", arranged_by_organizer)
    proved require kept_arranged_by_organizer

    recorded_by_scorekeeper = all_edits(before, after, (was, now) => {
      was.scorekeeper_id == tx.user_id or has_same_answers(was.sheet, now.sheet)
    })

    kept_recorded_by_scorekeeper =
      tx.keeps_rule("only the scorekeeper records answers", recorded_by_scorekeeper)
    proved require kept_recorded_by_scorekeeper

    waits_for_decision = all_edits(before, after, (was, now) => {
      not was.sheet.has_open_challenge() or has_same_answers(was.sheet, now.sheet)
    })

    kept_waits_for_decision =
      tx.keeps_rule("no answer is recorded while a challenge is open", waits_for_decision)
    proved require kept_waits_for_decision

    challenged_by_coach = all_edits(before, after, (was, now) => {
      match_rules.challenges_are_in_order(was.sheet, now.sheet, before.coaches_in(tx.user_id, was))
    })

    kept_challenged_by_coach =
      tx.keeps_rule("only a coach can challenge, and only the latest ruling", challenged_by_coach)
    proved require kept_challenged_by_coach

    decided_by_quizmaster = all_edits(before, after, (was, now) => {
      was.quizmaster_id == tx.user_id or not match_rules.has_new_decision(was.sheet, now.sheet)
    })

    kept_decided_by_quizmaster =
      tx.keeps_rule("only the quizmaster decides a challenge", decided_by_quizmaster)
    proved require kept_decided_by_quizmaster

    nothing_undone = all_edits(before, after, (was, now) => {
      match_rules.keeps_challenges(was.sheet, now.sheet)
        and match_rules.keeps_seats(was.sheet, now.sheet)
    })

    kept_nothing_undone =
      tx.keeps_rule("no challenge, decision or seat is taken away", nothing_undone)
    proved require kept_nothing_undone

    final_is_final = all_edits(
      before,
      after,
      (was, now) => match (was.sheet.phase, now.sheet.phase) {
        (:final, _) => now == was
        (_, :final) => was.quizmaster_id == tx.user_id and not now.sheet.has_open_challenge()
        else => true
      },
    )
    kept_final_is_final =
      tx.keeps_rule("only the quizmaster makes a result final, and then it's fixed", final_is_final)
    proved require kept_final_is_final
  }

  // These run after every change too, and on all the rows when a new release starts.
  fn invariants(before: State, after: State, edit checks: saved_state.Checks) {
    State { teams, matches, .. } = after

    teams_exist = matches.all_new_values(
      before.matches,
      saved => saved.sheet.team_ids,
      ids => ids.all(id => teams.has(id)),
    )
      and teams.all_changes(
        before.teams,
        (id, _, _) => teams.has(id) or matches.count_by(it => it.team, id) == 0,
      )
    checks.guard_rule("a match's teams exist", teams_exist)

    is_impartial = matches.all_changes(before.matches, (_, _, changed) => {
      after.is_impartial(changed else return true)
    })
      and teams.all_changes(before.teams, (id, _, _) => {
        matches.all_with_key(it => it.team, id).values().all(saved => after.is_impartial(saved))
      })

    checks.guard_rule(
      "officials don't coach",
      is_impartial,
      message: "Nobody can be an official of a match in which they coach.",
    )
  }
}

// Tests each match that a change has edited, as it was and as it is now.
fn all_edits(before: State, after: State, rule: fn(Match, Match) -> Bool) -> Bool {
  after.matches.all_changes(before.matches, (_, old_match, new_match) => {
    rule(old_match else return true, new_match else return true)
  })
}

pub fn State.coaches_in(self, user_id: Str, saved: Match) -> Bool {
  // The rules and access.stet both call this, so only this claim would notice a mistake in it.
  claim result == any id in saved.sheet.team_ids { @teams.row(id)?.coach_id == user_id }

  saved.sheet.team_ids.any(id => @teams.get(id)?.coach_id == user_id)
}

// Once a match is over, its officials are free to coach.
fn State.is_impartial(self, saved: Match) -> Bool {
  saved.sheet.phase is :final or [saved.quizmaster_id, saved.scorekeeper_id].all(official => {
    not @coaches_in(official else return true, saved)
  })
}
