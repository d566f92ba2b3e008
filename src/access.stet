// Who may see and do what. Queries and mutations get their rows from these functions, and don't
// test the user themselves.
import calls
import server/backend { Tx, User }
import server/private_rows
import server/store
import ./roles { Role }
import ./sheet { Phase }
import ./state { Match, Quizzer, State, Team, Timetable }

// Someone who has been let in to the league. Only this module can make one.
pub check Member { pub readonly id: Text, pub readonly is_organizer: Bool }

// The member who is making a query.
pub fn viewer(user: User) -> Member { admit(user.id, user.role) }

// The member who is making a change. It's taken from `tx`, which is what `State.rules` goes by.
pub fn author(tx: Tx) -> Member { admit(tx.user_id, tx.role) }

pub fn is_let_in(rank: Int) -> Bool { rank >= Role.member.rank() }

pub const ask_to_be_let_in = "You've joined. Now ask an organizer to let you in."

fn admit(id: Str, rank: Int) -> Member {
  claim succeeds == (rank >= Role.member.rank())

  if not is_let_in(rank) { fail calls.forbidden(ask_to_be_let_in).with_code("waiting") }

  Member { id, is_organizer: rank >= Role.organizer.rank() }
}

pub fn check_organizer(member: Member) {
  if not member.is_organizer { fail calls.forbidden("Only an organizer can do that.") }
}

// ## Teams

pub fn teams(db: State, _member: Member) -> List<(Text, Team)> { db.teams.all().to_list() }

pub fn team(db: State, _member: Member, id: Str) -> Team {
  db.teams.get(id) else fail calls.not_found("There's no such team. It may have been deleted.")
}

pub fn team_to_change(db: State, member: Member, id: Str) -> Team {
  check_organizer(member)
  team(db, member, id)
}

pub fn coaches(member: Member, coached: Team) -> Bool { coached.coach_id == member.id }

// ## Rosters

// This is the only way to a quizzer's name, and any member may take it.
pub fn roster(db: State, _member: Member, team_id: Str) -> List<Quizzer> {
  stored = db.rosters.get(team_id) else return []
  stored.read(private_rows.read_as(team_id))?.quizzers else panic("a team owns its roster")
}

pub fn keeps_roster(member: Member, kept: Team) -> Bool {
  member.is_organizer or coaches(member, kept)
}

pub fn roster_to_change(db: State, member: Member, team_id: Str) -> List<Quizzer> {
  if not keeps_roster(member, team(db, member, team_id)) {
    fail calls.forbidden("Only this team's coach or an organizer can change its roster.")
  }

  roster(db, member, team_id)
}

// ## Matches

pub type Duty = quizmaster | scorekeeper | coach

pub fn has_duty(db: State, member: Member, saved: Match, duty: Duty) -> Bool {
  match duty {
    :quizmaster => saved.quizmaster_id == member.id
    :scorekeeper => saved.scorekeeper_id == member.id
    :coach => db.coaches_in(member.id, saved)
  }
}

pub type Step =
  | start
  | seat_late_arrival
  | record
  | take_back
  | correct
  | challenge
  | decide
  | finish

table is_job_of(duty: Duty, step: Step) -> Bool {
  :quizmaster or :scorekeeper | :start or :seat_late_arrival      => true
  :scorekeeper                | :record or :take_back or :correct => true
  :coach                      | :challenge                        => true
  :quizmaster                 | :decide or :finish                => true
  _                           | _                                 => false
}

table whose_job(step: Step) -> Str {
  :start or :seat_late_arrival      => "Only this match's quizmaster or scorekeeper can do that."
  :record or :take_back or :correct => "Only this match's scorekeeper can do that."
  :challenge                        => "Only the coach of a team in this match can challenge a ruling."
  :decide or :finish                => "Only this match's quizmaster can do that."
}

pub fn may_take(db: State, member: Member, saved: Match, step: Step) -> Bool {
  Duty.all.any(duty => is_job_of(duty, step) and has_duty(db, member, saved, duty))
}

// The matches in one phase, from the earliest.
pub fn matches_in(
  db: State,
  _member: Member,
  phase: Phase,
) -> store.Iter<Text, Match, store.InMemory, store.ByIndex<Timetable>> {
  from db
  claim not result.has_started

  db.matches.all_by(it => it.timetable).under(Int(phase))
}

pub fn matches_of(db: State, _member: Member, team_id: Str) -> List<(Text, Match)> {
  db.matches.all_with_key(it => it.team, team_id).to_list()
}

pub fn match_to_watch(db: State, _member: Member, id: Str) -> Match {
  db.matches.get(id) else fail calls.not_found("There's no such match. It may have been deleted.")
}

pub fn match_to_arrange(db: State, member: Member, id: Str) -> Match {
  check_organizer(member)
  match_to_watch(db, member, id)
}

pub fn match_to_play(db: State, member: Member, id: Str, step: Step) -> Match {
  saved = match_to_watch(db, member, id)
  if not may_take(db, member, saved, step) { fail calls.forbidden(whose_job(step)) }

  // The page still offers this step, so that they're told what to do.
  if step is :decide
      and saved.sheet.has_open_challenge()
      and saved.sheet.plays.last()?.challenge?.coach_id == member.id {
    fail calls.forbidden("You made this challenge, so an organizer has to name another quizmaster.")
  }

  saved
}
