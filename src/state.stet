// What the server saves. Rows are held in memory, and each change is synced to a log on disk before
// the reply is sent. rules.stet says how they may change.
part impartiality
part references
part renaming
part rules
part state_proofs
part state_specs

import time
import unicode
import server/members
import server/private_rows { Private }
import server/saved_state
import server/store
import ../share/rulebook { max_bench, max_roster }
import ./match_rules { has_same_answers }
import ./roles { Role }
import ./scoring { Seat }
import ./sheet { Sheet }

// A form shows the message that follows each `where`.
pub type UserName = Text
  where not it.is_blank() and it.char_count() <= 100, "Enter a name of up to 100 characters."

pub type TeamName = Text
  where not it.is_blank() and it.char_count() <= 40, "Enter a name of up to 40 characters."

pub type Church = Text where it.char_count() <= 60, "Keep the church's name to 60 characters."

pub data Team { name: TeamName, church: Church, coach_id: Text? }

// No mutation can give two teams one name. teams.stet also refuses names that only look alike.
pub data TeamIndexes { name: store.Index<Text> }

pub TeamIndexes is store.Indexes<Text, Team> {
  fn add_keys(edit self, _id: Text, team: Team) { @name.add_unique(unicode.name_key(team.name)) }
}

pub type QuizzerName = Text
  where not it.is_blank() and it.char_count() <= 40, "Enter a name of up to 40 characters."

pub data Quizzer { id: Text, name: QuizzerName, is_playing: Bool = true }

pub data Roster { quizzers: List<Quizzer> }
  where quizzers.size <= max_roster and quizzers.count(quizzer => quizzer.is_playing) <= max_bench

pub type MatchTitle = Text
  where not it.is_blank() and it.char_count() <= 60, "Enter a title of up to 60 characters."

pub type Room = Text where it.char_count() <= 40, "Keep the room's name to 40 characters."

// `revision` goes up with each change, so a screen that's out of date can be told from one that
// only looks the same, as after an answer is taken back.
pub data Match {
  title: MatchTitle,
  day: time.Date,
  starts: time.TimeOfDay,
  room: Room,
  quizmaster_id: Text?,
  scorekeeper_id: Text?,
  sheet: Sheet,
  revision: Int,
}

pub fn Match.has_officials(self) -> Bool {
  @quizmaster_id is not none and @scorekeeper_id is not none
}

// A match's phase, and then when it starts.
pub type Timetable = (Int, time.Date, time.TimeOfDay)

pub data MatchIndexes { timetable: store.Index<Timetable>, team: store.Index<Text> }

pub MatchIndexes is store.Indexes<Text, Match> {
  fn add_keys(edit self, _id: Text, saved: Match) {
    claim every team_id: Text {
      @team.has(team_id) == ((old @team).has(team_id) or saved.sheet.team_ids.has(team_id))
    }

    @timetable.add((Int(saved.sheet.phase), saved.day, saved.starts))
    for team_id in saved.sheet.team_ids { @team.add(team_id) }
  }
}

pub type State {
  // By user id. Show these to others, and not email addresses.
  pub names: store.Table<Text, UserName> = store.Table(),
  pub teams: store.Table<Text, Team, store.InMemory, TeamIndexes> = store.Table(),  // by id

  // By team id. The quizzers are children, so their names are saved only here, and are private.
  pub rosters: store.Table<Text, Private<Roster>> = store.Table(),

  // By id. Only the three methods below write to this, since the claims on stale screens in
  // main.stet follow `put` and `remove`, and wouldn't notice another way, such as `update`.
  pub readonly matches: store.Table<Text, Match, store.InMemory, MatchIndexes> = store.Table(),
}

pub State is store.Tables

pub fn State.insert_match(edit self, id: Str, take added: Match) { @matches.insert(id, added) }
pub fn State.put_match(edit self, id: Str, take changed: Match) { @matches.put(id, changed) }
pub fn State.remove_match(edit self, id: Str) { @matches.remove(id) }

pub const database = saved_state.Database<State>.new()

// Users sign in with an email address that they've shown is theirs. Their session is in a cookie.
pub const store_options: saved_state.Options = saved_state.Options {
  members: members.Options {
    token_transport: :cookie,
    names: :confirmed_emails,
    // So that an admin who leaves can be removed by another. Any admin can then demote or disable
    // the rest.
    top_role: Role.admin.rank(),
  },
}

pub fn State.coaches_in(self, user_id: Str, saved: Match) -> Bool {
  // The rules and access.stet both call this, so only this claim would notice a mistake in it.
  claim result == any id in saved.sheet.team_ids { @teams.row(id)?.coach_id == user_id }

  saved.sheet.team_ids.any(id => @teams.get(id)?.coach_id == user_id)
}
