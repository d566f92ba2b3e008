// What the server saves, and the rules that it follows. Rows are held in memory, and each change is
// synced to a log on disk before the reply is sent.
import unicode
import server/members
import server/private_rows { Private }
import server/saved_state
import server/store
import ../share/rulebook { max_roster }
import ./roles { Role }

// A form shows the message that follows each `where`.
pub type UserName = Text
  where not it.is_blank() and it.char_count() <= 100, "Enter a name of up to 100 characters."

pub type TeamName = Text
  where not it.is_blank() and it.char_count() <= 40, "Enter a name of up to 40 characters."

pub type Church = Text where it.char_count() <= 60, "Keep the church's name to 60 characters."

pub data Team { name: TeamName, church: Church, coach_id: Text? }

pub data TeamIndexes { name: store.Index<Text> }

pub TeamIndexes is store.Indexes<Text, Team> {
  fn add_keys(edit self, _id: Text, team: Team) { @name.add_unique(unicode.name_key(team.name)) }
}

pub type QuizzerName = Text
  where not it.is_blank() and it.char_count() <= 40, "Enter a name of up to 40 characters."

pub data Quizzer { id: Text, name: QuizzerName, is_playing: Bool = true }
pub data Roster { quizzers: List<Quizzer> } where quizzers.size <= max_roster

pub type State {
  // By user id. Show these to others, and not email addresses.
  pub names: store.Table<Text, UserName> = store.Table(),
  pub teams: store.Table<Text, Team, store.InMemory, TeamIndexes> = store.Table(),  // by id

  // By team id. The quizzers are children, so their names are saved only here, and are private.
  pub rosters: store.Table<Text, Private<Roster>> = store.Table(),
}

pub State is store.Tables

pub const database = saved_state.Database<State>.new()

// Users sign in with an email address that they've shown is theirs. Their session is in a cookie.
pub const store_options: saved_state.Options = saved_state.Options {
  members: members.Options {
    token_transport: :cookie,
    names: :confirmed_emails,
    // So that an admin who leaves can be removed by another. Any admin can then demote or disable
    // the rest, so say that in your README.
    top_role: Role.admin.rank(),
  },
}

pub State is saved_state.Stored {
  keeps_members = true
  keeps_jobs = true
  staff_role = Role.organizer.rank()  // The lowest rank for an export that takes `Staff`.

  // This runs after every change, whichever mutation, job or sign-up made it. If a rule is broken,
  // nothing is saved.
  fn rules(before: State, after: State, edit tx: saved_state.Tx) {
    State { names, teams, rosters } = after
    is_organizer = tx.role >= Role.organizer.rank()

    only_own_name = names.all_changes(before.names, (member_id, _, _) => member_id == tx.user_id)
    tx.guard_rule("only an organizer can set someone else's name", only_own_name or is_organizer)

    teams_by_organizer = teams.all_changes(before.teams, (_, _, _) => is_organizer)
    tx.guard_rule("only an organizer can change a team", teams_by_organizer)

    rosters_by_coach = rosters.all_changes(before.rosters, (team_id, _, _) => {
      is_organizer or before.teams.get(team_id)?.coach_id == tx.user_id
    })

    tx.guard_rule("only its coach or an organizer can change a roster", rosters_by_coach)
  }
}
