// The league's teams, which organizers keep.
import calls { Edit, Seen }
import server/backend { Staff, Tx, User }
import ./access
import ./account
import ./names
import ./people
import ./state { Church, State, Team, TeamName }

// What an organizer fills in.
pub data TeamDetails { name: TeamName, church: Church, coach_id: Text? }

pub data ShownTeam { key id: Text, details: TeamDetails, coach: Text?, is_mine: Bool }

fn details_of(team: Team) -> TeamDetails {
  TeamDetails { name: team.name, church: team.church, coach_id: team.coach_id }
}

fn shown(db: State, member: access.Member, id: Str, team: Team) -> ShownTeam {
  ShownTeam {
    id,
    details: details_of(team),
    coach: team.coach_id.map(coach_id => account.name_of(db, coach_id)),
    is_mine: access.coaches(member, team),
  }
}

export query list(user: User, db: State) -> List<ShownTeam> {
  member = access.viewer(user)
  access.teams(db, member).map(((id, team)) => shown(db, member, id, team))
}

export query one(user: User, db: State, id: Text) -> ShownTeam {
  member = access.viewer(user)
  shown(db, member, id, access.team(db, member, id))
}

export mutation add(_: Staff, edit db: State, edit tx: Tx, details: TeamDetails) -> Text {
  access.check_organizer(access.author(tx))
  people.check_can_serve(tx, details.coach_id, field: "coach_id")
  id = tx.new_id()
  save(edit db, id, details)
  id
}

export mutation update(
  _: Staff,
  edit db: State,
  edit tx: Tx,
  id: Text,
  change: Edit<TeamDetails>,
) -> TeamDetails {
  saved = access.team_to_change(db, access.author(tx), id)
  details = change.over(details_of(saved))
  if details.coach_id != saved.coach_id {
    people.check_can_serve(tx, details.coach_id, field: "coach_id")
  }

  save(edit db, id, details)
  details
}

fn save(edit db: State, id: Str, details: TeamDetails) {
  TeamDetails { name, church, coach_id } = details
  teams = db.teams.all().to_list()
  if teams.any(((other_id, other)) => other_id != id and names.look_alike(other.name, name)) {
    fail calls.invalid("Another team has that name.", field: "name")
  }

  db.teams.put(id, Team { name, church, coach_id })
}

export mutation delete(_: Staff, edit db: State, edit tx: Tx, id: Text, seen: Seen<TeamDetails>) {
  seen.check_unchanged(details_of(access.team_to_change(db, access.author(tx), id)))
  if db.matches.count_by(it => it.team, id) > 0 {
    fail calls.invalid("This team is in a match, so it can't be deleted.")
  }

  db.teams.remove(id)
  db.rosters.remove(id)
}
