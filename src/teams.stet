// The league's teams.
import server/backend { User }
import ./access
import ./state { State }

pub data ListedTeam { key id: Text, name: Text, church: Text }

export query list(user: User, db: State) -> List<ListedTeam> {
  access.teams(db, access.viewer(user))
    .map(((id, team)) => ListedTeam { id, name: team.name, church: team.church })
}
