// Who may see and do what. Queries and mutations get their rows from these functions, and don't
// test the user themselves.
import calls
import server/backend { User }
import ./roles { Role }
import ./state { State, Team }

// Someone who has been let in to the league. Only this module can make one.
pub check Member { pub readonly id: Text, pub readonly is_organizer: Bool }

// The member who is making a query.
pub fn viewer(user: User) -> Member { admit(user.id, user.role) }

fn admit(id: Str, rank: Int) -> Member {
  claim succeeds == (rank >= Role.member.rank())

  if rank < Role.member.rank() {
    fail calls.forbidden("You've joined. Now ask an organizer to let you in.")
  }

  Member { id, is_organizer: rank >= Role.organizer.rank() }
}

// ## Teams

pub fn teams(db: State, _member: Member) -> List<(Text, Team)> { db.teams.all().to_list() }
