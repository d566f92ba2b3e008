// Each team's quizzers, whom its coach or an organizer keeps in the order that they sit.
import calls { Edit, Seen }
import server/backend { Tx, User }
import server/private_rows { Private }
import ../share/rulebook { max_bench, max_roster }
import ./access
import ./names
import ./roster_specs { count_playing, keeps }
import ./state { Quizzer, Roster, State }

pub type QuizzerName = state.QuizzerName

pub data ListedQuizzer { key id: Text, name: QuizzerName, is_playing: Bool }
pub data ShownRoster { quizzers: List<ListedQuizzer>, may_change: Bool }

export query of_team(user: User, db: State, team_id: Text) -> ShownRoster {
  member = access.viewer(user)
  ShownRoster {
    may_change: access.keeps_roster(member, access.team(db, member, team_id)),
    quizzers: access.roster(db, member, team_id).map(quizzer => ListedQuizzer {
      id: quizzer.id,
      name: quizzer.name,
      is_playing: quizzer.is_playing,
    }),
  }
}

export mutation add(edit db: State, edit tx: Tx, team_id: Text, name: QuizzerName) {
  claim succeeds == keeps(old db, tx, team_id, listed => {
    listed.size < 200
      and count_playing(listed) < 20
      and every other in listed { not names.look_alike(other.name, name) }
  })

  var quizzers = access.roster_to_change(db, access.author(tx), team_id)
  check_name_is_free(quizzers, none, name)
  quizzers.push(Quizzer { id: tx.new_id(), name })
  save(edit db, team_id, quizzers)
}

export mutation rename(
  edit db: State,
  edit tx: Tx,
  id: Text,
  team_id: Text,
  change: Edit<QuizzerName>,
) -> QuizzerName {
  var quizzers = access.roster_to_change(db, access.author(tx), team_id)
  position = position_of(quizzers, id)
  name = change.over(quizzers[position].name)
  if db.is_in_play(team_id, id) {
    fail calls.invalid("This quizzer is in a match that's under way. Rename them once it's final.")
  }

  check_name_is_free(quizzers, id, name)
  quizzers[position].name = name
  save(edit db, team_id, quizzers)
  name
}

export mutation set_playing(
  edit db: State,
  edit tx: Tx,
  id: Text,
  team_id: Text,
  is_playing: Bool,
) {
  claim succeeds == keeps(old db, tx, team_id, listed => {
    listed.find_where(quizzer => quizzer.id == id) is some(at)
      and (not is_playing or listed[at].is_playing or count_playing(listed) < 20)
  })

  var quizzers = access.roster_to_change(db, access.author(tx), team_id)
  position = position_of(quizzers, id)
  quizzers[position].is_playing = is_playing
  save(edit db, team_id, quizzers)
}

// Puts a quizzer just before another, or else last.
export mutation move(edit db: State, edit tx: Tx, id: Text, team_id: Text, before_id: Text?) {
  var quizzers = access.roster_to_change(db, access.author(tx), team_id)
  move_before(edit quizzers, id, before_id)
  save(edit db, team_id, quizzers)
}

fn move_before(edit quizzers: List<Quizzer>, id: Str, before_id: Text?) {
  claim is_permutation(quizzers, old quizzers)
  claim every quizzer in old quizzers {
    any kept in quizzers { kept.id == quizzer.id }
  }

  moved = quizzers.remove(position_of(quizzers, id))
  quizzers.insert(quizzers.find_where(other => other.id == before_id) else quizzers.size, moved)
}

export mutation remove(
  edit db: State,
  edit tx: Tx,
  id: Text,
  team_id: Text,
  seen: Seen<QuizzerName>,
) {
  var quizzers = access.roster_to_change(db, access.author(tx), team_id)
  removed = quizzers.remove(position_of(quizzers, id))
  seen.check_unchanged(removed.name)
  if db.has_seated(team_id, id) {
    fail calls.invalid("{removed.name} has been in a match, so can sit out but can't be removed.")
  }

  save(edit db, team_id, quizzers)
}

pub fn position_of(quizzers: [Quizzer], id: Str) -> Size {
  quizzers.find_where(quizzer => quizzer.id == id)
    else fail calls.not_found("That quizzer is no longer on the roster.")
}

// A scorekeeper has to be able to tell the quizzers on a bench apart.
fn check_name_is_free(quizzers: [Quizzer], own_id: Text?, name: Str) {
  if quizzers.any(other => other.id != own_id and names.look_alike(other.name, name)) {
    fail calls.invalid("This team already has a quizzer with that name.", field: "name")
  }
}

fn save(edit db: State, team_id: Str, take quizzers: List<Quizzer>) {
  claim never panics
  claim if succeeds {
    every quizzer in old quizzers {
      db.lists(team_id, quizzer.id) and db.lists_as(team_id, quizzer.id, quizzer.name)
    }
  }

  if quizzers.size > max_roster {
    fail calls.invalid("A roster holds {max_roster} quizzers, counting those who sit out.")
  }

  if quizzers.count(quizzer => quizzer.is_playing) > max_bench {
    fail calls.invalid(
      "A team can have {max_bench} quizzers playing. One of them has to sit out first."
    )
  }

  // allow(slow-guard): a roster has at most 200 quizzers.
  db.rosters.put(team_id, Private(team_id, Roster { quizzers }))
}
