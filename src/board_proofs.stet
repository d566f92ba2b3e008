// What's proved about the rows that a match's screen looks up. Nothing calls this function.
import ./access { Member }
import ./board { seated_names }
import ./state { State }

// A match's screen and the standings find the team and the quizzer for each seat of any saved
// match.
pub fn finds_every_seat(db: State, member: Member, id: Str) -> Bool {
  proved require db.is_valid()
  claim never panics
  claim succeeds and result

  saved = db.matches.get(id) else return true
  for seat in saved.sheet.seats { _ = access.team(db, member, saved.sheet.team_ids[seat.side]) }
  seated_names(db, member, saved.sheet).size == saved.sheet.seats.size
}
