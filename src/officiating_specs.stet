// What the claims in officiating.stet say of a press: who may make it, and what it saves. These
// don't use access.stet.
import calls { Seen }
import server/backend { Tx }
import server/private_rows
import ./roles { Role }
import ./scoring { Seat }
import ./sheet { Sheet }
import ./state { Match, State }

// Whether the caller has been let in, and there's such a match, of which `test` is true.
pub spec fn finds(db: State, tx: Tx, id: Str, test: fn(Match) -> Bool) -> Bool {
  tx.role >= Role.member.rank() and db.matches.row(id) is some(saved) and test(saved)
}

pub spec fn is_official(saved: Match, tx: Tx) -> Bool {
  saved.quizmaster_id == tx.user_id or saved.scorekeeper_id == tx.user_id
}

// Whether a post is held by someone who has an account, has been let in, and isn't disabled.
pub spec fn is_in_league(tx: Tx, holder_id: Text?) -> Bool {
  holder_id is some(id)
    and tx.members.get(id) is some(holder)
    and holder.role >= Role.member.rank()
    and not holder.disabled
}

// Every change to a match raises its revision (rules.stet), so this one hasn't changed since it was
// seen.
pub spec fn is_up_to_date(db: State, id: Str, seen: Seen<Int>) -> Bool {
  db.matches.row(id)?.revision == seen.value
}

// Whether a screen has sent this match's present revision, and `check_unchanged` has accepted it.
pub spec fn is_on_screen(saved: Match) -> Bool {
  any Seen<Int>.check_unchanged(seen, _) returned _ { seen.value == saved.revision }
}

// Whether a match has the answers and challenges that it had, and is final just if it was. Starting
// it, seating a late arrival and arranging it change none of those.
pub spec fn has_same_play(was: Match, now: Match) -> Bool {
  now.sheet.plays == was.sheet.plays and (now.sheet.phase is :final) == (was.sheet.phase is :final)
}

// Whether this match's sheet has changed as `test` says, and nothing else has but its revision.
pub spec fn saves(before: State, after: State, id: Str, test: fn(Sheet, Sheet) -> Bool) -> Bool {
  before.matches.row(id) is some(was)
    and after.matches.row(id) is some(now)
    and test(was.sheet, now.sheet)
    and now == Match { ..was, sheet: now.sheet, revision: now.revision }
    and after.matches.differs_only_at(before.matches, id)
    and identical(
      (after.names, after.teams, after.rosters),
      (before.names, before.teams, before.rosters),
    )
}

// Whether a quizzer is on a team's roster, and isn't sitting out.
pub spec fn plays_for(db: State, team_id: Str, quizzer_id: Str) -> Bool {
  stored = db.rosters.row(team_id) else return false
  roster = stored.read(private_rows.read_as(team_id)) else return false
  roster.quizzers.any(quizzer => quizzer.id == quizzer_id and quizzer.is_playing)
}

// Whether these seats are for all of the teams' quizzers who are playing, and for nobody else.
pub spec fn is_lineup(db: State, played: Sheet, seats: [Seat]) -> Bool {
  every seat: Seat {
    seats.has(seat)
      == (seat.side < played.team_ids.size
        and plays_for(db, played.team_ids[seat.side], seat.quizzer_id))
  }
}
