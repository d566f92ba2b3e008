// What people do during a match. access.stet says who may take each step, and moves.stet when.
//
// A step that's about the latest play takes the `revision` that the person was looking at. So a
// late press can't land on a question that they never saw.
import calls { Seen }
import server/backend { Tx }
import ./access { Member }
import ./plays { Answer, Decision, Remark, Verdict }
import ./rosters
import ./scoring { Seat }
import ./state { Match, State }

export mutation start(edit db: State, edit tx: Tx, id: Text) {
  member = access.author(tx)
  var current = access.match_to_play(db, member, id, :start)
  if not current.has_officials() {
    fail calls.invalid("An organizer has to name the quizmaster and the scorekeeper first.")
  }

  current.sheet.start(lineup(db, member, current))
  save(edit db, id, current)
}

// The seats that a match would have if it started now.
pub fn lineup(db: State, member: Member, scheduled: Match) -> List<Seat> {
  spec team_ids = scheduled.sheet.team_ids
  claim every seat in result {
    seat.side < team_ids.size and db.lists(team_ids[seat.side], seat.quizzer_id)
  }

  var seats = List<Seat>()
  for side, team_id in scheduled.sheet.team_ids {
    for quizzer in access.roster(db, member, team_id) {
      if quizzer.is_playing { seats.push(Seat { quizzer_id: quizzer.id, side }) }
    }
  }

  seats
}

export mutation seat_late_arrival(
  edit db: State,
  edit tx: Tx,
  id: Text,
  team_id: Text,
  quizzer_id: Text,
) {
  member = access.author(tx)
  var current = access.match_to_play(db, member, id, :seat_late_arrival)
  side =
    current.sheet.team_ids.find(team_id) else fail calls.invalid("That team isn't in this match.")
  _ = rosters.position_of(access.roster(db, member, team_id), quizzer_id)
  current.sheet.seat_late_arrival(Seat { quizzer_id, side })
  save(edit db, id, current)
}

// `answer` is none if nobody responded.
export mutation record(
  edit db: State,
  edit tx: Tx,
  id: Text,
  revision: Seen<Int>,
  answer: Answer?,
) {
  claim if succeeds { is_up_to_date(old db, id, revision) }

  var current = access.match_to_play(db, access.author(tx), id, :record)
  current.sheet.record(answer)
  save_if_seen(edit db, id, current, revision)
}

export mutation take_back(edit db: State, edit tx: Tx, id: Text, revision: Seen<Int>) {
  claim if succeeds { is_up_to_date(old db, id, revision) }

  var current = access.match_to_play(db, access.author(tx), id, :take_back)
  current.sheet.take_back()
  save_if_seen(edit db, id, current, revision)
}

export mutation challenge(
  edit db: State,
  edit tx: Tx,
  id: Text,
  revision: Seen<Int>,
  reason: Remark,
) {
  claim if succeeds { is_up_to_date(old db, id, revision) }

  var current = access.match_to_play(db, access.author(tx), id, :challenge)
  current.sheet.challenge(tx.user_id, reason)
  save_if_seen(edit db, id, current, revision)
}

export mutation decide(
  edit db: State,
  edit tx: Tx,
  id: Text,
  revision: Seen<Int>,
  decision: Decision,
  note: Remark,
) {
  claim if succeeds { is_up_to_date(old db, id, revision) }

  var current = access.match_to_play(db, access.author(tx), id, :decide)
  current.sheet.decide(Verdict { decision, quizmaster_id: tx.user_id, note })
  save_if_seen(edit db, id, current, revision)
}

export mutation finish(edit db: State, edit tx: Tx, id: Text, revision: Seen<Int>) {
  claim if succeeds { is_up_to_date(old db, id, revision) }

  var current = access.match_to_play(db, access.author(tx), id, :finish)
  current.sheet.finish()
  save_if_seen(edit db, id, current, revision)
}

// Every change to a match raises its revision (rules.stet), so this one hasn't changed since it was
// seen.
spec fn is_up_to_date(db: State, id: Str, seen: Seen<Int>) -> Bool {
  db.matches.row(id)?.revision == seen.value
}

// This comes after the step is tried, since the sheet's own reason for refusing it says more.
fn save_if_seen(edit db: State, id: Str, take changed: Match, revision: Seen<Int>) {
  revision.check_unchanged(
    changed.revision,
    message: "The match changed just before you pressed, so nothing was saved. Look again, and try once more.",
  )
  save(edit db, id, changed)
}

fn save(edit db: State, id: Str, take changed: Match) {
  changed.revision += 1
  db.matches.put(id, changed)
}
