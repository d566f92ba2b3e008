// What people do during a match. access.stet says who may take each step, and moves.stet when.
//
// A step that's about a play takes the `revision` that the person was looking at. So a
// late press can't land on a question that they never saw.
import calls { Seen }
import server/backend { Tx }
import ./access { Member }
import ./match_rules { count_seated }
import ./move_specs
import ./officiating_specs {
  finds, is_in_league, is_lineup, is_official, is_up_to_date, plays_for, saves,
}
import ./people { can_serve }
import ./plays { Answer, Decision, Remark, Verdict }
import ./rosters
import ./scoring { Seat }
import ./sheet { Sheet }
import ./state { Match, State }

export mutation start(edit db: State, edit tx: Tx, id: Text) {
  claim succeeds == finds(old db, tx, id, saved => {
    is_official(saved, tx)
      and is_in_league(old tx, saved.quizmaster_id)
      and is_in_league(old tx, saved.scorekeeper_id)
      and saved.sheet.phase is :scheduled
      and every team_id in saved.sheet.team_ids {
        any quizzer_id: Text { plays_for(old db, team_id, quizzer_id) }
      }
  })

  claim if succeeds {
    saves(old db, db, id, (was, now) => {
      now == Sheet { ..was, phase: :playing, seats: now.seats }
        and is_lineup(old db, was, now.seats)
        and every side: Int { count_seated(now.seats, side) <= 20 }
    })
  }

  member = access.author(tx)
  var current = access.match_to_play(db, member, id, :start)
  if not current.has_officials() {
    fail calls.invalid("An organizer has to name the quizmaster and the scorekeeper first.")
  }

  if not can_serve(tx, current.quizmaster_id) or not can_serve(tx, current.scorekeeper_id) {
    fail calls.invalid("An official is no longer in the league. An organizer has to name another.")
  }

  seats = lineup(db, member, current)
  prove every side, team_id in current.sheet.team_ids {
    every quizzer_id: Text {
      if plays_for(db, team_id, quizzer_id) { seats.has(Seat { quizzer_id, side }) }
    }
  }

  current.sheet.start(seats)
  save(edit db, id, current)
}

// The seats that a match would have if it started now.
pub fn lineup(db: State, member: Member, scheduled: Match) -> List<Seat> {
  spec team_ids = scheduled.sheet.team_ids
  claim every seat in result {
    seat.side < team_ids.size and db.lists(team_ids[seat.side], seat.quizzer_id)
  }

  claim is_lineup(db, scheduled.sheet, result)
  claim every side: Int { count_seated(result, side) <= 20 }

  var seats = List<Seat>()
  for side, team_id in scheduled.sheet.team_ids {
    // The seats so far are for just those who play for the earlier teams.
    invariant every seat: Seat {
      seats.has(seat) == (seat.side < side and plays_for(db, team_ids[seat.side], seat.quizzer_id))
    }

    // A roster has at most 20 playing, and each team is seated just once.
    invariant every other: Int {
      count_seated(seats, other) <= if other < side { 20 } else { 0 }
    }

    spec earlier = seats
    quizzers = access.roster(db, member, team_id)
    for at, quizzer in quizzers {
      invariant every seat: Seat {
        seats.has(seat)
          == (earlier.has(seat)
            or (seat.side == side
              and any i in 0..at { quizzers[i].id == seat.quizzer_id and quizzers[i].is_playing }))
      }

      invariant every other: Int {
        count_seated(seats, other)
          == count_seated(earlier, other)
            + if other == side { quizzers[..at].count(it => it.is_playing) } else { 0 }
      }

      if quizzer.is_playing { seats.push(Seat { quizzer_id: quizzer.id, side }) }
    }
  }

  seats
}

export mutation seat_late_arrival(
  edit db: State,
  edit tx: Tx,
  id: Text,
  team_id: Text,
  quizzer_id: Text,
) {
  claim succeeds == finds(old db, tx, id, saved => {
    is_official(saved, tx)
      and saved.sheet.team_ids.find(team_id) is some(side)
      and (old db).lists(team_id, quizzer_id)
      and move_specs.can_seat(saved.sheet, quizzer_id, side)
  })

  claim if succeeds {
    saves(old db, db, id, (was, now) => {
      now == Sheet { ..was, seats: now.seats }
        and was.team_ids.find(team_id) is some(side)
        and now.seats == was.seats + [Seat { quizzer_id, side }]
    })
  }

  member = access.author(tx)
  var current = access.match_to_play(db, member, id, :seat_late_arrival)
  side =
    current.sheet.team_ids.find(team_id) else fail calls.invalid("That team isn't in this match.")
  _ = rosters.position_of(access.roster(db, member, team_id), quizzer_id)
  current.sheet.seat_late_arrival(Seat { quizzer_id, side })
  save(edit db, id, current)
}

// `answer` is none if nobody responded.
export mutation record(
  edit db: State,
  edit tx: Tx,
  id: Text,
  revision: Seen<Int>,
  answer: Answer?,
) {
  claim succeeds
    == (is_up_to_date(old db, id, revision) and finds(old db, tx, id, saved => {
      saved.scorekeeper_id == tx.user_id and move_specs.can_record(saved.sheet, answer)
    }))

  claim if succeeds {
    saves(old db, db, id, (was, now) => {
      now == Sheet { ..was, plays: now.plays }
        and now.plays == was.plays + [move_specs.entry(was, answer)]
    })
  }

  var current = access.match_to_play(db, access.author(tx), id, :record)
  current.sheet.record(answer)
  save_if_seen(edit db, id, current, revision)
}

export mutation take_back(edit db: State, edit tx: Tx, id: Text, revision: Seen<Int>) {
  claim succeeds
    == (is_up_to_date(old db, id, revision) and finds(old db, tx, id, saved => {
      saved.scorekeeper_id == tx.user_id and move_specs.can_take_back(saved.sheet)
    }))

  claim if succeeds {
    saves(old db, db, id, (was, now) => {
      now == Sheet { ..was, plays: now.plays }
        and was.plays.size > 0
        and now.plays == was.plays[..was.plays.size - 1]
    })
  }

  var current = access.match_to_play(db, access.author(tx), id, :take_back)
  current.sheet.take_back()
  save_if_seen(edit db, id, current, revision)
}

// Gives the answer at `position` on the sheet to the quizzer in `seat`.
export mutation correct(
  edit db: State,
  edit tx: Tx,
  id: Text,
  revision: Seen<Int>,
  position: Size,
  seat: Size,
) {
  claim succeeds
    == (is_up_to_date(old db, id, revision) and finds(old db, tx, id, saved => {
      saved.scorekeeper_id == tx.user_id and move_specs.can_correct(saved.sheet, position, seat)
    }))

  claim if succeeds {
    saves(old db, db, id, (was, now) => {
      now == Sheet { ..was, plays: now.plays }
        and move_specs.moves_answer(was.plays, now.plays, position, seat)
    })
  }

  var current = access.match_to_play(db, access.author(tx), id, :correct)
  current.sheet.correct(position, seat)
  save_if_seen(edit db, id, current, revision)
}

export mutation challenge(
  edit db: State,
  edit tx: Tx,
  id: Text,
  revision: Seen<Int>,
  reason: Remark,
) {
  claim succeeds
    == (is_up_to_date(old db, id, revision) and finds(old db, tx, id, saved => {
      (old db).coaches_in(tx.user_id, saved) and move_specs.can_challenge(saved.sheet)
    }))

  claim if succeeds {
    saves(old db, db, id, (was, now) => { move_specs.adds_challenge(was, now, tx.user_id, reason) })
  }

  var current = access.match_to_play(db, access.author(tx), id, :challenge)
  current.sheet.challenge(tx.user_id, reason)
  save_if_seen(edit db, id, current, revision)
}

export mutation decide(
  edit db: State,
  edit tx: Tx,
  id: Text,
  revision: Seen<Int>,
  decision: Decision,
  note: Remark,
) {
  claim succeeds
    == (is_up_to_date(old db, id, revision) and finds(old db, tx, id, saved => {
      saved.quizmaster_id == tx.user_id
        and move_specs.can_decide(saved.sheet)
        and saved.sheet.plays.last()?.challenge?.coach_id != tx.user_id
    }))

  claim if succeeds {
    saves(old db, db, id, (was, now) => {
      move_specs.adds_verdict(was, now, Verdict { decision, quizmaster_id: tx.user_id, note })
    })
  }

  var current = access.match_to_play(db, access.author(tx), id, :decide)
  current.sheet.decide(Verdict { decision, quizmaster_id: tx.user_id, note })
  save_if_seen(edit db, id, current, revision)
}

export mutation finish(edit db: State, edit tx: Tx, id: Text, revision: Seen<Int>) {
  claim succeeds
    == (is_up_to_date(old db, id, revision) and finds(old db, tx, id, saved => {
      saved.quizmaster_id == tx.user_id and move_specs.can_finish(saved.sheet)
    }))

  claim if succeeds {
    saves(old db, db, id, (was, now) => { now == Sheet { ..was, phase: :final } })
  }

  var current = access.match_to_play(db, access.author(tx), id, :finish)
  current.sheet.finish()
  save_if_seen(edit db, id, current, revision)
}

// This comes after the step is tried, since the sheet's own reason for refusing it says more.
fn save_if_seen(edit db: State, id: Str, take changed: Match, revision: Seen<Int>) {
  revision.check_unchanged(
    changed.revision,
    message: "The match changed just before you pressed, so nothing was saved. Look again, and try once more.",
  )
  save(edit db, id, changed)
}

fn save(edit db: State, id: Str, take changed: Match) {
  changed.revision += 1
  db.put_match(id, changed)
}
