import tasks
import server/scenarios { TestClient, anonymous }
import ./account { joined, signed_in }
import ./helpers/league { League, new_league, quizzer_id, set_coach }
import ./main { play, restart }
import ./matches { MatchSummary }
import ./people { id_of, invited }
import ./schedule { MatchDetails }
import ./board

with scenarios

// The league's quizzers, by seat. The last four are for a scene that adds a third team.
pub const bench_order: List<Text> = [
  "Abby", "Ben", "Caleb", "Dina", "Eli", "Faith", "Gabe", "Hope", "Ian", "Jude", "Kim",
]

// Reads "Abby+" as a right answer, "Abby-" as a wrong one, and "none" as no answer.
pub fn answer_of(word: Str) -> Answer? {
  seat = try bench_order.find(word[..word.size - 1])
  Answer { seat, ruling: if word.ends_with("+") { :right } else { :wrong } }
}

// Starts a match and records the answers in `script`. Its revision is then one more than their
// number.
pub fn started(league: League, script: Str = "", details: MatchDetails? = none) -> Text {
  id = league.schedule(details)
  league.sam.send(Server.officiating.start(id))
  for earlier, word in script.split(' ').list().filter(it => not it.is_empty()) {
    league.sam.send(Server.officiating.record(id, Seen.of(earlier + 1), answer_of(word)))
  }

  id
}

fn under_way(league: League) -> MatchSummary {
  copy league.cora.send(Server.matches.overview(none)).playing[0]
}

fn scores(league: League) -> List<Int> { under_way(league).sides.map(side => side.score) }

test "each step is refused to everyone but the people whose job it is" {
  play(() => {
    league = new_league()
    League { admin, cora, cal, quinn, sam, .. } = league
    (id, outsiders) = (league.schedule(), [copy admin, invited("fay").0, joined("mal")])
    steps: List<(calls.ExportCall<()>, TestClient, List<TestClient>)> = [
      (Server.officiating.start(id), quinn, [cora]),
      (Server.officiating.record(id, Seen.of(1), answer_of("Abby+")), sam, [cora, quinn]),
      (Server.officiating.record(id, Seen.of(2), none), sam, [cal, quinn]),
      (Server.officiating.take_back(id, Seen.of(3)), sam, [cora, quinn]),
      (Server.officiating.correct(id, Seen.of(4), 0, 1), sam, [cal, cora, quinn]),
      (Server.officiating.challenge(id, Seen.of(5), ""), cal, [sam, quinn]),
      (Server.officiating.decide(id, Seen.of(6), :stands, ""), quinn, [cal, cora, sam]),
      (Server.officiating.finish(id, Seen.of(7)), quinn, [cora, sam]),
    ]

    for (call, allowed, others) in steps {
      for other in others + outsiders { expect other.send(call) fails e and e.kind is :forbidden }
      expect anonymous().send(call) fails e and e.kind is :signed_out
      allowed.send(call)
    }
  })
}

test "a match can't start without both officials" {
  play(() => {
    league = new_league()
    id = league.schedule(MatchDetails { ..league.details, quizmaster_id: none })
    expect league.sam.send(Server.officiating.start(id)) fails e
      and e.message.contains("has to name")
  })
}

test "a match can't start with a quizmaster whose invitation has been withdrawn" {
  play(() => {
    league = new_league()
    league.admin.send(Server.people.invite("Zed", "zed@example.com", :member))
    zed_id = id_of(league.admin, "zed")
    id = league.schedule(MatchDetails { ..league.details, quizmaster_id: zed_id })
    league.admin.send(Server.people.withdraw(zed_id))
    expect league.sam.send(Server.officiating.start(id)) fails e
      and e.message.contains("no longer in the league")
  })
}

test "a challenge from a screen that's behind doesn't land on a later ruling" {
  play(() => {
    league = new_league()
    id = started(league, "Abby+")
    league.sam.send(Server.officiating.take_back(id, Seen.of(2)))
    league.sam.send(Server.officiating.record(id, Seen.of(3), answer_of("Eli+")))
    expect league.cal.send(Server.officiating.challenge(id, Seen.of(2), "")) fails e
      and e.message.contains("changed just before you pressed")
  })
}

// Each step could be taken just as well at another revision, so only that can be why it's refused.
test "each step is refused at any revision but the match's own, and then saves nothing" {
  play(() => {
    league = new_league()
    League { cal, quinn, sam, .. } = league
    id = started(league, "Abby+")
    for earlier, step in [access.Step.record, :take_back, :correct, :challenge, :decide, :finish] {
      (current, shown) = (earlier + 2, cal.send(Server.board.of_match(id)))
      for revision in [0, current - 1, current + 1, current] {
        seen = Seen.of(revision)
        (person, call) = match step {
          :record => (sam, Server.officiating.record(id, seen, answer_of("Eli+")))
          :take_back => (sam, Server.officiating.take_back(id, seen))
          :correct => (sam, Server.officiating.correct(id, seen, 0, 1))
          :challenge => (cal, Server.officiating.challenge(id, seen, ""))
          :decide => (quinn, Server.officiating.decide(id, seen, :overturned, ""))
          else => (quinn, Server.officiating.finish(id, seen))
        }

        if revision == current {
          person.send(call)
        } else {
          expect person.send(call) fails e and e.code == "changed_elsewhere"
          expect cal.send(Server.board.of_match(id)) == shown
        }
      }
    }
  })
}

test "of an answer and two challenges that are sent at once, just one is accepted" {
  play(() => {
    league = new_league()
    id = started(league, "Abby+")
    simulate(only: [], () => {
      challenging = Server.officiating.challenge(id, Seen.of(2), "")
      recording = Server.officiating.record(id, Seen.of(2), answer_of("Eli+"))
      racers = [(league.sam, recording), (league.cora, challenging), (league.cal, challenging)]
      saved = tasks.map_index(3, i => racers[i].0.post_call(racers[i].1).status() == 200)
      expect saved.count(it => it) == 1
      expect scores(league) == [20, if saved[0] { 20 } else { 0 }]
      expect under_way(league).has_open_challenge != saved[0]
    })
  })
}

test "of a challenge, a taking back and a final result that are sent at once, just one is accepted" {
  play(() => {
    league = new_league()
    id = started(league, "Abby+ Eli+")
    simulate(only: [], () => {
      racers = [
        (league.cora, Server.officiating.challenge(id, Seen.of(3), "")),
        (league.sam, Server.officiating.take_back(id, Seen.of(3))),
        (league.quinn, Server.officiating.finish(id, Seen.of(3))),
      ]

      saved = tasks.map_index(3, i => racers[i].0.post_call(racers[i].1).status() == 200)
      summary = league.cal.send(Server.board.of_match(id)).summary
      expect saved.count(it => it) == 1
      expect saved == [summary.has_open_challenge, summary.asked == 1, summary.phase is :final]
    })
  })
}

// Either correction alone gives Abby her fourth right answer, and so does the new answer.
test "of two corrections, an answer and a challenge that are sent at once, just one is accepted" {
  play(() => {
    league = new_league()
    id = started(league, "Abby+ Abby+ Abby+ Ben+ Ben+")
    simulate(only: [], () => {
      racers = [
        (league.sam, Server.officiating.correct(id, Seen.of(6), 3, 0)),
        (league.sam, Server.officiating.correct(id, Seen.of(6), 4, 0)),
        (league.sam, Server.officiating.record(id, Seen.of(6), answer_of("Abby+"))),
        (league.cal, Server.officiating.challenge(id, Seen.of(6), "")),
      ]

      saved = tasks.map_index(4, i => racers[i].0.post_call(racers[i].1).status() == 200)
      shown = league.cal.send(Server.board.of_match(id))
      expect saved.count(it => it) == 1 and saved[3] == shown.summary.has_open_challenge
      for i in 0..3 {
        expect saved[i] == (shown.plays.get(3 + i)?.answer?.name == "Abby")
      }
    })
  })
}

test "a quizzer who is seated and removed at once is either in the match or off the roster" {
  play(() => {
    league = new_league()
    id = started(league)
    league.cal.send(Server.rosters.add(league.lions, "Hope"))
    hope = quizzer_id(league.cal, league.lions, "Hope")
    simulate(only: [], () => {
      racers = [
        (league.sam, Server.officiating.seat_late_arrival(id, league.lions, hope)),
        (league.cal, Server.rosters.remove(hope, league.lions, Seen.of("Hope"))),
      ]

      saved = tasks.map_index(2, i => racers[i].0.post_call(racers[i].1).status() == 200)
      lions = copy league.cal.send(Server.board.of_match(id)).benches[1]
      expect saved[0] != saved[1] and lions.reserves.is_empty()
      expect lions.seats.any(seat => seat.name == "Hope") == saved[0]
    })
  })
}

test "an answer is recorded once, even if the server crashes or its disk fails" {
  play(() => {
    league = new_league()
    recording = Server.officiating.record(started(league), Seen.of(1), answer_of("Abby+"))
    same_press = league.sam.with_header("idempotency-key", "first-answer")
    _ = simulate(() => same_press.post_call(recording))
    same_press.send(recording)
    expect scores(league) == [20, 0]
  })
}

test "a challenge stays open through a restart, and passes to a new quizmaster" {
  play(() => {
    league = new_league()
    id = started(league, "Abby+")
    league.cal.send(Server.officiating.challenge(id, Seen.of(2), ""))
    restart()
    expect league.sam.send(Server.officiating.record(id, Seen.of(3), none)) fails e
      and e.code == "challenge_is_open"
    expect league.admin.send(Server.schedule.delete(id, Seen.of(3))) fails e
      and e.message.contains("A challenge is open")

    league.reschedule(id, MatchDetails {
      ..league.details,
      quizmaster_id: id_of(league.admin, "admin"),
    })

    deciding = Server.officiating.decide(id, Seen.of(4), :overturned, "")
    expect league.quinn.send(deciding) fails e and e.kind is :forbidden
    league.admin.send(deciding)
    expect scores(league) == [0, 0]
  })
}

test "a coach who takes over as quizmaster can't decide their own challenge" {
  play(() => {
    league = new_league()
    (cal, cal_id, id) = (league.cal, id_of(league.admin, "cal"), started(league, "Abby+"))
    league.admin.send(Server.people.set_role(cal_id, :organizer))
    cal.send(Server.officiating.challenge(id, Seen.of(2), ""))
    set_coach(cal, league.lions, id_of(cal, "admin"))
    taking_over = MatchDetails { ..league.details, quizmaster_id: cal_id }
    _ = cal.send(Server.schedule.update(id, calls.Edit.of(league.details, taking_over)))
    expect cal.send(Server.officiating.decide(id, Seen.of(4), :overturned, "")) fails e
      and e.message.contains("You made this challenge")

    _ = cal.send(Server.schedule.update(id, calls.Edit.of(taking_over, league.details)))
    league.quinn.send(Server.officiating.decide(id, Seen.of(5), :stands, ""))
    expect scores(league) == [20, 0]
  })
}

test "a match that has started keeps its teams, length, rebounds, officials and quizzers" {
  play(() => {
    league = new_league()
    (id, details) = (started(league), league.details)
    for changed in [
      MatchDetails { ..details, team_ids: details.team_ids.reversed() },
      MatchDetails { ..details, questions: 5 },
      MatchDetails { ..details, has_rebounds: true },
      MatchDetails { ..details, quizmaster_id: none },
    ] {
      expect league.reschedule(id, changed) fails e and e.message.contains("This match has started")
    }

    abby = quizzer_id(league.cora, league.eagles, "Abby")
    expect league.cora.send(Server.rosters.remove(abby, league.eagles, Seen.of("Abby"))) fails e
      and e.message.contains("has been in a match")
  })
}

test "a retired quizzer can't come back by swapping names with a teammate" {
  play(() => {
    league = new_league()
    (cora, eagles, id) = (league.cora, league.eagles, started(league, "Abby+ Abby+ Abby+ Abby+"))
    (abby, dina) = (quizzer_id(cora, eagles, "Abby"), quizzer_id(cora, eagles, "Dina"))
    swap = [
      Server.rosters.rename(abby, eagles, calls.Edit.of("Abby", "Someone")),
      Server.rosters.rename(dina, eagles, calls.Edit.of("Dina", "Abby")),
    ]

    for step in swap {
      expect cora.send(step) fails e and e.message.contains("is in a match that's under way")
    }

    seats = copy league.sam.send(Server.board.of_match(id)).benches[0].seats
    expect seats.filter(it => it.may_answer).map(it => copy it.name) == ["Ben", "Caleb", "Dina"]

    league.quinn.send(Server.officiating.finish(id, Seen.of(5)))
    for step in swap { _ = cora.send(step) }
  })
}

test "only an official seats a late arrival, and only on their own team's bench" {
  play(() => {
    league = new_league()
    id = started(league)
    league.cal.send(Server.rosters.add(league.lions, "Hope"))
    hope = quizzer_id(league.cal, league.lions, "Hope")
    seating = Server.officiating.seat_late_arrival(id, league.lions, hope)
    expect league.cal.send(seating) fails e and e.kind is :forbidden
    expect league.sam.send(Server.officiating.seat_late_arrival(id, league.eagles, hope)) fails e
      and e.kind is :not_found
    league.sam.send(seating)
    expect league.quinn.send(seating) fails e and e.code == "already_seated"
  })
}

test "an official or a coach who has been sent back to waiting can't take a step" {
  play(() => {
    league = new_league()
    id = started(league, "Abby+")
    for (name, call) in [
      ("sam", Server.officiating.record(id, Seen.of(2), none)),
      ("sam", Server.officiating.correct(id, Seen.of(2), 0, 1)),
      ("cal", Server.officiating.challenge(id, Seen.of(2), "")),
      ("quinn", Server.officiating.finish(id, Seen.of(2))),
    ] {
      league.admin.send(Server.people.set_role(id_of(league.admin, name), :waiting))
      expect signed_in(name).send(call) fails e and e.code == "waiting"
    }
  })
}
