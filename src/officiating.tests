import server/scenarios { TestClient, anonymous }
import ./account { joined, signed_in }
import ./helpers/game { Press, scheduled, send_at_once, started }
import ./helpers/league { League, new_league, quizzer_id, set_coach }
import ./main { play, restart }
import ./people { id_of, invited }
import ./schedule { MatchDetails }

with scenarios

test "each step is refused to everyone but the people whose job it is" {
  play(() => {
    league = new_league()
    League { admin, cora, cal, quinn, sam, .. } = league
    (game, outsiders) = (scheduled(league), [copy admin, invited("fay").0, joined("mal")])
    steps: List<(Text, TestClient, List<TestClient>)> = [
      ("start", quinn, [cora]),
      ("Abby+", sam, [cora, quinn]),
      ("none", sam, [cal, quinn]),
      ("back", sam, [cora, quinn]),
      ("1=Ben", sam, [cal, cora, quinn]),
      ("challenge", cal, [sam, quinn]),
      ("stands", quinn, [cal, cora, sam]),
      ("finish", quinn, [cora, sam]),
    ]

    for (step, allowed, others) in steps {
      press = game.press(step)
      for other in others + outsiders {
        expect press.by(other).send() fails e and e.kind is :forbidden
      }

      expect press.by(anonymous()).send() fails e and e.kind is :signed_out
      press.by(allowed).send()
    }
  })
}

test "a match can't start without both officials" {
  play(() => {
    league = new_league()
    game = scheduled(league, MatchDetails { ..league.details, quizmaster_id: none })
    expect game.play("start") fails e and e.message.contains("has to name")
  })
}

test "a match can't start with a quizmaster whose invitation has been withdrawn" {
  play(() => {
    league = new_league()
    league.admin.send(Server.people.invite("Zed", "zed@example.com", :member))
    zed_id = id_of(league.admin, "zed")
    game = scheduled(league, MatchDetails { ..league.details, quizmaster_id: zed_id })
    league.admin.send(Server.people.withdraw(zed_id))
    expect game.play("start") fails e and e.message.contains("no longer in the league")
  })
}

test "a challenge from a screen that's behind doesn't land on a later ruling" {
  play(() => {
    game = started(new_league(), "Abby+")
    stale = game.press("challenge")
    game.play("back Eli+")
    expect stale.send() fails e and e.message.contains("changed just before you pressed")
  })
}

// Each step could be taken just as well at another revision, so only that can be why it's refused.
test "each step is refused at any revision but the match's own, and then saves nothing" {
  play(() => {
    game = started(new_league(), "Abby+")
    for step in "Eli+ back 1=Ben challenge overturned finish".words() {
      shown = game.board()
      for revision in [0, shown.revision - 1, shown.revision + 1] {
        expect game.press(step, revision: revision).send() fails e and e.code == "changed_elsewhere"
        expect game.board() == shown
      }

      game.play(step)
    }
  })
}

test "of an answer and two challenges that are sent at once, just one is accepted" {
  play(() => {
    league = new_league()
    game = started(league, "Abby+")
    racers = [game.press("Eli+"), game.press("challenge").by(league.cora), game.press("challenge")]
    simulate(only: [], () => {
      saved = send_at_once(racers)
      summary = game.board().summary
      expect saved.count(it => it) == 1 and summary.has_open_challenge != saved[0]
      expect summary.sides.map(side => side.score) == [20, if saved[0] { 20 } else { 0 }]
    })
  })
}

test "of a challenge, a taking back and a final result that are sent at once, just one is accepted" {
  play(() => {
    league = new_league()
    game = started(league, "Abby+ Eli+")
    racers = [game.press("challenge").by(league.cora), game.press("back"), game.press("finish")]
    simulate(only: [], () => {
      saved = send_at_once(racers)
      summary = game.board().summary
      expect saved.count(it => it) == 1
      expect saved == [summary.has_open_challenge, summary.asked == 1, summary.phase is :final]
    })
  })
}

// Either correction alone gives Abby her fourth right answer, and so does the new answer.
test "of two corrections, an answer and a challenge that are sent at once, just one is accepted" {
  play(() => {
    game = started(new_league(), "Abby+ Abby+ Abby+ Ben+ Ben+")
    racers = ["4=Abby", "5=Abby", "Abby+", "challenge"].map(step => game.press(step))
    simulate(only: [], () => {
      saved = send_at_once(racers)
      shown = game.board()
      expect saved.count(it => it) == 1 and saved[3] == shown.summary.has_open_challenge
      for i in 0..3 {
        expect saved[i] == (shown.plays.get(3 + i)?.answer?.name == "Abby")
      }
    })
  })
}

test "a quizzer who is seated and removed at once is either in the match or off the roster" {
  play(() => {
    league = new_league()
    game = started(league)
    league.cal.send(Server.rosters.add(league.lions, "Hope"))
    hope = quizzer_id(league.cal, league.lions, "Hope")
    removing = Server.rosters.remove(hope, league.lions, Seen.of("Hope"))
    racers = [game.press("seat=Hope"), Press { person: league.cal, call: removing }]
    simulate(only: [], () => {
      saved = send_at_once(racers)
      lions = copy game.board().benches[1]
      expect saved[0] != saved[1] and lions.reserves.is_empty()
      expect lions.seats.any(seat => seat.name == "Hope") == saved[0]
    })
  })
}

test "an answer is recorded once, even if the server crashes or its disk fails" {
  play(() => {
    game = started(new_league())
    press = game.press("Abby+").by(game.scorekeeper.with_header("idempotency-key", "first-answer"))
    _ = simulate(() => press.person.post_call(press.call))
    press.send()
    expect game.scores() == [20, 0]
  })
}

test "a challenge stays open through a restart, and passes to a new quizmaster" {
  play(() => {
    league = new_league()
    game = started(league, "Abby+ challenge")
    restart()
    expect game.play("none") fails e and e.code == "challenge_is_open"
    expect game.deletion(by: league.admin).send() fails e
      and e.message.contains("A challenge is open")

    league.reschedule(game.id, MatchDetails {
      ..league.details,
      quizmaster_id: id_of(league.admin, "admin"),
    })

    deciding = game.press("overturned")
    expect deciding.by(league.quinn).send() fails e and e.kind is :forbidden
    deciding.by(league.admin).send()
    expect game.scores() == [0, 0]
  })
}

test "a coach who takes over as quizmaster can't decide their own challenge" {
  play(() => {
    league = new_league()
    (cal, cal_id, game) = (league.cal, id_of(league.admin, "cal"), started(league, "Abby+"))
    league.admin.send(Server.people.set_role(cal_id, :organizer))
    game.play("challenge")
    set_coach(cal, league.lions, id_of(cal, "admin"))
    taking_over = MatchDetails { ..league.details, quizmaster_id: cal_id }
    _ = cal.send(Server.schedule.update(game.id, calls.Edit.of(league.details, taking_over)))
    expect game.press("overturned").by(cal).send() fails e
      and e.message.contains("You made this challenge")

    _ = cal.send(Server.schedule.update(game.id, calls.Edit.of(taking_over, league.details)))
    game.play("stands")
    expect game.scores() == [20, 0]
  })
}

test "a match that has started keeps its teams, length, rebounds, officials and quizzers" {
  play(() => {
    league = new_league()
    (id, details) = (started(league).id, league.details)
    for changed in [
      MatchDetails { ..details, team_ids: details.team_ids.reversed() },
      MatchDetails { ..details, questions: 5 },
      MatchDetails { ..details, has_rebounds: true },
      MatchDetails { ..details, quizmaster_id: none },
    ] {
      expect league.reschedule(id, changed) fails e and e.message.contains("This match has started")
    }

    abby = quizzer_id(league.cora, league.eagles, "Abby")
    expect league.cora.send(Server.rosters.remove(abby, league.eagles, Seen.of("Abby"))) fails e
      and e.message.contains("has been in a match")
  })
}

test "a retired quizzer can't come back by swapping names with a teammate" {
  play(() => {
    league = new_league()
    (cora, eagles, game) = (league.cora, league.eagles, started(league, "Abby+ Abby+ Abby+ Abby+"))
    (abby, dina) = (quizzer_id(cora, eagles, "Abby"), quizzer_id(cora, eagles, "Dina"))
    swap = [
      Server.rosters.rename(abby, eagles, calls.Edit.of("Abby", "Someone")),
      Server.rosters.rename(dina, eagles, calls.Edit.of("Dina", "Abby")),
    ]

    for step in swap {
      expect cora.send(step) fails e and e.message.contains("is in a match that's under way")
    }

    seats = copy game.board().benches[0].seats
    expect seats.filter(it => it.may_answer).map(it => copy it.name) == ["Ben", "Caleb", "Dina"]

    game.play("finish")
    for step in swap { _ = cora.send(step) }
  })
}

test "only an official seats a late arrival, and only on their own team's bench" {
  play(() => {
    league = new_league()
    game = started(league)
    league.cal.send(Server.rosters.add(league.lions, "Hope"))
    hope = quizzer_id(league.cal, league.lions, "Hope")
    seating = game.press("seat=Hope")
    on_wrong_bench = Server.officiating.seat_late_arrival(game.id, league.eagles, hope)
    expect seating.by(league.cal).send() fails e and e.kind is :forbidden
    expect league.sam.send(on_wrong_bench) fails e and e.kind is :not_found
    seating.by(league.sam).send()
    expect seating.by(league.quinn).send() fails e and e.code == "already_seated"
  })
}

test "an official or a coach who has been sent back to waiting can't take a step" {
  play(() => {
    league = new_league()
    game = started(league, "Abby+")
    for (name, press) in [
      ("sam", game.press("none")),
      ("sam", game.press("1=Ben")),
      ("cal", game.press("challenge")),
      ("quinn", game.press("finish")),
    ] {
      league.admin.send(Server.people.set_role(id_of(league.admin, name), :waiting))
      expect press.by(signed_in(name)).send() fails e and e.code == "waiting"
    }
  })
}
