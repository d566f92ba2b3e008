// Scenes at the limits on a roster, on those of it who are playing, and on a bench.
import calls { Seen }
import test_tabs { BoundingBox, css, role }
import server/scenarios
import ./helpers/game { Game, Press, send_at_once, started }
import ./helpers/league { League, new_league, quizzer_id }
import ./helpers/measuring { is_within, touch_phone }
import ./main { play, restart }
import ./rosters
import ./standings

with scenarios, test_tabs

const too_many_playing = "A team can have 20 quizzers playing. One of them has to sit out first."
const roster_is_full = "A roster holds 200 quizzers, counting those who sit out."
const bench_is_full = "A team seats at most 20 quizzers in a match."

fn set_playing(league: League, name: Str, is_playing: Bool) {
  id = quizzer_id(league.cora, league.eagles, name)
  league.cora.send(Server.rosters.set_playing(id, league.eagles, is_playing))
}

// After their first four, the Eagles have "Kid 5" and so on.
fn league_with_eagles(playing: Int, in_all: Int) -> League {
  league = new_league()
  for number in 5..=in_all {
    league.cora.send(Server.rosters.add(league.eagles, "Kid {number}"))
    if number > playing { set_playing(league, "Kid {number}", false) }
  }

  league
}

fn seated_eagles(game: Game) -> List<Text> {
  game.board().benches[0].seats.map(seat => copy seat.name)
}

test "once twenty have been seated, a newcomer takes the place of one who sits out" {
  play(() => {
    league = league_with_eagles(playing: 20, in_all: 20)
    League { cora, cal, eagles, .. } = league
    game = started(league, "Abby+ finish")
    ranking = Server.standings.between(none, none)
    (shown, ranked) = (game.board(), cal.send(ranking))

    tab = cora.open_tab("/teams/{eagles}")
    tab.type("New quizzer", "Zoe")
    tab.click("Add quizzer")
    expect tab.is_visible(too_many_playing) and tab.count(css(".roster .name")) == 20
    tab.click("Abby is playing")
    tab.click("Add quizzer")
    expect tab.is_checked("Zoe is playing") and not tab.is_visible(too_many_playing)
    tab.click("Abby is playing")
    expect tab.is_visible(too_many_playing) and not tab.is_checked("Abby is playing")
    abby = quizzer_id(cora, eagles, "Abby")
    expect cora.send(Server.rosters.remove(abby, eagles, Seen.of("Abby"))) fails e
      and e.message == "Abby has been in a match, so can sit out but can't be removed."

    for is_restarted in [false, true] {
      if is_restarted { restart() }

      now = game.board()
      expect now.summary == shown.summary and now.plays == shown.plays
      expect now.benches[0].seats == shown.benches[0].seats and cal.send(ranking) == ranked
    }

    next = started(league)
    seated = seated_eagles(next)
    expect seated.size == 20 and seated.has("Zoe") and not seated.has("Abby")
    desk = next.open_desk()
    desk.click("Seat a late arrival")
    desk.click("Abby (Eagles)")
    expect desk.is_visible(bench_is_full) and seated_eagles(next) == seated
  })
}

test "a roster holds 200 in all, and the last who sits out can be seated from a phone" {
  set_time_limit(2m)
  play(() => {
    league = league_with_eagles(playing: 4, in_all: 199)
    league.cora.send(Server.rosters.add(league.eagles, "Zoe"))
    expect league.cora.send(Server.rosters.add(league.eagles, "Zed")) fails e
      and e.message == roster_is_full
    game = started(league)
    expect seated_eagles(game) == ["Abby", "Ben", "Caleb", "Dina", "Zoe"]

    phone = touch_phone(league.sam, game)
    phone.tap("Seat a late arrival")
    expect phone.count(role(:menuitem)) == 195
    phone.scroll_by(role(:menu), 0.0, 20000.0)
    last = role(:menuitem, "Kid 199 (Eagles)")
    window = BoundingBox { x: 0.0, y: 0.0, width: 390.0, height: 800.0 }
    expect is_within(phone.bounding_box(last), window)
    phone.tap(last)
    expect seated_eagles(game)[5..] == ["Kid 199"]
  })
}

test "of two who are made the twentieth to play at once, or the twentieth seated, just one is" {
  play(() => {
    league = league_with_eagles(playing: 19, in_all: 21)
    League { admin, cora, quinn, eagles, .. } = league
    game = started(league)
    twentieth = quizzer_id(cora, eagles, "Kid 20")
    racers = [
      Press { person: cora, call: Server.rosters.set_playing(twentieth, eagles, true) },
      Press { person: admin, call: Server.rosters.add(eagles, "Zoe") },
      game.press("seat=Kid 20"),
      game.press("seat=Kid 21").by(quinn),
    ]

    simulate(only: [], () => {
      saved = send_at_once(racers)
      expect saved[0] != saved[1] and saved[2] != saved[3]
      expect cora.send(Server.rosters.of_team(eagles)).quizzers.count(it => it.is_playing) == 20
      expect seated_eagles(game).size == 20
    })
  })
}
