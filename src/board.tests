import calls { Seen }
import server/scenarios { TestClient }
import ./league { new_league }
import ./main { play }
import ./officiating { started }
import ./rosters { quizzer_id }

with scenarios

fn steps(person: TestClient, id: Str) -> List<Step> { person.send(Server.board.of_match(id)).steps }

test "each person is offered just the steps that are theirs to take now" {
  play(() => {
    league = new_league()
    id = started(league, "Abby+")
    expect steps(league.sam, id) == [:seat_late_arrival, :record, :take_back]
    expect steps(league.quinn, id) == [:seat_late_arrival, :finish]
    expect steps(league.cal, id) == [:challenge] and steps(league.admin, id).is_empty()

    league.cal.send(Server.officiating.challenge(id, Seen.of(2), ""))
    expect steps(league.sam, id) == [:seat_late_arrival] and steps(league.cora, id).is_empty()
    expect steps(league.quinn, id) == [:seat_late_arrival, :decide]
  })
}

test "the benches follow the rosters until the match starts, and then only the names do" {
  play(() => {
    league = new_league()
    (cora, team_id, id) = (league.cora, league.eagles, league.schedule())
    (abby, ben) = (quizzer_id(cora, team_id, "Abby"), quizzer_id(cora, team_id, "Ben"))
    cora.send(Server.rosters.set_playing(ben, team_id, false))
    expect cora.send(Server.board.of_match(id)).benches[0].seats.size == 3

    league.sam.send(Server.officiating.start(id))
    cora.send(Server.rosters.set_playing(abby, team_id, false))
    cora.send(Server.rosters.move(abby, team_id, none))
    _ = cora.send(Server.rosters.rename(abby, team_id, calls.Edit.of("Abby", "Abigail")))
    eagles = copy cora.send(Server.board.of_match(id)).benches[0]
    expect eagles.seats.map(seat => copy seat.name) == ["Abigail", "Caleb", "Dina"]
    expect eagles.reserves.map(reserve => copy reserve.name) == ["Ben"]
  })
}
