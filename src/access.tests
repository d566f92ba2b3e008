import calls { Edit, Seen }
import server/access_test { Customer }
import server/scenarios { TestClient, anonymous }
import server/two_worlds
import ./account { joined, signed_in }
import ./helpers/league { add_team, new_league, quizzer_id, round_one }
import ./main { play }
import ./officiating { answer_of, started }
import ./people { invited }
import ./schedule { MatchDetails }
import ./rosters

// This fails if a user can see or change what's another's, or use what's only for staff. It finds
// each export by itself, apart from what's listed here as shared by the whole league.
test "each route keeps users apart" with scenarios {
  set_time_limit(5m)
  access_test.run(play, set_up_users, [
    :shared("/_calls/account/join"),
    :shared("/_calls/reset/*"),
    :shared("/_calls/teams/*"),
    :shared("/_calls/rosters/of_team"),
    :shared("/_calls/matches/*"),
    :shared("/_calls/board/*"),
    :shared("/_calls/standings/*"),
  ])
}

// The test above lets a `:shared` route send anything. This one plays a scene twice, changing only
// a secret, and fails if any route then sends an outsider something different.
test "only staff can tell what a member's email address is" with scenarios {
  set_time_limit(5m)
  two_worlds.run(play, worlds => {
    (admin, (bo, _)) = (signed_in("admin"), invited("bo"))
    _ = worlds.secretly_either(
      owner: admin,
      outsiders: [bo, anonymous()],
      () => admin.post_call(Server.people.invite("Ann", "ann@example.com", :member)),
      () => admin.post_call(Server.people.invite("Ann", "amy@example.com", :member)),
    )
    for outsider in [bo, anonymous()] { try_scheduling(outsider, []) }
  })
}

test "only members can tell what a quizzer's name is" with scenarios {
  set_time_limit(5m)
  two_worlds.run(play, worlds => {
    (admin, waiting) = (signed_in("admin"), joined("mal"))
    team_id = add_team(admin, "Eagles", invited("cora").1)
    _ = worlds.secretly_either(
      owner: admin,
      outsiders: [waiting, anonymous()],
      () => admin.post_call(Server.rosters.add(team_id, "Abby")),
      () => admin.post_call(Server.rosters.add(team_id, "Beth")),
    )
    for outsider in [waiting, anonymous()] { try_scheduling(outsider, [team_id]) }
  })
}

test "only members can tell how a match is going" with scenarios {
  set_time_limit(5m)
  two_worlds.run(play, worlds => {
    (league, waiting) = (new_league(), joined("mal"))
    id = started(league, "Abby+")
    _ = worlds.secretly_either(
      owner: league.sam,
      outsiders: [waiting, anonymous()],
      () => league.sam.post_call(Server.officiating.record(id, Seen.of(2), answer_of("Eli+"))),
      () => league.sam.post_call(Server.officiating.take_back(id, Seen.of(2))),
    )
    for outsider in [waiting, anonymous()] {
      try_scheduling(outsider, league.details.team_ids)
      _ = outsider.post_call(Server.officiating.correct(id, Seen.of(3), 0, 1))
    }
  })
}

// two_worlds can't make up these calls by itself.
fn try_scheduling(outsider: TestClient, team_ids: [Text]) {
  details = round_one(team_ids, none, none)
  _ = outsider.post_call(Server.schedule.add(details))
  _ = outsider.post_call(Server.schedule.update("any", Edit.of(details, details)))
}

// List what a lower role may use after `except`, so that a route that's added later is refused too.
const only_for_admins = """
  /_calls/people/* except /_calls/people/list /_calls/people/invite /_calls/people/withdraw
  /_calls/people/let_in /_calls/people/set_disabled
  """

const only_for_organizers = """
  /_calls/people/* /_calls/schedule/* /_calls/teams/* except /_calls/teams/list /_calls/teams/one
  """

const only_for_members = """
  /_calls/* except /_calls/account/* /_calls/reset/* /_calls/session /_calls/sign_out
  """

// This is called for each of two users, on one server. If the test can't make an export work, it
// prints a line to add here, and a release waits for that.
fn set_up_users(name: Str) -> Customer {
  ((user, user_id), waiting) = (invited(name), joined("new-{name}"))
  (signed_out, admin) = (joined("old-{name}"), signed_in("admin"))
  expect signed_out.post("/_calls/sign_out", "").status() == 204
  ((clerk, _), (leaver, leaver_id)) =
    (invited("clerk-{name}", :organizer), invited("left-{name}", :organizer))
  team_id = add_team(admin, "{name} team", user_id)
  user.send(Server.rosters.add(team_id, "{name} junior"))
  rivals_id = add_team(admin, "{name} rivals", leaver_id)
  (official, official_id) = invited("official-{name}")
  hold_a_match(admin, user, round_one([team_id, rivals_id], official_id, official_id), official)
  user.send(Server.rosters.add(team_id, "{name} spare"))
  Customer {
    people: [user, official],
    staff: [copy admin, copy clerk],  // They may see every user's data.
    staff_only: [only_for_organizers],
    refused: [
      (signed_out, "/_calls/account/my_name"),
      (waiting, only_for_members),
      (clerk, only_for_admins),
    ],
    leavers: [(leaver, admin.new_call(Server.people.set_disabled(leaver_id, true)))],
  }
}

// Takes every step of a match once, so that the test has a request that works for each.
fn hold_a_match(admin: TestClient, coach: TestClient, details: MatchDetails, official: TestClient) {
  (team_id, rivals_id) = (details.team_ids[0], details.team_ids[1])
  (id, next_id) =
    (admin.send(Server.schedule.add(details)), admin.send(Server.schedule.add(details)))
  moved = MatchDetails { ..details, room: "Gym" }
  _ = admin.send(Server.schedule.update(next_id, Edit.of(details, moved)))
  admin.send(Server.rosters.add(rivals_id, "Rival"))
  official.send(Server.officiating.start(id))
  coach.send(Server.rosters.add(team_id, "Late"))
  official.send(
    Server.officiating.seat_late_arrival(id, team_id, quizzer_id(coach, team_id, "Late"))
  )
  official.send(Server.officiating.record(id, Seen.of(2), answer_of("Abby+")))
  official.send(Server.officiating.record(id, Seen.of(3), none))
  official.send(Server.officiating.take_back(id, Seen.of(4)))
  official.send(Server.officiating.correct(id, Seen.of(5), 0, 2))
  coach.send(Server.officiating.challenge(id, Seen.of(6), "It was incomplete."))
  official.send(Server.officiating.decide(id, Seen.of(7), :stands, ""))
  official.send(Server.officiating.finish(id, Seen.of(8)))
}
