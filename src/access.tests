import calls { Edit }
import server/access_test { Customer }
import server/scenarios { TestClient, anonymous }
import server/two_worlds
import ./account { joined, signed_in }
import ./helpers/game { Game, started }
import ./helpers/league { add_team, new_league, round_one }
import ./main { play }
import ./people { invited }
import ./rosters
import ./schedule { MatchDetails }

// This fails if a user can see or change what's another's, or use what's only for staff. It finds
// each export by itself, apart from what's listed here as shared by the whole league.
test "each route keeps users apart" with scenarios {
  set_time_limit(5m)
  access_test.run(play, set_up_users, [
    :shared("/_calls/account/join"),
    :shared("/_calls/reset/*"),
    :shared("/_calls/teams/*"),
    :shared("/_calls/rosters/of_team"),
    :shared("/_calls/matches/*"),
    :shared("/_calls/board/*"),
    :shared("/_calls/standings/*"),
  ])
}

// The test above lets a `:shared` route send anything. This one plays a scene twice, changing only
// a secret, and fails if any route then sends an outsider something different.
test "only staff can tell what a member's email address is" with scenarios {
  set_time_limit(5m)
  two_worlds.run(play, worlds => {
    (admin, (bo, _)) = (signed_in("admin"), invited("bo"))
    _ = worlds.secretly_either(
      owner: admin,
      outsiders: [bo, anonymous()],
      () => admin.post_call(Server.people.invite("Ann", "ann@example.com", :member)),
      () => admin.post_call(Server.people.invite("Ann", "amy@example.com", :member)),
    )
    for outsider in [bo, anonymous()] { try_scheduling(outsider, []) }
  })
}

test "only members can tell what a quizzer's name is" with scenarios {
  set_time_limit(5m)
  two_worlds.run(play, worlds => {
    (admin, waiting) = (signed_in("admin"), joined("mal"))
    team_id = add_team(admin, "Eagles", invited("cora").1)
    _ = worlds.secretly_either(
      owner: admin,
      outsiders: [waiting, anonymous()],
      () => admin.post_call(Server.rosters.add(team_id, "Abby")),
      () => admin.post_call(Server.rosters.add(team_id, "Beth")),
    )
    for outsider in [waiting, anonymous()] { try_scheduling(outsider, [team_id]) }
  })
}

test "only members can tell how a match is going" with scenarios {
  set_time_limit(5m)
  two_worlds.run(play, worlds => {
    (league, waiting) = (new_league(), joined("mal"))
    game = started(league, "Abby+")
    (recording, taking_back) = (game.press("Eli+"), game.press("back"))

    // The outsiders' correction is up to date in both worlds, where one more step has been taken.
    correcting = game.press("1=Ben", revision: game.board().revision + 1)
    _ = worlds.secretly_either(
      owner: league.sam,
      outsiders: [waiting, anonymous()],
      () => league.sam.post_call(recording.call),
      () => league.sam.post_call(taking_back.call),
    )
    for outsider in [waiting, anonymous()] {
      try_scheduling(outsider, league.details.team_ids)
      _ = outsider.post_call(correcting.call)
    }
  })
}

// two_worlds can't make up these calls by itself.
fn try_scheduling(outsider: TestClient, team_ids: [Text]) {
  details = round_one(team_ids, none, none)
  _ = outsider.post_call(Server.schedule.add(details))
  _ = outsider.post_call(Server.schedule.update("any", Edit.of(details, details)))
}

// List what a lower role may use after `except`, so that a route that's added later is refused too.
const only_for_admins = """
  /_calls/people/* except /_calls/people/list /_calls/people/invite /_calls/people/withdraw
  /_calls/people/let_in /_calls/people/set_disabled
  """

const only_for_organizers = """
  /_calls/people/* /_calls/schedule/* /_calls/teams/* except /_calls/teams/list /_calls/teams/one
  """

const only_for_members = """
  /_calls/* except /_calls/account/* /_calls/reset/* /_calls/session /_calls/sign_out
  """

// This is called for each of two users, on one server. If the test can't make an export work, it
// prints a line to add here, and a release waits for that.
fn set_up_users(name: Str) -> Customer {
  ((user, user_id), waiting) = (invited(name), joined("new-{name}"))
  (signed_out, admin) = (joined("old-{name}"), signed_in("admin"))
  expect signed_out.post("/_calls/sign_out", "").status() == 204
  ((clerk, _), (leaver, leaver_id)) =
    (invited("clerk-{name}", :organizer), invited("left-{name}", :organizer))
  team_id = add_team(admin, "{name} team", user_id)
  user.send(Server.rosters.add(team_id, "{name} junior"))
  rivals_id = add_team(admin, "{name} rivals", leaver_id)
  (official, official_id) = invited("official-{name}")
  hold_a_match(admin, user, round_one([team_id, rivals_id], official_id, official_id), official)
  user.send(Server.rosters.add(team_id, "{name} spare"))
  Customer {
    people: [user, official],
    staff: [copy admin, copy clerk],  // They may see every user's data.
    staff_only: [only_for_organizers],
    refused: [
      (signed_out, "/_calls/account/my_name"),
      (waiting, only_for_members),
      (clerk, only_for_admins),
    ],
    leavers: [(leaver, admin.new_call(Server.people.set_disabled(leaver_id, true)))],
  }
}

// Takes every step of a match once, so that the test has a request that works for each.
fn hold_a_match(admin: TestClient, coach: TestClient, details: MatchDetails, official: TestClient) {
  (team_id, rivals_id) = (details.team_ids[0], details.team_ids[1])
  (id, next_id) =
    (admin.send(Server.schedule.add(details)), admin.send(Server.schedule.add(details)))
  admin.send(Server.rosters.add(rivals_id, "Rival"))
  game = Game { id, scorekeeper: official, quizmaster: official, coach }
  game.play("start")
  coach.send(Server.rosters.add(team_id, "Late"))
  game.play("seat=Late #0+ none back 1=Late challenge stands finish", reason: "It was incomplete.")

  // This works only once, and the test can only try it as an outsider if it comes last.
  moved = MatchDetails { ..details, room: "Gym" }
  _ = admin.send(Server.schedule.update(next_id, Edit.of(details, moved)))
}
