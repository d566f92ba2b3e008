// These tests break each rule in `State.rules` on purpose. The mutations never do, so nothing else
// would notice if a rule were weakened or removed.

import ./league { day }
import ./plays { Challenge, Play }
import ./scoring { decided, right, wrong }
import ./sheet { sheet_after }

const organizer = Role.organizer.rank()

fn eagles(coach_id: Str = "cora") -> Team { Team { name: "Eagles", church: "", coach_id } }

// Cora coaches the Eagles. Quinn is the quizmaster of their match, and Sam keeps its score.
fn sample_state(played: Sheet) -> State {
  var sample = State {}
  sample.teams.insert("eagles", eagles())
  sample.teams.insert("lions", Team { name: "Lions", church: "", coach_id: none })
  sample.matches.insert("match", Match { ..match_with(played), revision: 4 })
  sample
}

// The sample's match, as it is after one more change.
fn match_with(played: Sheet) -> Match {
  Match {
    title: "Round 1",
    day: day("2027-03-06"),
    starts: time.TimeOfDay.parse("09:30") else never,
    room: "",
    quizmaster_id: "quinn",
    scorekeeper_id: "sam",
    sheet: played,
    revision: 5,
  }
}

// Returns whether the rules let `user_id` make this edit.
fn is_allowed(
  user_id: Str,
  role: Int = 0,
  played: Sheet = sheet_after([]),
  make_edit: fn(edit State),
) -> Bool {
  before = sample_state(played)
  var after = copy before, tx = saved_state.fake_tx(user_id, Moment.epoch(), role)
  make_edit(edit after)
  saved_state.run_rules(before, after, edit tx)
  tx.broken_rule is none
}

// Everyone here is an organizer too, which mustn't give them a say in the match.
fn may_change(user_id: Str, was: Sheet, now: Sheet) -> Bool {
  is_allowed(user_id, organizer, was, current => current.matches.put("match", match_with(now)))
}

fn with_plays(played: [Play], phase: sheet.Phase = :playing) -> Sheet {
  Sheet { ..sheet_after([]), phase, plays: played }
}

fn challenged(play: Play) -> Play {
  Play { ..play, challenge: Challenge { coach_id: "cora", reason: "" } }
}

test "only an organizer can set someone else's name" {
  expect is_allowed("ann", current => current.names.put("ann", "Ann"))
  expect not is_allowed("bo", current => current.names.put("ann", "Ann"))
  expect is_allowed("bo", organizer, current => current.names.put("ann", "Ann"))
}

test "only an organizer can change a team" {
  expect is_allowed("bo", organizer, current => current.teams.put("eagles", eagles("bo")))
  expect not is_allowed(each("bo", "cora"), current => current.teams.put("eagles", eagles("bo")))
  expect not is_allowed("cora", current => current.teams.remove("eagles"))
}

test "only its coach or an organizer can change a roster" {
  roster = Private("eagles", Roster { quizzers: [Quizzer { id: "abby", name: "Abby" }] })
  expect is_allowed("cora", current => current.rosters.put("eagles", roster))
  expect is_allowed("bo", organizer, current => current.rosters.put("eagles", roster))
  expect not is_allowed("bo", current => current.rosters.put("eagles", roster))
}

test "only an organizer can arrange a match" {
  usurped = Match { ..match_with(sheet_after([])), quizmaster_id: "sam" }
  expect is_allowed("bo", organizer, current => current.matches.put("match", usurped))
  expect not is_allowed("sam", current => current.matches.put("match", usurped))

  fresh = match_with(Sheet { team_ids: ["eagles", "lions"], questions: 20 })
  expect is_allowed("bo", organizer, current => current.matches.put("new", fresh))
  expect not is_allowed("sam", current => current.matches.put("new", fresh))
  expect not is_allowed("quinn", current => current.matches.remove("match"))

  rigged = match_with(each(with_plays([right(0)]), with_plays([], :final)))
  open = with_plays([challenged(right(0))])
  expect not is_allowed("bo", organizer, current => current.matches.put("new", rigged))
  expect not is_allowed("bo", organizer, open, current => current.matches.remove("match"))
}

test "every change to a match raises its revision" {
  revision = each(3, 4, 5)
  moved = Match { ..match_with(sheet_after([])), room: "Gym", revision }
  answered = Match { ..match_with(with_plays([right(0)])), revision }
  changed = each(moved, answered)
  expect is_allowed("sam", organizer, current => current.matches.put("match", changed))
    == (revision == 5)
}

test "only the scorekeeper records answers" {
  was = with_plays([right(0)])
  now = each(with_plays([]), with_plays([wrong(0)]), with_plays([right(0), right(1)]))
  expect may_change("sam", was, now) and not may_change(each("quinn", "cora", "bo"), was, now)
}

test "no answer is recorded while a challenge is open, even along with its decision" {
  (was, settled) = (with_plays([challenged(right(0))]), decided(right(0), :stands))
  expect not may_change("sam", was, with_plays([challenged(right(1))]))
  expect not may_change(each("sam", "quinn"), was, with_plays([settled, right(1)]))
}

test "only a coach can challenge, and only the latest ruling" {
  (was, now) = (with_plays([right(0)]), with_plays([challenged(right(0))]))
  expect may_change("cora", was, now) and not may_change(each("quinn", "sam", "bo"), was, now)
  earlier = with_plays([decided(right(0), :stands), right(1)])
  expect not match_rules.challenges_are_in_order(
    with_plays([right(0), right(1)]),
    earlier,
    is_coach: true,
  )
}

test "only the quizmaster decides a challenge" {
  was = with_plays([challenged(right(0))])
  now = with_plays([decided(right(0), each(:stands, :overturned, :thrown_out))])
  expect may_change("quinn", was, now) and not may_change(each("cora", "sam", "bo"), was, now)
}

test "no challenge, decision or seat is taken away" {
  (anyone, overturned) =
    (each("cora", "quinn", "sam"), with_plays([decided(right(0), :overturned)]))
  expect not may_change(anyone, with_plays([challenged(right(0))]), with_plays([right(0)]))
  expect not may_change(anyone, overturned, with_plays([]))
  expect not may_change(anyone, overturned, with_plays([decided(right(0), :stands)]))
  expect not may_change(anyone, overturned, Sheet {
    ..overturned,
    seats: overturned.seats.reversed(),
  })
}

test "only the quizmaster makes a result final, and then it's fixed" {
  (playing, final) = (with_plays([right(0)]), with_plays([right(0)], :final))
  expect may_change("quinn", playing, final) and not may_change("sam", playing, final)
  expect not may_change("quinn", final, playing)
  expect not may_change("sam", final, with_plays([wrong(0)], :final))

  open = [challenged(right(0))]
  expect not may_change("quinn", with_plays(open), with_plays(open, :final))
}

test "a match's teams exist" {
  expect not is_allowed("bo", organizer, current => current.teams.remove("lions"))
  expect not may_change("bo", with_plays([]), Sheet {
    ..with_plays([]),
    team_ids: ["eagles", "gone"],
  })
}

test "an official may coach a team once its match is over" {
  final = with_plays([right(0)], :final)
  expect is_allowed("bo", organizer, final, current => current.teams.put("eagles", eagles("quinn")))
  expect not is_allowed("bo", organizer, current => current.teams.put("eagles", eagles("quinn")))
}
