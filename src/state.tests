// These tests break each of the State's rules and invariants on purpose. The mutations never do, so
// nothing else would notice if one were weakened or removed. Each names the rule that it expects to
// break, since a change that two rules refuse would otherwise hide the loss of one.

import ./helpers/league { day }
import ./helpers/sheets { decided, right, seven_seats, sheet_after, wrong }
import ./plays { Challenge, Play, Verdict }
import ./scoring { Seat }

const member = Role.member.rank()
const organizer = Role.organizer.rank()

// Other modules can't build a State.
pub fn empty_state() -> State { State {} }

fn eagles(coach_id: Str = "cora") -> Team { Team { name: "Eagles", church: "", coach_id } }

// Cora coaches the Eagles. Quinn is the quizmaster of their match, and Sam keeps its score.
fn sample_state(played: Sheet) -> State {
  var sample = State {}
  sample.names.insert("mal", "Mal")
  sample.teams.insert("eagles", eagles())
  sample.teams.insert("lions", Team { name: "Lions", church: "", coach_id: none })
  sample.rosters.insert("eagles", roster_of(["q0", "q1", "q2", "q3", "spare"]))
  sample.rosters.insert("lions", roster_of(["q4", "q5", "q6"], "lions"))
  sample.matches.insert("match", Match { ..match_with(played), revision: 4 })
  sample
}

// The sample's match, as it is after one more change.
fn match_with(played: Sheet) -> Match {
  Match {
    title: "Round 1",
    day: day("2027-03-06"),
    starts: time.TimeOfDay.parse("09:30") else never,
    room: "",
    quizmaster_id: "quinn",
    scorekeeper_id: "sam",
    sheet: played,
    revision: 5,
  }
}

// Returns the first rule that `user_id` would break by making this edit, if any.
fn refusal(
  user_id: Str,
  role: Int = member,
  played: Sheet = sheet_after([]),
  make_edit: fn(edit State),
) -> Text? {
  before = sample_state(played)
  var after = copy before, tx = saved_state.fake_tx(user_id, Moment.epoch(), role)
  make_edit(edit after)
  saved_state.run_rules(before, after, edit tx)
  tx.broken_rule.map(broken => Text(broken.text()))
}

// Everyone here is an organizer too, which mustn't give them a say in the match.
fn saving(user_id: Str, was: Sheet, now: Match) -> Text? {
  refusal(user_id, organizer, was, current => current.matches.put("match", now))
}

fn changing(user_id: Str, was: Sheet, now: Sheet) -> Text? { saving(user_id, was, match_with(now)) }

fn blank() -> Sheet { Sheet { team_ids: ["eagles", "lions"], questions: 20 } }

fn with_plays(played: [Play], phase: sheet.Phase = :playing) -> Sheet {
  Sheet { ..sheet_after([]), phase, plays: played }
}

fn challenged(play: Play, coach_id: Str = "cora", reason: plays.Remark = "") -> Play {
  Play { ..play, challenge: Challenge { coach_id, reason } }
}

fn roster_of(ids: [Text], owner: Str = "eagles") -> Private<Roster> {
  Private(owner, Roster { quizzers: ids.map(id => Quizzer { id, name: "Abby" }) })
}

test "only an organizer can set someone else's name" {
  expect refusal("ann", current => current.names.put("ann", "Ann")) is none
  expect refusal("bo", current => current.names.put("ann", "Ann"))
    == "only an organizer can set someone else's name"
  expect refusal("bo", organizer, current => current.names.put("ann", "Ann")) is none
}

test "someone who is waiting keeps the name that they joined with" {
  (rule, waiting) = ("only a member can change a name", Role.waiting.rank())
  expect refusal("ann", waiting, current => current.names.put("ann", "Ann")) is none
  expect refusal("mal", waiting, current => current.names.put("mal", "Mallory")) == rule
  expect refusal("mal", waiting, current => current.names.remove("mal")) == rule
  expect refusal("mal", current => current.names.put("mal", "Mallory")) is none
}

test "only an organizer can change a team" {
  rule = "only an organizer can change a team"
  expect refusal("bo", organizer, current => current.teams.put("eagles", eagles("bo"))) is none
  expect refusal(each("bo", "cora"), current => current.teams.put("eagles", eagles("bo"))) == rule
  expect refusal("cora", current => current.teams.remove("eagles")) == rule
}

test "only its coach or an organizer can change a roster" {
  roster = roster_of(["q0", "q1", "q2", "q3"])
  expect refusal("cora", current => current.rosters.put("eagles", roster)) is none
  expect refusal("bo", organizer, current => current.rosters.put("eagles", roster)) is none
  expect refusal("bo", current => current.rosters.put("eagles", roster))
    == "only its coach or an organizer can change a roster"
}

test "a coach or an official who has been sent back to waiting can change nothing" {
  (rule, waiting) = ("only a member can change a roster or a match", Role.waiting.rank())
  (roster, answered) = (roster_of(["q0", "q1", "q2", "q3"]), match_with(with_plays([right(0)])))
  expect refusal("cora", waiting, current => current.rosters.put("eagles", roster)) == rule
  expect refusal("sam", waiting, current => current.matches.put("match", answered)) == rule
  expect refusal("sam", current => current.matches.put("match", answered)) is none
}

test "only an organizer can arrange a match" {
  rule = "only an organizer can arrange a match"
  usurped = Match { ..match_with(sheet_after([])), quizmaster_id: "sam" }
  expect refusal("bo", organizer, current => current.matches.put("match", usurped)) is none
  expect refusal("sam", current => current.matches.put("match", usurped)) == rule

  fresh = match_with(blank())
  expect refusal("bo", organizer, current => current.matches.put("new", fresh)) is none
  expect refusal("sam", current => current.matches.put("new", fresh)) == rule
  expect refusal("quinn", current => current.matches.remove("match")) == rule

  rigged = match_with(each(with_plays([right(0)]), with_plays([], :final)))
  open = with_plays([challenged(right(0))])
  expect refusal("bo", organizer, current => current.matches.put("new", rigged)) == rule
  expect refusal("bo", organizer, open, current => current.matches.remove("match")) == rule
}

test "an official can't change any of a match's details" {
  was = match_with(blank())
  now = each(
    Match { ..was, title: "Final" },
    Match { ..was, day: day("2027-03-07") },
    Match { ..was, starts: time.TimeOfDay.parse("10:00") else never },
    Match { ..was, room: "Gym" },
    Match { ..was, scorekeeper_id: "quinn" },
    match_with(Sheet { ..blank(), team_ids: ["lions", "eagles"] }),
    match_with(Sheet { ..blank(), questions: 5 }),
    match_with(Sheet { ..blank(), has_rebounds: true }),
  )
  expect refusal("quinn", member, blank(), current => current.matches.put("match", now))
    == "only an organizer can arrange a match"
  expect saving("bo", blank(), now) is none
}

test "every change to a match raises its revision" {
  revision = each(3, 4)
  now = each(Match { ..match_with(with_plays([])), room: "Gym" }, match_with(with_plays([
    right(0),
  ])))
  expect saving("sam", with_plays([]), now) is none
  expect saving("sam", with_plays([]), Match { ..now, revision })
    == "every change to a match raises its revision"
}

test "a match that has started keeps its teams, length, rebounds and officials" {
  was = with_plays([])
  now = each(
    match_with(Sheet { ..was, team_ids: ["lions", "eagles"] }),
    match_with(Sheet { ..was, questions: 5 }),
    match_with(Sheet { ..was, has_rebounds: true }),
    match_with(blank()),
    Match { ..match_with(was), quizmaster_id: none },
    Match { ..match_with(was), scorekeeper_id: none },
  )
  expect saving("bo", was, now)
    == "a match that has started keeps its teams, length, rebounds and officials"
}

test "a match starts with both officials and a quizzer on each bench" {
  ready = with_plays([])
  now = each(
    match_with(Sheet { ..ready, seats: seven_seats()[..4] }),
    match_with(with_plays([right(0)])),
    match_with(with_plays([], :final)),
    Match { ..match_with(ready), quizmaster_id: none },
    Match { ..match_with(ready), scorekeeper_id: none },
  )
  expect saving("sam", blank(), now)
    == "a match starts with both officials and a quizzer on each bench"
}

test "only an official starts a match or seats a quizzer" {
  (was, now) =
    (each(blank(), Sheet { ..with_plays([]), seats: seven_seats()[..6] }), with_plays([]))
  expect changing(each("quinn", "sam"), was, now) is none
  expect changing(each("cora", "bo"), was, now)
    == "only an official starts a match or seats a quizzer"
}

test "a team seats at most 20 in a match, at its start or later" {
  late = List.filled_by(17, number => Seat { quizzer_id: "late {number}", side: 0 })
  was = each(blank(), Sheet { ..with_plays([]), seats: seven_seats() + late[..16] })
  expect changing("sam", was, Sheet { ..with_plays([]), seats: seven_seats() + late })
    == "a team seats at most 20 in a match"
}

test "only the scorekeeper records or corrects answers" {
  rule = "only the scorekeeper records or corrects answers"
  (was, other) = (with_plays([right(0)]), each("quinn", "cora", "bo"))
  now = each(with_plays([]), with_plays([right(0), right(1)]))
  expect changing("sam", was, now) is none and changing(other, was, now) == rule
  expect changing(other, was, with_plays([wrong(0)])) == rule
}

test "no answer is recorded while a challenge is open, even along with its decision" {
  rule = "no answer changes while a challenge is open"
  (was, settled) = (with_plays([challenged(right(0))]), decided(right(0), :stands))
  expect changing("sam", was, with_plays([challenged(right(1))])) == rule
  expect changing("sam", was, with_plays([settled, right(1)])) == rule
  expect changing("quinn", was, with_plays([settled, right(1)]))
    == "only the scorekeeper records or corrects answers"
}

const one_answer_at_a_time =
  "an answer is only added or taken back at the end, or corrected to a teammate"

test "not even the scorekeeper rewrites an answer, or makes two entries at once" {
  now = each(
    with_plays([wrong(0), right(1)]),
    with_plays([right(0), right(2)]),
    with_plays([right(1)]),
    with_plays([]),
    with_plays([right(0), right(1), right(2), right(3)]),
  )
  expect changing("sam", with_plays([right(0), right(1)]), now) == one_answer_at_a_time
}

test "nobody reopens a question that has ended, or closes one that has passed" {
  ended = Sheet { ..with_plays([wrong(0)]), has_rebounds: true }
  passed = Sheet { ..ended, plays: [Play { ..wrong(0), can_pass: true }] }
  (was, now) = each((ended, passed), (passed, ended))
  expect changing("quinn", was, now) == "only the scorekeeper records or corrects answers"
  expect changing("sam", was, now) == one_answer_at_a_time
}

fn corrected(play: Play, first_seat: Size) -> Play { Play { ..play, first_seat } }

test "only the scorekeeper corrects an answer, and not during a challenge or after the result" {
  (was, now) = ([right(0), right(4)], [corrected(right(1), 0), right(4)])
  expect changing("sam", with_plays(was), with_plays(now)) is none
  expect changing("sam", with_plays(now), with_plays(was)) is none
  expect changing(each("quinn", "cora", "bo"), with_plays(was), with_plays(now))
    == "only the scorekeeper records or corrects answers"

  open: List<Play> = [challenged(right(5))]
  expect changing("sam", with_plays(was + open), with_plays(now + open))
    == "no answer changes while a challenge is open"
  expect changing("sam", with_plays(was, :final), with_plays(now, :final))
    == "only the quizmaster makes a result final, and then it's fixed"
}

test "a correction changes one name within its team, and keeps the first name and all else" {
  was = Sheet { ..with_plays([right(0), corrected(right(5), 4)]), has_rebounds: true }
  (first, second) = (was.plays[0], was.plays[1])
  plays = each<List<Play>>(
    [corrected(wrong(1), 0), second],
    [corrected(right(4), 0), second],
    [Play { ..corrected(right(1), 0), can_pass: true }, second],
    [corrected(right(0), 1), second],
    [first, right(5)],
    [first, corrected(right(6), 5)],
    [first, corrected(right(4), 4)],
    [corrected(right(1), 0), right(4)],
    [corrected(right(1), 0)],
    [corrected(right(1), 0), second, right(2)],
    [first, second, corrected(right(2), 3)],
  )
  expect changing("sam", was, Sheet { ..was, plays }) == one_answer_at_a_time
}

test "nobody corrects an answer that was challenged or canceled, or any before a tie-breaker" {
  (slip, later, questions) = each<(Play, List<Play>, sheet.Questions)>(
    (decided(right(0), :stands), [], 20),
    (Play { ..wrong(0), can_pass: true }, [decided(right(4), :thrown_out)], 20),
    (right(0), [right(4), Play { answer: none }], 2),
  )
  was = Sheet { ..with_plays([]), questions, has_rebounds: true, plays: [slip] + later }
  expect changing("sam", was, Sheet { ..was, plays: [slip.corrected_to(1)] + later })
    == one_answer_at_a_time
}

test "only a coach can challenge, in their own name, and only the latest ruling" {
  rule = "only a coach can challenge, and only the latest ruling"
  (was, other) = (with_plays([right(0)]), each("quinn", "sam", "bo"))
  expect changing("cora", was, with_plays([challenged(right(0))])) is none
  expect changing(other, was, with_plays([challenged(right(0), other)])) == rule
  expect changing("cora", was, with_plays([challenged(right(0), "cal")])) == rule

  unanswered = Play { answer: none }
  expect changing("cora", with_plays([unanswered]), with_plays([challenged(unanswered)])) == rule
  earlier = with_plays([decided(right(0), :stands), right(1)])
  expect changing("cora", with_plays([right(0), right(1)]), earlier) == rule
}

test "only the quizmaster decides a challenge, in their own name" {
  rule = "only the quizmaster decides a challenge"
  (was, decision) =
    (with_plays([challenged(right(0))]), each(plays.Decision.stands, :overturned, :thrown_out))
  expect changing("quinn", was, with_plays([decided(right(0), decision)])) is none

  other = each("cora", "sam", "bo")
  verdict = Verdict { decision, quizmaster_id: other, note: "" }
  now = with_plays([
    Play { ..right(0), challenge: Challenge { coach_id: "cora", reason: "", verdict } },
  ])
  expect changing(other, was, now) == rule and changing("quinn", was, now) == rule
}

test "nobody decides their own challenge" {
  decision = each(plays.Decision.stands, :overturned, :thrown_out)
  verdict = Verdict { decision, quizmaster_id: "quinn", note: "" }
  now = with_plays([
    Play { ..right(0), challenge: Challenge { coach_id: "quinn", reason: "", verdict } },
  ])
  expect changing("quinn", with_plays([challenged(right(0), "quinn")]), now)
    == "nobody decides their own challenge"
}

test "no challenge, decision or seat is taken away or rewritten" {
  rule = "no challenge, decision or seat is taken away or rewritten"
  (anyone, open) = (each("cora", "quinn", "sam"), with_plays([challenged(right(0))]))
  for now in [right(0), challenged(right(0), "cal"), challenged(right(0), reason: "Too slow.")] {
    expect changing(anyone, open, with_plays([now])) == rule
  }

  overturned = with_plays([decided(right(0), :overturned)])
  expect changing("sam", overturned, with_plays([])) == rule
  expect changing("quinn", overturned, with_plays([decided(right(0), :stands)])) == rule
  expect changing(anyone, overturned, with_plays([])) is not none
  expect changing(anyone, overturned, with_plays([decided(right(0), :stands)])) is not none
  expect changing(anyone, overturned, Sheet { ..overturned, seats: overturned.seats.reversed() })
    == rule
}

test "only the quizmaster makes a result final, and then it's fixed" {
  rule = "only the quizmaster makes a result final, and then it's fixed"
  (playing, final) = (with_plays([right(0)]), with_plays([right(0)], :final))
  expect changing("quinn", playing, final) is none and changing("sam", playing, final) == rule
  expect changing("quinn", final, playing) == rule
  expect changing("sam", final, with_plays([right(0), wrong(0)], :final)) == rule
  expect changing("sam", final, with_plays([wrong(0)], :final)) is not none
  expect saving("bo", final, Match { ..match_with(final), room: "Gym" }) == rule

  open = [challenged(right(0))]
  expect changing("quinn", with_plays(open), with_plays(open, :final)) == rule
  passed = Sheet { ..playing, has_rebounds: true, plays: [Play { ..wrong(0), can_pass: true }] }
  expect changing("quinn", passed, Sheet { ..passed, phase: :final }) == rule
  expect changing("quinn", Sheet { ..playing, seats: seven_seats()[..6] }, final) == rule
}

test "a match's teams exist" {
  rule = "a match's teams exist"
  expect refusal("bo", organizer, current => current.teams.remove("lions")) == rule
  expect changing("bo", blank(), Sheet { ..blank(), team_ids: ["eagles", "gone"] }) == rule
}

test "a match has two or three different teams" {
  team_ids = each<List<Text>>([], ["eagles"], ["eagles", "eagles"], ["eagles", "lions", "eagles"])
  expect changing("bo", blank(), Sheet { ..blank(), team_ids })
    == "a match has two or three different teams"
}

test "a team owns its roster" {
  misfiled = roster_of([], "lions")
  expect refusal("cora", member, blank(), current => current.rosters.put("eagles", misfiled))
    == "a team owns its roster"
}

fn seating(quizzer_id: Str, side: Size) -> Text? {
  was = with_plays([])
  changing("sam", was, Sheet { ..was, seats: was.seats + [Seat { quizzer_id, side }] })
}

test "a seat is for a quizzer of the team on that side" {
  rule = "a seat is for a quizzer of the team on that side"
  expect seating("spare", 0) is none
  expect seating("spare", each(1, 2)) == rule and seating("stranger", 0) == rule
}

test "a quizzer who has been seated stays on the roster" {
  rule = "a quizzer who has been seated stays on the roster"
  (played, fewer) = (with_plays([], each(:playing, :final)), roster_of(["q1", "q2", "q3", "spare"]))
  expect refusal("cora", member, played, current => current.rosters.put("eagles", fewer)) == rule
  expect refusal("cora", member, played, current => current.rosters.remove("eagles")) == rule
  expect refusal("cora", member, blank(), current => current.rosters.put("eagles", fewer)) is none
}

fn renaming(quizzer_id: Str, user_id: Str, played: Sheet) -> Text? {
  quizzers = ["q0", "q1", "q2", "q3", "spare"].map(id => Quizzer {
    id,
    name: if id == quizzer_id { "Anna" } else { "Abby" },
  })

  refusal(user_id, organizer, played, current => {
    current.rosters.put("eagles", Private("eagles", Roster { quizzers }))
  })
}

test "a quizzer keeps their name while their match is under way" {
  anyone = each("cora", "bo", "quinn")
  expect renaming(each("q0", "q3"), anyone, with_plays([]))
    == "a quizzer keeps their name while their match is under way"
  expect renaming("spare", anyone, with_plays([])) is none
  expect renaming("q0", anyone, each(blank(), with_plays([right(0)], :final))) is none
}

test "an official may coach a team once its match is over" {
  (final, coached) = (with_plays([right(0)], :final), eagles(each("quinn", "sam")))
  expect refusal("bo", organizer, final, current => current.teams.put("eagles", coached)) is none
  expect refusal("bo", organizer, current => current.teams.put("eagles", coached))
    == "Nobody can be an official of a match in which they coach."
}
