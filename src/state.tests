// These tests break each rule in `State.rules` on purpose. The mutations never do, so nothing else
// would notice if a rule were weakened or removed.

const organizer = Role.organizer.rank()

fn eagles(coach_id: Str = "cora") -> Team { Team { name: "Eagles", church: "", coach_id } }

fn league() -> State {
  var sample = State {}
  sample.teams.insert("eagles", eagles())
  sample
}

// Returns whether the rules let `user_id` make this edit to `league`.
fn is_allowed(user_id: Str, role: Int = 0, make_edit: fn(edit State)) -> Bool {
  before = league()
  var after = copy before, tx = saved_state.fake_tx(user_id, Moment.epoch(), role)
  make_edit(edit after)
  saved_state.run_rules(before, after, edit tx)
  tx.broken_rule is none
}

test "only an organizer can set someone else's name" {
  expect is_allowed("ann", current => current.names.put("ann", "Ann"))
  expect not is_allowed("bo", current => current.names.put("ann", "Ann"))
  expect is_allowed("bo", organizer, current => current.names.put("ann", "Ann"))
}

test "only an organizer can change a team" {
  expect is_allowed("bo", organizer, current => current.teams.put("eagles", eagles("bo")))
  expect not is_allowed(each("bo", "cora"), current => current.teams.put("eagles", eagles("bo")))
  expect not is_allowed("cora", current => current.teams.remove("eagles"))
}

test "only its coach or an organizer can change a roster" {
  roster = Private("eagles", Roster { quizzers: [Quizzer { id: "abby", name: "Abby" }] })
  expect is_allowed("cora", current => current.rosters.put("eagles", roster))
  expect is_allowed("bo", organizer, current => current.rosters.put("eagles", roster))
  expect not is_allowed("bo", current => current.rosters.put("eagles", roster))
}
