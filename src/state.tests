// These tests break each rule in `State.rules` on purpose. The routes never do, so nothing else
// would notice if a rule were weakened or removed.

const some_rep = Rep { name: "Di", time_zone: "UTC", hours: [] }

// Returns the first rule that the edit breaks, or "" if it's allowed.
fn broken_rule(role: Role, make_edit: fn(edit State)) -> Text {
  before = State {}
  var after = copy before, tx = saved_state.fake_tx("user", Moment.epoch(), role.rank)
  make_edit(edit after)
  saved_state.run_rules(before, after, edit tx)
  tx.broken_rule.map(rule => "{rule.text()}") else ""
}

test "only managers change what decides ownership" {
  rule = "only managers change what decides ownership"
  expect broken_rule(:manager, state => state.reps.put("di", some_rep)) == ""
  expect broken_rule(:assistant, state => state.reps.put("di", some_rep)) == rule
}
