// These tests break each rule in `State.rules` on purpose. The routes never do, so nothing else
// would notice if a rule were weakened or removed.

// Returns the name or message of the rule that refuses this change, or "" if it's allowed.
fn refusal(before: State, user_id: Str, make_edit: fn(edit State)) -> Text {
  role = if user_id == "finance" { finance_role } else { 0 }
  var after = copy before, tx = saved_state.fake_tx(user_id, Moment.epoch(), role)
  make_edit(edit after)
  saved_state.run_rules(before, after, edit tx)
  if tx.broken_rule is some(broken) { "{broken.text()}" } else { "" }
}

fn add_employees(edit state: State, count: Int) {
  for i in 0..count { state.employees.insert("{i}", Employee { name: "{i}" }) }
}

test "only finance adds employees, up to the quota" {
  expect refusal(State {}, "finance", state => add_employees(edit state, 2_000)) == ""
  expect refusal(State {}, "finance", state => add_employees(edit state, 2_001)).contains("2,000")
  expect refusal(State {}, "ann", state => add_employees(edit state, 1)).contains("only finance")
}
