// These tests break each rule in `State.rules` on purpose. The routes never do, so nothing else
// would notice if a rule were weakened or removed.

// Returns whether the rules let this caller make the edit, starting from a State with one lab.
fn is_allowed(user_id: Str, role: Role, make_edit: fn(edit State)) -> Bool {
  var before = State {}
  add_lab(edit before, "week1")
  var after = copy before, tx = saved_state.fake_tx(user_id, Moment.epoch(), role.rank)
  make_edit(edit after)
  saved_state.run_rules(before, after, edit tx)
  tx.broken_rule is none
}

fn add_lab(edit state: State, id: Str) {
  state.labs.put(id, Lab { title: "Lists", stuck_after_minutes: 10, opened_at: Moment.epoch() })
}

test "only the instructor changes a lab" {
  role = each(Role.all)
  expect is_allowed("pat", role, state => add_lab(edit state, "week2")) == (role is :instructor)
  expect is_allowed("pat", role, state => state.labs.remove("week1")) == (role is :instructor)
}
