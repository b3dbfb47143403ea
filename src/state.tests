// These tests break each rule in `State.rules` on purpose. The routes never do, so nothing else
// would notice if a rule were weakened or removed.

// Returns whether the rules let `user_id` make this edit.
fn is_allowed(user_id: Str, make_edit: fn(edit State)) -> Bool {
  before = State {}
  var after = copy before, tx = saved_state.fake_tx(user_id, Moment.epoch())
  make_edit(edit after)
  saved_state.run_rules(before, after, edit tx)
  tx.broken_rule is none
}

test "a row is owned by the site that it's kept under" {
  site = Site { name: "Mill Lane" }
  expect is_allowed("ann", state => state.sites.put("mill", Private("mill", site)))
  expect not is_allowed("ann", state => state.sites.put("mill", Private("dock", site)))
}
