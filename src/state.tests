// These tests break each rule in `State.rules` on purpose. The routes never do, so nothing else
// would notice if a rule were weakened or removed.

fn is_allowed(role: Role, before: State, make_edit: fn(edit State)) -> Bool {
  var after = copy before, tx = saved_state.fake_tx("ann", Moment.epoch(), role.rank)
  make_edit(edit after)
  saved_state.run_rules(before, after, edit tx)
  tx.broken_rule is none
}

test "only a manager changes the policy" {
  expect is_allowed(:manager, State {}, state => state.policy.max_nudge = 9)
  expect not is_allowed(:merchandiser, State {}, state => state.policy.max_nudge = 9)
}
