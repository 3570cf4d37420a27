// These tests break each rule in `State.rules` on purpose. The routes never do, so nothing else
// would notice if a rule were weakened or removed.

fn is_allowed(before: State, user_id: Str, make_edit: fn(edit State)) -> Bool {
  var after = copy before, tx = saved_state.fake_tx(user_id, Moment.epoch())
  make_edit(edit after)
  saved_state.run_rules(before, after, edit tx)
  tx.broken_rule is none
}

test "a type is never removed, and a barrier stays one" {
  var before = State {}
  before.types.insert("reset", CommandType { is_barrier: true })
  expect is_allowed(before, "root", state => state.types.put("lock", CommandType {}))
  expect not is_allowed(before, "root", state => state.types.put("reset", CommandType {}))
  expect not is_allowed(before, "root", state => state.types.remove("reset"))
}
