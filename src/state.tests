// These tests break each rule in `State.rules` on purpose. The routes never do, so nothing else
// would notice if a rule were weakened or removed.

fn sample() -> State {
  var state = State {}
  state.brokers.insert("ann", Brokerage { name: "Ann & Co" })
  state
}

// Returns whether the rules allow this edit of the sample.
fn is_allowed(make_edit: fn(edit State)) -> Bool {
  before = sample()
  var after = copy before, tx = saved_state.fake_tx("", Moment.epoch())
  make_edit(edit after)
  saved_state.run_rules(before, after, edit tx)
  tx.broken_rule is none
}

test "a broker is never removed" {
  expect is_allowed(state => state.brokers.insert("bo", Brokerage { name: "Bo & Co" }))
  expect not is_allowed(state => state.brokers.remove("ann"))
}
