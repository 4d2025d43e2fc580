// These tests break each rule in `State.rules` on purpose. The routes never do, so nothing else
// would notice if a rule were weakened or removed.
import ./premium

fn published(minimum_earned_percent: premium.Percent) -> Published {
  rates = RateTable {
    annual_base_cents: Map.of_pairs([("van", 365_000)]),
    territories: Set.of(["city"]),
    factor_tables: [],
    minimum_earned_percent,
  }

  Published { rates, at: Moment.epoch(), by: "root" }
}

fn sample() -> State {
  var state = State { rate_version: 2 }
  for version in [1, 2] { state.rate_tables.insert(version, published(25)) }
  state.brokers.insert("ann", Brokerage { name: "Ann & Co" })
  state
}

// Returns whether the rules allow this edit of the sample.
fn is_allowed(make_edit: fn(edit State)) -> Bool {
  before = sample()
  var after = copy before, tx = saved_state.fake_tx("", Moment.epoch())
  make_edit(edit after)
  saved_state.run_rules(before, after, edit tx)
  tx.broken_rule is none
}

test "a broker is never removed" {
  expect is_allowed(state => state.brokers.insert("bo", Brokerage { name: "Bo & Co" }))
  expect not is_allowed(state => state.brokers.remove("ann"))
}

test "a published rate table is never altered or brought back" {
  expect is_allowed(state => {
    state.rate_version = 3
    state.rate_tables.insert(3, published(10))
  })

  expect not is_allowed(state => state.rate_tables.put(2, published(10)))
  expect not is_allowed(state => state.rate_tables.remove(1))
  expect not is_allowed(state => state.rate_tables.insert(3, published(10)))
  expect not is_allowed(state => { state.rate_version = 1 })
}

test "the version in force has a table" {
  expect not is_allowed(state => { state.rate_version = 3 })
}
