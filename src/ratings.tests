import ./rating { RateTable, Unrated }
import ./state { Published }

fn van() -> Risk { Risk { class: "van", territory: "city" } }

// Version 2 is in force, and rates a van at 200 cents.
fn sample() -> State {
  rates = RateTable {
    annual_base_cents: Map.of_pairs([("van", 200)]),
    territories: Set.of(["city"]),
    factor_tables: [],
    minimum_earned_percent: 25,
    minimum_earned_flat_cents: 60,
  }

  var state = State { rate_version: 2 }
  state.rate_tables.insert(2, Published { rates, at: Moment.epoch(), by: "ada" })
  state
}

fn known(version: Int, risk: Risk) -> Map<Risk, Rating> {
  Map.of_pairs([(copy risk, Rating { version, risk, annual_cents: 7, minimum_earned_percent: 0 })])
}

test "a known rating is reused only if it's from the version in force" {
  expect in_force(sample(), van(), known(2, van())).annual_cents == 7
  expect in_force(sample(), van(), known(1, van())).annual_cents == 200
  expect in_force(sample(), van(), Map()).annual_cents == 200
}

test "a class that the new version dropped isn't rated from the old one" {
  bus = Risk { class: "bus", territory: "city" }
  expect in_force(sample(), bus, known(1, bus)) fails Unrated.unknown_class
}

fn times_rated() -> Int { Log.record.calls.size }

test "a rating has its table's flat amount, even from the cache"
    with cached.Store = cached.MemoryStore.new(64 << 10) {
  for _ in 0..2 {
    expect look_up(sample(), [van()]).get(van())?.minimum_earned_flat_cents == 60
  }

  expect times_rated() == 1
}

test "classes that the table doesn't have can't push a rating out of the cache"
    with cached.Store = cached.MemoryStore.new(64 << 10) {
  _ = look_up(sample(), [van()])
  expect times_rated() == 1
  for i in 0..1_000 {
    _ = look_up(sample(), [Risk { class: "made-up-{i}", territory: "city" }])
  }

  before = times_rated()
  expect look_up(sample(), [van()]).has(van())
  expect times_rated() == before
}

test "nothing is rated past the first class that the table doesn't have" {
  made_up = List.filled_by(1_000, i => Risk { class: "made-up-{i}", territory: "city" })
  expect look_up(sample(), [van()] + made_up).keys() == [van()]
  expect times_rated() == 2
}
