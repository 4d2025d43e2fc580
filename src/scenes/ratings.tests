// A rating is reused, but only while its version of the rate table is in force.
import tasks
import server/scenarios { checkpoint, day, wait }
import ../test_helpers/broker { add, ask, policy, to_rural }
import ../test_helpers/rates { publish, Rates }
import ../test_helpers/replies { times_rated }
import ../test_helpers/set_up { set_up, with_server, with_van }
import ../test_helpers/staff { new_broker }

with scenarios

test "a class is rated once for each territory and version, whoever asks" {
  with_server(() => {
    (admin, ann) = set_up(Rates {})
    bo = new_broker(admin, "bo")
    _ = bo.post("/policies", policy)
    vans = [
      add("V1", "2027-01-01"),
      add("V2", "2027-01-01"),
      add("V3", "2027-01-01", "van", "rural"),
    ]
    since = checkpoint()
    expect ask(ann, vans).int_at("total_cents") == 912_500
    wait(20 * day)
    expect ask(bo, vans).int_at("total_cents") == 912_500
    expect times_rated(since) == 2

    publish(Rates { van_cents: 100_000 })
    for broker in [ann, bo] { expect ask(broker, vans).int_at("total_cents") == 250_000 }
    expect times_rated(since) == 4
  })
}

test "a move reuses ratings as an addition does" {
  with_van(Rates { rural_factor: 0.72 }, ann => {
    since = checkpoint()
    for change in [to_rural(), to_rural(), add("B", "2027-03-01", "van", "rural")] {
      expect ask(ann, [change]).int_at("lines.0.full_term_cents") == 262_800
    }

    expect times_rated(since) == 1
  })
}

test "a cached rating has its own version's figures for its own class and territory" {
  with_server(() => {
    (_, ann) = set_up(Rates {})
    risks = [("van", "city"), ("van", "rural"), ("truck", "city"), ("truck", "rural")]
    changes = List.filled_by(4, i => add("V{i}", "2027-01-01", risks[i].0, risks[i].1))

    // The third version changes only the minimum, and the fourth brings back the first's rates.
    versions = [(100_000, 10), (200_000, 10), (200_000, 40), (100_000, 10)]
    for at, (van_cents, percent) in versions {
      publish(Rates { van_cents, minimum_percent: percent })
      since = checkpoint()

      // The first quote works out one rating, the second the rest, and the third none.
      for count in [1, 4, 4] {
        quoted = ask(ann, copy changes[..count])
        expect quoted.int_at("rate_version") == at + 2
        for i, cents in [van_cents, van_cents / 2, 730_000, 365_000][..count] {
          expect quoted.int_at("lines.{i}.full_term_cents") == cents
          expect quoted.int_at("lines.{i}.minimum_earned_cents") == cents * percent / 100
        }
      }

      expect times_rated(since) == 4
    }
  })
}

test "a quote that races with new rates is priced wholly from the version that it names" {
  with_server(() => {
    (admin, ann) = set_up(Rates {})
    vans = [add("V1", "2027-01-01"), add("V2", "2027-01-01", "van", "rural")]
    _ = ask(ann, [vans[0]])
    replies = simulate(only: [], () => tasks.map_index(4, i => {
      if i == 1 {
        admin.post("/rate-tables", Rates { van_cents: 100_000 }.json())
      } else {
        ask(ann, vans)
      }
    }))

    for quoted in [replies[0], replies[2], replies[3]] {
      seen = (quoted.int_at("rate_version"), quoted.int_at("total_cents"))
      expect seen == (1, 547_500) or seen == (2, 150_000)
    }

    expect ask(ann, vans).int_at("total_cents") == 150_000
  })
}
