// A minimum earned premium that has a flat amount, as in "25% or $250, whichever is greater".
import csv
import server/scenarios { kill, start }
import ../test_helpers/broker { add, ask, endorse, move, remove }
import ../test_helpers/rates { publish, Rates }
import ../test_helpers/replies { added, moved, removed, Added, Moved, Removed }
import ../test_helpers/set_up { with_policy }

with scenarios

test "a trailer that soon leaves earns the flat amount, even after a crash" {
  with_policy(Rates { flat_cents: 25_000 }, ann => {
    line = `{"type":"add","vin":"T","class":"trailer","territory":"city","effective":"2027-01-01",`
      + `"days_left":365,"full_term_cents":36500,"minimum_earned_cents":25000,"amount_cents":36500}`
    expect endorse(ann, [add("T", "2027-01-01", "trailer")]).json_at("lines.0") == line

    if each(false, true) {
      kill()
      start([])
    }

    expect ann.get("/policies/CA-1/vehicles").json_at("vehicles") == "[{line}]"
    rows = csv.rows(ann.get("/policies/CA-1/endorsements.csv").body, ',')
    expect rows[1][4..].join(",") == "add,T,trailer,city,2027-01-01,365,365.00,250.00,,365.00"
    expect removed(ask(ann, [remove("T", "2027-02-01")]))
      == Removed { amount: -11_500, earned: 25_000, minimum_applied: true }
    expect removed(ask(ann, [remove("T", "2027-10-01")]))
      == Removed { amount: -9_200, earned: 27_300 }
  })
}

test "the flat amount is for each vehicle, and isn't scaled by the days left" {
  with_policy(Rates { flat_cents: 25_000 }, ann => {
    vans = endorse(ann, [add("A", "2027-01-01"), add("B", "2027-10-01")])
    expect added(vans, 0) == Added { amount: 365_000, minimum: 91_250 }
    expect added(vans, 1) == Added { amount: 92_000, minimum: 25_000 }
    expect vans.int_at("total_cents") == 457_000
    expect removed(ask(ann, [remove("B", "2027-10-11")]))
      == Removed { amount: -67_000, earned: 25_000, minimum_applied: true }
  })
}

test "the flat amount isn't scaled by the term's length" {
  with_policy(Rates { flat_cents: 25_000 }, ann => {
    _ = ann.post("/policies", `{"number":"CA-2","starts":"2027-01-01","term_months":6}`)
    expect added(ask(ann, [add("A", "2027-05-01")], "CA-2"))
      == Added { amount: 61_506, minimum: 25_000 }
  })
}

test "a move can raise the minimum past the flat amount, or be held to it" {
  with_policy(Rates { flat_cents: 25_000 }, ann => {
    _ = endorse(ann, [add("B", "2027-10-01")])
    expect moved(ask(ann, [move("B", "2027-10-11", "truck")]))
      == Moved { amount: 82_000, premium: 174_000, minimum: 43_500 }
    expect moved(ask(ann, [move("B", "2027-10-11", "trailer")]))
      == Moved { amount: -67_000, premium: 25_000, minimum: 25_000, minimum_applied: true }
  })
}

test "a vehicle keeps its flat amount until it leaves, and rejoins under the new one" {
  with_policy(Rates { flat_cents: 25_000 }, ann => {
    _ = endorse(ann, [add("T", "2027-01-01", "trailer")])
    publish(Rates { flat_cents: 30_000 })
    expect added(ask(ann, [add("U", "2027-01-01", "trailer")]))
      == Added { amount: 36_500, minimum: 30_000 }
    expect moved(ask(ann, [move("T", "2027-02-01", territory: "town")]))
      == Moved { amount: 0, premium: 36_500, minimum: 25_000 }
    expect endorse(ann, [remove("T", "2027-02-01")]).int_at("total_cents") == -11_500
    expect added(ask(ann, [add("T", "2027-02-01", "trailer")]))
      == Added { amount: 33_400, minimum: 30_000 }
  })
}

test "a vehicle that joined with no flat amount doesn't get one by moving" {
  with_policy(Rates {}, ann => {
    _ = endorse(ann, [add("T", "2027-01-01", "trailer")])
    publish(Rates { flat_cents: 25_000 })
    expect moved(endorse(ann, [move("T", "2027-02-01", territory: "town")]))
      == Moved { amount: 0, premium: 36_500, minimum: 9_125 }
    expect removed(ask(ann, [remove("T", "2027-02-01")]))
      == Removed { amount: -27_375, earned: 9_125, minimum_applied: true }
  })
}

test "a flat amount that's above a vehicle's premium is kept for its moves, and never charged to leave" {
  with_policy(Rates { flat_cents: 25_000 }, ann => {
    expect added(endorse(ann, [add("T", "2027-10-01", "trailer")]))
      == Added { amount: 9_200, minimum: 9_200 }
    expect removed(ask(ann, [remove("T", "2027-10-11")]))
      == Removed { amount: 0, earned: 9_200, minimum_applied: true }

    publish(Rates { flat_cents: each(0, 30_000) })
    kill()
    start([])
    expect moved(ask(ann, [move("T", "2027-10-11", "van")]))
      == Moved { amount: 73_800, premium: 83_000, minimum: 25_000 }
    expect moved(ask(ann, [move("T", "2027-10-11", territory: "town")]))
      == Moved { amount: 0, premium: 9_200, minimum: 9_200 }
  })
}

test "a late joiner pays for a move only if its rate goes up" {
  with_policy(Rates { flat_cents: 25_000 }, ann => {
    joined = endorse(ann, [add("A", "2027-12-22"), add("T", "2027-10-01", "trailer")])
    expect added(joined, 0) == Added { amount: 10_000, minimum: 10_000 }
    expect added(joined, 1) == Added { amount: 9_200, minimum: 9_200 }
    cases = [
      (
        move("A", "2027-12-27", territory: "rural"),
        Moved { amount: 0, premium: 10_000, minimum: 10_000, minimum_applied: true },
      ),
      (
        move("A", "2027-12-27", territory: "town"),
        Moved { amount: 0, premium: 10_000, minimum: 10_000 },
      ),
      (move("A", "2027-12-27", "truck"), Moved { amount: 5_000, premium: 15_000, minimum: 15_000 }),
      (
        move("T", "2027-10-11", territory: "town"),
        Moved { amount: 0, premium: 9_200, minimum: 9_200 },
      ),
      (move("T", "2027-10-11", "van"), Moved { amount: 73_800, premium: 83_000, minimum: 25_000 }),
    ]

    for (change, expected) in cases { expect moved(ask(ann, [change])) == expected }
  })
}
