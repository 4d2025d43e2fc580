// Moving a vehicle to another class or territory. undoing.tests has the moves that stop counting.
import csv
import tasks
import server/scenarios { kill, start }
import ../test_helpers/broker { accept, add, ask, endorse, move, path_of, remove, to_rural }
import ../test_helpers/rates { publish, Rates }
import ../test_helpers/replies { moved, refusal, removed, Moved, Removed }
import ../test_helpers/scene_clock { set_clock }
import ../test_helpers/set_up { with_policy, with_van }

with scenarios

test "a moved vehicle is listed by its move, even after a crash" {
  with_van(Rates { rural_factor: 0.72 }, ann => {
    line = `{"type":"move","vin":"A","class":"van","territory":"rural","previous_class":"van",`
      + `"previous_territory":"city","effective":"2027-02-01","days_left":334,`
      + `"full_term_cents":262800,"minimum_earned_cents":91250,"premium_cents":271480,`
      + `"minimum_applied":false,"amount_cents":-93520}`
    expect endorse(ann, [to_rural()]).json_at("lines.0") == line

    if each(false, true) {
      kill()
      start([])
    }

    expect ann.get("/policies/CA-1/vehicles").json_at("vehicles") == "[{line}]"
    rows = csv.rows(ann.get("/policies/CA-1/endorsements.csv").body, ',')
    expect rows.size == 3
    expect rows[2][4..].join(",") == "move,A,van,rural,2027-02-01,334,2628.00,912.50,,-935.20"
  })
}

test "a removal goes on from the vehicle's latest move, and rejoining starts afresh" {
  with_van(Rates { rural_factor: 0.72 }, ann => {
    _ = endorse(ann, [to_rural()])
    expect ask(ann, [remove("A", "2027-07-01")]).json_at("lines.0")
      == `{"type":"remove","vin":"A","class":"van","territory":"rural","effective":"2027-07-01",`
        + `"days_left":184,"full_term_cents":262800,"minimum_earned_cents":91250,`
        + `"earned_cents":139000,"minimum_applied":false,"amount_cents":-132480}`

    from_city = `{"type":"remove","vin":"A","territory":"city","effective":"2027-02-02"}`
    expect refusal(ask(ann, [from_city])) == "409 vehicle_differs changes[0]"
    expect removed(ask(ann, [remove("A", "2027-01-31")]))
      == Removed { amount: -180_230, earned: 91_250, minimum_applied: true }
    expect refusal(ask(ann, [add("A", "2027-03-01")])) == "409 already_on_policy changes[0]"

    left = endorse(ann, [from_city.replace("city", "rural")])
    expect left.int_at("total_cents") == -180_230
    expect left.json_at("lines.0.minimum_applied") == "true"
    expect refusal(ask(ann, [to_rural()])) == "409 not_on_policy changes[0]"

    _ = endorse(ann, [add("A", "2027-12-02")])
    expect moved(ask(ann, [to_rural("2027-12-22")]))
      == Moved { amount: -2_800, premium: 27_200, minimum: 7_500 }
  })
}

test "what a move leaves out stays as it is, and a dearer class raises the minimum" {
  with_van(Rates { rural_factor: 0.72 }, ann => {
    expect endorse(ann, [move("A", "2027-01-02", territory: "town")]).int_at("total_cents") == 0
    truck = endorse(ann, [move("A", "2027-02-01", "truck")])
    expect truck.text_at("lines.0.territory") == "town"
    expect moved(truck) == Moved { amount: 334_000, premium: 699_000, minimum: 174_750 }

    left = ask(ann, [remove("A", "2027-03-01")])
    expect left.int_at("total_cents") == -524_250 and left.int_at("lines.0.earned_cents") == 174_750
  })
}

test "a move to a cheap class returns only what's over the minimum" {
  with_van(Rates { rural_factor: 0.72 }, ann => {
    trailer = endorse(ann, [move("A", "2027-01-11", "trailer")])
    expect moved(trailer)
      == Moved { amount: -273_750, premium: 91_250, minimum: 91_250, minimum_applied: true }
    expect ask(ann, [remove("A", "2027-01-21")]).int_at("total_cents") == 0
    expect moved(ask(ann, [move("A", "2027-01-21", "van")]))
      == Moved { amount: 264_750, premium: 356_000, minimum: 91_250 }
  })
}

test "a move is rated from the version in force, and keeps the percentage that it joined under" {
  with_van(Rates { rural_factor: 0.72 }, ann => {
    held = ask(ann, [to_rural()])
    publish(Rates { van_cents: 584_000, minimum_percent: 50 })  // That's $2,920 in rural.
    expect ann.get(path_of(held)).text_at("status") == "lapsed"
    expect moved(ask(ann, [to_rural()]))
      == Moved { amount: -66_800, premium: 298_200, minimum: 91_250 }

    for stay in [move("A", "2027-02-01", territory: "city"), move("A", "2027-02-01")] {
      expect refusal(ask(ann, [stay])) == "409 no_change changes[0]"
    }
  })
}

test "a moved vehicle's premium is rounded once" {
  with_policy(Rates { van_cents: 100_000, rural_factor: 0.9 }, ann => {
    expect endorse(ann, [add("A", "2027-01-01")]).int_at("total_cents") == 100_000
    expect moved(ask(ann, [to_rural("2027-01-07")]))
      == Moved { amount: -9_836, premium: 90_164, minimum: 25_000 }
  })
}

test "a move mixes with other vehicles' changes, and not with its own" {
  with_van(Rates { rural_factor: 0.72 }, ann => {
    quoted = ask(ann, [to_rural(), add("B", "2027-03-01")])
    expect [0, 1].map(i => quoted.int_at("lines.{i}.amount_cents")) == [-93_520, 306_000]
    expect quoted.int_at("total_cents") == 212_480

    twice = [to_rural(), remove("A", "2027-03-01")]
    expect refusal(ask(ann, twice)) == "422 repeated_vin changes[1]"
    expect refusal(ask(ann, [move("B", "2027-03-01", "truck")])) == "409 not_on_policy changes[0]"
  })
}

test "a move is refused with the first error that applies" {
  with_van(Rates { rural_factor: 0.72 }, ann => {
    _ = endorse(ann, [add("B", "2027-03-01", "trailer")])
    publish(Rates { trailer_cents: none })
    set_clock("2027-07-01")
    cases = [
      (move("C", "2028-01-01"), "409 not_on_policy"),
      (move("B", "2028-01-01", "trailer"), "409 no_change"),
      (move("B", "2028-01-01", territory: "town"), "422 unknown_class"),
      (move("A", "2028-01-01", territory: "moon"), "422 unknown_territory"),
      (to_rural("2028-01-01"), "422 outside_term"),
      (to_rural("2026-12-31"), "422 outside_term"),
      (move("B", "2027-02-28", "van"), "409 before_last_change"),
      (move("B", "2027-03-01", "van"), "422 too_far_back"),
    ]

    for (change, expected) in cases {
      expect refusal(ask(ann, [add("D", "2027-07-01"), change])) == "{expected} changes[1]"
    }
  })
}

test "when several requests accept a van's moves and its removal, only one does" {
  with_van(Rates { rural_factor: 0.72 }, ann => {
    changes = [to_rural(), move("A", "2027-02-01", "truck"), remove("A", "2027-02-01")]
    quotes = changes.map(change => ask(ann, [change]))
    statuses = simulate(only: [], () => tasks.map_index(3, i => accept(ann, quotes[i]).status()))
    expect statuses.sorted() == [200, 409, 409]
    expect ann.get("/policies/CA-1").int_at("endorsements") == 2
  })
}

// The vehicle is read once to find its rating, and again to price it.
test "a move that races with an endorsement is priced wholly from before it, or after" {
  with_van(Rates { rural_factor: 0.72 }, ann => {
    truck = ask(ann, [move("A", "2027-02-01", "truck")])
    replies = simulate(only: [], () => tasks.map_index(3, i => {
      if i == 1 { accept(ann, truck) } else { ask(ann, [to_rural()]) }
    }))

    for quoted in [replies[0], replies[2]] {
      status = ann.get(path_of(quoted)).text_at("status")
      seen = "{quoted.text_at("lines.0.class")} {quoted.int_at("total_cents")} {status}"
      expect seen == "van -93520 lapsed" or seen == "truck -187040 open"
    }
  })
}
