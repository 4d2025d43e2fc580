// A removal undoes the moves that are dated on or after it, and a move replaces one of its own
// date.
import server/scenarios { kill, start }
import ../test_helpers/broker { add, ask, endorse, move, path_of, remove, to_rural }
import ../test_helpers/rates { publish, Rates }
import ../test_helpers/replies {
  moved, rated, refusal, removed, sheet_amounts, Moved, Rated, Removed,
}
import ../test_helpers/set_up { with_policy }

with scenarios

test "a van can be sold before a move that was booked for it" {
  with_policy(Rates { flat_cents: 25_000 }, ann => {
    _ = endorse(ann, [add("A", "2027-01-01")])
    booked = endorse(ann, [move("A", "2027-12-01", territory: "town")])
    expect refusal(ask(ann, [to_rural("2027-02-01")])) == "409 before_last_change changes[0]"

    from_town = `{"type":"remove","vin":"A","territory":"town","effective":"2027-02-01"}`
    expect refusal(ask(ann, [from_town])) == "409 vehicle_differs changes[0]"
    sale = each(from_town.replace("town", "city"), remove("A", "2027-02-01"))
    expect removed(endorse(ann, [sale]))
      == Removed { amount: -273_750, earned: 91_250, minimum_applied: true }

    expect ann.get("/policies/CA-1/vehicles").int_at("vehicles.size") == 0
    expect sheet_amounts(ann) == [365_000, 0, -273_750]
    expect ann.get(path_of(booked)).body == booked.body
    expect endorse(ann, [add("A", "2027-02-01")]).int_at("total_cents") == 334_000
  })
}

test "a removal keeps just the moves that are dated before it, even after a crash" {
  with_policy(Rates { flat_cents: 25_000 }, ann => {
    _ = endorse(ann, [add("A", "2027-01-01")])
    moves = [
      to_rural("2027-03-01"),
      move("A", "2027-07-01", "truck", "city"),
      move("A", "2027-12-01", "trailer"),
    ]

    expect moves.map(change => endorse(ann, [change]).int_at("total_cents"))
      == [-153_000, 276_000, -58_900]

    kill()
    start([])
    cases = [
      (
        "2027-06-01",
        Removed { amount: -324_100, earned: 105_000 },
        Rated { class: "van", territory: "rural", full_term: 182_500, minimum: 91_250 },
      ),
      (
        "2027-07-01",
        Removed { amount: -309_100, earned: 120_000 },
        Rated { class: "van", territory: "rural", full_term: 182_500, minimum: 91_250 },
      ),
      (
        "2027-07-02",
        Removed { amount: -307_100, earned: 122_000 },
        Rated { class: "truck", territory: "city", full_term: 730_000, minimum: 122_000 },
      ),
    ]

    for (date, amounts, vehicle) in cases {
      left = ask(ann, [remove("A", date)])
      expect removed(left) == amounts and rated(left) == vehicle
    }
  })
}

test "a removal takes back what an undone move returned, and can't be before the joining" {
  with_policy(Rates { flat_cents: 25_000 }, ann => {
    expect endorse(ann, [add("A", "2027-03-01")]).int_at("total_cents") == 306_000
    expect endorse(ann, [to_rural("2027-12-01")]).int_at("total_cents") == -15_500
    expect removed(ask(ann, [remove("A", "2027-11-30")]))
      == Removed { amount: -16_500, earned: 274_000 }
    expect refusal(ask(ann, [remove("A", "2027-02-28")])) == "409 before_last_change changes[0]"
  })
}

test "a removal doesn't charge the cent that rounding leaves short" {
  with_policy(Rates { van_cents: 100_000, flat_cents: 25_000 }, ann => {
    expect endorse(ann, [add("A", "2027-01-20")]).int_at("total_cents") == 94_795
    expect removed(ask(ann, [remove("A", "2027-11-01")]))
      == Removed { amount: -16_712, earned: 78_083 }
    publish(Rates { van_cents: 1, flat_cents: 25_000 })
    expect endorse(ann, [move("A", "2027-11-01", territory: "town")]).int_at("total_cents")
      == -16_713
    expect removed(endorse(ann, [remove("A", "2027-11-01")]))
      == Removed { amount: 0, earned: 78_082 }
  })
}

test "a removal can go back to a class that's no longer rated, and a move can't" {
  with_policy(Rates { flat_cents: 25_000 }, ann => {
    _ = endorse(ann, [add("A", "2027-01-01")])
    expect endorse(ann, [move("A", "2027-07-01", "truck")]).int_at("total_cents") == 184_000
    publish(Rates { van_cents: none, truck_cents: none })

    left = ask(ann, [remove("A", "2027-06-01")])
    expect removed(left) == Removed { amount: -398_000, earned: 151_000 }
    expect rated(left)
      == Rated { class: "van", territory: "city", full_term: 365_000, minimum: 91_250 }
    expect left.int_at("rate_version") == 2
    expect refusal(ask(ann, [move("A", "2027-07-01", "van")])) == "422 unknown_class changes[0]"
  })
}

test "a move on a leap day of a short term can be undone as of that day" {
  with_policy(Rates { flat_cents: 25_000 }, ann => {
    _ = ann.post("/policies", `{"number":"CA-2","starts":"2028-01-01","term_months":6}`)
    expect endorse(ann, [add("A", "2028-01-01")], "CA-2").int_at("total_cents") == 182_500
    expect moved(endorse(ann, [move("A", "2028-02-29", "truck")], "CA-2"))
      == Moved { amount: 123_338, premium: 305_838, minimum: 76_460 }

    left = ask(ann, [remove("A", "2028-02-29")], "CA-2")
    expect removed(left) == Removed { amount: -246_676, earned: 59_162 }
    expect rated(left)
      == Rated { class: "van", territory: "city", full_term: 182_500, minimum: 45_625 }
  })
}

test "a vehicle that rejoins has none of its earlier moves to go back to" {
  with_policy(Rates { flat_cents: 25_000 }, ann => {
    _ = endorse(ann, [add("A", "2027-01-01", "truck")])
    _ = endorse(ann, [to_rural("2027-06-01")])
    _ = endorse(ann, [move("A", "2027-09-01", "trailer")])
    _ = endorse(ann, [remove("A", "2027-02-01")])
    _ = endorse(ann, [add("A", "2027-03-01")])
    expect refusal(ask(ann, [remove("A", "2027-02-28")])) == "409 before_last_change changes[0]"

    _ = endorse(ann, [move("A", "2027-07-01", territory: "town")])
    left = endorse(ann, [remove("A", "2027-06-01")])
    expect removed(left) == Removed { amount: -214_000, earned: 92_000 }
    expect rated(left)
      == Rated { class: "van", territory: "city", full_term: 365_000, minimum: 76_500 }
  })
}

test "a mistaken move costs nothing once it's corrected or undone as of its own date" {
  with_policy(Rates { flat_cents: 25_000 }, ann => {
    _ = endorse(ann, [add("T", "2027-01-01", "trailer")])
    expect endorse(ann, [move("T", "2027-01-01", "truck")]).int_at("total_cents") == 693_500
    expect removed(ask(ann, [remove("T", "2027-01-01")]))
      == Removed { amount: -705_000, earned: 25_000, minimum_applied: true }
    expect moved(ask(ann, [move("T", "2027-01-02", "trailer")]))
      == Moved { amount: -547_500, premium: 182_500, minimum: 182_500, minimum_applied: true }

    back = endorse(ann, [move("T", "2027-01-01", "trailer")])
    expect moved(back) == Moved { amount: -693_500, premium: 36_500, minimum: 25_000 }
    expect back.text_at("lines.0.previous_class") == "truck"
    expect sheet_amounts(ann) == [36_500, 693_500, -693_500]
  })
}

test "each move of one date replaces the one before it" {
  with_policy(Rates { flat_cents: 25_000 }, ann => {
    _ = endorse(ann, [add("T", "2027-01-01", "trailer")])
    cases = [
      ("truck", Moved { amount: 581_400, premium: 617_900, minimum: 154_475 }),
      ("van", Moved { amount: -306_000, premium: 311_900, minimum: 77_975 }),
      ("trailer", Moved { amount: -275_400, premium: 36_500, minimum: 25_000 }),
    ]

    for (class, expected) in cases {
      expect moved(endorse(ann, [move("T", "2027-03-01", class)])) == expected
    }
  })
}

test "a move that replaces another is rated afresh, and changes what that one left" {
  with_policy(Rates { flat_cents: 25_000 }, ann => {
    _ = endorse(ann, [add("T", "2027-01-01", "trailer")])
    _ = endorse(ann, [move("T", "2027-01-01", "truck", "rural")])
    expect refusal(ask(ann, [move("T", "2027-01-01", "truck")])) == "409 no_change changes[0]"
    van = ask(ann, [move("T", "2027-01-01", "van")])
    expect rated(van)
      == Rated { class: "van", territory: "rural", full_term: 182_500, minimum: 45_625 }
    expect van.text_at("lines.0.previous_territory") == "rural"

    publish(Rates { trailer_cents: 73_000 })
    expect moved(ask(ann, [move("T", "2027-01-01", "trailer", "city")]))
      == Moved { amount: -292_000, premium: 73_000, minimum: 25_000 }
  })
}

test "a removal goes back to the move that replaced another, or past both, even after a restart" {
  with_policy(Rates { flat_cents: 25_000 }, ann => {
    _ = endorse(ann, [add("T", "2027-01-01", "trailer")])
    _ = endorse(ann, [move("T", "2027-03-01", "truck")])
    _ = endorse(ann, [move("T", "2027-03-01", "van")])
    expect endorse(ann, [move("T", "2027-09-01", "truck")]).int_at("lines.0.premium_cents")
      == 433_900

    start([])
    august = ask(ann, [remove("T", "2027-08-01")])
    expect removed(august) == Removed { amount: -275_000, earned: 158_900 }
    expect rated(august)
      == Rated { class: "van", territory: "city", full_term: 365_000, minimum: 77_975 }

    march = ask(ann, [remove("T", "2027-03-01")])
    expect removed(march) == Removed { amount: -408_900, earned: 25_000, minimum_applied: true }
    expect rated(march)
      == Rated { class: "trailer", territory: "city", full_term: 36_500, minimum: 25_000 }
  })
}

test "one quote can undo a move, replace another and add a vehicle" {
  with_policy(Rates { flat_cents: 25_000 }, ann => {
    _ = endorse(ann, [add("A", "2027-01-01"), add("T", "2027-01-01", "trailer")])
    _ = endorse(ann, [to_rural("2027-12-01"), move("T", "2027-03-01", "truck")])
    mixed = endorse(ann, [
      remove("A", "2027-07-01"),
      move("T", "2027-03-01", "van"),
      add("B", "2027-07-01", "truck"),
    ])

    expect [0, 1, 2].map(i => mixed.int_at("lines.{i}.amount_cents"))
      == [-168_500, -306_000, 368_000]
    expect mixed.int_at("total_cents") == -106_500

    fleet = ann.get("/policies/CA-1/vehicles")
    expect fleet.int_at("vehicles.size") == 2
    expect [0, 1].map(i => fleet.text_at("vehicles.{i}.vin")) == ["B", "T"]
    expect [0, 1].map(i => fleet.text_at("vehicles.{i}.class")) == ["truck", "van"]
  })
}
