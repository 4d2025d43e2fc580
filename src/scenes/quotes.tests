// Quoting additions and removals, and accepting a quote.
import json
import tasks
import server/scenarios { kill, start }
import ../test_helpers/broker { accept, add, ask, endorse, move, path_of, policy, remove }
import ../test_helpers/rates { publish, Rates }
import ../test_helpers/replies { refusal }
import ../test_helpers/set_up { set_up, with_policy, with_server }
import ../test_helpers/staff { log_in, new_broker }

with scenarios

type Class = van | truck
type Territory = city | rural

test "a quote prorates each vehicle, and can be read again after a crash" {
  with_server(() => {
    (_, ann) = set_up(Rates {})
    quoted = ask(ann, [add("V1", "2027-03-01"), add("T1", "2027-12-02", "truck", "rural")])
    expect quoted.status() == 201 and quoted.int_at("rate_version") == 1
    expect quoted.json_at("lines.0")
      == `{"type":"add","vin":"V1","class":"van","territory":"city","effective":"2027-03-01",`
        + `"days_left":306,"full_term_cents":365000,"minimum_earned_cents":76500,`
        + `"amount_cents":306000}`
    expect quoted.int_at("lines.1.amount_cents") == 30_000
    expect quoted.int_at("total_cents") == 336_000

    kill()
    start([])
    expect ann.get("/policies/CA-1/quotes/{quoted.text_at("id")}").body == quoted.body
  })
}

test "a firm adds two vans in March, and drops a truck and one of the vans in May" {
  with_server(() => {
    (_, ann) = set_up(Rates {})
    expect endorse(ann, [add("T1", "2027-01-01", "truck")]).int_at("total_cents") == 730_000
    march = endorse(ann, [add("V1", "2027-03-01"), add("V2", "2027-03-01")])
    expect march.int_at("total_cents") == 612_000 and march.int_at("endorsement") == 2

    // The van has used $610 of cover, and its minimum is $765.
    may = endorse(ann, [remove("T1", "2027-05-01"), remove("V1", "2027-05-01")])
    expect may.int_at("lines.0.amount_cents") == -490_000
    expect may.json_at("lines.0.minimum_applied") == "false"
    expect may.int_at("lines.1.amount_cents") == -229_500
    expect may.int_at("lines.1.earned_cents") == 76_500
    expect may.json_at("lines.1.minimum_applied") == "true"
    expect may.int_at("total_cents") == -719_500

    // Each of the truck's figures is different, so that none can stand in for another.
    expect may.json_at("lines.0")
      == `{"type":"remove","vin":"T1","class":"truck","territory":"city","effective":"2027-05-01",`
        + `"days_left":245,"full_term_cents":730000,"minimum_earned_cents":182500,`
        + `"earned_cents":240000,"minimum_applied":false,"amount_cents":-490000}`

    fleet = ann.get("/policies/CA-1/vehicles")
    expect fleet.int_at("vehicles.size") == 1 and fleet.text_at("vehicles.0.vin") == "V2"
    expect ask(ann, [add("V2", "2027-06-01")]).text_at("error") == "already_on_policy"
    expect ask(ann, [remove("T1", "2027-06-01")]).text_at("error") == "not_on_policy"
    expect ask(ann, [add("T1", "2027-04-30")]).text_at("error") == "before_last_change"
  })
}

test "new rates don't change what a vehicle gets back" {
  with_server(() => {
    (_, ann) = set_up(Rates {})
    _ = endorse(ann, [add("V1", "2027-03-01")])
    publish(Rates { van_cents: 730_000, minimum_percent: 100 })
    swap = ask(ann, [remove("V1", "2027-12-01"), add("V2", "2027-12-01")])
    expect swap.int_at("lines.0.amount_cents") == -31_000
    expect swap.int_at("lines.1.amount_cents") == 62_000
  })
}

test "a removal can be posted with the vehicle's class and territory, as an addition is" {
  with_server(() => {
    (_, ann) = set_up(Rates {})
    _ = endorse(ann, [add("T1", "2027-01-01", "truck")])
    sold =
      `{"type":"remove","vin":"T1","class":"truck","territory":"city","effective":"2027-05-01"}`
    expect ask(ann, [sold]).status() == 201
    expect endorse(ann, [sold]).int_at("total_cents") == -490_000
  })
}

test "a removal is quoted just if what it says of the vehicle is true" (
  vehicle: (Class, Territory),
  class: Class?,
  territory: Territory?,
) {
  with_server(() => {
    (_, ann) = set_up(Rates {})
    _ = endorse(ann, [add("V1", "2027-01-01", vehicle.0.name, vehicle.1.name)])
    var posted = json.object().put("type", "remove").put("vin", "V1").put("effective", "2027-05-01")
    if class is some(said) { posted = posted.put("class", said.name) }
    if territory is some(said) { posted = posted.put("territory", said.name) }

    reply = ask(ann, [posted.finish()])
    if (class else vehicle.0, territory else vehicle.1) == vehicle {
      expect reply.status() == 201
      expect reply.json_at("lines") == ask(ann, [remove("V1", "2027-05-01")]).json_at("lines")
    } else {
      expect reply.status() == 409 and reply.text_at("error") == "vehicle_differs"
      expect reply.text_at("field") == "changes[0]"
    }
  })
}

test "nothing is quoted without a policy and a rate table" {
  with_server(() => {
    ann = new_broker(log_in("root"), "ann")
    expect ask(ann, [add("V1", "2027-03-01")]).status() == 404
    _ = ann.post("/policies", policy)
    expect ask(ann, [add("V1", "2027-03-01")]).text_at("error") == "no_rates"
  })
}

test "a refusal says which change is wrong, and why" {
  with_server(() => {
    (_, ann) = set_up(Rates {})
    cases = [
      (add("V2", "2028-01-01"), 422, "outside_term"),
      (add("V2", "2027-03-01", "tank"), 422, "unknown_class"),
      (add("V2", "2027-03-01", "van", "moon"), 422, "unknown_territory"),
      (add("V1", "2027-04-01"), 422, "repeated_vin"),
      (remove("V2", "2027-04-01"), 409, "not_on_policy"),
    ]

    for (change, status, code) in cases {
      refused = ask(ann, [add("V1", "2027-03-01"), change])
      expect refused.status() == status and refused.text_at("error") == code
      expect refused.text_at("field") == "changes[1]"
    }

    expect ask(ann, []).status() == 400
    expect ask(ann, [add("v1", "2027-03-01")]).status() == 400
    expect ask(ann, [add("V1", "2027-02-30")]).status() == 400
  })
}

test "an addition or a move that a factor table can't rate is refused, with the reason" {
  with_policy(Rates { flat_cents: 25_000 }, ann => {
    _ = endorse(ann, [add("A", "2027-01-01")])
    rates = `{"annual_base_cents":{"trailer":36500,"van":365000,"truck":10000000000},`
      + `"territories":["city"],"minimum_earned_percent":25,`
      + `"factor_tables":[{"name":"use","factors":{"by_class":{"van":1,"truck":1.0001}}}]}`
    expect log_in("root").post("/rate-tables", rates).status() == 201
    cases = [
      ("trailer", "no_factor", "The class isn't rated in that territory."),
      ("truck", "premium_too_large", "The premium is too large to quote."),
    ]

    for (class, code, message) in cases {
      for change in [add("C", "2027-02-01", class), move("A", "2027-02-01", class)] {
        refused = ask(ann, [add("B", "2027-02-01"), change])
        expect refusal(refused) == "422 {code} changes[1]"
        expect refused.text_at("message") == "changes[1]: {message}"
      }
    }
  })
}

test "a quote is accepted once, and lapses when the policy or the rates change" {
  with_server(() => {
    (_, ann) = set_up(Rates {})
    (first, second) = (ask(ann, [add("V1", "2027-03-01")]), ask(ann, [add("V1", "2027-04-01")]))
    expect ann.get("/policies/CA-1/vehicles").int_at("vehicles.size") == 0
    expect accept(ann, first).status() == 200
    expect accept(ann, first).text_at("error") == "already_accepted"
    expect accept(ann, second).text_at("error") == "lapsed"

    third = ask(ann, [add("V2", "2027-04-01")])
    expect ann.get(path_of(third)).text_at("status") == "open"
    publish(Rates { van_cents: 730_000 })
    expect accept(ann, third).text_at("error") == "lapsed"
    statuses = [first, second, third].map(quoted => ann.get(path_of(quoted)).text_at("status"))
    expect statuses == ["accepted", "lapsed", "lapsed"]
    expect ann.get("/policies/CA-1").int_at("endorsements") == 1
  })
}

test "when several requests accept quotes for the same van, only one does" {
  with_server(() => {
    (_, ann) = set_up(Rates {})
    both = [ask(ann, [add("V1", "2027-03-01")]), ask(ann, [add("V1", "2027-04-01")])]
    statuses = simulate(only: [], () => tasks.map_index(4, i => accept(ann, both[i % 2]).status()))
    expect statuses.sorted() == [200, 409, 409, 409]
    expect ann.get("/policies/CA-1").int_at("endorsements") == 1
  })
}

// This runs many times, each with a different fault: a crash, a power loss, a full disk or a failed
// sync, at each write and sync in turn.
test "whatever fails, an accepted quote is kept and a retry doesn't charge twice" {
  with_server(() => {
    (_, ann) = set_up(Rates {})
    quoted = ask(ann, [add("V1", "2027-03-01"), add("V2", "2027-03-01")])
    retrying = ann.with_header("idempotency-key", "k")
    first = simulate(() => accept(retrying, quoted))

    vehicles = ann.get("/policies/CA-1/vehicles").int_at("vehicles.size")
    expect vehicles == 2 * ann.get("/policies/CA-1").int_at("endorsements")
    if first.end is :status(200) { expect vehicles == 2 }

    expect accept(retrying, quoted).status() == 200
    expect ann.get("/policies/CA-1/endorsements.csv").body.lines().size == 3
  })
}

test "a repeated request gets its first quote, even if its class has since been dropped" {
  with_server(() => {
    (_, ann) = set_up(Rates {})
    retrying = ann.with_header("idempotency-key", "k")
    first = ask(retrying, [add("V1", "2027-03-01")])
    publish(Rates { van_cents: none })
    expect ask(retrying, [add("V1", "2027-03-01")]).body == first.body
    expect ask(ann, [add("V1", "2027-03-01")]).text_at("error") == "unknown_class"
  })
}
