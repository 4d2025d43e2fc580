// Brokers are kept apart, and no caller can break a rule.
import json
import server/access_test { Customer }
import server/request_search
import server/scenarios { anonymous, Reply, TestClient }
import server/two_worlds
import ../test_helpers/broker { accept, add, ask, endorse, move, path_of, policy, remove }
import ../test_helpers/rates { Rates }
import ../test_helpers/set_up { set_up, with_server }
import ../test_helpers/staff { add_actuary, add_broker, log_in, new_broker, with_key }

with scenarios

// Changes a password to what it was, so that `log_in` still works.
fn renew_password(client: TestClient, name: Str) -> Reply {
  password = "{name} password"
  client.post(
    "/password",
    json.object().put("password", password).put("new_password", password).finish(),
  )
}

// Creates one broker, with a policy that has endorsements and an open quote. The next two tests
// find each route by themselves.
fn set_up_customer(name: Str) -> Customer {
  admin = log_in("root")

  // The tests publish tables of their own, which may have no vans.
  expect admin.post("/rate-tables", Rates { flat_cents: 25_000 }.json()).status() == 201
  keys = "/brokers/{add_broker(admin, name)}/keys"
  system = with_key(name, admin.post(keys, `{"label":"office"}`))
  spare = admin.post(keys, `{"label":"spare"}`)
  _ = system.post("/policies", policy.replace("CA-1", name))

  vin = name.upper_ascii()
  _ = endorse(system, [add(vin, "2027-03-01")], name)
  _ = endorse(system, [move(vin, "2027-03-01", "truck", "rural")], name)
  expect ask(system, [remove(vin, "2027-04-01")], name).status() == 201

  // A new password ends its owner's sessions, so an actuary changes theirs and not the admin.
  _ = add_actuary(admin, "{name}-actuary")
  actuary = log_in("{name}-actuary")
  renewed = renew_password(actuary, "{name}-actuary")
  expect renewed.status() == 200

  Customer {
    people: [system],
    staff: [admin, actuary.with_login(renewed)],
    staff_only: ["/brokers/*", "/actuaries/*", "/rate-tables/*", "/password", "/logout"],
    leavers: [
      (
        with_key("{name}-spare", spare),
        admin.new_request("DELETE", "{keys}/{spare.text_at("id")}", ""),
      ),
    ],
  }
}

test "each route keeps brokers apart" {
  set_time_limit(5m)
  access_test.run(with_server, set_up_customer)
}

// The scene runs with Ann's secrets and without them, and the others have to be sent the same
// bytes.
test "nobody else can tell what a broker has registered, quoted or accepted" {
  set_time_limit(5m)
  two_worlds.run(with_server, worlds => {
    (admin, ann) = set_up(Rates {})
    bo = new_broker(admin, "bo")
    for number in ["CA-1", "CA-2"] { _ = bo.post("/policies", policy.replace("CA-1", number)) }
    _ = endorse(bo, [add("V1", "2027-03-01"), add("V2", "2027-03-01")])
    waiting = ask(bo, [remove("V1", "2027-06-01")])

    others = [bo, admin, anonymous()]
    new_policy = policy.replace("CA-1", "CA-3")
    trucks = [add("V1", "2027-02-01", "truck"), add("T1", "2027-02-01", "truck")]
    _ = worlds.secretly(owner: ann, outsiders: others, () => ann.post("/policies", new_policy))
    _ = worlds.secretly(owner: ann, outsiders: others, () => endorse(ann, trucks))
    _ = worlds.secretly(owner: ann, outsiders: others, () => endorse(ann, [
      remove("T1", "2027-06-01"),
      move("V1", "2027-06-01", territory: "rural"),
    ]))

    // Bo uses the same number, VINs and cached rating.
    expect accept(bo, waiting).int_at("endorsement") == 2
    expect bo.get("/policies/CA-3").status() == 404
    expect bo.post("/policies", new_policy).status() == 201
    expect ask(bo, [remove("T1", "2027-07-01")]).text_at("error") == "not_on_policy"
    _ = endorse(bo, [add("T1", "2027-02-01", "truck")])
    _ = endorse(bo, [move("T1", "2027-06-01", territory: "rural")])
    statuses = others.map(client => renew_password(client, "root").status())
    expect statuses == [401, 200, 401]
    worlds.also_get(["/policies?limit=1", "/policies?limit=3", "/policies/CA-1/vehicles?limit=1"])
  })
}

test "two brokers who send the same idempotency key get their own quotes" {
  with_server(() => {
    (admin, ann) = set_up(Rates {})
    bo = new_broker(admin, "bo")
    _ = bo.post("/policies", policy)
    quotes = [ann, bo].map(broker => ask(broker.with_header("idempotency-key", "k"), [
      add("V1", "2027-03-01"),
    ]))
    expect quotes[0].text_at("id") != quotes[1].text_at("id")
    expect accept(bo, quotes[0]).status() == 404
    expect accept(bo, quotes[1]).status() == 200
    expect ann.get(path_of(quotes[0])).text_at("status") == "open"
  })
}

// This sends generated requests, and fails if one breaks a rule, panics or gets a 500.
test "no sequence of requests breaks a rule" (seed: request_search.Seed) {
  set_time_limit(5m)
  request_search.run(with_server, seed, set_up_customer)
}
