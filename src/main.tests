// These tests run the real server on a simulated network, disk and clock.
import json
import tasks
import server/access_test { Customer }
import server/request_search
import server/scenarios { anonymous, day, kill, start, wait, Reply, TestClient }
import server/two_worlds
import ./earlier_moves
import ./first_release { old_path }
import ./test_helpers/broker { accept, add, ask, endorse, many_vans, move, path_of, policy, remove }
import ./test_helpers/rates { publish, Rates }
import ./test_helpers/replies {
  is_dropped, moved, rated, refusal, removed, sheet_amounts, Moved, Rated, Removed,
}
import ./test_helpers/scene_clock { set_clock }
import ./test_helpers/set_up { set_up, with_server }
import ./test_helpers/staff {
  add_actuary, add_broker, is_admin, log_in, new_broker, restart_with_admin, try_login, with_key,
}

with scenarios

// Spends a day's allowance on 200 quotes of 1,000 additions, and returns their paths.
fn spend_allowance(broker: TestClient) -> List<Text> {
  changes = many_vans(1_000)
  List.filled_by(200, _ => path_of(ask(broker, changes)))
}

test "past 200,000 unaccepted changes, a broker's oldest quotes are dropped, and no more" {
  set_time_limit(5m)
  with_server(() => {
    (_, ann) = set_up(Rates {})
    _ = ann.post("/policies", policy.replace("CA-1", "CA-2"))
    paths = spend_allowance(ann)
    expect paths.all(path => ann.get(path).status() == 200)

    wait(2 * day)
    expect ask(ann, [add("V1", "2028-01-01")]).status() == 422
    expect ann.get(paths[0]).status() == 200

    retrying = ann.with_header("idempotency-key", "k")
    expect ask(retrying, many_vans(1), "CA-2").status() == 201
    expect is_dropped(ann, paths[0])
    kill()
    start([])
    expect is_dropped(ann, paths[0])
    expect ann.get(paths[1]).text_at("status") == "open"

    expect ask(ann, many_vans(999)).status() == 201
    expect ask(retrying, many_vans(1), "CA-2").status() == 201
    expect ann.get(paths[1]).text_at("status") == "open"

    expect ask(ann, many_vans(1)).status() == 201
    expect is_dropped(ann, paths[1])
    expect ann.get(paths[2]).text_at("status") == "open"
  })
}

test "an accepted quote doesn't count toward the limit, and isn't dropped" {
  set_time_limit(5m)
  with_server(() => {
    (_, ann) = set_up(Rates {})
    paths = spend_allowance(ann)
    expect ann.post("{paths[0]}/accept", "").status() == 200

    wait(2 * day)
    expect ask(ann, many_vans(1_000, "W")).status() == 201
    expect ann.get(paths[1]).text_at("status") == "lapsed"

    expect ask(ann, many_vans(1, "X")).status() == 201
    expect is_dropped(ann, paths[1])
    expect ann.get(paths[0]).text_at("status") == "accepted"
    expect ann.get(paths[2]).text_at("status") == "lapsed"
    expect ann.get("/policies/CA-1/endorsements.csv").body.lines().size == 1 + 1_000
  })
}

fn either_build() -> u8 {
  if Env.get("OLD_ADMIN") == "yes" {
    first_release.add_admin() catch e { panic("couldn't add the old admin: {e}") }
    return 0
  }

  if Env.get("OLD_MOVES") == "yes" {
    earlier_moves.save() catch e { panic("couldn't save the old moves: {e}") }
    return 0
  }

  count = Env.get("OLD_QUOTES")?.to_int() else return main()
  first_release.save(count) catch e { panic("couldn't save the old data: {e}") }
  0
}

// Starts the server on what `either_build` saved with this variable, and gives the scene the system
// of the broker in that data.
fn with_saved(variable: Str, value: Str, scene: fn(TestClient)) {
  settings = ["ADMIN_NAME=root", "ADMIN_PASSWORD=root password"]
  scenarios.run(either_build, autostart: false, settings, () => {
    start(["{variable}={value}"])
    start(["{variable}="])
    scene(with_key("ann", log_in("root").post("/brokers/ann/keys", `{"label":"office"}`)))
  })
}

fn with_old_data(count: Size, scene: fn(TestClient)) { with_saved("OLD_QUOTES", "{count}", scene) }

test "a quote that an earlier release priced keeps its figures, and can still be accepted" {
  with_saved("OLD_MOVES", "yes", ann => {
    quotes = "/policies/CA-1/quotes"
    expect moved(ann.get("{quotes}/moved"))
      == Moved { amount: 15_000, premium: 25_000, minimum: 25_000, minimum_applied: true }
    if each(false, true) {
      expect moved(ann.post("{quotes}/move/accept", ""))
        == Moved { amount: 0, premium: 25_000, minimum: 25_000, minimum_applied: true }
    } else {
      expect removed(ann.post("{quotes}/remove/accept", ""))
        == Removed { amount: 0, earned: 25_000, minimum_applied: true }
    }

    expect sheet_amounts(ann) == [10_000, 15_000, 0]
  })
}

test "a move that an earlier release priced can't be undone, and one after it can" {
  with_saved("OLD_MOVES", "yes", ann => {
    expect refusal(ask(ann, [remove("A", "2027-12-26")])) == "409 before_last_change changes[0]"
    expect moved(endorse(ann, [move("A", "2027-12-27", "truck")]))
      == Moved { amount: 80_000, premium: 105_000, minimum: 26_250 }
    expect moved(ask(ann, [move("A", "2027-12-27", "van")]))
      == Moved { amount: -80_000, premium: 25_000, minimum: 25_000, minimum_applied: true }

    expect refusal(ask(ann, [remove("A", "2027-12-26")])) == "409 before_last_change changes[0]"
    left = endorse(ann, [remove("A", "2027-12-27")])
    expect removed(left) == Removed { amount: -80_000, earned: 25_000, minimum_applied: true }
    expect rated(left)
      == Rated { class: "van", territory: "town", full_term: 365_000, minimum: 25_000 }
  })
}

test "admins whom an earlier release left side by side stay until a new one replaces them all" {
  scenarios.run(either_build, autostart: false, () => {
    earlier = ["root", "second"]
    for name in earlier {
      start(["OLD_ADMIN=yes", "ADMIN_NAME={name}", "ADMIN_PASSWORD={name} password"])
    }

    start(["OLD_ADMIN="])
    expect earlier.all(name => is_admin(log_in(name)))
    restart_with_admin("third")
    expect earlier.all(name => try_login(name).status() == 403) and is_admin(log_in("third"))
  })
}

test "a quote that the first release saved can lapse with time, or be accepted" {
  with_old_data(1, ann => {
    expect ann.get(old_path(1)).text_at("status") == "open"
    set_clock("2027-03-03")
    expect ann.post("{old_path(1)}/accept", "").text_at("error") == "lapsed"
    expect ann.post("{old_path(2)}/accept", "").int_at("endorsement") == 2
  })
}

test "a vehicle that the first release saved can move" {
  with_old_data(1, ann => {
    publish(Rates { rural_factor: 0.72 })
    expect moved(endorse(ann, [move("V0", "2027-02-01", territory: "rural")]))
      == Moved { amount: -93_520, premium: 271_480, minimum: 91_250 }
  })
}

test "a table and a vehicle that were saved earlier have no flat amount" {
  with_old_data(1, ann => {
    publish(Rates { flat_cents: 100_000 })
    expect log_in("root").get("/rate-tables/1").int_at("rates.minimum_earned_flat_cents") == 0
    expect moved(endorse(ann, [move("V0", "2027-02-01", territory: "town")]))
      == Moved { amount: 0, premium: 365_000, minimum: 91_250 }
    expect removed(ask(ann, [remove("V0", "2027-02-01")]))
      == Removed { amount: -273_750, earned: 91_250, minimum_applied: true }
  })
}

test "saved quotes count, and one that's accepted as new ones push it out is kept or never taken" {
  set_time_limit(5m)
  delay = each(0ms, 1s)

  // With quote 1, which is the oldest, that's 199,001 changes.
  with_old_data(199, ann => {
    replies = tasks.map_index(3, i => {
      if i > 0 { return ask(ann, many_vans(1_000, "X")) }
      wait(delay)
      ann.post("{old_path(1)}/accept", "")
    })

    expect replies.count(reply => reply.status() == 201) == 2
    is_accepted = replies[0].status() == 200
    expect replies[0].status() == if delay == 0ms { 200 } else { 404 }
    expect is_dropped(ann, old_path(1)) == not is_accepted
    expect ann.get("/policies/CA-1").int_at("endorsements") == if is_accepted { 2 } else { 1 }

    expect ann.get(old_path(0)).text_at("status") == "accepted"
    expect is_dropped(ann, old_path(2)) and ann.get(old_path(3)).status() == 200
  })
}

test "a broker that the first release left far over the limit is brought within it by its next quote" {
  set_time_limit(5m)
  with_old_data(235, ann => {
    expect ask(ann, [add("V1", "2028-01-01")]).status() == 422
    expect ann.get(old_path(1)).status() == 200

    // That leaves the newest 199 of the old quotes.
    quoted = ask(ann, many_vans(1, "X"))
    for nth in 1..=37 { expect is_dropped(ann, old_path(nth)) }
    expect ann.get(old_path(38)).text_at("status") == "open"
    expect ann.get(old_path(0)).text_at("status") == "accepted"
    expect accept(ann, quoted).status() == 200
  })
}

// Changes a password to what it was, so that `log_in` still works.
fn renew_password(client: TestClient, name: Str) -> Reply {
  password = "{name} password"
  client.post(
    "/password",
    json.object().put("password", password).put("new_password", password).finish(),
  )
}

// Creates one broker, with a policy that has endorsements and an open quote. The next two tests
// find each route by themselves.
fn set_up_customer(name: Str) -> Customer {
  admin = log_in("root")

  // The tests publish tables of their own, which may have no vans.
  expect admin.post("/rate-tables", Rates { flat_cents: 25_000 }.json()).status() == 201
  keys = "/brokers/{add_broker(admin, name)}/keys"
  system = with_key(name, admin.post(keys, `{"label":"office"}`))
  spare = admin.post(keys, `{"label":"spare"}`)
  _ = system.post("/policies", policy.replace("CA-1", name))

  vin = name.upper_ascii()
  _ = endorse(system, [add(vin, "2027-03-01")], name)
  _ = endorse(system, [move(vin, "2027-03-01", "truck", "rural")], name)
  expect ask(system, [remove(vin, "2027-04-01")], name).status() == 201

  // A new password ends its owner's sessions, so an actuary changes theirs and not the admin.
  _ = add_actuary(admin, "{name}-actuary")
  actuary = log_in("{name}-actuary")
  renewed = renew_password(actuary, "{name}-actuary")
  expect renewed.status() == 200

  Customer {
    people: [system],
    staff: [admin, actuary.with_login(renewed)],
    staff_only: ["/brokers/*", "/actuaries/*", "/rate-tables/*", "/password", "/logout"],
    leavers: [
      (
        with_key("{name}-spare", spare),
        admin.new_request("DELETE", "{keys}/{spare.text_at("id")}", ""),
      ),
    ],
  }
}

test "each route keeps brokers apart" {
  set_time_limit(5m)
  access_test.run(with_server, set_up_customer)
}

// The scene runs with Ann's secrets and without them, and the others have to be sent the same
// bytes.
test "nobody else can tell what a broker has registered, quoted or accepted" {
  set_time_limit(5m)
  two_worlds.run(with_server, worlds => {
    (admin, ann) = set_up(Rates {})
    bo = new_broker(admin, "bo")
    for number in ["CA-1", "CA-2"] { _ = bo.post("/policies", policy.replace("CA-1", number)) }
    _ = endorse(bo, [add("V1", "2027-03-01"), add("V2", "2027-03-01")])
    waiting = ask(bo, [remove("V1", "2027-06-01")])

    others = [bo, admin, anonymous()]
    new_policy = policy.replace("CA-1", "CA-3")
    trucks = [add("V1", "2027-02-01", "truck"), add("T1", "2027-02-01", "truck")]
    _ = worlds.secretly(owner: ann, outsiders: others, () => ann.post("/policies", new_policy))
    _ = worlds.secretly(owner: ann, outsiders: others, () => endorse(ann, trucks))
    _ = worlds.secretly(owner: ann, outsiders: others, () => endorse(ann, [
      remove("T1", "2027-06-01"),
      move("V1", "2027-06-01", territory: "rural"),
    ]))

    // Bo uses the same number, VINs and cached rating.
    expect accept(bo, waiting).int_at("endorsement") == 2
    expect bo.get("/policies/CA-3").status() == 404
    expect bo.post("/policies", new_policy).status() == 201
    expect ask(bo, [remove("T1", "2027-07-01")]).text_at("error") == "not_on_policy"
    _ = endorse(bo, [add("T1", "2027-02-01", "truck")])
    _ = endorse(bo, [move("T1", "2027-06-01", territory: "rural")])
    statuses = others.map(client => renew_password(client, "root").status())
    expect statuses == [401, 200, 401]
    worlds.also_get(["/policies?limit=1", "/policies?limit=3", "/policies/CA-1/vehicles?limit=1"])
  })
}

test "two brokers who send the same idempotency key get their own quotes" {
  with_server(() => {
    (admin, ann) = set_up(Rates {})
    bo = new_broker(admin, "bo")
    _ = bo.post("/policies", policy)
    quotes = [ann, bo].map(broker => ask(broker.with_header("idempotency-key", "k"), [
      add("V1", "2027-03-01"),
    ]))
    expect quotes[0].text_at("id") != quotes[1].text_at("id")
    expect accept(bo, quotes[0]).status() == 404
    expect accept(bo, quotes[1]).status() == 200
    expect ann.get(path_of(quotes[0])).text_at("status") == "open"
  })
}

// This sends generated requests, and fails if one breaks a rule, panics or gets a 500.
test "no sequence of requests breaks a rule" (seed: request_search.Seed) {
  set_time_limit(5m)
  request_search.run(with_server, seed, set_up_customer)
}
