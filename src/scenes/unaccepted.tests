// The limit on a broker's unaccepted quotes.
import server/scenarios { day, kill, start, wait, TestClient }
import ../test_helpers/broker { add, ask, many_vans, path_of, policy }
import ../test_helpers/rates { Rates }
import ../test_helpers/replies { is_dropped }
import ../test_helpers/set_up { set_up, with_server }

with scenarios

// Spends a day's allowance on 200 quotes of 1,000 additions, and returns their paths.
fn spend_allowance(broker: TestClient) -> List<Text> {
  changes = many_vans(1_000)
  List.filled_by(200, _ => path_of(ask(broker, changes)))
}

test "past 200,000 unaccepted changes, a broker's oldest quotes are dropped, and no more" {
  set_time_limit(5m)
  with_server(() => {
    (_, ann) = set_up(Rates {})
    _ = ann.post("/policies", policy.replace("CA-1", "CA-2"))
    paths = spend_allowance(ann)
    expect paths.all(path => ann.get(path).status() == 200)

    wait(2 * day)
    expect ask(ann, [add("V1", "2028-01-01")]).status() == 422
    expect ann.get(paths[0]).status() == 200

    retrying = ann.with_header("idempotency-key", "k")
    expect ask(retrying, many_vans(1), "CA-2").status() == 201
    expect is_dropped(ann, paths[0])
    kill()
    start([])
    expect is_dropped(ann, paths[0])
    expect ann.get(paths[1]).text_at("status") == "open"

    expect ask(ann, many_vans(999)).status() == 201
    expect ask(retrying, many_vans(1), "CA-2").status() == 201
    expect ann.get(paths[1]).text_at("status") == "open"

    expect ask(ann, many_vans(1)).status() == 201
    expect is_dropped(ann, paths[1])
    expect ann.get(paths[2]).text_at("status") == "open"
  })
}

test "an accepted quote doesn't count toward the limit, and isn't dropped" {
  set_time_limit(5m)
  with_server(() => {
    (_, ann) = set_up(Rates {})
    paths = spend_allowance(ann)
    expect ann.post("{paths[0]}/accept", "").status() == 200

    wait(2 * day)
    expect ask(ann, many_vans(1_000, "W")).status() == 201
    expect ann.get(paths[1]).text_at("status") == "lapsed"

    expect ask(ann, many_vans(1, "X")).status() == 201
    expect is_dropped(ann, paths[1])
    expect ann.get(paths[0]).text_at("status") == "accepted"
    expect ann.get(paths[2]).text_at("status") == "lapsed"
    expect ann.get("/policies/CA-1/endorsements.csv").body.lines().size == 1 + 1_000
  })
}
