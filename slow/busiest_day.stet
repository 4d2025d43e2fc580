// Makes as many writes as the limits allow one broker in a day, each with an idempotency key, as
// README.md advises. It takes too long for the gate, so build the server and run it by hand:
//
//     PROGRAM=$PWD/tmp/main DATA=$(mktemp -d) PORT=8099 URL=http://127.0.0.1:8099 stet run slow/busiest_day.stet
import exec
import settings
import tasks
import web
import /test/support/bodies { policy_body, quote_body, van_rates, Change }
import /test/support/built_server { check, log_in, new_broker, post, start }

// Registers a policy, and adds two vans to it, each by an endorsement of its own.
fn open_policy(broker: web.Client, number: Str) {
  _ = post(broker, "/policies", policy_body(number, "2027-01-01"), 201, key: number)
  for vin in ["V1", "V2"] {
    body = quote_body([Change { vin }])
    quote = post(broker, "/policies/{number}/quotes", body, 201, key: "{number}-{vin}")
    id = quote.at("id").text()
    _ = post(broker, "/policies/{number}/quotes/{id}/accept", "", 200, key: id)
  }
}

fn main() {
  url = settings.url("URL") else panic("URL isn't set")
  var server = start()
  admin = log_in(url)
  _ = post(admin, "/rate-tables", van_rates, 201)
  broker = new_broker(admin, url, "Ann & Co")

  // With CA-1, that's 100,000 policies and 200,000 quoted changes, and there's no room for more.
  _ = tasks.map_index(99_999, max_tasks: 32, i => open_policy(broker, "P{i}"))
  for (vin, status) in [("V1", 201), ("V2", 201), ("V3", 429)] {
    body = quote_body([Change { vin }])
    _ = post(broker, "/policies/CA-1/quotes", body, status, key: "CA-1-{vin}")
  }

  _ = post(broker, "/policies", policy_body("CA-2", "2027-01-01"), 409, key: "CA-2")
  check(exec.stop(server, :term, 10s) is :exited(0), "the server stops cleanly")
}
