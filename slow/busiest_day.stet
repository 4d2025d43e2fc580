// Makes as many writes as the limits allow one broker in a day, each with an idempotency key, as
// README.md advises. It takes too long for the gate, so build the server and run it by hand:
//
//     PROGRAM=$PWD/tmp/main DATA=$(mktemp -d) PORT=8099 URL=http://127.0.0.1:8099 stet run slow/busiest_day.stet
import exec
import json
import settings
import tasks
import web
import /test/support/built_server { check, log_in, new_broker, post, start, van_rates }

fn post_with_key(broker: web.Client, path: Url, body: Str, key: Str, status: Int) -> json.Doc {
  post(broker, path, body, status, [("idempotency-key", key)])
}

// Registers a policy, and adds two vans to it, each by an endorsement of its own.
fn open_policy(broker: web.Client, number: Str) {
  policy = json.object().put("number", number).put("starts", "2027-01-01").finish()
  _ = post_with_key(broker, "/policies", policy, number, 201)
  for vin in ["V1", "V2"] {
    quote = post_with_key(broker, "/policies/{number}/quotes", adding(vin), "{number}-{vin}", 201)
    id = quote.at("id").text()
    _ = post_with_key(broker, "/policies/{number}/quotes/{id}/accept", "", id, 200)
  }
}

fn adding(vin: Str) -> Text {
  `{"changes":[{"type":"add","vin":"VIN","class":"van","territory":"city","effective":"2027-03-01"}]}`.replace(
    "VIN",
    vin,
  )
}

fn main() {
  url = settings.url("URL") else panic("URL isn't set")
  var server = start()
  admin = log_in(url)
  _ = post(admin, "/rate-tables", van_rates, 201)
  broker = new_broker(admin, url, "Ann & Co")

  // With CA-1, that's 100,000 policies and 200,000 quoted changes, and there's no room for more.
  _ = tasks.map_index(99_999, max_tasks: 32, i => open_policy(broker, "P{i}"))
  for (vin, status) in [("V1", 201), ("V2", 201), ("V3", 429)] {
    _ = post_with_key(broker, "/policies/CA-1/quotes", adding(vin), "CA-1-{vin}", status)
  }

  _ = post_with_key(broker, "/policies", `{"number":"CA-2","starts":"2027-01-01"}`, "CA-2", 409)
  check(exec.stop(server, :term, 10s) is :exited(0), "the server stops cleanly")
}
