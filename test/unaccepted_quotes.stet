// One broker spends its allowance on each of ten days, and accepts nothing. That mustn't stop
// another broker. A restart clears the allowance, so it stands in for each new day.
import exec
import settings
import ./support/bodies { quote_body, van_rates, Change }
import ./support/built_server { check, log_in, new_broker, post, start }

fn many_vans(count: Size, prefix: Str) -> Text {
  quote_body(List.filled_by(count, i => Change { vin: "{prefix}{i.zero_pad(16)}" }))
}

fn main() {
  url = settings.url("URL") else panic("URL isn't set")
  var server = start(memory: "512M")
  admin = log_in(url)
  _ = post(admin, "/rate-tables", van_rates, 201)
  (ann, bo) = (new_broker(admin, url, "Ann & Co"), new_broker(admin, url, "Bo & Co"))
  id = post(ann, "/policies/CA-1/quotes", many_vans(1, "A"), 201).at("id").text()

  largest = many_vans(1_000, "B")
  for _ in 0..10 {
    check(exec.stop(server, :term, 10s) is :exited(0), "the server stops cleanly")
    server = start(memory: "512M")
    for _ in 0..200 { _ = post(bo, "/policies/CA-1/quotes", largest, 201) }
  }

  status = ann.get("/policies/CA-1/quotes/{id}").json().at("status").text()
  check(status == "open", "the other broker's quote is still open")
  _ = post(ann, "/policies/CA-1/quotes/{id}/accept", "", 200)
  _ = post(ann, "/policies/CA-1/quotes", many_vans(1, "C"), 201)
  check(exec.stop(server, :term, 10s) is :exited(0), "the server stops cleanly")
}
