// Policies, and the lists and the spreadsheet that show them.
import csv
import json
import server/scenarios { day, wait, TestClient }
import ../test_helpers/broker { accept, add, ask, endorse, path_of, policy, remove }
import ../test_helpers/rates { Rates }
import ../test_helpers/set_up { set_up, with_server }
import ../test_helpers/staff { add_broker, log_in, new_broker }

with scenarios

// Returns what a broker can read about one policy, apart from its quotes.
fn pages_of(broker: TestClient, number: Str) -> List<Text> {
  ["", "/vehicles", "/endorsements.csv"].map(page => {
    reply = broker.get("/policies/{number}{page}")
    expect reply.status() == 200
    copy reply.body
  })
}

// Follows `next` to the end of a list, and returns one field of the items on each page.
fn read_pages(client: TestClient, path: Str, list: Str, field: Str, limit: Int) -> List<Text> {
  var pages = List<Text>(), from = ""
  loop {
    page = client.get("{path}?limit={limit}&from={from.percent_encode()}")
    items = List.filled_by(page.int_at("{list}.size"), i => page.text_at("{list}.{i}.{field}"))
    pages.push(items.join(" "))
    from = json.parse(page.body).at("next").opt_text() else return pages
  }
}

test "each broker has its own policies" {
  with_server(() => {
    admin = log_in("root")
    (ann, bo) = (new_broker(admin, "ann"), new_broker(admin, "bo"))
    expect ann.post("/policies", policy).text_at("ends") == "2028-01-01"
    expect ann.post("/policies", policy).text_at("error") == "number_taken"
    expect ann.post("/policies", `{"number":"CA-2","starts":"9999-12-01"}`).status() == 400
    expect bo.get("/policies/CA-1").status() == 404
    expect bo.get("/policies").int_at("policies.size") == 0

    expect bo.post("/policies", `{"number":"CA-1","starts":"2027-02-01","term_months":6}`).status()
      == 201
    expect bo.get("/policies/CA-1").text_at("ends") == "2027-08-01"
    expect ann.get("/policies").text_at("policies.0.ends") == "2028-01-01"
  })
}

test "an endorsement on one policy leaves the broker's other policy as it was" {
  with_server(() => {
    // One number begins with the other, so that a search by prefix would mix them up.
    (_, ann) = set_up(Rates {})
    half_year = `{"number":"CA-10","starts":"2027-07-01","term_months":6}`
    expect ann.post("/policies", half_year).status() == 201
    _ = endorse(ann, [add("V1", "2027-03-01")])
    waiting = ask(ann, [remove("V1", "2027-12-01")])
    first_policy = pages_of(ann, "CA-1")

    // The same van starts afresh on the second policy, under that policy's term.
    expect ask(ann, [remove("V1", "2027-08-01")], "CA-10").text_at("error") == "not_on_policy"
    expect ask(ann, [add("V1", "2027-03-01")], "CA-10").text_at("error") == "outside_term"
    joined = endorse(ann, [add("V1", "2027-07-01"), add("V2", "2027-07-01")], "CA-10")
    expect joined.int_at("endorsement") == 1 and joined.int_at("total_cents") == 365_000

    // This takes the number that the first policy's open quote is waiting for.
    left = endorse(ann, [remove("V1", "2027-10-01")], "CA-10")
    expect left.int_at("endorsement") == 2 and left.int_at("total_cents") == -91_250
    expect pages_of(ann, "CA-1") == first_policy
    expect ann.get(path_of(waiting)).body == waiting.body

    second_policy = pages_of(ann, "CA-10")
    expect ann.get(path_of(waiting, "CA-10")).status() == 404
    expect accept(ann, waiting, "CA-10").status() == 404
    expect accept(ann, waiting).int_at("total_cents") == -31_000
    expect pages_of(ann, "CA-10") == second_policy
  })
}

test "following `next` lists each broker, policy and vehicle once" {
  with_server(() => {
    (admin, ann) = set_up(Rates {})
    bo = new_broker(admin, "bo")
    _ = add_broker(admin, "cy")
    expect read_pages(admin, "/brokers", "brokers", "name", 2) == ["ann bo", "cy"]

    for (broker, number) in [(ann, "CA-3"), (ann, "CA-10"), (ann, "CA-2"), (bo, "CA-15")] {
      expect broker.post("/policies", policy.replace("CA-1", number)).status() == 201
    }

    expect read_pages(ann, "/policies", "policies", "number", 3) == ["CA-1 CA-10 CA-2", "CA-3"]
    expect read_pages(ann, "/policies", "policies", "number", 2) == ["CA-1 CA-10", "CA-2 CA-3"]

    // Vehicles that have left take no room on a page, and don't make an empty one at the end.
    _ = endorse(ann, ["G", "F", "E", "D", "C", "B", "A"].map(vin => add(vin, "2027-03-01")))
    _ = endorse(ann, ["B", "D", "G"].map(vin => remove(vin, "2027-04-01")))
    _ = endorse(ann, [add("Z", "2027-03-01")], "CA-10")
    fleet = "/policies/CA-1/vehicles"
    expect read_pages(ann, fleet, "vehicles", "vin", 2) == ["A C", "E F"]
    expect read_pages(ann, fleet, "vehicles", "vin", 3) == ["A C E", "F"]
    expect ann.get("{fleet}?limit={each(0, 1_001)}").status() == 400
  })
}

test "a `next` from someone else's list shows nothing of it" {
  with_server(() => {
    (admin, ann) = set_up(Rates {})
    bo = new_broker(admin, "bo")
    for number in ["CA-2", "CA-3"] { _ = ann.post("/policies", policy.replace("CA-1", number)) }
    _ = bo.post("/policies", policy)
    _ = endorse(ann, [add("V1", "2027-03-01"), add("V2", "2027-03-01")])
    _ = endorse(bo, [add("V0", "2027-03-01")])
    for path in ["/policies", "/policies/CA-1/vehicles"] {
      next = ann.get("{path}?limit=1").text_at("next")
      expect bo.get("{path}?from={next.percent_encode()}").body == bo.get(path).body
    }
  })
}

test "the spreadsheet has each accepted change, in order, and no other quote" {
  with_server(() => {
    (_, ann) = set_up(Rates {})
    expect ann.get("/policies/CA-2/endorsements.csv").status() == 404
    expect ann.get("/policies/CA-1/endorsements.csv").body.lines().size == 1

    march = endorse(ann, [add("V1", "2027-03-01"), add("007", "2027-03-01", "van", "rural")])
    _ = ask(ann, [add("V3", "2027-04-01")])
    wait(day)
    may = endorse(ann, [remove("V1", "2027-05-01")])

    sheet = ann.get("/policies/CA-1/endorsements.csv")
    expect sheet.header("content-type") == "text/csv; charset=utf-8"
    expect sheet.header("content-disposition").contains("CA-1-endorsements.csv")
    expect sheet.bytes().starts_with("\u{feff}")
    text = sheet.body.replace(march.text_at("id"), "Q1").replace(may.text_at("id"), "Q2")
    expect csv.rows(text, ',').map(cells => cells.join(",")) == [
      "endorsement,accepted_on,quote_id,rate_version,change,vin,class,territory,effective,"
        + "days_left,full_term_premium,minimum_earned_premium,earned_premium,amount",
      "1,2027-03-01,Q1,1,add,V1,van,city,2027-03-01,306,3650.00,765.00,,3060.00",
      "1,2027-03-01,Q1,1,add,'007,van,rural,2027-03-01,306,1825.00,382.50,,1530.00",
      "2,2027-03-02,Q2,1,remove,V1,van,city,2027-05-01,245,3650.00,765.00,765.00,-2295.00",
    ]
  })
}
