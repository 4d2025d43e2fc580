// What a broker's system posts in a scene.
import json
import server/scenarios { Reply, TestClient }

pub const policy = `{"number":"CA-1","starts":"2027-01-01"}`

pub fn add(vin: Str, effective: Str, class: Str = "van", territory: Str = "city") -> Text {
  json.object()
    .put("type", "add")
    .put("vin", vin)
    .put("class", class)
    .put("territory", territory)
    .put("effective", effective)
    .finish()
}

pub fn remove(vin: Str, effective: Str) -> Text {
  json.object().put("type", "remove").put("vin", vin).put("effective", effective).finish()
}

pub fn move(vin: Str, effective: Str, class: Str? = none, territory: Str? = none) -> Text {
  var change = json.object().put("type", "move").put("vin", vin).put("effective", effective)
  if class is some(name) { change = change.put("class", name) }
  if territory is some(name) { change = change.put("territory", name) }
  change.finish()
}

pub fn to_rural(effective: Str = "2027-02-01") -> Text { move("A", effective, territory: "rural") }

// Returns additions of this many vans, whose VINs begin with `prefix`.
pub fn many_vans(count: Size, prefix: Str = "V") -> List<Text> {
  List.filled_by(count, i => add("{prefix}{i}", "2027-03-01"))
}

// Asks for a quote.
pub fn ask(broker: TestClient, changes: List<Text>, number: Str = "CA-1") -> Reply {
  broker.post("/policies/{number}/quotes", `{"changes":[` + changes.join(",") + "]}")
}

pub fn path_of(quoted: Reply, number: Str = "CA-1") -> Text {
  "/policies/{number}/quotes/{quoted.text_at("id")}"
}

pub fn accept(broker: TestClient, quoted: Reply, number: Str = "CA-1") -> Reply {
  broker.post("{path_of(quoted, number)}/accept", "")
}

// Asks for a quote, and accepts it.
pub fn endorse(broker: TestClient, changes: List<Text>, number: Str = "CA-1") -> Reply {
  accepted = accept(broker, ask(broker, changes, number), number)
  expect accepted.text_at("status") == "accepted"
  accepted
}
