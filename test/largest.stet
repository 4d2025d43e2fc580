// Runs the largest requests that the limits allow through the built server, on real sockets and
// files. It's given the program's path in PROGRAM, a free port in PORT and that address in URL.
import exec
import json { Json }
import settings
import time { Date }
import web
import ./support/bodies { policy_body, quote_body, Change }
import ./support/built_server { check, log_in, new_broker, post, start }

const classes = 40
const territories = 25
const changes_per_quote = 1_000

// Nearly 2 MiB, with 1,000 factor tables. Every class is rated $3,650 a year in every territory.
// Most of the territories are padding, and come first, so that a search through them would be slow.
fn largest_table() -> Text {
  var base = json.object(), ones = json.object(), names = List<Text>(), tables = List<Text>()
  for i in 0..classes {
    base = base.put("c{i}", 365_000)
    ones = ones.put("c{i}", 1)
  }

  for i in reverse 0..170_000 { names.push("t{i}") }
  factors = ones.finish()
  for i in 0..1_000 {
    tables.push(`{"name":"f` + "{i}" + `","factors":{"by_class":` + factors + "}}")
  }

  `{"annual_base_cents":`
    + base.finish()
    + `,"territories":`
    + json.encode(names)
    + `,"factor_tables":[`
    + tables.join(",")
    + `],"minimum_earned_percent":25,"minimum_earned_flat_cents":100000}`
}

// Adds 1,000 vehicles, each with a class and territory of its own.
fn largest_quote(batch: Int) -> Text {
  quote_body(List.filled_by(changes_per_quote, i => Change {
    vin: "V{(batch * changes_per_quote + i).zero_pad(16)}",
    class: "c{i % classes}",
    territory: "t{i / classes % territories}",
  }))
}

// Adds or moves the same 1,000 vehicles, to territories that no other round has had rated. It's
// dated far ahead, so that a move is never too far back.
fn fleet_quote(kind: Str, round: Int, days_later: Int = 0) -> Text {
  on = Date.of(2999, 3, 1)?.plus_days(days_later) else panic("not a date")
  quote_body(List.filled_by(changes_per_quote, i => Change {
    kind,
    vin: "V{i.zero_pad(16)}",
    class: "c{(i + round) % classes}",
    territory: "t{(round + 1) * territories + i / classes}",
    effective: "{on}",
  }))
}

// Gets a quote on which each change comes to `cents`, and tries to accept it. A policy takes
// 100,000 changes and no more, so that's refused unless it `has_room`.
fn endorse(broker: web.Client, number: Str, body: Str, cents: Int, has_room: Bool = true) {
  quote = post(broker, "/policies/{number}/quotes", body, 201)
  check(quote.at("total_cents").int() == cents * changes_per_quote, "the total is right")
  minimum = quote.at("lines").item(0).at("minimum_earned_cents").int()
  check(minimum == 100_000, "the minimum is the flat amount")
  path: Url = "/policies/{number}/quotes/{quote.at("id").text()}/accept"
  _ = post(broker, path, "", if has_room { 200 } else { 409 })
}

// Registers CA-2, adds a fleet to it, and moves that fleet this many times.
fn move_fleet(broker: web.Client, times: Int, days_apart: Int) {
  _ = post(broker, "/policies", policy_body("CA-2", "2999-01-01"), 201)
  endorse(broker, "CA-2", fleet_quote("add", 0), 306_000)
  for round in 1..=times {
    endorse(broker, "CA-2", fleet_quote("move", round, days_later: round * days_apart), 0)
  }
}

fn main() {
  url = settings.url("URL") else panic("URL isn't set")
  var server = start()
  admin = log_in(url)
  _ = post(admin, "/rate-tables", largest_table(), 201)
  _ = admin.get("/rate-tables/current")

  broker = new_broker(admin, url, "Ann & Co")
  for batch in 0..=100 {
    endorse(broker, "CA-1", largest_quote(batch), 306_000, has_room: batch < 100)
  }

  // A broker can have 200,000 changes quoted in a day, and no more.
  for batch in 101..=200 {
    _ = post(
      broker,
      "/policies/CA-1/quotes",
      largest_quote(batch),
      if batch < 200 { 201 } else { 429 },
    )
  }

  // That leaves another broker's allowance alone.
  other = new_broker(admin, url, "Bo & Co")
  _ = post(other, "/policies/CA-1/quotes", largest_quote(0), 201)

  // Moves fill a policy as additions do. Each of these replaces the one before it.
  move_fleet(other, times: 99, days_apart: 0)
  endorse(other, "CA-2", fleet_quote("move", 100), 0, has_room: false)

  // One removal undoes as many moves as a policy has room for.
  third = new_broker(admin, url, "Cy & Co")
  move_fleet(third, times: 98, days_apart: 1)
  endorse(third, "CA-2", fleet_quote("remove", 0), -206_000)

  // The history is really on the disk.
  _ = exec.stop(server, :kill, 0s)
  server = start()
  for (client, number) in [(broker, "CA-1"), (other, "CA-2")] {
    path: Url = "/policies/{number}/endorsements.csv"
    sheet = client.request(path, web.Request { max_body: 64 << 20 })
    check(sheet.text().lines().size == 100_001, "the sheet has every change")
    fleet = client.get("/policies/{number}/vehicles?limit=1000").json()
    check(fleet.at("vehicles").items().count() == 1_000, "a page of the fleet is full")
  }

  check(exec.stop(server, :term, 10s) is :exited(0), "the server stops cleanly")
}
