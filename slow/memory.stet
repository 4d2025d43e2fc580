// Fills the built server with each kind of data until it refuses a write, and prints what each item
// took. It fails if README.md's figure is lower than that, or over twice as high. It takes too long
// for the gate, so build the server and run it by hand, from the project's top:
//
//     PROGRAM=$PWD/tmp/main DATA=$(mktemp -d) PORT=8099 URL=http://127.0.0.1:8099 stet run slow/memory.stet
import exec
import io
import json
import random
import settings
import tasks
import time { Date }
import uuid
import web
import /test/support/bodies { policy_body, quote_body, Change }
import /test/support/built_server { check, json_of, log_in, new_broker, post, send, start }

// Writes are refused at three quarters of the limit.
const limit = "128M"
const room_bytes = (128 << 20) * 3 / 4

// Returns the reply, or none if the server is full.
fn post_if_room(
  client: web.Client,
  path: Url,
  body: Str,
  status: Int,
  is_keyed: Bool = false,
) -> json.Doc? {
  key = "{uuid.v4(Random.bytes(16))}"
  reply = send(client, path, body, if is_keyed { key[..] } else { none })
  if reply.status is 503 | 507 { none } else { json_of(reply, status) }
}

// Returns the bytes taken by each of the items that `fill` counts as it fills an empty server.
fn bytes_each<E>(fill: fn(web.Client, Url) -> Int fails E) -> Int {
  url = settings.url("URL") else panic("URL isn't set")
  data = settings.path("DATA") else panic("DATA isn't set")
  server = start(memory: limit)
  count = fill(log_in(url), url)
  _ = exec.stop(server, :kill, 0s)
  io.remove_tree(data)
  room_bytes.ceil_div(count)
}

// `size` is the number of changes on each quote, and `letters` the length of each code.
data Quotes { kind: Text, is_accepted: Bool, letters: Size, size: Size = 1, is_keyed: Bool = false }

fn Quotes.code(self, name: Str) -> Text { name.pad_end(@letters, '_') }

fn Quotes.body(self, kind: Str, vins: [Text], round: Int) -> Text {
  territory = if round == 0 or (@is_accepted and round % 2 == 0) { "city" } else { "town" }
  on = Date.of(2999, 1, 1)?.plus_days(round) else panic("not a date")
  quote_body(vins.map(vin => Change {
    kind,
    vin,
    class: @code("van"),
    territory: @code(territory),
    effective: "{on}",
  }))
}

// Posts 100 quotes to each of a broker's policies, until its allowance or the server's room runs
// out. Returns how many changes were saved.
fn Quotes.post_all(self, broker: web.Client) -> Int {
  var count = 0, vins = List<Text>(), rng = random.new(1)
  for nth in 0..2_000 / @size {
    number = @code("P{nth}")
    _ = post_if_room(broker, "/policies", policy_body(number, "2999-01-01"), 201) else return count
    for round in 0..100 {
      kind = if round == 0 { "add" } else { @kind[..] }
      if kind == "add" {
        vins = List.filled_by(@size, _ => rng.below(1 << 56).zero_pad(17))
      }

      quote = post_if_room(
        broker,
        "/policies/{number}/quotes",
        @body(kind, vins, round),
        201,
        @is_keyed,
      ) else return count
      if @is_accepted or round == 0 {
        path: Url = "/policies/{number}/quotes/{quote.at("id").text()}/accept"
        _ = post_if_room(broker, path, "", 200, @is_keyed) else return count
      }

      count += @size
    }
  }

  count
}

fn Quotes.bytes_per_change(self) -> Int {
  bytes_each((admin, url) => {
    rates = json
      .object()
      .object("annual_base_cents", json.object().put(@code("van"), 365_000))
      .put("territories", [@code("city"), @code("town")])
      .put("factor_tables", List<Text>())
      .put("minimum_earned_percent", 25)
    _ = post(admin, "/rate-tables", rates.finish(), 201)
    brokers = List.filled_by(16, i => new_broker(admin, url, "Broker {i}"))
    max_tasks = if @size < 100 { brokers.size } else { 1 }
    tasks.map_index(brokers.size, max_tasks: max_tasks, i => @post_all(brokers[i])).sum()
  })
}

// The store keeps a small quote in less room than a large one, so this tries several sizes.
fn Quotes.most_bytes_per_change(self) -> Int {
  [1, 5, 520].map(size => Quotes { ..self, size }.bytes_per_change()).max() else never
}

// What keys add to a quote and its acceptance.
fn Quotes.key_bytes(self) -> Int {
  (Quotes { ..self, is_keyed: true }.bytes_per_change() - @bytes_per_change()) * @size
}

fn bytes_per_policy(letters: Size) -> Int {
  bytes_each((admin, url) => {
    brokers = List.filled_by(32, i => new_broker(admin, url, "Broker {i}"))
    tasks
      .map_index(brokers.size, max_tasks: brokers.size, i => {
        var count = 0
        loop {
          policy = policy_body("P{count}".pad_end(letters, '_'), "2999-01-01")
          _ = post_if_room(brokers[i], "/policies", policy, 201) else return count
          count += 1
        }
      })
      .sum()
  })
}

// Returns an object that has this JSON under each of `count` names.
fn each_of(count: Size, prefix: Str, value: Str) -> Text {
  "\{" + List.filled_by(count, i => "\"{prefix}{i}\":{value}").join(",") + "}"
}

// Publishes a table of about 270 KB again and again, whose factor tables each rate 40 classes in
// this many territories.
fn bytes_per_table_kb(territories: Size) -> Int {
  factors = each_of(40, "c", each_of(territories, "t", "1.25"))
  step = `{"name":"f","factors":{"by_class_and_territory":` + factors + "}}"
  table = `{"annual_base_cents":`
    + each_of(40, "c", "365000")
    + `,"territories":`
    + json.encode(List.filled_by(25, i => "t{i}"))
    + `,"factor_tables":[`
    + List.filled(270_000 / step.size, step).join(",")
    + `],"minimum_earned_percent":25}`

  bytes_each((admin, _) => {
    var versions = 0
    while post_if_room(admin, "/rate-tables", table, 201) is not none { versions += 1 }
    versions * table.size / 1_000
  })
}

// Returns whether the table in README.md has a fair figure in this row and column.
fn is_documented(row: Str, column: Size, measured: Int) -> Bool {
  readme = io.read_text("README.md")
  cell =
    readme.lines().first_where(line => line.starts_with("| {row} |"))?.split('|').get(column + 1)
  figure = cell?.trim().replace(",", "").to_int()
  Console.print("{row}, column {column}: it took {measured}, and README.md has {figure else 0}")
  figure is some(bytes) and measured <= bytes <= 2 * measured
}

fn main() {
  var results = [25, 1].map(territories => {
    row = if territories > 1 { "KB of a rate table's JSON" } else { "KB of a sparse table's JSON" }
    is_documented(row, 1, bytes_per_table_kb(territories))
  })

  for (column, letters) in [(1, 8), (2, 64)] {
    rows = [
      ("Accepted addition or removal", "add", true),
      ("Accepted move", "move", true),
      ("Unaccepted addition or removal", "add", false),
      ("Unaccepted move", "move", false),
    ]

    for (row, kind, is_accepted) in rows {
      measured = Quotes { kind, is_accepted, letters }.most_bytes_per_change()
      results.push(is_documented(row, column, measured))
    }

    results.push(is_documented("Policy", column, bytes_per_policy(letters)))

    // A key is kept with its reply, and a move's is the longest.
    moves = Quotes { kind: "move", is_accepted: true, letters }
    first = moves.key_bytes()
    further = [5, 520].map(size => (Quotes { ..moves, size }.key_bytes() - first) / (size - 1))
    results.push(is_documented("Keyed one-change quote and its acceptance", column, first))
    results.push(is_documented("Further change on those", column, further.max() else never))
  }

  check(results.all(is_fair => is_fair), "README.md's figures are fair")
}
