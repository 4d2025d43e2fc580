// Reads back what the server says in a scene.
import csv
import server/scenarios { Reply, TestClient }

// Returns a refusal's status, code and field, as in "409 no_change changes[0]".
pub fn refusal(reply: Reply) -> Text {
  "{reply.status()} {reply.text_at("error")} {reply.text_at("field")}"
}

// Returns an addition's amount and minimum.
pub fn charged(quoted: Reply, at: Int = 0) -> (Int, Int) {
  (quoted.int_at("lines.{at}.amount_cents"), quoted.int_at("lines.{at}.minimum_earned_cents"))
}

// Returns a move's amount, premium and minimum, and whether that's applied.
pub fn figures(quoted: Reply) -> (Int, Int, Int, Bool) {
  (
    quoted.int_at("lines.0.amount_cents"),
    quoted.int_at("lines.0.premium_cents"),
    quoted.int_at("lines.0.minimum_earned_cents"),
    quoted.json_at("lines.0.minimum_applied") == "true",
  )
}

// Returns a removal's amount, what's earned, and whether the minimum is applied.
pub fn settled(quoted: Reply) -> (Int, Int, Bool) {
  (
    quoted.int_at("lines.0.amount_cents"),
    quoted.int_at("lines.0.earned_cents"),
    quoted.json_at("lines.0.minimum_applied") == "true",
  )
}

// Returns the class, territory, full-term premium and minimum on a quote's first line.
pub fn shown(quoted: Reply) -> (Text, Text, Int, Int) {
  (
    quoted.text_at("lines.0.class"),
    quoted.text_at("lines.0.territory"),
    quoted.int_at("lines.0.full_term_cents"),
    quoted.int_at("lines.0.minimum_earned_cents"),
  )
}

// Returns the amount of each row of CA-1's spreadsheet, in cents.
pub fn sheet_amounts(broker: TestClient) -> List<Int> {
  rows = csv.rows(broker.get("/policies/CA-1/endorsements.csv").body, ',')
  rows[1..].map(cells => cells[13].replace(".", "").to_int() else panic("no amount"))
}

// Whether the quote at this path is treated just as one that never existed.
pub fn is_dropped(broker: TestClient, path: Str) -> Bool {
  unknown = broker.get("/policies/CA-1/quotes/unknown")
  [broker.get(path), broker.post("{path}/accept", "")].all(reply => {
    reply.status() == 404 and reply.body == unknown.body
  })
}

// Counts the ratings that were worked out, and not taken from the cache.
pub fn times_rated(since: scenarios.Checkpoint) -> Int {
  since.log_lines().count(line => line.contains("rating a class"))
}
