// Reads back what the server says in a scene.
import csv
import server/scenarios { Reply, TestClient }

// Returns a refusal's status, code and field, as in "409 no_change changes[0]".
pub fn refusal(reply: Reply) -> Text {
  "{reply.status()} {reply.text_at("error")} {reply.text_at("field")}"
}

// These four are what a line says, with amounts in cents. A return is a negative amount.
pub data Added { amount: Int, minimum: Int }
pub data Moved { amount: Int, premium: Int, minimum: Int, minimum_applied: Bool = false }
pub data Removed { amount: Int, earned: Int, minimum_applied: Bool = false }
pub data Rated { class: Text, territory: Text, full_term: Int, minimum: Int }

// Each of these reads a quote's first line, unless it's given another's place.
pub fn added(quoted: Reply, at: Int = 0) -> Added {
  Added {
    amount: quoted.int_at("lines.{at}.amount_cents"),
    minimum: quoted.int_at("lines.{at}.minimum_earned_cents"),
  }
}

pub fn moved(quoted: Reply) -> Moved {
  Moved {
    amount: quoted.int_at("lines.0.amount_cents"),
    premium: quoted.int_at("lines.0.premium_cents"),
    minimum: quoted.int_at("lines.0.minimum_earned_cents"),
    minimum_applied: quoted.json_at("lines.0.minimum_applied") == "true",
  }
}

pub fn removed(quoted: Reply) -> Removed {
  Removed {
    amount: quoted.int_at("lines.0.amount_cents"),
    earned: quoted.int_at("lines.0.earned_cents"),
    minimum_applied: quoted.json_at("lines.0.minimum_applied") == "true",
  }
}

pub fn rated(quoted: Reply) -> Rated {
  Rated {
    class: quoted.text_at("lines.0.class"),
    territory: quoted.text_at("lines.0.territory"),
    full_term: quoted.int_at("lines.0.full_term_cents"),
    minimum: quoted.int_at("lines.0.minimum_earned_cents"),
  }
}

// Returns the amount of each row of CA-1's spreadsheet, in cents.
pub fn sheet_amounts(broker: TestClient) -> List<Int> {
  rows = csv.rows(broker.get("/policies/CA-1/endorsements.csv").body, ',')
  rows[1..].map(cells => cells[13].replace(".", "").to_int() else panic("no amount"))
}

// Whether the quote at this path is treated just as one that never existed.
pub fn is_dropped(broker: TestClient, path: Str) -> Bool {
  unknown = broker.get("/policies/CA-1/quotes/unknown")
  [broker.get(path), broker.post("{path}/accept", "")].all(reply => {
    reply.status() == 404 and reply.body == unknown.body
  })
}

// Counts the ratings that were worked out, and not taken from the cache.
pub fn times_rated(since: scenarios.Checkpoint) -> Int {
  since.log_lines().count(line => line.contains("rating a class"))
}
