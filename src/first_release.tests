// Saves data as the first release did, which kept every quote and no list of the unaccepted ones.
import time { Date }
import server/members
import server/rules
import server/saved_state { Tx }
import server/store
import ./book { Endorsement, Issued, Policy }
import ./premium { Term }
import ./quote { Line, Quote }
import ./rating { Rating, RateTable, Risk }
import ./state { Brokerage, Published }

type OldBook {
  policies: store.Table<(Text, Text), Policy> = store.Table(),
  quotes: store.Table<(Text, Text, Text), Issued> = store.Table(),
  endorsements: store.Table<(Text, Text, Int), Endorsement> = store.Table(),
  vehicles: store.Table<(Text, Text, Text), Line> = store.Table(),
}

OldBook is store.Tables

type OldState {
  brokers: store.Table<Text, Brokerage> = store.Table(),
  rate_tables: store.Table<Int, Published> = store.Table(),
  rate_version: Int = 0,
  book: OldBook = OldBook {},
}

OldState is store.Tables

OldState is saved_state.Stored {
  keeps_members = true

  fn rules(_before: OldState, _after: OldState, edit _tx: Tx) {}
}

// These ids sort before any that the server makes.
fn quote_id(nth: Int) -> Text { nth.zero_pad(32) }

// The quotes are mixed between two policies, so that the oldest isn't the first under its key.
fn policy_of(nth: Int) -> Text {
  if nth % 4 == 3 { "CA-0" } else { "CA-1" }
}

pub fn old_path(nth: Int) -> Text { "/policies/{policy_of(nth)}/quotes/{quote_id(nth)}" }

// The broker "ann" has two policies for 2027. Its quote 0 added van V0 on the first day, and was
// accepted. Quote 1 removes V0 as of that day, and each of the next `count` adds 1,000 vans.
pub fn save(count: Size) {
  database = saved_state.Database<OldState>.new()
  with saved_state.Store = database.open() {
    database.change(rules.no_caller(), (state, tx) => fill(edit state, count, tx.now))
  }
}

// Adds the admin whom the environment names, beside any earlier ones.
pub fn add_admin() {
  database = saved_state.Database<OldState>.new()
  with saved_state.Store = database.open() {
    members.add_admin_from_env("ADMIN_NAME", "ADMIN_PASSWORD", database, role: 2)
  }
}

fn fill(edit state: OldState, count: Size, at: Moment) {
  rates = RateTable {
    annual_base_cents: Map.of_pairs([("van", 365_000)]),
    territories: Set.of(["city"]),
    factor_tables: [],
    minimum_earned_percent: 25,
  }

  state.brokers.insert("ann", Brokerage { name: "Ann & Co" })
  state.rate_tables.insert(1, Published { rates, at, by: "root" })
  state.rate_version = 1

  starts = Date.of(2027, 1, 1) else panic("not a date")
  term = Term.of(starts, 12) else panic("not a term")
  risk = Risk { class: "van", territory: "city" }
  van = Rating { version: 1, risk, annual_cents: 365_000, minimum_earned_percent: 25 }
  var joined = Quote(1), leaving = Quote(1), many = Quote(1)
  joined.add(:add(quote.Addition("V0", van, term, starts)))
  :on_policy(vehicle) = quote.Standing.after(joined.lines[0]) else panic("V0 has joined")
  leaving.add(:remove(quote.Removal(vehicle, starts)))
  for i in 0..1_000 { many.add(:add(quote.Addition("W{i}", van, term, starts))) }

  edit saved = state.book
  saved.policies.insert(("ann", "CA-1"), Policy { term, endorsements: 1, changes: 1 })
  saved.policies.insert(("ann", "CA-0"), Policy { term })
  saved.endorsements.insert(("ann", "CA-1", 1), Endorsement { quote_id: quote_id(0), at })
  saved.vehicles.insert(("ann", "CA-1", "V0"), joined.lines[0])
  for nth, priced in [joined, leaving] + List.filled(count, many) {
    endorsement = if nth == 0 or policy_of(nth) == "CA-0" { 1 } else { 2 }
    saved.quotes.insert(("ann", policy_of(nth), quote_id(nth)), Issued {
      quote: priced,
      at,
      endorsement,
    })
  }
}
