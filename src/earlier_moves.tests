// Saves moves as earlier releases did. Those kept nothing to undo a move by, and let one charge the
// whole flat amount, so today's types can't hold all of their figures until they're read back.
import time { Date }
import server/rules
import server/saved_state { Tx }
import server/store
import ./book { Endorsement, Policy }
import ./premium { Cents, Percent, Term }
import ./quote { Vin }
import ./rating { Rating, RateTable, Risk }
import ./state { Brokerage, Published }

data OldCover {
  term: Term,
  from: Date,
  full_term_cents: Cents,
  premium_cents: Cents,
  minimum_earned_cents: Cents,
  earlier_cent_days: Int = 0,
  earlier_peak_cents: Cents = 0,
}

data OldAddition { vin: Vin, rating: Rating, cover: OldCover }
data OldCancellation { cover: OldCover, on: Date, return_cents: Int, is_minimum_applied: Bool }
data OldRemoval { vin: Vin, risk: Risk, cancellation: OldCancellation }

data OldMove {
  vin: Vin,
  rating: Rating,
  cover: OldCover,
  joined_percent: Percent,
  joined_flat_cents: Cents = 0,
  previous_risk: Risk,
  previous_premium_cents: Cents,
}

type OldLine = add(OldAddition) | remove(OldRemoval) | move(Box<OldMove>)
data OldQuote { rate_version: Int, lines: List<OldLine> = [], total_cents: Int = 0 }
data OldIssued { quote: OldQuote, at: Moment, endorsement: Int }

type OldBook {
  policies: store.Table<(Text, Text), Policy> = store.Table(),
  quotes: store.Table<(Text, Text, Text), OldIssued> = store.Table(),
  endorsements: store.Table<(Text, Text, Int), Endorsement> = store.Table(),
  vehicles: store.Table<(Text, Text, Text), OldLine> = store.Table(),
}

OldBook is store.Tables

type OldState {
  brokers: store.Table<Text, Brokerage> = store.Table(),
  rate_tables: store.Table<Int, Published> = store.Table(),
  rate_version: Int = 0,
  book: OldBook = OldBook {},
}

OldState is store.Tables

OldState is saved_state.Stored {
  keeps_members = true

  fn rules(_before: OldState, _after: OldState, edit _tx: Tx) {}
}

// On the broker "ann"'s policy CA-1, van A joined for $100 on 22 December 2027, and was charged
// $150 more to move to town on the 27th. Two quotes as of that day are open: "move" takes it back
// to the city, and "remove" removes it. A van is $3,650 a year, and the minimum is 25% or $250.
pub fn save() {
  database = saved_state.Database<OldState>.new()
  with saved_state.Store = database.open() {
    database.change(rules.no_caller(), (state, tx) => fill(edit state, tx.now))
  }
}

fn date(text: Str) -> Date { Date.parse(text) else panic("not a date") }

fn van_in(territory: rating.Code) -> Rating {
  Rating {
    version: 1,
    risk: Risk { class: "van", territory },
    annual_cents: 365_000,
    minimum_earned_percent: 25,
    minimum_earned_flat_cents: 25_000,
  }
}

fn moving(was: OldCover, from: rating.Code, to: rating.Code) -> OldMove {
  cover = OldCover {
    ..was,
    from: date("2027-12-27"),
    premium_cents: 25_000,
    minimum_earned_cents: 25_000,
    earlier_cent_days: 5 * 365_000,
    earlier_peak_cents: 365_000,
  }

  OldMove {
    vin: "A",
    rating: van_in(to),
    cover,
    joined_percent: 25,
    joined_flat_cents: 25_000,
    previous_risk: van_in(from).risk,
    previous_premium_cents: was.premium_cents,
  }
}

fn fill(edit state: OldState, at: Moment) {
  rates = RateTable {
    annual_base_cents: Map.of_pairs([("van", 365_000), ("truck", 7_300_000)]),
    territories: Set.of(["city", "town"]),
    factor_tables: [],
    minimum_earned_percent: 25,
    minimum_earned_flat_cents: 25_000,
  }

  state.brokers.insert("ann", Brokerage { name: "Ann & Co" })
  state.rate_tables.insert(1, Published { rates, at, by: "root" })
  state.rate_version = 1

  term = Term.of(date("2027-01-01"), 12) else panic("not a term")
  joined = OldCover {
    term,
    from: date("2027-12-22"),
    full_term_cents: 365_000,
    premium_cents: 10_000,
    minimum_earned_cents: 10_000,
  }

  moved = moving(joined, "city", "town")
  cancellation = OldCancellation {
    cover: moved.cover,
    on: moved.cover.from,
    return_cents: 0,
    is_minimum_applied: true,
  }

  quotes: List<(Text, Int, OldLine, Int)> = [
    ("joined", 1, :add(OldAddition { vin: "A", rating: van_in("city"), cover: joined }), 10_000),
    ("moved", 2, :move(Box.of(moved)), 15_000),
    ("move", 3, :move(Box.of(moving(moved.cover, "town", "city"))), 0),
    ("remove", 3, :remove(OldRemoval { vin: "A", risk: moved.rating.risk, cancellation }), 0),
  ]

  edit saved = state.book
  saved.policies.insert(("ann", "CA-1"), Policy { term, endorsements: 2, changes: 2 })
  for (id, endorsement, line, total_cents) in quotes {
    priced = OldQuote { rate_version: 1, lines: [line], total_cents }
    saved.quotes.insert(("ann", "CA-1", id), OldIssued { quote: priced, at, endorsement })
    if endorsement <= 2 {
      saved.endorsements.insert(("ann", "CA-1", endorsement), Endorsement { quote_id: id, at })
      saved.vehicles.put(("ann", "CA-1", "A"), line)
    }
  }
}
