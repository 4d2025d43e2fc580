// Stands in for the earlier releases, by saving data in their shapes. They kept nothing to undo a
// move by, and the first kept no list of unaccepted quotes. They also let a move charge the whole
// flat amount, so today's types can't hold all of their figures until they're read back.
import time { Date }
import server/members
import server/rules
import server/saved_state { Tx }
import server/scenarios { start, TestClient }
import server/store
import ../book { Endorsement, Policy }
import ../main
import ../premium { Cents, Percent, Term }
import ../quote { Vin }
import ../rating { Rating, RateTable, Risk }
import ../state { Brokerage, Published }
import ./staff { log_in, with_key }

pub data OldCover {
  term: Term,
  from: Date,
  full_term_cents: Cents,
  premium_cents: Cents,
  minimum_earned_cents: Cents,
  earlier_cent_days: Int = 0,
  earlier_peak_cents: Cents = 0,
}

pub data OldAddition { vin: Vin, rating: Rating, cover: OldCover }
pub data OldCancellation { cover: OldCover, on: Date, return_cents: Int, is_minimum_applied: Bool }
pub data OldRemoval { vin: Vin, risk: Risk, cancellation: OldCancellation }

pub data OldMove {
  vin: Vin,
  rating: Rating,
  cover: OldCover,
  joined_percent: Percent,
  joined_flat_cents: Cents = 0,
  previous_risk: Risk,
  previous_premium_cents: Cents,
}

pub type OldLine = add(OldAddition) | remove(OldRemoval) | move(Box<OldMove>)
pub data OldQuote { rate_version: Int, lines: List<OldLine> = [], total_cents: Int = 0 }
pub data OldIssued { quote: OldQuote, at: Moment, endorsement: Int }

pub data OldBook {
  policies: store.Table<(Text, Text), Policy> = store.Table(),
  quotes: store.Table<(Text, Text, Text), OldIssued> = store.Table(),
  endorsements: store.Table<(Text, Text, Int), Endorsement> = store.Table(),
  vehicles: store.Table<(Text, Text, Text), OldLine> = store.Table(),
}

pub OldBook is store.Tables

type OldState {
  brokers: store.Table<Text, Brokerage> = store.Table(),
  rate_tables: store.Table<Int, Published> = store.Table(),
  rate_version: Int = 0,
  book: OldBook = OldBook {},
}

OldState is store.Tables

OldState is saved_state.Stored {
  keeps_members = true

  fn rules(_before: OldState, _after: OldState, edit _tx: Tx) {}
}

// Runs a scene in which `start(["BUILD=old"])` runs `old_main` to its end, and
// `start(["BUILD=new"])` starts today's server on the same disk.
pub fn with_old_build<E: Shown>(old_main: concurrent fn() fails E, scene: fn()) {
  settings = ["ADMIN_NAME=root", "ADMIN_PASSWORD=root password"]
  scenarios.run(() => {
    if Env.get("BUILD") != "old" { return main.main() }
    old_main() catch e { panic("the old build failed: {e}") }
    0
  }, autostart: false, settings, scene)
}

// Adds the admin whom the environment names, beside any earlier ones, as those releases did.
pub fn add_old_admin() {
  database = saved_state.Database<OldState>.new()
  with saved_state.Store = database.open() {
    members.add_admin_from_env("ADMIN_NAME", "ADMIN_PASSWORD", database, role: 2)
  }
}

// Starts today's server on old data, which has these rates as version 1, the broker "ann", and what
// `fill` puts in the book. The scene gets that broker's system.
pub fn with_old_data(
  rates: RateTable,
  fill: concurrent fn(edit OldBook, Moment),
  scene: fn(TestClient),
) {
  with_old_build(
    () => save(rates, fill),
    () => {
      start(["BUILD=old"])
      start(["BUILD=new"])
      scene(with_key("ann", log_in("root").post("/brokers/ann/keys", `{"label":"office"}`)))
    },
  )
}

fn save(rates: RateTable, fill: concurrent fn(edit OldBook, Moment)) {
  database = saved_state.Database<OldState>.new()
  with saved_state.Store = database.open() {
    database.change(rules.no_caller(), (state, tx) => {
      state.brokers.insert("ann", Brokerage { name: "Ann & Co" })
      state.rate_tables.insert(1, Published { rates, at: tx.now, by: "root" })
      state.rate_version = 1
      fill(edit state.book, tx.now)
    })
  }
}

// Saves a quote of ann's that would be this endorsement.
pub fn OldBook.give(
  edit self,
  number: Str,
  id: Str,
  take priced: OldQuote,
  endorsement: Int,
  at: Moment,
) {
  @quotes.insert(("ann", number, id), OldIssued { quote: priced, at, endorsement })
}

// Saves a quote of one change to this vehicle, as CA-1's next endorsement.
pub fn OldBook.endorse(edit self, id: Str, vin: Str, priced: OldQuote, at: Moment) {
  var policy = @policies.get(("ann", "CA-1")) else panic("there's no policy")
  policy.endorsements += 1
  policy.changes += 1
  @give("CA-1", id, priced, policy.endorsements, at)
  @endorsements.insert(("ann", "CA-1", policy.endorsements), Endorsement { quote_id: id, at })
  @vehicles.put(("ann", "CA-1", vin), priced.lines[0])
  @policies.put(("ann", "CA-1"), policy)
}
