// These tests break the book's rules on purpose, as state.tests does the others.
import server/saved_state
import ./quote { Addition, Move, Removal }
import ./rating { Rating, Risk }
import ./state { State }
import ./test_helpers/dates { date, term }

// Returns a quote for these vans to join on this day.
fn joining(vins: [quote.Vin], on: Str, version: Int = 2) -> Quote {
  risk = Risk { class: "van", territory: "city" }
  rated = Rating { version, risk, annual_cents: 365_000, minimum_earned_percent: 25 }
  var priced = Quote(version)
  for vin in vins {
    priced.add(:add(Addition(vin, rated, term("2027-01-01"), date(on))))
  }

  priced
}

// Returns a quote for V1 to leave in December, if it joined on this day.
fn leaving(joined: Str) -> Quote {
  :on_policy(vehicle) = Standing.after(joining(["V1"], joined).lines[0]) else panic("V1 has joined")
  var priced = Quote(2)
  priced.add(:remove(Removal(vehicle, date("2027-12-01"))))
  priced
}

// Returns a quote for V1 to move in December, if it joined on this day.
fn moving(joined: Str) -> Quote {
  risk = Risk { class: "van", territory: "rural" }
  rated = Rating { version: 2, risk, annual_cents: 262_800, minimum_earned_percent: 25 }
  :on_policy(vehicle) = Standing.after(joining(["V1"], joined).lines[0]) else panic("V1 has joined")
  var priced = Quote(2)
  priced.add(:move(Box.of(Move(vehicle, rated, date("2027-12-01")))))
  priced
}

fn issued(take priced: Quote, endorsement: Int = 2) -> Issued {
  Issued { quote: priced, at: Moment.epoch(), endorsement }
}

fn endorsement(quote_id: Str) -> Endorsement { Endorsement { quote_id, at: Moment.epoch() } }

// Makes all the edits that giving a quote on CA-1 does.
fn give(edit book: Book, id: Str, take saved: Issued) {
  book.list("ann", "CA-1", id, saved.quote.lines.size)
  book.quotes.insert(("ann", "CA-1", id), saved)
}

// Makes all the edits that accepting one of CA-1's quotes does, with none of the checks.
fn endorse(edit book: Book, id: Str, nth: Size = 2) {
  book.endorsements.insert(("ann", "CA-1", nth), endorsement(id))
  if book.unaccepted.has(("ann", id, "CA-1")) { book.unlist("ann", "CA-1", id) }
  _ = book.policies.update(("ann", "CA-1"), policy => { policy.endorsements = nth })
  saved = book.quotes.get(("ann", "CA-1", id)) else return
  save_stints(edit book.stints, book.vehicles, "ann", "CA-1", saved.quote.lines)
  for line in saved.quote.lines { book.vehicles.put(("ann", "CA-1", line.vin()), line) }
}

// V1 joined CA-1 in March, CA-2 is empty, and version 2 of the rate table is in force. Only the
// quotes "add", "remove" and "move" are fit to be CA-1's next endorsement.
fn sample() -> State {
  var state = State { rate_version: 2 }
  for number in ["CA-1", "CA-2"] {
    state.book.policies.insert(("ann", number), Policy { term: term("2027-01-01") })
  }

  quotes = [
    ("q1", issued(joining(["V1"], "2027-03-01", version: 1), endorsement: 1)),
    ("add", issued(joining(["V2", "V3"], "2027-04-01"))),
    ("remove", issued(leaving("2027-03-01"))),
    ("move", issued(moving("2027-03-01"))),
    ("old rates", issued(joining(["V2"], "2027-04-01", version: 1))),
    ("old fleet", issued(joining(["V2"], "2027-04-01"), endorsement: 1)),
    ("add again", issued(joining(["V1"], "2027-03-01", version: 2))),
    ("add twice", issued(joining(["V2", "V2"], "2027-04-01"))),
    ("other cover", issued(leaving("2027-01-01"))),
    ("move other cover", issued(moving("2027-01-01"))),
  ]

  for (id, saved) in quotes { give(edit state.book, id, saved) }
  endorse(edit state.book, "q1", nth: 1)
  state
}

// Returns the first rule that this edit of the sample breaks.
fn broken_by(
  make_edit: fn(edit Book),
  now: Moment = Moment.epoch(),
  before: State = sample(),
) -> Text? {
  var after = copy before, tx = saved_state.fake_tx("", now)
  make_edit(edit after.book)
  saved_state.run_rules(before, after, edit tx)
  tx.broken_rule.map(e => "{e.text()}")
}

test "a policy is never removed, and its term never changes" {
  rule = "a policy is never removed, and its term never changes"
  half_year = Policy { term: term("2027-01-01", 6) }
  expect broken_by(book => book.policies.insert(("ann", "CA-3"), half_year)) is none
  expect broken_by(book => book.policies.put(("ann", "CA-2"), half_year)) == rule
  expect broken_by(book => book.policies.remove(("ann", "CA-2"))) == rule
}

test "a quote is made under the version in force, and never altered" {
  rule = "a quote is made under the version in force, and never altered"
  expect broken_by(book => give(edit book, "q2", issued(Quote(2)))) is none
  expect broken_by(book => give(edit book, "q2", issued(Quote(1)))) == rule
  expect broken_by(book => book.quotes.put(("ann", "CA-1", "q1"), issued(Quote(2)))) == rule
}

test "an accepted quote is never lost" {
  rule = "an accepted quote is never lost"
  expect broken_by(book => book.quotes.remove(("ann", "CA-1", "q1"))) == rule

  // This one was priced for the same endorsement, but lapsed.
  expect broken_by(book => {
    book.quotes.remove(("ann", "CA-1", "old fleet"))
    book.unlist("ann", "CA-1", "old fleet")
  }) is none
}

test "an endorsement is never altered" {
  rule = "an endorsement is never altered"
  expect broken_by(book => endorse(edit book, "add")) is none
  expect broken_by(book => book.endorsements.put(("ann", "CA-1", 1), endorsement("add"))) == rule
  expect broken_by(book => book.endorsements.remove(("ann", "CA-1", 1))) == rule
}

test "no vehicle is charged or refunded twice for the same days" {
  rule = "no vehicle is charged or refunded twice for the same days"
  expect broken_by(book => endorse(edit book, "remove")) is none
  expect broken_by(
    book => book.vehicles.put(("ann", "CA-1", "V1"), joining(["V1"], "2027-04-01").lines[0])
  ) == rule
  expect broken_by(book => endorse(edit book, "other cover")) == rule
  expect broken_by(book => endorse(edit book, "move")) is none
  expect broken_by(book => endorse(edit book, "move other cover")) == rule
  expect broken_by(book => book.vehicles.remove(("ann", "CA-1", "V1"))) == rule
}

test "what a vehicle was before a move is saved as it was" {
  rule = "what a vehicle was before a move is saved as it was"
  (_, right) = moving("2027-03-01").lines[0].ended_stint(joining(["V1"], "2027-03-01").lines[0])
    else panic("it moved")
  (_, wrong) = moving("2027-01-01").lines[0].ended_stint(joining(["V1"], "2027-01-01").lines[0])
    else panic("it moved")
  expect broken_by(book => book.stints.put(("ann", "CA-1", "V1", 1), right)) == rule
  for (nth, stint) in [(1, wrong), (2, right)] {
    expect broken_by(book => {
      endorse(edit book, "move")
      book.stints.put(("ann", "CA-1", "V1", nth), stint)
    }) == rule
  }

  expect broken_by(book => {
    endorse(edit book, "move")
    book.stints.remove(("ann", "CA-1", "V1", 1))
  }) == rule
}

test "a policy's endorsements are numbered in order" {
  rule = "a policy's endorsements are numbered in order"
  expect broken_by(book => endorse(edit book, "add", nth: 3)) == rule
  expect broken_by(book => book.endorsements.insert(("ann", "CA-1", 2), endorsement("add"))) == rule
  expect broken_by(book => book.endorsements.insert(("ann", "CA-3", 1), endorsement("add"))) == rule
  recounted = Policy { term: term("2027-01-01"), endorsements: each(0, 2) }
  expect broken_by(book => book.policies.put(("ann", "CA-1"), recounted)) == rule
}

test "an endorsement is a quote that was open" {
  id = each("old rates", "old fleet", "q1", "no such quote")
  expect broken_by(book => endorse(edit book, id)) == "an endorsement is a quote that was open"
}

test "no removal or move is accepted more than 60 days after its date" {
  rule = "no removal or move is accepted more than 60 days after its date"
  too_late = time.parse("2028-01-31T00:00:00Z") else panic("not a time")
  id = each("remove", "move")
  expect broken_by(book => endorse(edit book, id), too_late - 1ms) is none
  expect broken_by(book => endorse(edit book, id), too_late) == rule
  expect broken_by(book => endorse(edit book, "add"), too_late) is none
}

test "each line of an endorsement changes its vehicle once" {
  rule = "each line of an endorsement changes its vehicle once"
  expect broken_by(book => endorse(edit book, "add twice")) == rule
  expect broken_by(book => {
    endorse(edit book, "add")
    book.vehicles.remove(("ann", "CA-1", "V3"))
  }) == rule

  expect broken_by(book => {
    endorse(edit book, "add")
    book.vehicles.put(("ann", "CA-1", "V3"), joining(["V3"], "2027-05-01").lines[0])
  }) == rule

  // This charges for V1 again, and leaves its row in the fleet just as it was.
  expect broken_by(book => {
    unchanged = book.vehicles.get(("ann", "CA-1", "V1")) else panic("V1 has joined")
    endorse(edit book, "add again")
    book.vehicles.put(("ann", "CA-1", "V1"), unchanged)
  }) == rule
}

test "the fleet changes only by an endorsement" {
  rule = "the fleet changes only by an endorsement"
  expect broken_by(book => book.vehicles.put(("ann", "CA-1", "V1"), leaving("2027-03-01").lines[0]))
    == rule

  // An endorsement doesn't excuse another vehicle, or the same one on another policy.
  (number, vin) = each(("CA-1", "V4"), ("CA-2", "V2"))
  expect broken_by(book => {
    endorse(edit book, "add")
    book.vehicles.put(("ann", number, vin), joining([vin], "2027-04-01").lines[0])
  }) == rule
}

test "just the unaccepted quotes are listed" {
  rule = "just the unaccepted quotes are listed"
  one_van = issued(joining(["V2"], "2027-04-01"))
  expect broken_by(book => book.quotes.insert(("ann", "CA-1", "q2"), one_van)) == rule
  expect broken_by(book => book.quotes.remove(("ann", "CA-1", "add"))) == rule
  expect broken_by(book => book.unlist("ann", "CA-1", "add")) == rule

  id = each("q1", "no such quote")
  expect broken_by(book => book.list("ann", "CA-1", id, 1)) == rule

  // This one is miscounted, and the next is still listed once it's accepted.
  expect broken_by(book => {
    book.quotes.insert(("ann", "CA-1", "q2"), one_van)
    book.list("ann", "CA-1", "q2", 2)
  }) == rule

  expect broken_by(book => {
    endorse(edit book, "add")
    book.list("ann", "CA-1", "add", 2)
  }) == rule
}

test "the unaccepted changes add up" {
  total = each(0, 12)
  expect broken_by(book => book.unaccepted_totals.put("ann", total))
    == "the unaccepted changes add up"
}

test "no quote takes a broker past 200,000 unaccepted changes" {
  (had, is_allowed) = each((199_999, true), (200_000, false), (300_000, false))
  var before = sample()
  before.book.unaccepted_totals.put("ann", had)
  broken =
    broken_by(book => give(edit book, "q2", issued(joining(["V2"], "2027-04-01"))), before: before)
  expect broken
    == if is_allowed { none } else { "no quote takes a broker past 200,000 unaccepted changes" }
}

test "the quotes that the first release saved are listed, even if a start is cut short" {
  expected = sample().book
  var book = Book { ..sample().book, unaccepted: store.Table(), unaccepted_totals: store.Table() }
  book.list_saved_quotes(:before(("ann", "CA-1", each("a", "old", "z"))))
  for batch in book.batches_to_list() { book.list_saved_quotes(batch) }
  expect book.unaccepted.all().to_list() == expected.unaccepted.all().to_list()
  expect book.unaccepted_total("ann") == 11 and book.batches_to_list().is_empty()
}
