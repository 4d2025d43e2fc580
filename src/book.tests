// These tests break the book's rules on purpose, as state.tests does the others.
import time { Date }
import server/saved_state
import ./premium
import ./rating { Rating, Risk }
import ./state { State }

fn issued(rate_version: Int) -> Issued {
  Issued { quote: Quote(rate_version), at: Moment.epoch(), endorsement: 1 }
}

fn endorsement(quote_id: Str) -> Endorsement { Endorsement { quote_id, at: Moment.epoch() } }

fn term(months: premium.Months) -> Term {
  Term.of(Date.of(2027, 1, 1) else panic("not a date"), months) else panic("not a term")
}

// Returns the lines for a van that joins on the first day of this month, and leaves on the last
// day of the year.
fn joins_and_leaves(month: Int) -> (Line, Line) {
  (some(from), some(on)) = (Date.of(2027, month, 1), Date.of(2027, 12, 31)) else panic("not a date")
  risk = Risk { class: "van", territory: "city" }
  rated = Rating { version: 1, risk, annual_cents: 365_000, minimum_earned_percent: 25 }
  var both = Quote(1)
  both.add_vehicle(term(12), none, "V1", rated, from)
  both.remove_vehicle(both.lines[0], on)
  (copy both.lines[0], copy both.lines[1])
}

// Returns whether the rules allow this edit of a book in which a van joined in March, while version
// 2 of the rate table is in force.
fn is_allowed(make_edit: fn(edit Book)) -> Bool {
  var before = State { rate_version: 2 }
  before.book.policies.insert(("ann", "CA-1"), Policy {
    term: term(12),
    endorsements: 1,
    changes: 1,
  })

  before.book.policies.insert(("ann", "CA-2"), Policy { term: term(12) })
  before.book.quotes.insert(("ann", "CA-1", "q1"), issued(1))
  before.book.endorsements.insert(("ann", "CA-1", 1), endorsement("q1"))
  before.book.vehicles.insert(("ann", "CA-1", "V1"), joins_and_leaves(3).0)
  var after = copy before, tx = saved_state.fake_tx("", Moment.epoch())
  make_edit(edit after.book)
  saved_state.run_rules(before, after, edit tx)
  tx.broken_rule is none
}

test "a policy is never removed, and its term never changes" {
  expect is_allowed(book => book.policies.insert(("ann", "CA-3"), Policy { term: term(6) }))
  expect not is_allowed(book => book.policies.put(("ann", "CA-2"), Policy { term: term(6) }))
  expect not is_allowed(book => book.policies.remove(("ann", "CA-2")))
}

test "a quote is made under the version in force, and never altered" {
  expect is_allowed(book => book.quotes.insert(("ann", "CA-1", "q2"), issued(2)))
  expect not is_allowed(book => book.quotes.insert(("ann", "CA-1", "q2"), issued(1)))
  expect not is_allowed(book => book.quotes.put(("ann", "CA-1", "q1"), issued(2)))
  expect not is_allowed(book => book.quotes.remove(("ann", "CA-1", "q1")))
}

test "an endorsement is never altered" {
  expect is_allowed(book => book.endorsements.insert(("ann", "CA-1", 2), endorsement("q2")))
  expect not is_allowed(book => book.endorsements.put(("ann", "CA-1", 1), endorsement("q2")))
  expect not is_allowed(book => book.endorsements.remove(("ann", "CA-1", 1)))
}

test "no vehicle is charged or refunded twice for the same days" {
  expect is_allowed(book => book.vehicles.put(("ann", "CA-1", "V1"), joins_and_leaves(3).1))
  expect not is_allowed(book => book.vehicles.put(("ann", "CA-1", "V1"), joins_and_leaves(4).0))
  expect not is_allowed(book => book.vehicles.put(("ann", "CA-1", "V1"), joins_and_leaves(1).1))
  expect not is_allowed(book => book.vehicles.remove(("ann", "CA-1", "V1")))
}
