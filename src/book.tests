// These tests break the book's rules on purpose, as state.tests does the others.
import server/saved_state
import ./state { State }

fn issued(rate_version: Int) -> Issued { Issued { quote: Quote(rate_version), at: Moment.epoch() } }

// Returns whether the rules allow this edit of a book that has one quote, while version 2 of the
// rate table is in force.
fn is_allowed(make_edit: fn(edit Book)) -> Bool {
  var before = State { rate_version: 2 }
  before.book.quotes.insert(("ann", "CA-1", "q1"), issued(1))
  var after = copy before, tx = saved_state.fake_tx("", Moment.epoch())
  make_edit(edit after.book)
  saved_state.run_rules(before, after, edit tx)
  tx.broken_rule is none
}

test "a quote is made under the version in force, and never altered" {
  expect is_allowed(book => book.quotes.insert(("ann", "CA-1", "q2"), issued(2)))
  expect not is_allowed(book => book.quotes.insert(("ann", "CA-1", "q2"), issued(1)))
  expect not is_allowed(book => book.quotes.put(("ann", "CA-1", "q1"), issued(2)))
  expect not is_allowed(book => book.quotes.remove(("ann", "CA-1", "q1")))
}
