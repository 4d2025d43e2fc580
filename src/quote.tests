fn day(text: Str) -> Date { Date.parse(text) else panic("not a date") }

fn year() -> Term { Term.of(day("2027-01-01"), 12) else panic("not a term") }

// $10 a day.
fn van() -> Rating {
  risk = Risk { class: "van", territory: "city" }
  Rating { version: 1, risk, annual_cents: 365_000, minimum_earned_percent: 25 }
}

fn join(last: Line?, from: Str) -> Line {
  var quote = Quote(1)
  quote.add_vehicle(year(), last, "V1", van(), day(from))
  quote.lines[0]
}

fn leave(last: Line?, on: Str) -> Line {
  var quote = Quote(1)
  quote.remove_vehicle(last, day(on), today: day(on))
  quote.lines[0]
}

test "a total is the charges less the returns" {
  var quote = Quote(1)
  quote.add_vehicle(year(), none, "V2", van(), day("2027-03-01"))
  quote.remove_vehicle(join(none, "2027-01-01"), day("2027-05-01"), today: day("2027-05-01"))
  expect quote.lines.map(line => line.amount_cents()) == [306_000, -245_000]
  expect quote.total_cents == 61_000
}

test "a vehicle can't join twice, or leave twice" {
  joined = join(none, "2027-03-01")
  expect join(joined, "2027-04-01") fails Refusal.already_on_policy
  expect leave(none, "2027-04-01") fails Refusal.not_on_policy
  expect leave(leave(joined, "2027-04-01"), "2027-05-01") fails Refusal.not_on_policy
}

test "a vehicle's changes go in order, within the term" {
  joined = join(none, "2027-03-01")
  expect join(none, "2028-01-01") fails Refusal.outside_term
  expect leave(joined, "2028-01-01") fails Refusal.outside_term
  expect leave(joined, "2027-02-28") fails Refusal.before_last_change

  left = leave(joined, "2027-06-01")
  expect join(left, "2027-05-31") fails Refusal.before_last_change
  expect join(left, "2027-06-01").amount_cents() == -left.amount_cents()
}

test "a change can't follow one that it wasn't priced from" {
  (march, april) = (join(none, "2027-03-01"), join(none, "2027-04-01"))
  left = leave(march, "2027-06-01")
  expect march.may_follow(none) and left.may_follow(march)
  expect not april.may_follow(march) and not april.may_follow(left)
  expect not left.may_follow(none) and not left.may_follow(april) and not left.may_follow(left)
}
