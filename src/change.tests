import ./quote { OnPolicy }
import ./test_helpers/dates { date, term }

// Prices a change to a policy for 2027. A van is $10 a day in the city, and $7.20 in rural.
fn priced(change: Change, standing: Standing, today: Str) -> Line {
  known = Map.of([("city", 365_000), ("rural", 262_800)], ((territory, annual_cents)) => {
    risk = Risk { class: "van", territory }
    (copy risk, Rating { version: 1, risk, annual_cents, minimum_earned_percent: 25 })
  })

  change.price(standing, term("2027-01-01"), State { rate_version: 1 }, known, date(today))
}

fn join(last: Line?, on: Str) -> Line {
  posted = PostedAddition { vin: "V1", class: "van", territory: "city", effective: date(on) }
  priced(:add(posted), Standing.after(last), today: on)
}

fn leave(last: Line?, on: Str) -> Line {
  posted = PostedRemoval { vin: "V1", class: none, territory: none, effective: date(on) }
  priced(:remove(posted), Standing.after(last), today: on)
}

fn move_to(territory: Code, on: Str) -> Change {
  :move(PostedMove { vin: "V1", class: none, territory, effective: date(on) })
}

fn move(last: Line, on: Str, today: Str = "2027-01-01") -> Line {
  priced(move_to("rural", on), Standing.after(last), today)
}

test "a vehicle can't join twice, or leave twice" {
  joined = join(none, "2027-03-01")
  expect join(joined, "2027-04-01") fails Refusal.already_on_policy
  expect join(move(joined, "2027-03-02"), "2027-04-01") fails Refusal.already_on_policy
  expect leave(none, "2027-05-01") fails Refusal.not_on_policy
  expect leave(leave(joined, "2027-04-01"), "2027-05-01") fails Refusal.not_on_policy
}

test "a vehicle's changes go in order, within the term" {
  joined = join(none, "2027-03-01")
  expect join(none, "2028-01-01") fails Refusal.outside_term
  expect leave(joined, "2028-01-01") fails Refusal.outside_term
  expect leave(joined, "2027-02-28") fails Refusal.before_last_change

  left = leave(joined, "2027-06-01")
  expect join(left, "2027-05-31") fails Refusal.before_last_change
  expect join(left, "2027-06-01").amount_cents() == -left.amount_cents()
}

test "a move has to be in the term, in order, and at most 60 days back" {
  joined = join(none, "2027-03-01")
  expect move(joined, "2026-12-31", today: "2027-07-01") fails Refusal.outside_term
  expect move(joined, "2027-02-28", today: "2027-07-01") fails Refusal.before_last_change
  expect move(joined, "2027-05-01", today: "2027-07-01") fails Refusal.too_far_back(:move)
  expect move(joined, "2027-05-02", today: "2027-07-01").amount_cents() == -68_320
}

test "a move can't be dated before the latest one, though its basis has that day" {
  joined = join(none, "2027-03-01")
  (some(latest), some(basis)) = (Vehicle.after(move(joined, "2027-05-01")), Vehicle.after(joined))
    else panic("it isn't on the policy")
  standing = Standing.on_policy(OnPolicy { latest, basis })
  expect priced(
    move_to("city", "2027-04-30"),
    standing,
    today: "2027-01-01",
  ) fails Refusal.before_last_change
}
