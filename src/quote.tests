import ./test_helpers/dates { date, term }

// $10 a day.
fn van(minimum_earned_flat_cents: Cents = 0) -> Rating {
  risk = Risk { class: "van", territory: "city" }
  Rating {
    version: 1,
    risk,
    annual_cents: 365_000,
    minimum_earned_percent: 25,
    minimum_earned_flat_cents,
  }
}

fn join(from: Str, flat_cents: Cents = 0) -> Line {
  :add(Addition("V1", van(flat_cents), term("2027-01-01"), date(from)))
}

// `back_to` is the change that gives the basis, if any moves are undone.
fn van_after(last: Line, back_to: Line? = none) -> OnPolicy {
  (some(latest), some(basis)) =
    (Vehicle.after(last), Vehicle.after(back_to else last)) else panic("it isn't on the policy")
  OnPolicy { latest, basis }
}

fn leave(last: Line, on: Str, back_to: Line? = none) -> Line {
  :remove(Removal(van_after(last, back_to), date(on)))
}

fn Line.is_after(self, last: Line?, back_to: Line? = none) -> Bool {
  if last is some(moved) and back_to is not none {
    return @may_follow(:on_policy(van_after(moved, back_to)))
  }

  @may_follow(Standing.after(last))
}

// Moves the van to another territory, under rates whose minimum is 50% or $2,000.
fn move(last: Line, on: Str, daily_cents: Cents = 720, back_to: Line? = none) -> Line {
  risk = Risk { class: "van", territory: "rural" }
  rural = Rating {
    version: 2,
    risk,
    annual_cents: daily_cents * 365,
    minimum_earned_percent: 50,
    minimum_earned_flat_cents: 200_000,
  }

  :move(Box.of(Move(van_after(last, back_to), rural, date(on))))
}

test "a total is the charges less the returns" {
  var quote = Quote(1)
  quote.add(:add(Addition("V2", van(), term("2027-01-01"), date("2027-03-01"))))
  quote.add(leave(join("2027-01-01"), "2027-05-01"))
  expect quote.lines.map(line => line.amount_cents()) == [306_000, -245_000]
  expect quote.total_cents == 61_000
}

test "a change can't follow one that it wasn't priced from" {
  (march, april) = (join("2027-03-01"), join("2027-04-01"))
  left = leave(march, "2027-06-01")
  expect march.is_after(none) and left.is_after(march)
  expect not april.is_after(march) and not april.is_after(left)
  expect not left.is_after(none) and not left.is_after(april) and not left.is_after(left)
}

test "a vehicle that has moved is still on the policy, under the percentage that it joined with" {
  joined = join("2027-01-01")
  moved = move(joined, "2027-02-01")
  expect moved.amount_cents() == -93_520
  expect leave(moved, "2027-02-02").amount_cents() == -180_230
  expect leave(move(moved, "2027-02-02"), "2027-02-03").amount_cents() == -180_230
  expect Standing.after(moved) is :on_policy(_)
  expect leave(moved, "2027-01-31", back_to: joined).amount_cents() == -180_230
}

test "a vehicle keeps the flat amount that it joined under, however often it moves" {
  // It's charged $920, so its minimum reaches the flat amount only once it moves somewhere dearer.
  joined = join("2027-10-01", flat_cents: 100_000)
  expect move(joined, "2027-10-11").amount_cents() == 0
  moved = move(joined, "2027-10-11", daily_cents: 2_000)
  expect moved.amount_cents() == 82_000
  expect move(moved, "2027-10-21").amount_cents() == -74_000

  // The covers are the same, and only the flat amounts differ.
  expect not moved.is_after(join("2027-10-01", flat_cents: 100_001))
}

test "a move follows only the change that it was priced from, and so does a removal after it" {
  (march, april) = (join("2027-03-01"), join("2027-04-01"))
  moved = move(march, "2027-05-01")
  expect moved.is_after(march)
  expect not moved.is_after(none) and not moved.is_after(april) and not moved.is_after(moved)
  expect not moved.is_after(leave(march, "2027-04-01"))
  expect leave(moved, "2027-06-01").is_after(moved)
  expect not leave(march, "2027-06-01").is_after(moved) and not april.is_after(moved)
}

test "a removal that undoes a move follows just that move, and ends the cover before it" {
  joined = join("2027-03-01")
  (moved, dearer) = (move(joined, "2027-05-01"), move(joined, "2027-05-01", daily_cents: 2_000))
  left = leave(moved, "2027-04-01", back_to: joined)
  expect left.is_after(moved, back_to: joined)
  expect not left.is_after(moved) and not left.is_after(joined)
  expect not left.is_after(dearer, back_to: joined)
}

test "a move that replaces another follows just that one, and goes on from the cover before it" {
  joined = join("2027-03-01")
  dearer = move(joined, "2027-05-01", daily_cents: 2_000)
  corrected = move(dearer, "2027-05-01", back_to: joined)
  expect corrected.is_after(dearer, back_to: joined) and corrected.ended_stint(dearer) is none
  expect not corrected.is_after(dearer) and not corrected.is_after(joined)
  expect not move(dearer, "2027-05-01").is_after(dearer, back_to: joined)
}
