// A quote, which prices some changes to one policy's fleet.
part quote_proofs, quote_standing

import time { Date }
import server/store
import ./premium { days, Cancellation, Cents, Cover, Minimum, Percent, Term }
import ./rating { Rating, Risk }

// Small letters are refused, so that one vehicle can't be added under two spellings.
pub type Vin = Text
  where 1 <= it.size <= 17 and it.bytes.all(c => c is 'A'..='Z' | '0'..='9'),
    "must be 1 to 17 capital letters or digits"

pub type Addition { pub readonly vin: Vin, pub readonly rating: Rating, pub readonly cover: Cover }
  // It starts afresh, so its prorated premium never exceeds its full-term premium.
  claim @cover.earlier_cent_days == 0 and @cover.earlier_peak_cents == 0

pub Addition is store.Row

// Prices a vehicle that joins on the day `from`.
pub fn Addition.new(vin: Vin, take rating: Rating, term: Term, from: Date) -> Addition {
  require term.has(from)

  cover = Cover.starting(term, from, rating.annual_cents, rating.minimum()) else never
  Addition { vin, rating, cover }
}

pub data Removal { vin: Vin, risk: Risk, cancellation: Cancellation }

// Prices a vehicle whose first day without cover is `on`.
pub fn Removal.new(vehicle: OnPolicy, on: Date) -> Removal {
  require vehicle.basis.cover.term.has(on) and time.days_between(vehicle.basis.cover.from, on) >= 0
  claim result.is_price_of(vehicle, on)

  OnPolicy { latest, basis } = vehicle
  as_if = basis.cover.cancel(on) else never
  Removal {
    vin: latest.vin,
    risk: basis.risk,
    cancellation: as_if.settled(latest.cover.premium_cents),
  }
}

// Whether a removal is the price of ending the vehicle's basis on the day `on`, after all that it
// has paid.
pub spec fn Removal.is_price_of(self, vehicle: OnPolicy, on: Date) -> Bool {
  @vin == vehicle.latest.vin
    and @risk == vehicle.basis.risk
    and vehicle.basis.cover.cancel(on) is some(as_if)
    and @cancellation.settles(as_if, vehicle.latest.cover.premium_cents)
}

// `rating` and `cover` are as the move leaves them. The rating's minimum isn't used, since the
// vehicle keeps the one that it joined under.
pub data Move {
  vin: Vin,
  rating: Rating,
  cover: Cover,
  joined_percent: Percent,
  joined_flat_cents: Cents = 0,
  previous_risk: Risk,
  previous_premium_cents: Cents,

  // Its place among the vehicle's moves that can be undone, from 1, or 0 if it can't be undone.
  nth: Size = 0,
}

// Prices a vehicle whose first day under a new rating is `on`.
pub fn Move.new(vehicle: OnPolicy, take rating: Rating, on: Date) -> Move {
  require time.days_between(vehicle.latest.cover.from, on) >= 0
  claim result.rating == old rating and result.is_price_of(vehicle, on)

  OnPolicy { latest, basis } = vehicle
  cover = basis.cover.move(on, rating.annual_cents, latest.joined_under)
    else panic("an earlier cover has every day that a later one has")
  Move {
    vin: latest.vin,
    rating,
    cover,
    joined_percent: latest.joined_under.percent,
    joined_flat_cents: latest.joined_under.flat_cents,
    previous_risk: latest.risk,
    previous_premium_cents: latest.cover.premium_cents,
    nth: basis.undoable_moves + 1,
  }
}

// Whether a move is the price of giving the vehicle's basis that move's rating from the day `on`,
// after all that it has paid.
pub spec fn Move.is_price_of(self, vehicle: OnPolicy, on: Date) -> Bool {
  OnPolicy { latest, basis } = vehicle
  @vin == latest.vin
    and days(latest.cover.from, on) >= 0
    and basis.cover.move(on, @rating.annual_cents, latest.joined_under) == @cover
    and @joined_under() == latest.joined_under
    and @previous_risk == latest.risk
    and @previous_premium_cents == latest.cover.premium_cents
    and @nth == basis.undoable_moves + 1
}

// Earlier releases didn't number their moves, and kept nothing to go back to.
fn Move.is_from_earlier_release(self) -> Bool { @nth == 0 }

pub fn Move.joined_under(self) -> Minimum {
  claim result.percent == @joined_percent and result.flat_cents == @joined_flat_cents

  Minimum { percent: @joined_percent, flat_cents: @joined_flat_cents }
}

// One vehicle's change. Every line takes the room of the largest case, so a move is boxed.
pub type Line = add(Addition) | remove(Removal) | move(Box<Move>)

pub fn Line.vin(self) -> Str {
  match self {
    :add(addition) => addition.vin
    :remove(removal) => removal.vin
    :move(move) => move.vin
  }
}

pub fn Line.effective(self) -> Date {
  match self {
    :add(addition) => addition.cover.from
    :remove(removal) => removal.cancellation.on
    :move(move) => move.cover.from
  }
}

// The cover that this change begins, alters or ends.
pub spec fn Line.cover(self) -> Cover {
  match self {
    :add(addition) => addition.cover
    :remove(removal) => removal.cancellation.cover
    :move(move) => move.cover
  }
}

pub spec fn Line.term(self) -> Term { @cover().term }

// What the policyholder pays, which is negative for a return.
pub fn Line.amount_cents(self) -> Int {
  match self {
    :add(addition) => addition.cover.premium_cents
    :remove(removal) => -removal.cancellation.return_cents
    :move(move) => move.cover.premium_cents - move.previous_premium_cents
  }
}

pub spec fn Line.is_rated_under(self, version: Int) -> Bool {
  match self {
    :add(addition) => addition.rating.version == version
    :move(move) => move.rating.version == version
    :remove(_) => true
  }
}

pub spec fn are_distinct(lines: [Line]) -> Bool {
  every at, line in lines {
    every earlier in 0..at { lines[earlier].vin() != line.vin() }
  }
}

pub fn has_distinct_vins(lines: [Line]) -> Bool {
  claim result == are_distinct(lines)

  var seen = Set<Text>()
  for at, line in lines {
    // `seen` has just the earlier lines' VINs.
    invariant every earlier in 0..at { seen.has(lines[earlier].vin()) }
    invariant every vin in seen {
      any earlier in 0..at { lines[earlier].vin() == vin }
    }

    if seen.has(line.vin()) { return false }
    seen.add(line.vin())
  }

  true
}

// The changes that can be dated at most 60 days back. Messages print these names.
pub type TimeLimited = removal | move

// Whether it's too late to leave or move as of `on`, since that premium was earned long ago.
pub fn is_too_far_back(on: Date, today: Date) -> Bool { time.days_between(on, today) > 60 }

// Whether this isn't a removal or a move that's dated more than 60 days before `today`.
pub spec fn Line.is_timely(self, today: Date) -> Bool {
  match self {
    :add(_) => true
    :remove(left) => days(left.cancellation.on, today) <= 60
    :move(moved) => days(moved.cover.from, today) <= 60
  }
}

pub spec fn are_timely(lines: [Line], today: Date) -> Bool {
  every line in lines { line.is_timely(today) }
}

pub type Quote {
  pub readonly rate_version: Int,
  pub readonly lines: List<Line> = [],
  pub readonly total_cents: Int = 0,
}
  // The vehicles' amounts add up exactly to the total.
  claim @total_cents == @lines.sum(line => line.amount_cents())
  // Every rating comes from the quote's own version of the rate table.
  claim every line in @lines {
    match line {
      :add(addition) => addition.rating.version == @rate_version
      :move(move) => move.rating.version == @rate_version
      :remove(_) => true
    }
  }

pub Quote is store.Row

pub fn Quote.new(rate_version: Int) -> Quote { Quote { rate_version } }

// Returns what on this quote is now too far back. If a removal and a move both are, it's the
// removal.
pub fn Quote.late_change(self, today: Date) -> TimeLimited? {
  claim (result is none) == are_timely(@lines, today)

  if @lines.any(line => line is :remove(left) and is_too_far_back(left.cancellation.on, today)) {
    return :removal
  }

  if @lines.any(line => line is :move(moved) and is_too_far_back(moved.cover.from, today)) {
    return :move
  }

  none
}

pub fn Quote.add(edit self, take line: Line) {
  proved require line.is_rated_under(@rate_version)
  claim @rate_version == old @rate_version and @lines == old @lines + [old line]

  @total_cents += line.amount_cents()
  @lines.push(line)
}
