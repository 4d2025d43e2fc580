// A quote, which prices some changes to one policy's fleet.
part quote_proofs

import time { Date }
import server/store
import ./premium { days, Cancellation, Cents, Cover, Minimum, Percent, Term }
import ./rating { Rating, Risk }

// Small letters are refused, so that one vehicle can't be added under two spellings.
pub type Vin = Text
  where 1 <= it.size <= 17 and it.bytes.all(c => c is 'A'..='Z' | '0'..='9'),
    "must be 1 to 17 capital letters or digits"

pub type Addition { pub readonly vin: Vin, pub readonly rating: Rating, pub readonly cover: Cover }
  // It starts afresh, so its prorated premium never exceeds its full-term premium.
  claim @cover.earlier_cent_days == 0 and @cover.earlier_peak_cents == 0

pub Addition is store.Row

pub data Removal { vin: Vin, risk: Risk, cancellation: Cancellation }

// `rating` and `cover` are as the move leaves them. The rating's minimum isn't used, since the
// vehicle keeps the one that it joined under.
pub data Move {
  vin: Vin,
  rating: Rating,
  cover: Cover,
  joined_percent: Percent,
  joined_flat_cents: Cents = 0,
  previous_risk: Risk,
  previous_premium_cents: Cents,

  // Its place among the vehicle's moves that can be undone, from 1. It's 0 if an earlier release
  // priced it, since those kept nothing to go back to.
  nth: Size = 0,
}

pub fn Move.joined_under(self) -> Minimum {
  claim result.percent == @joined_percent and result.flat_cents == @joined_flat_cents

  Minimum { percent: @joined_percent, flat_cents: @joined_flat_cents }
}

// One vehicle's change. Every line takes the room of the largest case, so a move is boxed.
pub type Line = add(Addition) | remove(Removal) | move(Box<Move>)

// A vehicle that's on a policy.
pub data Vehicle { vin: Vin, risk: Risk, cover: Cover, joined_under: Minimum, undoable_moves: Size }

// What a vehicle was until one of its moves.
pub data Stint { risk: Risk, cover: Cover }

pub fn Vehicle.has_move_to_undo(self, on: Date) -> Bool {
  @undoable_moves > 0 and time.days_between(on, @cover.from) >= 0
}

// Undoes the latest move, which ended this stint.
pub fn Vehicle.back_in(self, stint: Stint) -> Vehicle {
  require @undoable_moves > 0

  Vehicle { ..self, risk: stint.risk, cover: stint.cover, undoable_moves: @undoable_moves - 1 }
}

// Returns the vehicle as its latest change left it, or none if it isn't on the policy.
pub fn Vehicle.after(last: Line?) -> Vehicle? {
  claim (result is not none) == (last is some(:add(_) | :move(_)))
  claim if result is some(vehicle) and last is some(:add(joined)) {
    vehicle.vin == joined.vin
      and vehicle.risk == joined.rating.risk
      and vehicle.cover == joined.cover
      and vehicle.joined_under == joined.rating.minimum()
      and vehicle.undoable_moves == 0
  }

  claim if result is some(vehicle) and last is some(:move(moved)) {
    vehicle.vin == moved.vin
      and vehicle.risk == moved.rating.risk
      and vehicle.cover == moved.cover
      and vehicle.joined_under == moved.joined_under()
      and vehicle.undoable_moves == moved.nth
  }

  match try last {
    :add(joined) => Vehicle {
      vin: joined.vin,
      risk: joined.rating.risk,
      cover: joined.cover,
      joined_under: joined.rating.minimum(),
      undoable_moves: 0,
    }
    :move(moved) => Vehicle {
      vin: moved.vin,
      risk: moved.rating.risk,
      cover: moved.cover,
      joined_under: moved.joined_under(),
      undoable_moves: moved.nth,
    }
    :remove(_) => none
  }
}

pub fn Line.vin(self) -> Str {
  match self {
    :add(addition) => addition.vin
    :remove(removal) => removal.vin
    :move(move) => move.vin
  }
}

pub fn Line.effective(self) -> Date {
  match self {
    :add(addition) => addition.cover.from
    :remove(removal) => removal.cancellation.on
    :move(move) => move.cover.from
  }
}

// The cover that this change begins, alters or ends.
pub spec fn Line.cover(self) -> Cover {
  match self {
    :add(addition) => addition.cover
    :remove(removal) => removal.cancellation.cover
    :move(move) => move.cover
  }
}

pub spec fn Line.term(self) -> Term { @cover().term }

// What the policyholder pays, which is negative for a return.
pub fn Line.amount_cents(self) -> Int {
  match self {
    :add(addition) => addition.cover.premium_cents
    :remove(removal) => -removal.cancellation.return_cents
    :move(move) => move.cover.premium_cents - move.previous_premium_cents
  }
}

// Whether this may be a vehicle's next change, if `last` was its latest on the policy, and `basis`
// is the vehicle without its moves from this one's date on. A vehicle joins only once its earlier
// cover has ended, and a move or a removal goes on from just what was paid for.
pub fn Line.may_follow(self, last: Line?, basis: Vehicle?) -> Bool {
  match self {
    :add(joined) => last is none
      or (last is some(:remove(left))
        and time.days_between(left.cancellation.on, joined.cover.from) >= 0)
    :remove(left) => Vehicle.after(last) is some(vehicle)
      and basis is some(kept)
      and left.cancellation.cover == kept.cover
      and left.cancellation.paid_cents() == vehicle.cover.premium_cents
      and time.days_between(kept.cover.from, left.cancellation.on) >= 0
    :move(moved) => Vehicle.after(last) is some(vehicle)
      and basis is some(kept)
      and moved.cover.continues(kept.cover)
      and time.days_between(vehicle.cover.from, moved.cover.from) >= 0
      and moved.joined_under() == vehicle.joined_under
      and moved.previous_risk == vehicle.risk
      and moved.previous_premium_cents == vehicle.cover.premium_cents
      and (moved.nth - 1 == kept.undoable_moves or moved.nth == vehicle.undoable_moves == 0)
  }
}

// If this move ends the stint that `last` began, returns the move's number and that stint. One that
// replaces `last` ends none.
pub fn Line.ended_stint(self, last: Line?) -> (Size, Stint)? {
  :move(moved) = self else return none
  Vehicle { risk, cover, undoable_moves, .. } = try Vehicle.after(last)
  if moved.nth > undoable_moves { (moved.nth, Stint { risk, cover }) } else { none }
}

// Whether a removal is the price of ending `basis` on the day `on`, after all that `vehicle` paid.
pub spec fn Removal.is_price_of(self, vehicle: Vehicle, basis: Vehicle, on: Date) -> Bool {
  @vin == vehicle.vin
    and @risk == basis.risk
    and basis.cover.cancel(on) is some(as_if)
    and @cancellation.settles(as_if, vehicle.cover.premium_cents)
}

// Whether a move is the price of giving `basis` that move's rating from the day `on`, after all
// that `vehicle` paid.
pub spec fn Move.is_price_of(self, vehicle: Vehicle, basis: Vehicle, on: Date) -> Bool {
  @vin == vehicle.vin
    and days(vehicle.cover.from, on) >= 0
    and basis.cover.move(on, @rating.annual_cents, vehicle.joined_under) == @cover
    and @joined_under() == vehicle.joined_under
    and @previous_risk == vehicle.risk
    and @previous_premium_cents == vehicle.cover.premium_cents
    and @nth == basis.undoable_moves + 1
}

pub spec fn are_distinct(lines: [Line]) -> Bool {
  every at, line in lines {
    every earlier in 0..at { lines[earlier].vin() != line.vin() }
  }
}

pub fn has_distinct_vins(lines: [Line]) -> Bool {
  claim result == are_distinct(lines)

  var seen = Set<Text>()
  for at, line in lines {
    // `seen` has just the earlier lines' VINs.
    invariant every earlier in 0..at { seen.has(lines[earlier].vin()) }
    invariant every vin in seen {
      any earlier in 0..at { lines[earlier].vin() == vin }
    }

    if seen.has(line.vin()) { return false }
    seen.add(line.vin())
  }

  true
}

// Whether it's too late to leave or move as of `on`, since that premium was earned long ago.
fn is_too_far_back(on: Date, today: Date) -> Bool { time.days_between(on, today) > 60 }

// Whether no removal or move among these is dated more than 60 days before `today`.
pub spec fn are_timely(lines: [Line], today: Date) -> Bool {
  every line in lines {
    match line {
      :add(_) => true
      :remove(left) => days(left.cancellation.on, today) <= 60
      :move(moved) => days(moved.cover.from, today) <= 60
    }
  }
}

pub type Refusal =
  | outside_term
  | already_on_policy
  | not_on_policy
  | no_change
  | before_last_change
  | too_far_back

pub type Quote {
  pub readonly rate_version: Int,
  pub readonly lines: List<Line> = [],
  pub readonly total_cents: Int = 0,
}
  // The vehicles' amounts add up exactly to the total.
  claim @total_cents == @lines.sum(line => line.amount_cents())
  // Every rating comes from the quote's own version of the rate table.
  claim every line in @lines {
    match line {
      :add(addition) => addition.rating.version == @rate_version
      :move(move) => move.rating.version == @rate_version
      :remove(_) => true
    }
  }

pub Quote is store.Row

pub fn Quote.new(rate_version: Int) -> Quote { Quote { rate_version } }

pub fn Quote.has_late_change(self, today: Date) -> Bool {
  claim result == not are_timely(@lines, today)

  @has_late_removal(today)
    or @lines.any(line => line is :move(moved) and is_too_far_back(moved.cover.from, today))
}

pub fn Quote.has_late_removal(self, today: Date) -> Bool {
  @lines.any(line => line is :remove(left) and is_too_far_back(left.cancellation.on, today))
}

// Prices a vehicle that joins on the day `from`. `last` is its latest change on the policy.
pub fn Quote.add_vehicle(edit self, term: Term, last: Line?, vin: Vin, rating: Rating, from: Date) {
  proved require rating.version == @rate_version
  claim @rate_version == old @rate_version
  claim if succeeds {
    @lines.last() is some(line)
      and @lines == old @lines + [line]
      and line.may_follow(last, none)
      and line is :add(added)
      and added.vin == vin
      and added.rating == rating
      and Cover.starting(term, from, rating.annual_cents, rating.minimum()) == added.cover
  }

  if last is some(:add(_) | :move(_)) { fail Refusal.already_on_policy }
  cover =
    Cover.starting(term, from, rating.annual_cents, rating.minimum()) else fail Refusal.outside_term
  if last is some(:remove(left)) and time.days_between(left.cancellation.on, from) < 0 {
    fail Refusal.before_last_change
  }

  @lines.push(:add(Addition { vin, rating, cover }))
  @total_cents += cover.premium_cents
}

// Prices a vehicle whose first day without cover is `on`. `basis` is the vehicle without its moves
// from that day on.
pub fn Quote.remove_vehicle(edit self, vehicle: Vehicle, basis: Vehicle, on: Date, today: Date) {
  claim @rate_version == old @rate_version
  claim if succeeds {
    @lines.last() is some(line)
      and @lines == old @lines + [line]
      and line is :remove(left)
      and left.is_price_of(vehicle, basis, on)
  }

  claim succeeds == (basis.cover.cancel(on) is not none and days(on, today) <= 60)

  if not basis.cover.term.has(on) { fail Refusal.outside_term }
  as_if = basis.cover.cancel(on) else fail Refusal.before_last_change
  if is_too_far_back(on, today) { fail Refusal.too_far_back }
  cancellation = as_if.settled(vehicle.cover.premium_cents)
  @total_cents -= cancellation.return_cents
  @lines.push(:remove(Removal { vin: vehicle.vin, risk: basis.risk, cancellation }))
}

// Prices a vehicle whose first day under a new rating is `on`. `basis` is the vehicle without any
// move of that day, which this one replaces.
pub fn Quote.move_vehicle(
  edit self,
  vehicle: Vehicle,
  basis: Vehicle,
  rating: Rating,
  on: Date,
  today: Date,
) {
  proved require rating.version == @rate_version
  claim @rate_version == old @rate_version
  claim if succeeds {
    @lines.last() is some(line)
      and @lines == old @lines + [line]
      and line is :move(moved)
      and moved.rating == rating
      and moved.is_price_of(vehicle, basis, on)
  }

  claim succeeds
    == (days(vehicle.cover.from, on) >= 0
      and days(on, vehicle.cover.term.ends) > 0
      and days(on, today) <= 60)

  if not vehicle.cover.term.has(on) { fail Refusal.outside_term }
  if time.days_between(vehicle.cover.from, on) < 0 { fail Refusal.before_last_change }
  if is_too_far_back(on, today) { fail Refusal.too_far_back }
  cover = basis.cover.move(on, rating.annual_cents, vehicle.joined_under)
    else panic("an earlier cover has every day that a later one has")
  @total_cents += cover.premium_cents - vehicle.cover.premium_cents
  @lines.push(:move(Box.of(Move {
    vin: vehicle.vin,
    rating,
    cover,
    joined_percent: vehicle.joined_under.percent,
    joined_flat_cents: vehicle.joined_under.flat_cents,
    previous_risk: vehicle.risk,
    previous_premium_cents: vehicle.cover.premium_cents,
    nth: basis.undoable_moves + 1,
  })))
}
