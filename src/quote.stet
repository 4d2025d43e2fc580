// A quote, which prices some changes to one policy's fleet.
part quote_proofs

import time { Date }
import server/store
import ./premium { days, Cancellation, Cover, Term }
import ./rating { Rating, Risk }

// Small letters are refused, so that one vehicle can't be added under two spellings.
pub type Vin = Text
  where 1 <= it.size <= 17 and it.bytes.all(c => c is 'A'..='Z' | '0'..='9'),
    "must be 1 to 17 capital letters or digits"

pub data Addition { vin: Vin, rating: Rating, cover: Cover }
pub data Removal { vin: Vin, risk: Risk, cancellation: Cancellation }

// One vehicle's change.
pub type Line = add(Addition) | remove(Removal)

pub fn Line.vin(self) -> Str {
  match self {
    :add(addition) => addition.vin
    :remove(removal) => removal.vin
  }
}

pub spec fn Line.term(self) -> Term {
  match self {
    :add(addition) => addition.cover.term
    :remove(removal) => removal.cancellation.cover.term
  }
}

// What the policyholder pays, which is negative for a return.
pub fn Line.amount_cents(self) -> Int {
  match self {
    :add(addition) => addition.cover.premium_cents
    :remove(removal) => -removal.cancellation.return_cents
  }
}

// Whether this may be a vehicle's next change, if `last` was its latest on the policy. A vehicle
// joins only once its earlier cover has ended, and a removal ends just the cover that was paid for.
pub fn Line.may_follow(self, last: Line?) -> Bool {
  match (last, self) {
    (none, :add(_)) => true
    (some(:remove(left)), :add(joined)) =>
      time.days_between(left.cancellation.on, joined.cover.from) >= 0
    (some(:add(joined)), :remove(left)) => left.cancellation.cover == joined.cover
      and time.days_between(joined.cover.from, left.cancellation.on) >= 0
    (none | some(:remove(_)), :remove(_)) | (some(:add(_)), :add(_)) => false
  }
}

pub spec fn are_distinct(lines: [Line]) -> Bool {
  every at, line in lines {
    every earlier in 0..at { lines[earlier].vin() != line.vin() }
  }
}

pub fn has_distinct_vins(lines: [Line]) -> Bool {
  claim result == are_distinct(lines)

  var seen = Set<Text>()
  for at, line in lines {
    invariant every earlier in 0..at { seen.has(lines[earlier].vin()) }
    invariant every vin in seen {
      any earlier in 0..at { lines[earlier].vin() == vin }
    }

    if seen.has(line.vin()) { return false }
    seen.add(line.vin())
  }

  true
}

// Whether it's too late for a vehicle to leave as of `on`, since that premium was earned long ago.
fn is_too_far_back(on: Date, today: Date) -> Bool { time.days_between(on, today) > 60 }

// Whether no removal among these is dated more than 60 days before `today`.
pub spec fn are_timely(lines: [Line], today: Date) -> Bool {
  every line in lines {
    if line is :remove(left) { days(left.cancellation.on, today) <= 60 }
  }
}

pub type Refusal =
  | outside_term
  | already_on_policy
  | not_on_policy
  | before_last_change
  | too_far_back

pub type Quote {
  pub readonly rate_version: Int,
  pub readonly lines: List<Line> = [],
  pub readonly total_cents: Int = 0,
}
  // The vehicles' amounts add up exactly to the total.
  claim @total_cents == @lines.sum(line => line.amount_cents())
  // Every rating comes from the quote's own version of the rate table.
  claim every line in @lines {
    if line is :add(addition) { addition.rating.version == @rate_version }
  }

pub Quote is store.Row

pub fn Quote.new(rate_version: Int) -> Quote { Quote { rate_version } }

pub fn Quote.has_late_removal(self, today: Date) -> Bool {
  claim result == not are_timely(@lines, today)

  @lines.any(line => line is :remove(left) and is_too_far_back(left.cancellation.on, today))
}

// Prices a vehicle that joins on the day `from`. `last` is its latest change on the policy.
pub fn Quote.add_vehicle(edit self, term: Term, last: Line?, vin: Vin, rating: Rating, from: Date) {
  proved require rating.version == @rate_version
  claim @rate_version == old @rate_version
  claim if succeeds {
    @lines.last() is some(line)
      and @lines == old @lines + [line]
      and line.may_follow(last)
      and line is :add(added)
      and added.vin == vin
      and added.rating == rating
      and Cover.starting(term, from, rating.annual_cents, rating.minimum_earned_percent)
        == added.cover
  }

  if last is some(:add(_)) { fail Refusal.already_on_policy }
  cover = Cover.starting(term, from, rating.annual_cents, rating.minimum_earned_percent)
    else fail Refusal.outside_term
  if last is some(:remove(left)) and time.days_between(left.cancellation.on, from) < 0 {
    fail Refusal.before_last_change
  }

  @lines.push(:add(Addition { vin, rating, cover }))
  @total_cents += cover.premium_cents
}

// Prices a vehicle whose first day without cover is `on`.
pub fn Quote.remove_vehicle(edit self, last: Line?, on: Date, today: Date) {
  claim @rate_version == old @rate_version
  claim if succeeds {
    @lines.last() is some(line)
      and @lines == old @lines + [line]
      and line.may_follow(last)
      and line is :remove(left)
      and left.cancellation.on == on
      and days(on, today) <= 60
      and last is some(:add(joined))
      and left.vin == joined.vin
      and left.risk == joined.rating.risk
      and joined.cover.cancel(on) == left.cancellation
  }

  claim if last is some(:add(joined))
      and joined.cover.cancel(on) is not none
      and days(on, today) <= 60 {
    succeeds
  }

  some(:add(joined)) = last else fail Refusal.not_on_policy
  if not joined.cover.term.has(on) { fail Refusal.outside_term }
  cancellation = joined.cover.cancel(on) else fail Refusal.before_last_change
  if is_too_far_back(on, today) { fail Refusal.too_far_back }
  @total_cents -= cancellation.return_cents
  @lines.push(:remove(Removal { vin: joined.vin, risk: joined.rating.risk, cancellation }))
}
