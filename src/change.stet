// One change that a broker posts, and its price. Each kind of change has one function here, which
// has all of its refusals in the order that they apply.
import json { Json }
import time { Date }
import ./premium { days, Cover, Term }
import ./quote { Addition, Line, Move, Removal, Standing, TimeLimited, Vehicle, Vin }
import ./rating { Code, Rating, Risk }
import ./ratings
import ./state { State }

pub data PostedAddition { vin: Vin, class: Code, territory: Code, effective: Date }

// The policy already has the vehicle's class and territory, so a removal may leave them out.
pub data PostedRemoval { vin: Vin, class: Code?, territory: Code?, effective: Date }

// A class or a territory that's left out stays as it is.
pub data PostedMove { vin: Vin, class: Code?, territory: Code?, effective: Date }

pub type Change = add(PostedAddition) | remove(PostedRemoval) | move(PostedMove)
pub Change is Json { tag = :member("type") }

pub fn Change.vin(self) -> Str {
  match self {
    :add(add) => add.vin
    :remove(remove) => remove.vin
    :move(move) => move.vin
  }
}

pub fn Change.effective(self) -> Date {
  match self {
    :add(add) => add.effective
    :remove(remove) => remove.effective
    :move(move) => move.effective
  }
}

pub fn PostedAddition.risk(self) -> Risk { Risk { class: @class, territory: @territory } }

// Returns the risk that the vehicle moves to, or none if that's the one that it has.
pub fn PostedMove.new_risk(self, was: Risk) -> Risk? {
  risk = Risk { class: @class else was.class, territory: @territory else was.territory }
  if risk == was { none } else { risk }
}

fn PostedRemoval.contradicts(self, risk: Risk) -> Bool {
  (@class is some(class) and class != risk.class)
    or (@territory is some(territory) and territory != risk.territory)
}

pub type Refusal =
  | already_on_policy
  | not_on_policy
  | vehicle_differs
  | no_change
  | outside_term
  | before_last_change
  | too_far_back(TimeLimited)

// Fails with a `Refusal`, or with `Unrated` if the table in force has no rating for the vehicle.
// `known` has the ratings that `ratings.look_up` found.
pub fn Change.price(
  self,
  standing: Standing,
  term: Term,
  state: State,
  known: Map<Risk, Rating>,
  today: Date,
) -> Line {
  // The line is the price of what was posted, and could be the vehicle's next change.
  claim if succeeds {
    @is_priced_as(result, term, standing) and result.may_follow(standing)
  }

  // It's rated from the table in force, and isn't too far back.
  claim if succeeds {
    result.is_rated_under(state.rate_version) and result.is_timely(today)
  }

  claim if succeeds and ratings.are_published(known, state) { is_rated_in_force(result, state) }

  // Nothing is refused without a reason.
  claim if @is_valid(state, term, standing, today) { succeeds }

  match self {
    :add(add) => :add(add.price(standing, term, state, known))
    :remove(remove) => :remove(remove.price(standing, today))
    :move(move) => :move(Box.of(move.price(standing, state, known, today)))
  }
}

fn PostedAddition.price(
  self,
  standing: Standing,
  term: Term,
  state: State,
  known: Map<Risk, Rating>,
) -> Addition {
  rated = ratings.in_force(state, @risk(), known)
  if standing is :on_policy(_) { fail Refusal.already_on_policy }
  if not term.has(@effective) { fail Refusal.outside_term }
  if standing is :left(on) and time.days_between(on, @effective) < 0 {
    fail Refusal.before_last_change
  }

  Addition(@vin, rated, term, @effective)
}

fn PostedRemoval.price(self, standing: Standing, today: Date) -> Removal {
  :on_policy(vehicle) = standing else fail Refusal.not_on_policy

  // The broker may have sent the wrong VIN, and an accepted removal can't be undone.
  if @contradicts(vehicle.basis.risk) { fail Refusal.vehicle_differs }
  check_date(@effective, vehicle.basis.cover, today, :removal)
  Removal(vehicle, @effective)
}

fn PostedMove.price(
  self,
  standing: Standing,
  state: State,
  known: Map<Risk, Rating>,
  today: Date,
) -> Move {
  :on_policy(vehicle) = standing else fail Refusal.not_on_policy
  risk = @new_risk(vehicle.latest.risk) else fail Refusal.no_change
  rated = ratings.in_force(state, risk, known)
  check_date(@effective, vehicle.latest.cover, today, :move)
  Move(vehicle, rated, @effective)
}

// Refuses a removal or a move that isn't dated during this cover, or is too far back.
fn check_date(on: Date, cover: Cover, today: Date, kind: TimeLimited) {
  claim succeeds
    == (days(cover.from, on) >= 0 and days(on, cover.term.ends) > 0 and days(on, today) <= 60)

  if not cover.term.has(on) { fail Refusal.outside_term }
  if time.days_between(cover.from, on) < 0 { fail Refusal.before_last_change }
  if quote.is_too_far_back(on, today) { fail Refusal.too_far_back(kind) }
}

// The rest of this file defines the terms that the claims use.

pub spec fn Change.posted_vin(self) -> Text {
  match self {
    :add(add) => add.vin
    :remove(remove) => remove.vin
    :move(move) => move.vin
  }
}

pub spec fn Change.posted_date(self) -> Date {
  match self {
    :add(add) => add.effective
    :remove(remove) => remove.effective
    :move(move) => move.effective
  }
}

spec fn PostedRemoval.is_true_of(self, risk: Risk) -> Bool {
  (@class is none or @class == risk.class) and (@territory is none or @territory == risk.territory)
}

spec fn PostedMove.destination(self, vehicle: Vehicle) -> Risk {
  Risk {
    class: if @class is some(class) { class } else { vehicle.risk.class },
    territory: if @territory is some(territory) { territory } else { vehicle.risk.territory },
  }
}

// Whether a line is the price of this change.
pub spec fn Change.is_priced_as(self, line: Line, term: Term, standing: Standing) -> Bool {
  match self {
    :add(add) => line is :add(added)
      and added.vin == add.vin
      and added.rating.risk.class == add.class
      and added.rating.risk.territory == add.territory
      and Cover.starting(term, add.effective, added.rating.annual_cents, added.rating.minimum())
        == added.cover
    :remove(remove) => line is :remove(left)
      and standing is :on_policy(vehicle)
      and remove.is_true_of(left.risk)
      and left.is_price_of(vehicle, remove.effective)
    :move(move) => line is :move(moved)
      and standing is :on_policy(vehicle)
      and moved.rating.risk == move.destination(vehicle.latest)
      and moved.rating.risk != vehicle.latest.risk
      and moved.is_price_of(vehicle, move.effective)
  }
}

// Whether the service has to quote this change.
pub spec fn Change.is_valid(
  self,
  state: State,
  term: Term,
  standing: Standing,
  today: Date,
) -> Bool {
  match self {
    :add(add) => ratings.is_rated(Risk { class: add.class, territory: add.territory }, state)
      and is_during(term, add.effective)
      and (standing is :never_joined or (standing is :left(on) and days(on, add.effective) >= 0))
    :remove(remove) => standing is :on_policy(vehicle)
      and remove.is_true_of(vehicle.basis.risk)
      and is_during(vehicle.basis.cover.term, remove.effective)
      and days(vehicle.basis.cover.from, remove.effective) >= 0
      and days(remove.effective, today) <= 60
    :move(move) => standing is :on_policy(vehicle)
      and move.destination(vehicle.latest) != vehicle.latest.risk
      and ratings.is_rated(move.destination(vehicle.latest), state)
      and is_during(vehicle.latest.cover.term, move.effective)
      and days(vehicle.latest.cover.from, move.effective) >= 0
      and days(move.effective, today) <= 60
  }
}

spec fn is_during(term: Term, day: Date) -> Bool {
  days(term.starts, day) >= 0 and days(day, term.ends) > 0
}

// Whether an addition or a move has the figures that the table in force gives its class and
// territory.
pub spec fn is_rated_in_force(line: Line, state: State) -> Bool {
  match line {
    :add(added) => is_in_force(added.rating, state)
    :remove(_) => true
    :move(moved) => is_in_force(moved.rating, state)
  }
}

spec fn is_in_force(rated: Rating, state: State) -> Bool {
  rated.version == state.rate_version and ratings.is_published(rated, state)
}
