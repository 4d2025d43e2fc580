// Turns the changes that a broker posts into a quote, or says which change is refused and why.
import error
import json { Json }
import time { Date }
import ./access { Broker }
import ./book { Book }
import ./premium { days, Cover, Term }
import ./quote { Line, OnPolicy, Quote, Refusal, Standing, Vehicle, Vin }
import ./rating { Code, Rating, Risk, Unrated }
import ./ratings
import ./state { State }

pub data Add { vin: Vin, class: Code, territory: Code, effective: Date }

// The policy already has the vehicle's class and territory, so a removal may leave them out.
pub data Remove { vin: Vin, class: Code?, territory: Code?, effective: Date }

// A class or a territory that's left out stays as it is.
pub data Move { vin: Vin, class: Code?, territory: Code?, effective: Date }

pub type Change = add(Add) | remove(Remove) | move(Move)
pub Change is Json { tag = :member("type") }

fn Add.risk(self) -> Risk { Risk { class: @class, territory: @territory } }

// Returns the risk that the vehicle moves to, or none if that's the one that it has.
fn Move.new_risk(self, was: Risk) -> Risk? {
  risk = Risk { class: @class else was.class, territory: @territory else was.territory }
  if risk == was { none } else { risk }
}

fn Remove.contradicts(self, risk: Risk) -> Bool {
  (@class is some(class) and class != risk.class)
    or (@territory is some(territory) and territory != risk.territory)
}

fn Change.effective(self) -> Date {
  match self {
    :add(add) => add.effective
    :remove(remove) => remove.effective
    :move(move) => move.effective
  }
}

fn Change.vin(self) -> Str {
  match self {
    :add(add) => add.vin
    :remove(remove) => remove.vin
    :move(move) => move.vin
  }
}

// Returns what the additions and moves need rated, as the policy stands. A removal needs no rating.
pub fn risks(book: Book, broker: Broker, number: Str, changes: [Change]) -> List<Risk> {
  changes.filter_map(change => match change {
    :add(add) => some(add.risk())
    :remove(_) => none
    :move(move) => {
      vehicle = try Vehicle.after(book.last_change(broker, number, move.vin))
      move.new_risk(vehicle.risk)
    }
  })
}

// `known` has the ratings that `ratings.look_up` found.
pub fn price(
  state: State,
  broker: Broker,
  number: Str,
  changes: [Change],
  known: Map<Risk, Rating>,
  today: Date,
) -> Quote {
  // A quote is made under the version in force, and leaves no change out.
  claim if succeeds { result.rate_version == state.rate_version }
  claim if succeeds { result.lines.size == changes.size }

  // Each line is priced from its own change, by the table in force.
  claim if succeeds {
    are_priced(result.lines, changes, state.book, broker.id, number)
  }

  claim if succeeds and ratings.are_published(known, state) {
    are_rated_in_force(result.lines, state)
  }

  // The quote could be accepted as the policy stands, and each line has the posted VIN.
  claim if succeeds and state.book.is_valid() {
    state.book.fits(broker.id, number, result.lines) and have_posted_vins(result.lines, changes)
  }

  // No removal or move reaches back more than 60 days.
  claim if succeeds { quote.are_timely(result.lines, today) }

  // Nothing is refused without a reason.
  claim if are_valid(changes, state, broker.id, number, today) { succeeds }

  term = state.book.policy(broker, number).term
  if state.rate_version == 0 {
    fail error.conflict("No rate table has been published yet.", code: "no_rates")
  }

  var priced = Quote(state.rate_version), seen = Set<Text>()
  for at, change in changes {
    invariant are_priced(priced.lines, changes[..at], state.book, broker.id, number)
    invariant if ratings.are_published(known, state) { are_rated_in_force(priced.lines, state) }
    invariant if state.book.is_valid() {
      every earlier in 0..at { priced.lines[earlier].vin() == changes[earlier].posted_vin() }
    }

    invariant if state.book.is_valid() { quote.are_distinct(priced.lines) }
    invariant if state.book.is_valid() {
      every line in priced.lines {
        line.term() == term and state.book.may_be_next(broker.id, number, line)
      }
    }

    invariant every earlier in 0..at { seen.has(changes[earlier].posted_vin()) }
    invariant every vin in seen {
      any earlier in 0..at { changes[earlier].posted_vin() == vin }
    }

    // Each line is priced from the policy as it stands, so a second one would charge twice.
    if seen.has(change.vin()) {
      fail about_change(
        at,
        error.new(422, "A quote can change a vehicle once.", code: "repeated_vin"),
      )
    }

    seen.add(change.vin())
    standing = state.book.standing(broker, number, change.vin(), change.effective())
    prove if state.book.is_valid() and standing is :on_policy(vehicle) {
      vehicle.latest.vin == change.posted_vin() and vehicle.latest.cover.term == term
    }

    // This keeps the search short for the claim that a valid request succeeds.
    prove if are_valid(changes, state, broker.id, number, today) {
      change.is_valid(state, term, standing, today)
    }

    match change {
      :add(add) => {
        rated = ratings.in_force(state, add.risk(), known) catch e {
          fail about_change(at, unrated(e))
        }

        priced.add_vehicle(term, standing, add.vin, rated, add.effective) catch e {
          fail about_change(at, refused(e))
        }
      }
      :remove(remove) => {
        :on_policy(vehicle) = standing else fail about_change(at, refused(:not_on_policy))

        // The broker may have sent the wrong VIN, and an accepted removal can't be undone.
        if remove.contradicts(vehicle.basis.risk) {
          fail about_change(
            at,
            error.conflict("The vehicle has another class or territory.", code: "vehicle_differs"),
          )
        }

        priced.remove_vehicle(vehicle, remove.effective, today) catch e {
          fail about_change(at, refused(e))
        }
      }
      :move(move) => {
        :on_policy(vehicle) = standing else fail about_change(at, refused(:not_on_policy))
        risk = move.new_risk(vehicle.latest.risk) else fail about_change(at, refused(:no_change))
        rated = ratings.in_force(state, risk, known) catch e { fail about_change(at, unrated(e)) }

        // This keeps the search short for the claim that a valid move succeeds.
        prove if change.is_valid(state, term, standing, today) {
          days(vehicle.latest.cover.from, move.effective) >= 0
            and days(move.effective, vehicle.latest.cover.term.ends) > 0
            and days(move.effective, today) <= 60
        }

        priced.move_vehicle(vehicle, rated, move.effective, today) catch e {
          fail about_change(at, refused(e))
        }
      }
    }

    // These keep the search short for the invariant that the lines' VINs differ.
    prove if state.book.is_valid() { priced.lines[at].vin() == change.posted_vin() }
    prove if state.book.is_valid() {
      every earlier in 0..at { priced.lines[earlier].vin() != change.posted_vin() }
    }
  }

  priced
}

fn about_change(at: Int, take e: error.Error) -> error.Error {
  error.with_field(e, "changes[{at}]")
}

fn refused(why: Refusal) -> error.Error {
  match why {
    :outside_term => error.new(422, "The date isn't in the policy's term.", code: "outside_term")
    :already_on_policy =>
      error.conflict("The vehicle is already on the policy.", code: "already_on_policy")
    :not_on_policy => error.conflict("The vehicle isn't on the policy.", code: "not_on_policy")
    :no_change =>
      error.conflict("The vehicle already has that class and territory.", code: "no_change")
    :before_last_change =>
      error.conflict("The date is before the vehicle's last change.", code: "before_last_change")
    :too_far_back(kind) =>
      error.new(422, "A {kind} can be dated at most 60 days back.", code: "too_far_back")
  }
}

fn unrated(why: Unrated) -> error.Error {
  match why {
    :unknown_class => error.new(422, "The rate table has no such class.", code: "{why}")
    :unknown_territory => error.new(422, "The rate table has no such territory.", code: "{why}")
    :no_factor => error.new(422, "The class isn't rated in that territory.", code: "{why}")
    :premium_too_large => error.new(422, "The premium is too large to quote.", code: "{why}")
  }
}

// The rest of this file defines the terms that the claims use.

spec fn Change.posted_vin(self) -> Text {
  match self {
    :add(add) => add.vin
    :remove(remove) => remove.vin
    :move(move) => move.vin
  }
}

spec fn Change.posted_date(self) -> Date {
  match self {
    :add(add) => add.effective
    :remove(remove) => remove.effective
    :move(move) => move.effective
  }
}

spec fn Remove.is_true_of(self, risk: Risk) -> Bool {
  (@class is none or @class == risk.class) and (@territory is none or @territory == risk.territory)
}

spec fn Move.destination(self, vehicle: Vehicle) -> Risk {
  Risk {
    class: if @class is some(class) { class } else { vehicle.risk.class },
    territory: if @territory is some(territory) { territory } else { vehicle.risk.territory },
  }
}

// Whether a line is the price of this change.
spec fn Change.is_priced_as(self, line: Line, term: Term, standing: Standing) -> Bool {
  match self {
    :add(add) => line is :add(added)
      and added.vin == add.vin
      and added.rating.risk.class == add.class
      and added.rating.risk.territory == add.territory
      and Cover.starting(term, add.effective, added.rating.annual_cents, added.rating.minimum())
        == added.cover
    :remove(remove) => line is :remove(left)
      and standing is :on_policy(vehicle)
      and remove.is_true_of(left.risk)
      and left.is_price_of(vehicle, remove.effective)
    :move(move) => line is :move(moved)
      and standing is :on_policy(vehicle)
      and moved.rating.risk == move.destination(vehicle.latest)
      and moved.rating.risk != vehicle.latest.risk
      and moved.is_price_of(vehicle, move.effective)
  }
}

// Whether the service has to quote this change.
spec fn Change.is_valid(self, state: State, term: Term, standing: Standing, today: Date) -> Bool {
  match self {
    :add(add) => ratings.is_rated(Risk { class: add.class, territory: add.territory }, state)
      and is_during(term, add.effective)
      and (standing is :never_joined or (standing is :left(on) and days(on, add.effective) >= 0))
    :remove(remove) => standing is :on_policy(vehicle)
      and remove.is_true_of(vehicle.basis.risk)
      and is_during(vehicle.basis.cover.term, remove.effective)
      and days(vehicle.basis.cover.from, remove.effective) >= 0
      and days(remove.effective, today) <= 60
    :move(move) => standing is :on_policy(vehicle)
      and move.destination(vehicle.latest) != vehicle.latest.risk
      and ratings.is_rated(move.destination(vehicle.latest), state)
      and is_during(vehicle.latest.cover.term, move.effective)
      and days(vehicle.latest.cover.from, move.effective) >= 0
      and days(move.effective, today) <= 60
  }
}

spec fn is_during(term: Term, day: Date) -> Bool {
  days(term.starts, day) >= 0 and days(day, term.ends) > 0
}

// Whether each of a quote's lines is the price of the change that was posted at its place.
pub spec fn are_priced(
  lines: [Line],
  changes: [Change],
  book: Book,
  owner: Text,
  number: Text,
) -> Bool {
  book.saved_policy(owner, number) is some(policy)
    and lines.size == changes.size
    and every at, change in changes {
      standing = book.saved_standing(owner, number, change.posted_vin(), change.posted_date())
      change.is_priced_as(lines[at], policy.term, standing)
    }
}

pub spec fn have_posted_vins(lines: [Line], changes: [Change]) -> Bool {
  lines.size == changes.size
    and every at, change in changes { lines[at].vin() == change.posted_vin() }
}

// Whether each addition and move has the figures that the table in force gives its class and
// territory.
pub spec fn are_rated_in_force(lines: [Line], state: State) -> Bool {
  every line in lines {
    match line {
      :add(added) => is_in_force(added.rating, state)
      :remove(_) => true
      :move(moved) => is_in_force(moved.rating, state)
    }
  }
}

spec fn is_in_force(rated: Rating, state: State) -> Bool {
  rated.version == state.rate_version and ratings.is_published(rated, state)
}

// Whether the service has to quote these changes.
pub spec fn are_valid(
  changes: [Change],
  state: State,
  owner: Text,
  number: Text,
  today: Date,
) -> Bool {
  state.rate_version != 0
    and state.book.saved_policy(owner, number) is some(policy)
    and every at, change in changes {
      standing = state.book.saved_standing(owner, number, change.posted_vin(), change.posted_date())
      change.is_valid(state, policy.term, standing, today)
        and every earlier in 0..at { changes[earlier].posted_vin() != change.posted_vin() }
    }
}
