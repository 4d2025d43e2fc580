// Turns the changes that a broker posts into a quote, or says which change is refused and why.
import error
import time { Date }
import ./access { Broker }
import ./book { Book }
import ./change { is_rated_in_force, Change, Refusal }
import ./quote { Line, Quote, Vehicle }
import ./rating { Rating, Risk, Unrated }
import ./ratings
import ./state { State }

// Returns what the additions and moves need rated, as the policy stands. A removal needs no rating.
pub fn risks(book: Book, broker: Broker, number: Str, changes: [Change]) -> List<Risk> {
  changes.filter_map(change => match change {
    :add(add) => some(add.risk())
    :remove(_) => none
    :move(move) => {
      vehicle = try Vehicle.after(book.last_change(broker, number, move.vin))
      move.new_risk(vehicle.risk)
    }
  })
}

// `known` has the ratings that `ratings.look_up` found.
pub fn price(
  state: State,
  broker: Broker,
  number: Str,
  changes: [Change],
  known: Map<Risk, Rating>,
  today: Date,
) -> Quote {
  // A quote is made under the version in force, and leaves no change out.
  claim if succeeds { result.rate_version == state.rate_version }
  claim if succeeds { result.lines.size == changes.size }

  // Each line is priced from its own change, by the table in force.
  claim if succeeds {
    are_priced(result.lines, changes, state.book, broker.id, number)
  }

  claim if succeeds and ratings.are_published(known, state) {
    are_rated_in_force(result.lines, state)
  }

  // The quote could be accepted as the policy stands, and each line has the posted VIN.
  claim if succeeds and state.book.is_valid() {
    state.book.fits(broker.id, number, result.lines) and have_posted_vins(result.lines, changes)
  }

  // No removal or move reaches back more than 60 days.
  claim if succeeds { quote.are_timely(result.lines, today) }

  // Nothing is refused without a reason.
  claim if are_valid(changes, state, broker.id, number, today) { succeeds }

  term = state.book.policy(broker, number).term
  if state.rate_version == 0 {
    fail error.conflict("No rate table has been published yet.", code: "no_rates")
  }

  var priced = Quote(state.rate_version), seen = Set<Text>()
  for at, change in changes {
    invariant are_priced(priced.lines, changes[..at], state.book, broker.id, number)
    invariant if ratings.are_published(known, state) { are_rated_in_force(priced.lines, state) }
    invariant if state.book.is_valid() {
      state.book.fits(broker.id, number, priced.lines)
        and have_posted_vins(priced.lines, changes[..at])
    }

    invariant every earlier in 0..at { seen.has(changes[earlier].posted_vin()) }
    invariant every vin in seen {
      any earlier in 0..at { changes[earlier].posted_vin() == vin }
    }

    // Each line is priced from the policy as it stands, so a second one would charge twice.
    if seen.has(change.vin()) { fail about_change(at, repeated_vin()) }
    seen.add(change.vin())

    standing = state.book.standing(broker, number, change.vin(), change.effective())
    line = change.price(standing, term, state, known, today) catch why {
      fail about_change(at, match why {
        Refusal(refusal) => refused(refusal)
        Unrated(reason) => unrated(reason)
      })
    }

    // This keeps the search short for the invariant that the lines fit the fleet.
    prove if state.book.is_valid() {
      line.vin() == change.posted_vin()
        and line.term() == term
        and state.book.may_be_next(broker.id, number, line)
    }

    priced.add(line)
  }

  priced
}

fn about_change(at: Int, take e: error.Error) -> error.Error {
  error.with_field(e, "changes[{at}]")
}

fn repeated_vin() -> error.Error {
  error.new(422, "A quote can change a vehicle once.", code: "repeated_vin")
}

fn refused(why: Refusal) -> error.Error {
  match why {
    :already_on_policy =>
      error.conflict("The vehicle is already on the policy.", code: "already_on_policy")
    :not_on_policy => error.conflict("The vehicle isn't on the policy.", code: "not_on_policy")
    :vehicle_differs =>
      error.conflict("The vehicle has another class or territory.", code: "vehicle_differs")
    :no_change =>
      error.conflict("The vehicle already has that class and territory.", code: "no_change")
    :outside_term => error.new(422, "The date isn't in the policy's term.", code: "outside_term")
    :before_last_change =>
      error.conflict("The date is before the vehicle's last change.", code: "before_last_change")
    :too_far_back(kind) =>
      error.new(422, "A {kind} can be dated at most 60 days back.", code: "too_far_back")
  }
}

fn unrated(why: Unrated) -> error.Error {
  match why {
    :unknown_class => error.new(422, "The rate table has no such class.", code: "{why}")
    :unknown_territory => error.new(422, "The rate table has no such territory.", code: "{why}")
    :no_factor => error.new(422, "The class isn't rated in that territory.", code: "{why}")
    :premium_too_large => error.new(422, "The premium is too large to quote.", code: "{why}")
  }
}

// The rest of this file defines the terms that the claims use.

// Whether each of a quote's lines is the price of the change that was posted at its place.
pub spec fn are_priced(
  lines: [Line],
  changes: [Change],
  book: Book,
  owner: Text,
  number: Text,
) -> Bool {
  book.saved_policy(owner, number) is some(policy)
    and lines.size == changes.size
    and every at, change in changes {
      standing = book.saved_standing(owner, number, change.posted_vin(), change.posted_date())
      change.is_priced_as(lines[at], policy.term, standing)
    }
}

pub spec fn have_posted_vins(lines: [Line], changes: [Change]) -> Bool {
  lines.size == changes.size
    and every at, change in changes { lines[at].vin() == change.posted_vin() }
}

pub spec fn are_rated_in_force(lines: [Line], state: State) -> Bool {
  every line in lines { is_rated_in_force(line, state) }
}

// Whether the service has to quote these changes.
pub spec fn are_valid(
  changes: [Change],
  state: State,
  owner: Text,
  number: Text,
  today: Date,
) -> Bool {
  state.rate_version != 0
    and state.book.saved_policy(owner, number) is some(policy)
    and every at, change in changes {
      standing = state.book.saved_standing(owner, number, change.posted_vin(), change.posted_date())
      change.is_valid(state, policy.term, standing, today)
        and every earlier in 0..at { changes[earlier].posted_vin() != change.posted_vin() }
    }
}
