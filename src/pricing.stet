// Turns the changes that a broker posts into a quote, or says which change is refused and why.
import error
import json { Json }
import time { Date }
import ./access { Broker }
import ./quote { Quote, Refusal, Vin }
import ./rating { Code, Rating, Risk, Unrated }
import ./ratings
import ./state { State }

pub data Add { vin: Vin, class: Code, territory: Code, effective: Date }
pub data Remove { vin: Vin, effective: Date }
pub type Change = add(Add) | remove(Remove)
pub Change is Json { tag = :member("type") }

fn Add.risk(self) -> Risk { Risk { class: @class, territory: @territory } }

fn Change.vin(self) -> Str {
  match self {
    :add(add) => add.vin
    :remove(remove) => remove.vin
  }
}

// Returns what the additions need rated. A removal needs no rating.
pub fn risks(changes: [Change]) -> List<Risk> {
  changes.filter_map(change => if change is :add(add) { some(add.risk()) } else { none })
}

// `known` has the ratings that `ratings.look_up` found.
pub fn price(
  state: State,
  broker: Broker,
  number: Str,
  changes: [Change],
  known: Map<Risk, Rating>,
) -> Quote {
  // A quote is made under the version in force, and leaves no change out.
  claim if succeeds { result.rate_version == state.rate_version }
  claim if succeeds { result.lines.size == changes.size }

  term = state.book.policy(broker, number).term
  if state.rate_version == 0 {
    fail error.conflict("No rate table has been published yet.", code: "no_rates")
  }

  var priced = Quote(state.rate_version), seen = Set<Text>()
  for at, change in changes {
    // Each line is priced from the policy as it stands, so a second one would charge twice.
    if seen.has(change.vin()) {
      fail about_change(
        at,
        error.new(422, "A quote can change a vehicle once.", code: "repeated_vin"),
      )
    }

    seen.add(change.vin())
    last = state.book.last_change(broker, number, change.vin())
    match change {
      :add(add) => {
        rated = ratings.in_force(state, add.risk(), known) catch e {
          fail about_change(at, unrated(e))
        }

        priced.add_vehicle(term, last, add.vin, rated, add.effective) catch e {
          fail about_change(at, refused(e))
        }
      }
      :remove(remove) => priced.remove_vehicle(last, remove.effective) catch e {
        fail about_change(at, refused(e))
      }
    }
  }

  priced
}

fn about_change(at: Int, take e: error.Error) -> error.Error {
  error.with_field(e, "changes[{at}]")
}

fn refused(why: Refusal) -> error.Error {
  match why {
    :outside_term => error.new(422, "The date isn't in the policy's term.", code: "{why}")
    :already_on_policy => error.conflict("The vehicle is already on the policy.", code: "{why}")
    :not_on_policy => error.conflict("The vehicle isn't on the policy.", code: "{why}")
    :before_last_change =>
      error.conflict("The date is before the vehicle's last change.", code: "{why}")
  }
}

fn unrated(why: Unrated) -> error.Error {
  match why {
    :unknown_class => error.new(422, "The rate table has no such class.", code: "{why}")
    :unknown_territory => error.new(422, "The rate table has no such territory.", code: "{why}")
    :no_factor => error.new(422, "The class isn't rated in that territory.", code: "{why}")
    :premium_too_large => error.new(422, "The premium is too large to quote.", code: "{why}")
  }
}
