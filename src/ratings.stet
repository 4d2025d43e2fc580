// Finds the ratings that a quote needs, from the version of the rate table that's in force.
import ./rating { Rating, Risk }
import ./state { State }

// Fails with `Unrated` if the table doesn't cover this risk.
pub fn in_force(state: State, risk: Risk) -> Rating {
  claim if succeeds { result.version == state.rate_version and result.risk == risk }

  state.rate_tables.read(state.rate_version, published => Rating {
    version: state.rate_version,
    risk,
    annual_cents: published.rates.annual_cents(risk),
    minimum_earned_percent: published.rates.minimum_earned_percent,
  }) else panic("the version in force has a table")
}
