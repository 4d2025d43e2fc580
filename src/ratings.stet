// Finds the ratings that a quote needs, from the version of the rate table that's in force. Each is
// worked out once for a version, and then reused.
import json { Json }
import logging
import server/cached
import ./rating { Rating, Risk }
import ./state { database, State }

// Fails with `Unrated` if the table doesn't cover this risk.
fn work_out(state: State, risk: Risk) -> Rating {
  claim if succeeds { result.version == state.rate_version and result.risk == risk }

  state.rate_tables.read(state.rate_version, published => Rating {
    version: state.rate_version,
    risk,
    annual_cents: published.rates.annual_cents(risk),
    minimum_earned_percent: published.rates.minimum_earned_percent,
  }) else panic("the version in force has a table")
}

// The version is part of the cache's key, so publishing a new one ends all reuse of the old.
data CacheKey is Json { version: Int, risk: Risk }

// Returns the cached ratings of these risks, and works out any that are missing. Call it before the
// change that makes the quote, since other writers would have to wait for it there. It leaves out a
// risk that has no rating, for `in_force` to refuse.
pub fn look_up(risks: [Risk]) -> Map<Risk, Rating> {
  state = database.state()
  var known = Map<Risk, Rating>()
  if state.rate_version == 0 { return known }
  for risk in Set.of(risks) {
    key = CacheKey { version: state.rate_version, risk }
    answer: Rating? = cached.any_answer("class_ratings", forever, key, () => {
      logging.info("rating a class", [("version", "{key.version}")])
      some(work_out(state, risk)) catch _ { none }
    })

    if answer is some(found) { known[risk] = found }
  }

  known
}

// Returns the rating that `look_up` found, unless a new version has been published since. Fails
// with `Unrated` if the table in force doesn't cover this risk.
pub fn in_force(state: State, risk: Risk, known: Map<Risk, Rating>) -> Rating {
  claim if succeeds { result.version == state.rate_version and result.risk == risk }

  if known.get(risk) is some(found) and found.version == state.rate_version and found.risk == risk {
    return found
  }

  work_out(state, risk)
}
