// Finds the ratings that a quote needs, from the version of the rate table that's in force. Each is
// worked out once for a version, and then reused.
import error
import json { Json }
import logging
import server/cached
import ./rating { Rating, Risk }
import ./state { State }

// Whether a rating's figures are what the version that it names gives for its class and territory.
// A published table never changes, so once that's true it stays true.
pub spec fn is_published(rating: Rating, state: State) -> Bool {
  state.rate_tables.row(rating.version) is some(published)
    and published.rates.rates(rating.risk) is some(annual_cents)
    and rating.annual_cents == annual_cents
    and rating.minimum_earned_percent == published.rates.minimum_earned_percent
    and rating.minimum_earned_flat_cents == published.rates.minimum_earned_flat_cents
}

pub spec fn are_published(known: Map<Risk, Rating>, state: State) -> Bool {
  every _, rating in known { is_published(rating, state) }
}

// Whether the table in force has a rating for this risk.
pub spec fn is_rated(risk: Risk, state: State) -> Bool {
  state.rate_tables.row(state.rate_version) is some(published)
    and published.rates.rates(risk) is not none
}

// Fails with `Unrated` if the table doesn't cover this risk.
fn work_out(state: State, risk: Risk) -> Rating {
  claim if succeeds { result.version == state.rate_version and result.risk == risk }
  claim if succeeds { is_published(result, state) } else { not is_rated(risk, state) }

  logging.info("rating a class", [("version", "{state.rate_version}")])
  state.rate_tables.read(state.rate_version, published => Rating {
    version: state.rate_version,
    risk,
    annual_cents: published.rates.annual_cents(risk),
    minimum_earned_percent: published.rates.minimum_earned_percent,
    minimum_earned_flat_cents: published.rates.minimum_earned_flat_cents,
  }) else panic("the version in force has a table")
}

// The version is part of the cache's key, so publishing a new one ends all reuse of the old.
data CacheKey is Json { version: Int, risk: Risk }

// Fails with 422 if the table in force doesn't cover this risk. The cache doesn't keep a failure,
// so classes that a caller makes up can't push real ratings out of it.
fn answer_for(state: State, key: CacheKey) -> Rating {
  // Nothing goes into the cache but the rating of its key's risk, from its key's version.
  proved require key.version == state.rate_version
  claim if succeeds {
    result.version == key.version and result.risk == key.risk and is_published(result, state)
  }

  work_out(state, key.risk) catch why { fail error.new(422, code: "{why}") }
}

// The cache keeps its answers as JSON, which loses nothing of a rating.
pub proof fn a_rating_reads_back(answer: Rating) {
  claim json.try_decode<Rating>(json.encode(answer)) == answer
}

// Returns the cached ratings of these risks, and works out any that are missing. Call it before the
// change that makes the quote, since other writers would have to wait for it there. It stops at a
// risk that has no rating, since `in_force` will refuse the whole quote for that one.
pub fn look_up(state: State, risks: [Risk]) -> Map<Risk, Rating> {
  // Each rating is passed on as the cache gave it. A proof can't see into the library's cache, so
  // only tests show that it gives back what `answer_for` put there.
  claim if succeeds {
    every _, found in result { cached.any_answer<CacheKey, Rating> returned found }
  }

  var known = Map<Risk, Rating>()
  if state.rate_version == 0 { return known }
  for risk in Set.of(risks) {
    key = CacheKey { version: state.rate_version, risk }
    found = cached.any_answer(
      "class_ratings",
      forever,
      key,
      () => answer_for(state, key),
    ) catch error.Error { status: 422, .. } {
      break
    }

    known[risk] = found
  }

  known
}

// Returns the rating that `look_up` found, unless a new version has been published since. Fails
// with `Unrated` if the table in force doesn't cover this risk.
pub fn in_force(state: State, risk: Risk, known: Map<Risk, Rating>) -> Rating {
  claim if succeeds { result.version == state.rate_version and result.risk == risk }
  claim if succeeds and are_published(known, state) { is_published(result, state) }
  claim if fails { not is_rated(risk, state) }

  if known.get(risk) is some(found) and found.version == state.rate_version and found.risk == risk {
    return found
  }

  work_out(state, risk)
}
