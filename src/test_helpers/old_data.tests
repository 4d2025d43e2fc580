// Two sets of data that earlier releases saved. In both, a van is $3,650 a year.
import server/scenarios { TestClient }
import ../book { Policy }
import ../premium { Cents }
import ../quote { Vin }
import ../rating { Code, Rating, RateTable, Risk }
import ./dates { date, term }
import ./old_store {
  with_old_data, OldAddition, OldBook, OldCancellation, OldCover, OldLine, OldMove, OldQuote,
  OldRemoval,
}

fn old_rates(minimum_earned_flat_cents: Cents) -> RateTable {
  RateTable {
    annual_base_cents: Map.of_pairs([("van", 365_000), ("truck", 7_300_000)]),
    territories: Set.of(["city", "town"]),
    factor_tables: [],
    minimum_earned_percent: 25,
    minimum_earned_flat_cents,
  }
}

fn van_in(territory: Code, minimum_earned_flat_cents: Cents) -> Rating {
  Rating {
    version: 1,
    risk: Risk { class: "van", territory },
    annual_cents: 365_000,
    minimum_earned_percent: 25,
    minimum_earned_flat_cents,
  }
}

fn quote_of(take lines: List<OldLine>, total_cents: Int) -> OldQuote {
  OldQuote { rate_version: 1, lines, total_cents }
}

fn first_cover(from: Str, premium_cents: Cents, minimum_earned_cents: Cents) -> OldCover {
  OldCover {
    term: term("2027-01-01"),
    from: date(from),
    full_term_cents: 365_000,
    premium_cents,
    minimum_earned_cents,
  }
}

fn adding(vin: Vin, rating: Rating, cover: OldCover) -> OldQuote {
  quote_of([:add(OldAddition { vin, rating, cover })], cover.premium_cents)
}

// A removal on a cover's first day, which leaves just its minimum earned.
fn leaving(vin: Vin, risk: Risk, cover: OldCover) -> OldQuote {
  return_cents = cover.premium_cents - cover.minimum_earned_cents
  cancellation = OldCancellation { cover, on: cover.from, return_cents, is_minimum_applied: true }
  quote_of([:remove(OldRemoval { vin, risk, cancellation })], -return_cents)
}

fn moving(old_rating: Rating, old_cover: OldCover, rating: Rating, cover: OldCover) -> OldQuote {
  move = OldMove {
    vin: "A",
    rating,
    cover,
    joined_percent: 25,
    joined_flat_cents: 25_000,
    previous_risk: old_rating.risk,
    previous_premium_cents: old_cover.premium_cents,
  }

  quote_of([:move(Box.of(move))], cover.premium_cents - old_cover.premium_cents)
}

// These ids sort before any that the server makes.
fn quote_id(nth: Int) -> Text { nth.zero_pad(32) }

// The quotes are mixed between two policies, so that the oldest isn't the first under its key.
fn policy_of(nth: Int) -> Text {
  if nth % 4 == 3 { "CA-0" } else { "CA-1" }
}

// The path of one of the first release's quotes.
pub fn old_path(nth: Int) -> Text { "/policies/{policy_of(nth)}/quotes/{quote_id(nth)}" }

// The broker has two policies for 2027, and the minimum is 25%. Its quote 0 added van V0 on the
// first day, and was accepted. Quote 1 removes V0 as of that day, and each of the next `count` adds
// 1,000 vans.
pub fn with_first_release_data(count: Size, scene: fn(TestClient)) {
  with_old_data(old_rates(0), (book, at) => {
    (rating, cover) = (van_in("city", 0), first_cover("2027-01-01", 365_000, 91_250))
    for number in ["CA-0", "CA-1"] {
      book.policies.insert(("ann", number), Policy { term: cover.term })
    }

    book.endorse(quote_id(0), "V0", adding("V0", rating, cover), at)
    book.give("CA-1", quote_id(1), leaving("V0", rating.risk, cover), 2, at)

    vans = List.filled_by(1_000, i => OldLine.add(OldAddition { vin: "W{i}", rating, cover }))
    for nth in 2..count + 2 {
      endorsement = if policy_of(nth) == "CA-0" { 1 } else { 2 }
      book.give(policy_of(nth), quote_id(nth), quote_of(vans, 1_000 * 365_000), endorsement, at)
    }
  }, scene)
}

// On CA-1, van A joined for $100 on December 22, 2027, and the quote "moved" charged $150 more to
// move it to town on the 27th. Two quotes as of that day are open: "move" takes it back to the
// city, and "remove" removes it. The minimum is 25% or $250, and a truck is $73,000 a year.
pub fn with_old_moves(scene: fn(TestClient)) {
  with_old_data(old_rates(25_000), (book, at) => {
    (city, town) = (van_in("city", 25_000), van_in("town", 25_000))
    joined = first_cover("2027-12-22", 10_000, 10_000)
    moved = OldCover {
      ..joined,
      from: date("2027-12-27"),
      premium_cents: 25_000,
      minimum_earned_cents: 25_000,
      earlier_cent_days: 5 * 365_000,
      earlier_peak_cents: 365_000,
    }

    book.policies.insert(("ann", "CA-1"), Policy { term: joined.term })
    book.endorse("joined", "A", adding("A", city, joined), at)
    book.endorse("moved", "A", moving(city, joined, town, moved), at)
    book.give("CA-1", "move", moving(town, moved, city, moved), 3, at)
    book.give("CA-1", "remove", leaving("A", town.risk, moved), 3, at)
  }, scene)
}
