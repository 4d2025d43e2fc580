import ./test_helpers/dates { date, term }

fn just(percent: Percent) -> Minimum { Minimum { percent, flat_cents: 0 } }

// $3,650 a year is $10 a day in 2027.
fn van(from: Str, minimum: Percent = 25) -> Cover {
  Cover.starting(term("2027-01-01"), date(from), 365_000, just(minimum))
    else panic("not in the term")
}

fn returned(cover: Cover, on: Str) -> Int? { cover.cancel(date(on))?.return_cents }

test "an addition pays for the days left, counting its first" {
  expect van("2027-01-01").premium_cents == 365_000
  expect van("2027-03-01").premium_cents == 306_000
  expect van("2027-12-31").premium_cents == 1_000
}

test "an addition has to be in the term" {
  outside = date(each("2026-12-31", "2028-01-01", "9999-12-31"))
  expect Cover.starting(term("2027-01-01"), outside, 365_000, just(25)) is none
}

test "a leap year has more days, and costs no more" {
  leap = term("2028-01-01")
  expect Cover.starting(leap, date("2028-01-01"), 366_000, just(0))?.premium_cents == 366_000
  expect Cover.starting(leap, date("2028-02-29"), 366_000, just(0))?.premium_cents == 307_000
}

test "a short term pays for its months, and half a cent rounds up" {
  half = term("2027-01-01", 6)
  expect half.ends == date("2027-07-01")
  expect Cover.starting(half, half.starts, 100_001, just(0))?.full_term_cents == 50_001
}

test "a term ends on the last day of a month that's too short" {
  expect term("2027-01-31", 1).ends == date("2027-02-28")
  expect term("2028-02-29").ends == date("2029-02-28")
  expect Term.of(date("9999-06-01"), 12) is none
}

test "a vehicle that leaves soon earns the minimum" {
  // The minimum is $765, which is 76.5 days' worth.
  cover = van("2027-03-01")
  expect cover.minimum_earned_cents == 76_500
  expect returned(cover, "2027-03-01") == 229_500
  expect returned(cover, "2027-05-16") == 229_500
  expect returned(cover, "2027-05-17") == 229_000
  expect returned(cover, "2027-12-31") == 1_000
}

test "a minimum can be all of the premium, or none" {
  expect returned(van("2027-03-01", 100), "2027-03-02") == 0
  expect returned(van("2027-03-01", 0), "2027-03-01") == 306_000
}

test "a removal has to be during the cover" {
  expect returned(van("2027-03-01"), each("2027-02-28", "2028-01-01")) is none
}

fn moved(cover: Cover, on: Str, annual_cents: Cents, minimum: Minimum = just(25)) -> Cover {
  cover.move(date(on), annual_cents, minimum) else panic("not during the cover")
}

// Returns the premium, the minimum and whether that's applied.
fn figures(cover: Cover) -> (Int, Int, Bool) {
  (cover.premium_cents, cover.minimum_earned_cents, cover.is_minimum_applied())
}

test "a move reprices the days left, and a removal returns them at the new rate" {
  rural = moved(van("2027-01-01"), "2027-02-01", 262_800)
  expect figures(rural) == (271_480, 91_250, false)
  expect returned(rural, "2027-07-01") == 132_480
  expect returned(rural, "2027-02-01") == 180_230
  expect returned(rural, "2027-01-31") is none
}

test "a move can raise the minimum, and never lowers it" {
  truck = moved(van("2027-01-01"), "2027-02-01", 730_000)
  expect figures(truck) == (699_000, 174_750, false)
  expect figures(moved(truck, "2027-02-02", 365_000)) == (366_000, 174_750, false)
}

test "a minimum that one move kept counts toward the next" {
  trailer = moved(van("2027-01-01"), "2027-01-11", 36_500)
  expect figures(trailer) == (91_250, 91_250, true)
  expect figures(moved(trailer, "2027-01-21", 365_000)) == (356_000, 91_250, false)
}

test "a minimum that only equals the pro rata premium isn't applied" {
  expect figures(moved(van("2027-01-01"), "2027-01-01", 91_250)) == (91_250, 91_250, false)
  expect figures(moved(van("2027-01-01"), "2027-01-01", 91_249)) == (91_250, 91_250, true)
}

test "a move in a short term counts the days since joining, and half a cent rounds up" {
  april = term("2027-04-01", 1)
  joined = Cover.starting(april, date("2027-04-11"), 36_000, just(25)) else panic("not in the term")
  expect figures(moved(joined, "2027-04-16", 36_012)) == (2_001, 501, false)
}

test "a move has to be during the cover, and not before the last" {
  rural = moved(van("2027-03-01"), "2027-04-01", 262_800)
  expect rural.move(date(each("2027-02-28", "2027-03-31", "2028-01-01")), 365_000, just(25)) is none
}

const or_250 = Minimum { percent: 25, flat_cents: 25_000 }

fn joined_under_250(from: Str, annual_cents: Cents) -> Cover {
  Cover.starting(term("2027-01-01"), date(from), annual_cents, or_250) else panic("not in the term")
}

test "a minimum is the greater of the percentage and the flat amount" {
  expect figures(joined_under_250("2027-01-01", 99_996)) == (99_996, 25_000, false)
  expect figures(joined_under_250("2027-01-01", 100_000)) == (100_000, 25_000, false)
  expect figures(joined_under_250("2027-01-01", 100_001)) == (100_001, 25_001, false)
}

test "a vehicle that's charged less than the flat amount earns all of it, and no more" {
  expect returned(joined_under_250("2027-01-01", 25_001), "2027-01-01") == 1
  for annual in [25_000, 24_999, 1, 0] {
    cover = joined_under_250("2027-01-01", annual)
    expect figures(cover) == (annual, annual, false)
    expect returned(cover, "2027-01-01") == 0
  }
}

test "a move raises a minimum to the flat amount, but not past the pro rata premium" {
  trailer = joined_under_250("2027-10-01", 36_500)
  expect figures(trailer) == (9_200, 9_200, false)
  expect figures(moved(trailer, "2027-10-11", 365_000, or_250)) == (83_000, 25_000, false)
  expect figures(moved(trailer, "2027-10-11", 36_500, or_250)) == (9_200, 9_200, false)
  expect figures(moved(trailer, "2027-10-11", 7_300, or_250)) == (9_200, 9_200, true)

  cart = moved(joined_under_250("2027-10-01", 7_300), "2027-10-11", 20_000, or_250)
  expect figures(cart) == (4_693, 4_693, false)
  expect figures(moved(cart, "2027-10-21", 7_300, or_250)) == (4_693, 4_693, true)
  expect figures(moved(cart, "2027-10-21", 36_500, or_250)) == (7_948, 7_948, false)
}

type DayOfYear = Int where 0 <= it < 365

test "swapping like for like costs nothing, apart from a minimum" (annual: Cents, n: DayOfYear) {
  year = term("2027-01-01")
  on = year.starts.plus_days(n) else panic("not a date")
  leaving = Cover.starting(year, year.starts, annual, just(0))?.cancel(on)
  expect leaving is some(ended)
    and Cover.starting(year, on, annual, just(0))?.premium_cents == ended.return_cents
}

// Each stop is an annual rating, and how many days pass before the vehicle next moves or leaves.
type Stay = Int where 0 <= it <= 40
type Stops = List<(Cents, Stay)> where 1 <= it.size <= 8

test "moves agree with a list of each day's premium" (
  stops: Stops,
  first: Stay,
  percent: Percent,
  some_flat: Cents,
) {
  flat_cents = each(0, some_flat)
  joined_under = Minimum { percent, flat_cents }
  year = term("2028-01-01")
  var on = year.starts.plus_days(first) else panic("not a date")
  var cover = Cover.starting(year, on, stops[0].0, joined_under) else panic("not in the term")
  var each_day = List<Int>(), minimum = 0
  for at, (annual, stay) in stops {
    if at > 0 {
      cover = cover.move(on, annual, joined_under) else panic("not during the cover")
    }

    pro_rata = (each_day.sum() + annual * (366 - first - each_day.size) + 183) / 366
    minimum = max(minimum, min(max((pro_rata * percent + 99) / 100, flat_cents), pro_rata))
    expect figures(cover) == (max(pro_rata, minimum), minimum, minimum > pro_rata)
    each_day.grow_by(stay, annual)
    on = on.plus_days(stay) else panic("not a date")
  }

  earned = cover.cancel(on)?.earned_cents() else panic("not during the cover")
  expect earned >= minimum and stops.any(((annual, _)) => earned <= annual)
}
