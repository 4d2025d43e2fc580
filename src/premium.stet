// What a vehicle is charged when it joins a policy or moves, and what's returned when it leaves.
import time { Date }
import server/store

pub const max_cents = 10_000_000_000  // $100 million for one vehicle

pub type Cents = Int where 0 <= it <= max_cents
pub type Percent = Int where 0 <= it <= 100
pub type Months = Int where 1 <= it <= 12

// A policy's term. `starts` is its first day, and `ends` is the day after its last.
pub data Term { starts: Date, ends: Date, months: Months } where time.days_between(starts, ends) > 0

// Returns none if the term would end after the last date that can be written.
pub fn Term.of(starts: Date, months: Months) -> Term? {
  // It ends that many months on, on the same day of the month, or the last day of a shorter month.
  claim if result is some(term) {
    term.starts == starts
      and term.months == months
      and (term.ends.year - starts.year) * 12 + term.ends.month - starts.month == months
      and term.ends.day == min(starts.day, time.days_in_month(term.ends.year, term.ends.month))
  }

  claim if starts.year < 9999 { result is not none }

  Term { starts, ends: try starts.plus_months(months), months }
}

pub fn Term.days(self) -> Int { time.days_between(@starts, @ends) }

// Counts `day` itself, since a change takes effect at the start of its day.
pub fn Term.days_left(self, day: Date) -> Int { time.days_between(day, @ends) }

pub fn Term.has(self, day: Date) -> Bool { 0 < @days_left(day) <= @days() }

// Returns `part / whole` of an amount, to the nearest cent. Half a cent rounds up.
fn share(amount: Cents, part: Int, whole: Int) -> Cents {
  require 0 <= part <= whole and whole > 0
  claim result <= amount
  claim is_nearest(result, amount * part, whole)

  amount.mul_div(part, whole, :half_up) else never
}

spec fn is_nearest(cents: Int, numerator: Int, denominator: Int) -> Bool {
  (2 * cents - 1) * denominator <= 2 * numerator < (2 * cents + 1) * denominator
}

// The claims count days by this, so that a slip in Term's methods makes their proofs fail.
pub spec fn days(from: Date, to: Date) -> Int { to.day_number() - from.day_number() }

// A vehicle's cover from the day that it joins to the end of the term, and what that costs.
// `full_term_cents` applies from the day `from`, when the vehicle joined or last moved.
pub type Cover {
  pub readonly term: Term,
  pub readonly from: Date,
  pub readonly full_term_cents: Cents,
  pub readonly premium_cents: Cents,
  pub readonly minimum_earned_cents: Cents,

  // These are 0 until the vehicle moves. The first adds up the full-term premium of each day that
  // it had before `from`, and the second is the highest that it had before its latest move.
  pub readonly earlier_cent_days: Int = 0,
  pub readonly earlier_peak_cents: Cents = 0,
}
  // A premium never exceeds the vehicle's highest full-term premium.
  claim @premium_cents <= max(@full_term_cents, @earlier_peak_cents)
  // The minimum can always be met from what was paid.
  claim @minimum_earned_cents <= @premium_cents
  // The earlier days are in the term, and none cost more than the peak.
  claim @term.has(@from)
  claim 0 <= @earlier_cent_days <= @earlier_peak_cents * time.days_between(@term.starts, @from)

pub Cover is store.Row

// How a rate table sets the minimum earned premium, as in "25% or $250, whichever is greater".
pub data Minimum { percent: Percent, flat_cents: Cents }

// Returns how much of a pro rata premium has to be earned.
fn Minimum.share_of(self, pro_rata: Cents) -> Cents {
  max((pro_rata * @percent).ceil_div(100), min(@flat_cents, pro_rata))
}

// Returns none if `from` isn't a day of the term.
pub fn Cover.starting(term: Term, from: Date, annual_cents: Cents, minimum: Minimum) -> Cover? {
  claim (result is not none) == (days(term.starts, from) >= 0 and days(from, term.ends) > 0)
  claim if result is some(cover) {
    cover.term == term
      and cover.from == from
      and cover.is_unmoved()
      and is_nearest(cover.full_term_cents, annual_cents * term.months, 12)
      and is_nearest(
        cover.premium_cents,
        cover.full_term_cents * days(from, term.ends),
        days(term.starts, term.ends),
      )
  }

  // The minimum is the percentage of the premium, rounded up to a cent, or the flat amount if
  // that's greater. It stops at the premium, since no more than that can be kept.
  claim if result is some(cover) {
    greater = max((cover.premium_cents * minimum.percent + 99) / 100, minimum.flat_cents)
    cover.minimum_earned_cents == min(greater, cover.premium_cents)
  }

  // With no flat amount, it's just the percentage.
  claim if result is some(cover) and minimum.flat_cents == 0 {
    0 <= cover.minimum_earned_cents * 100 - cover.premium_cents * minimum.percent < 100
  }

  if not term.has(from) { return none }
  full_term_cents = share(annual_cents, term.months, 12)
  premium_cents = share(full_term_cents, term.days_left(from), term.days())
  minimum_earned_cents = minimum.share_of(premium_cents)
  Cover { term, from, full_term_cents, premium_cents, minimum_earned_cents }
}

pub spec fn Cover.is_unmoved(self) -> Bool { @earlier_cent_days == 0 and @earlier_peak_cents == 0 }

// The sum of each day's full-term premium, from the vehicle's joining to the end of the term.
pub spec fn Cover.cent_days(self) -> Int {
  @earlier_cent_days + @full_term_cents * days(@from, @term.ends)
}

// That sum over the term's days, to the nearest cent.
pub spec fn Cover.pro_rata(self) -> Int { rounded(@cent_days(), days(@term.starts, @term.ends)) }

// Half a cent rounds up.
spec fn rounded(numerator: Int, denominator: Int) -> Int {
  (2 * numerator + denominator) / (2 * denominator)
}

fn pro_rata_cents(term: Term, from: Date, full_term_cents: Cents, earlier_cent_days: Int) -> Int {
  require term.has(from) and 0 <= earlier_cent_days <= max_cents * term.days()
  claim never panics
  claim result == rounded(
    earlier_cent_days + full_term_cents * days(from, term.ends),
    days(term.starts, term.ends),
  )

  cent_days = earlier_cent_days + full_term_cents * term.days_left(from)
  cent_days.mul_div(1, term.days(), :half_up) else never
}

// Days that each cost at most `peak` for the whole term cost at most that together.
proof fn stays_within(peak: Int, earlier_cent_days: Int, full_term: Int, past: Int, left: Int) {
  require past >= 0 and left > 0 and 0 <= full_term <= peak
  require 0 <= earlier_cent_days <= peak * past
  claim 0 <= rounded(earlier_cent_days + full_term * left, past + left) <= peak
}

// Whether the minimum is above the pro rata premium, which only a move can bring about.
pub fn Cover.is_minimum_applied(self) -> Bool {
  claim result == (@minimum_earned_cents > @pro_rata())

  @minimum_earned_cents > pro_rata_cents(@term, @from, @full_term_cents, @earlier_cent_days)
}

// Returns the cover of a vehicle that's rated `annual_cents` from the day `on`, or none if that
// isn't a day of the term from `from` on. `minimum` is the one that it joined under.
pub fn Cover.move(self, on: Date, annual_cents: Cents, minimum: Minimum) -> Cover? {
  claim never panics
  claim (result is not none) == (days(@from, on) >= 0 and days(on, @term.ends) > 0)

  // The days from `on` get the new full-term premium, and the earlier ones keep theirs.
  claim if result is some(moved) {
    moved.continues(self)
      and moved.from == on
      and is_nearest(moved.full_term_cents, annual_cents * @term.months, 12)
      and moved.cent_days()
        == @cent_days() + (moved.full_term_cents - @full_term_cents) * days(on, @term.ends)
  }

  // The minimum is the percentage of the pro rata premium, rounded up, or the flat amount if that's
  // greater, unless it was higher. As on joining, it stops at the pro rata premium. The premium is
  // the greater of the minimum and the pro rata premium.
  claim if result is some(moved) {
    greater = max((moved.pro_rata() * minimum.percent + 99) / 100, minimum.flat_cents)
    moved.minimum_earned_cents == max(@minimum_earned_cents, min(greater, moved.pro_rata()))
      and moved.premium_cents == max(moved.pro_rata(), moved.minimum_earned_cents)
  }

  // With no flat amount, only the percentage can raise it.
  claim if result is some(moved) and minimum.flat_cents == 0 {
    moved.minimum_earned_cents
      == max(@minimum_earned_cents, (moved.pro_rata() * minimum.percent + 99) / 100)
  }

  // A move never makes a vehicle pay more than its days come to, or the minimum that it already
  // had.
  claim if result is some(moved) {
    moved.premium_cents <= max(moved.pro_rata(), @minimum_earned_cents)
  }

  // So one that has paid for its days is never charged to move to a rate that's no higher.
  claim if result is some(moved) and @premium_cents >= @pro_rata() {
    if moved.full_term_cents <= @full_term_cents { moved.premium_cents <= @premium_cents }
  }

  days_kept = time.days_between(@from, on)
  if not @term.has(on) or days_kept < 0 { return none }
  full_term_cents = share(annual_cents, @term.months, 12)
  earlier_cent_days = @earlier_cent_days + @full_term_cents * days_kept
  earlier_peak_cents = max(@earlier_peak_cents, @full_term_cents)
  spec past = days(@term.starts, on)
  spec peak = max(earlier_peak_cents, full_term_cents)
  prove earlier_cent_days <= earlier_peak_cents * past
  proof stays_within(peak, earlier_cent_days, full_term_cents, past, days(on, @term.ends))

  pro_rata = pro_rata_cents(@term, on, full_term_cents, earlier_cent_days)
  prove 0 <= pro_rata <= peak
  minimum_earned_cents = max(@minimum_earned_cents, minimum.share_of(pro_rata))
  prove minimum_earned_cents <= peak
  Cover {
    term: @term,
    from: on,
    full_term_cents,
    premium_cents: max(pro_rata, minimum_earned_cents),
    minimum_earned_cents,
    earlier_cent_days,
    earlier_peak_cents,
  }
}

// Whether this takes over from the cover `was`, with its earlier days and at least its minimum.
pub fn Cover.continues(self, was: Cover) -> Bool {
  days_kept = time.days_between(was.from, @from)
  @term == was.term
    and days_kept >= 0
    and @earlier_cent_days == was.earlier_cent_days + was.full_term_cents * days_kept
    and @earlier_peak_cents == max(was.earlier_peak_cents, was.full_term_cents)
    and @minimum_earned_cents >= was.minimum_earned_cents
}

type SignedCents = Int where -max_cents <= it <= max_cents

// The early end of a vehicle's cover. `on` is its first day without cover.
pub type Cancellation {
  pub readonly cover: Cover,
  pub readonly on: Date,
  pub readonly return_cents: Int,
  pub readonly is_minimum_applied: Bool,

  // The sum of the amounts of any moves that came after `cover`, and that this undoes.
  pub readonly undone_cents: SignedCents = 0,
}
  // A return is never negative, and never leaves less earned than the minimum.
  claim @return_cents >= 0
  claim @cover.premium_cents + @undone_cents - @return_cents >= @cover.minimum_earned_cents
  // Nothing that an undone move charged is kept.
  claim @return_cents >= @undone_cents

pub Cancellation is store.Row

// All that the vehicle has paid since joining.
pub fn Cancellation.paid_cents(self) -> Int { @cover.premium_cents + @undone_cents }

pub fn Cancellation.earned_cents(self) -> Int { @paid_cents() - @return_cents }

// Returns this cancellation for a vehicle whose later moves have brought its payments to `paid`.
pub fn Cancellation.settled(self, paid: Cents) -> Cancellation {
  require paid >= @cover.minimum_earned_cents
  claim result.settles(self, paid)

  Cancellation {
    ..self,
    return_cents: max(paid - @earned_cents(), 0),  // Rounding can leave it a cent short.
    undone_cents: paid - @cover.premium_cents,
  }
}

// Whether this earns what `as_if` does, or all that was paid if that's less, and returns the rest.
pub spec fn Cancellation.settles(self, as_if: Cancellation, paid: Int) -> Bool {
  @cover == as_if.cover
    and @on == as_if.on
    and @is_minimum_applied == as_if.is_minimum_applied
    and @cover.premium_cents + @undone_cents == paid
    and paid - @return_cents
      == min(as_if.cover.premium_cents + as_if.undone_cents - as_if.return_cents, paid)
}

// Returns none if `on` isn't a day of the term from `from` on.
pub fn Cover.cancel(self, on: Date) -> Cancellation? {
  claim (result is not none)
    == (days(@term.starts, on) >= 0 and days(@from, on) >= 0 and days(on, @term.ends) > 0)
  claim if result is some(ended) {
    ended.cover == self and ended.on == on and ended.undone_cents == 0
  }

  // The days left are returned in full, unless that would go below the minimum. Then exactly the
  // minimum is kept.
  claim if result is some(ended) {
    unused = @full_term_cents * days(on, @term.ends)
    if ended.is_minimum_applied {
      @premium_cents - ended.return_cents == @minimum_earned_cents
        and ended.return_cents * days(@term.starts, @term.ends) < unused
    } else {
      is_nearest(ended.return_cents, unused, days(@term.starts, @term.ends))
    }
  }

  if not @term.has(on) or time.days_between(@from, on) < 0 { return none }
  unearned = share(@full_term_cents, @term.days_left(on), @term.days())
  most = @premium_cents - @minimum_earned_cents
  Cancellation {
    cover: self,
    on,
    return_cents: min(unearned, most),
    is_minimum_applied: unearned > most,
  }
}

// Keeping a vehicle under one cover for longer never costs less, so nobody gains by reporting a
// sale late.
pub proof fn leaving_later_never_returns_more(
  cover: Cover,
  paid: Cents,
  earlier: Date,
  later: Date,
) {
  require days(earlier, later) >= 0 and paid >= cover.minimum_earned_cents
  claim if cover.cancel(earlier) is some(first) and cover.cancel(later) is some(second) {
    second.return_cents <= first.return_cents
      and second.settled(paid).return_cents <= first.settled(paid).return_cents
  }
}
