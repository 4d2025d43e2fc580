// Proves that `Line.may_follow`, which the rules on the saved data hold each vehicle to, really
// does stop anyone from being charged or refunded twice. That's about days and not amounts, so a
// vehicle that leaves and rejoins may still pay a minimum on top of its new premium. It
// also bounds what a vehicle pays, however often it moves.
part of quote

// `history` is one vehicle's changes on one policy, oldest first.
pub proof fn no_day_is_paid_for_twice(history: [Line], day: Date) {
  require is_in_order(history)
  claim 0 <= times_paid(history, day) <= 1

  // Until the vehicle's next change, it's paid for unless the latest one was a removal.
  claim if Vehicle.after(history.last()) is some(vehicle) and days(vehicle.cover.from, day) >= 0 {
    times_paid(history, day) == 1
  }

  claim if history.last() is some(:remove(left)) and days(left.cancellation.on, day) >= 0 {
    times_paid(history, day) == 0
  }

  if history.size > 0 { no_day_is_paid_for_twice(history[..history.size - 1], day) }
}

// However often a vehicle joins, moves and leaves, the insurer never returns more than it was paid.
pub proof fn no_vehicle_gets_back_more_than_it_paid(history: [Line]) {
  require is_in_order(history)
  claim history.sum(line => line.amount_cents()) >= 0
  claim if Vehicle.after(history.last()) is some(vehicle) {
    history.sum(line => line.amount_cents()) >= vehicle.cover.premium_cents
  }

  if history.size > 0 {
    no_vehicle_gets_back_more_than_it_paid(history[..history.size - 1])
  }
}

// However often a vehicle moves, its amounts from joining onward, through any removal, add up to no
// more than its highest full-term premium in that time, and no less than any minimum that it had.
pub proof fn a_stay_costs_between_its_minimum_and_its_peak(stay: [Line]) {
  require is_one_stay(stay)
  claim stay.sum(line => line.amount_cents()) <= highest_full_term(stay)
  claim every line in stay {
    line.cover().minimum_earned_cents <= stay.sum(each => each.amount_cents())
  }

  the_latest_cover_sums_up(stay)
}

// However soon a vehicle leaves, and wherever it moves first, the insurer keeps the flat amount
// that it joined under, or all that it was first charged if that's less.
pub proof fn a_stay_pays_for_its_paperwork(stay: [Line], joined: Addition) {
  require is_one_stay(stay) and stay[0] == :add(joined)
  require joined.cover == Cover.starting(
    joined.cover.term,
    joined.cover.from,
    joined.rating.annual_cents,
    joined.rating.minimum(),
  )

  claim stay.sum(line => line.amount_cents())
    >= min(joined.rating.minimum_earned_flat_cents, joined.cover.premium_cents)

  a_stay_costs_between_its_minimum_and_its_peak(stay)
}

// No change lowers the minimum, up to and including a removal.
pub proof fn the_minimum_never_falls(stay: [Line], at: Int) {
  require is_one_stay(stay) and 0 < at < stay.size
  claim stay[at - 1].cover().minimum_earned_cents <= stay[at].cover().minimum_earned_cents

  if at < stay.size - 1 { the_minimum_never_falls(stay[..stay.size - 1], at) }
}

// What a move or a removal is priced from is true of the whole stay.
pub proof fn the_latest_cover_sums_up(stay: [Line]) {
  require is_one_stay(stay)

  spec latest = stay[stay.size - 1].cover()
  claim max(latest.full_term_cents, latest.earlier_peak_cents) == highest_full_term(stay)
  claim every line in stay {
    line.cover().minimum_earned_cents <= latest.minimum_earned_cents
  }

  claim if stay.last() is some(:remove(left)) {
    stay.sum(line => line.amount_cents()) == latest.premium_cents - left.cancellation.return_cents
  } else {
    stay.sum(line => line.amount_cents()) == latest.premium_cents
  }

  claim if Vehicle.after(stay.last()) is some(vehicle) {
    stay[0] is :add(joined) and vehicle.joined_under == joined.rating.minimum()
  }

  if stay.size > 1 { the_latest_cover_sums_up(stay[..stay.size - 1]) }
}

// A pro rata premium really is worked out from the sum of each day's full-term premium.
pub proof fn each_day_keeps_its_premium(stay: [Line]) {
  require is_one_stay(stay)

  spec latest = stay[stay.size - 1].cover()
  claim latest.cent_days() == sum_of_days(stay, latest.term.ends.day_number())

  adds_up_until(stay, latest.term.ends.day_number())
}

proof fn adds_up_until(stay: [Line], end: Int) {
  require is_one_stay(stay) and end >= stay[stay.size - 1].cover().from.day_number()

  spec latest = stay[stay.size - 1].cover()
  claim sum_of_days(stay, end)
    == latest.earlier_cent_days + latest.full_term_cents * (end - latest.from.day_number())

  decreases (stay.size, end - latest.from.day_number())

  if end > latest.from.day_number() {
    adds_up_until(stay, end - 1)
  } else {
    leaves_earlier_days(stay, end)
    if stay.size > 1 { adds_up_until(stay[..stay.size - 1], end) }
  }
}

proof fn leaves_earlier_days(stay: [Line], end: Int) {
  require stay.size > 0 and end <= stay[stay.size - 1].cover().from.day_number()
  claim sum_of_days(stay, end)
    == if stay.size == 1 { 0 } else { sum_of_days(stay[..stay.size - 1], end) }
  decreases max(end - first_day(stay), 0)

  if end > first_day(stay) { leaves_earlier_days(stay, end - 1) }
}

// Adds up the full-term premium of each day from the joining to the one before the day number
// `end`.
spec fn sum_of_days(stay: [Line], end: Int) -> Int {
  decreases max(end - first_day(stay), 0)

  if end <= first_day(stay) { return 0 }
  sum_of_days(stay, end - 1) + full_term_on(stay, end - 1)
}

spec fn first_day(stay: [Line]) -> Int { stay.first()?.cover().from.day_number() else 0 }

// That of the latest addition or move that's dated on or before this day.
spec fn full_term_on(stay: [Line], day: Int) -> Int {
  last = stay.last() else return 0
  if last.cover().from.day_number() <= day { return last.cover().full_term_cents }
  full_term_on(stay[..stay.size - 1], day)
}

// Whether these are one vehicle's changes from a joining onward, with no rejoining.
spec fn is_one_stay(stay: [Line]) -> Bool {
  claim if result {
    stay.last() is some(line) and first_day(stay) <= line.cover().from.day_number()
  }

  last = stay.last() else return false
  earlier = stay[..stay.size - 1]
  if earlier.size == 0 { return last is :add(_) }
  is_one_stay(earlier) and last is not :add(_) and follows(last, earlier)
}

spec fn follows(line: Line, earlier: [Line]) -> Bool {
  line.may_follow(earlier.last(), Vehicle.after(without_moves(earlier, line.effective()).last()))
}

// The history as if its moves dated `on` or later had never been accepted.
spec fn without_moves(history: [Line], on: Date) -> [Line] {
  if history.last() is some(:move(moved)) and moved.nth > 0 and days(on, moved.cover.from) >= 0 {
    return without_moves(history[..history.size - 1], on)
  }

  history
}

spec fn highest_full_term(stay: [Line]) -> Int {
  last = stay.last() else return 0
  max(highest_full_term(stay[..stay.size - 1]), last.cover().full_term_cents)
}

spec fn is_in_order(history: [Line]) -> Bool {
  last = history.last() else return true
  earlier = history[..history.size - 1]
  is_in_order(earlier) and follows(last, earlier)
}

// How often this day was charged for, less how often it was given back. An addition is charged from
// its date to the end of the term, and a removal gives back from its date to the end. A move
// only changes the price of days that were paid for.
spec fn times_paid(history: [Line], day: Date) -> Int {
  history.sum(line => match line {
    :add(joined) => if days(joined.cover.from, day) >= 0 { 1 } else { 0 }
    :remove(left) => if days(left.cancellation.on, day) >= 0 { -1 } else { 0 }
    :move(_) => 0
  })
}
