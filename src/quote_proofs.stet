// Proves that `Line.may_follow`, which the rules on the saved data hold each vehicle to, really
// does stop anyone from being charged or refunded twice. That's about days and not amounts, so a
// vehicle that leaves and rejoins may still pay a minimum on top of its new premium.
part of quote

// `history` is one vehicle's changes on one policy, oldest first.
pub proof fn no_day_is_paid_for_twice(history: [Line], day: Date) {
  require is_in_order(history)
  claim 0 <= times_paid(history, day) <= 1

  // Until the vehicle's next change, it's paid for unless the latest one was a removal.
  claim if Vehicle.after(history.last()) is some(vehicle) and days(vehicle.cover.from, day) >= 0 {
    times_paid(history, day) == 1
  }

  claim if history.last() is some(:remove(left)) and days(left.cancellation.on, day) >= 0 {
    times_paid(history, day) == 0
  }

  if history.size > 0 { no_day_is_paid_for_twice(history[..history.size - 1], day) }
}

// However often a vehicle joins, moves and leaves, the insurer never returns more than it was paid.
pub proof fn no_vehicle_gets_back_more_than_it_paid(history: [Line]) {
  require is_in_order(history)
  claim history.sum(line => line.amount_cents()) >= 0
  claim if Vehicle.after(history.last()) is some(vehicle) {
    history.sum(line => line.amount_cents()) >= vehicle.cover.premium_cents
  }

  if history.size > 0 {
    no_vehicle_gets_back_more_than_it_paid(history[..history.size - 1])
  }
}

spec fn is_in_order(history: [Line]) -> Bool {
  last = history.last() else return true
  earlier = history[..history.size - 1]
  is_in_order(earlier) and last.may_follow(earlier.last())
}

// How often this day was charged for, less how often it was given back. An addition is charged from
// its date to the end of the term, and a removal gives back from its date to the end. A move
// only changes the price of days that were paid for.
spec fn times_paid(history: [Line], day: Date) -> Int {
  history.sum(line => match line {
    :add(joined) => if days(joined.cover.from, day) >= 0 { 1 } else { 0 }
    :remove(left) => if days(left.cancellation.on, day) >= 0 { -1 } else { 0 }
    :move(_) => 0
  })
}
