// Proves that `Line.may_follow`, which the rules on the saved data hold each vehicle to, really
// does stop anyone from being charged or refunded twice. That's about days and not amounts, so a
// vehicle that leaves and rejoins may still pay a minimum on top of its new premium. It also bounds
// what a vehicle pays, however often it moves.
//
// The proofs are about three kinds of list, which are defined first:
// - A *history* is all of one vehicle's changes on one policy, oldest first.
// - A *stay* is the part of a history from one joining through any removal.
// - A *chain* is the changes of a stay that still *count*, as no later one undid or replaced them.
part of quote

// Whether each change of a history could follow the ones before it.
spec fn is_in_order(history: [Line]) -> Bool {
  last = history.last() else return true
  earlier = history[..history.size - 1]
  is_in_order(earlier) and follows(last, earlier)
}

spec fn follows(line: Line, earlier: [Line]) -> Bool {
  latest = Vehicle.after(earlier.last()) else return line.may_follow(Standing.after(earlier.last()))
  Vehicle.after(without_moves(earlier, line.effective()).last()) is some(basis)
    and line.may_follow(:on_policy(OnPolicy { latest, basis }))
}

// The history as if its moves dated `on` or later had never been accepted.
spec fn without_moves(history: [Line], on: Date) -> [Line] {
  claim result.size <= history.size

  last = history.last() else return history
  if last.lasts_until(on) { history } else { without_moves(history[..history.size - 1], on) }
}

// Whether this still counts after a change that's dated `on`. A move numbered 0 always does, since
// an earlier release priced it.
spec fn Line.lasts_until(self, on: Date) -> Bool {
  self is not :move(moved) or moved.nth == 0 or days(moved.cover.from, on) > 0
}

// Whether these are one vehicle's changes from a joining onward, with no rejoining.
spec fn is_one_stay(stay: [Line]) -> Bool {
  claim if result { stay.size > 0 }

  last = stay.last() else return false
  earlier = stay[..stay.size - 1]
  if earlier.size == 0 { return last is :add(_) }
  is_one_stay(earlier) and last is not :add(_) and follows(last, earlier)
}

// The stay without the moves that a later change has undone or replaced.
spec fn counting(stay: [Line]) -> [Line] {
  decreases stay.size

  last = stay.last() else return []
  counting(without_moves(stay[..stay.size - 1], last.effective())) + [last]
}

// Whether these are a joining, and then changes that each go on from the cover before them.
spec fn is_chain(chain: [Line]) -> Bool {
  claim if result {
    chain.last() is some(line) and first_day(chain) <= line.cover().from.day_number()
  }

  last = chain.last() else return false
  earlier = chain[..chain.size - 1]
  previous = earlier.last() else return last is :add(_)
  is_chain(earlier) and previous.lasts_until(last.effective()) and match last {
    :add(_) => false
    :remove(left) => left.cancellation.cover == previous.cover()
    :move(moved) => moved.cover.continues(previous.cover())
  }
}

// No day is charged for twice, and none is given back twice.
pub proof fn no_day_is_paid_for_twice(history: [Line], day: Date) {
  require is_in_order(history)
  claim 0 <= times_paid(history, day) <= 1

  // Until the vehicle's next change, it's paid for unless the latest one was a removal.
  claim if Vehicle.after(history.last()) is not none and day.day_number() >= joining_day(history) {
    times_paid(history, day) == 1
  }

  claim if history.last() is some(:remove(left)) and days(left.cancellation.on, day) >= 0 {
    times_paid(history, day) == 0
  }

  if history.last() is some(last) {
    no_day_is_paid_for_twice(history[..history.size - 1], day)
    no_change_is_before_the_joining(history[..history.size - 1], last.effective())
  }
}

proof fn no_change_is_before_the_joining(history: [Line], on: Date) {
  require is_in_order(history)
  claim if Vehicle.after(history.last()) is some(vehicle) {
    vehicle.cover.from.day_number() >= joining_day(history)
      and Vehicle.after(without_moves(history, on).last()) is some(basis)
      and basis.cover.from.day_number() >= joining_day(history)
  }

  if history.size > 0 {
    no_change_is_before_the_joining(history[..history.size - 1], on)
  }
}

// However often a vehicle joins, moves and leaves, the insurer never returns more than it was paid.
pub proof fn no_vehicle_gets_back_more_than_it_paid(history: [Line]) {
  require is_in_order(history)
  claim history.sum(line => line.amount_cents()) >= 0
  claim if Vehicle.after(history.last()) is some(vehicle) {
    history.sum(line => line.amount_cents()) >= vehicle.cover.premium_cents
  }

  if history.size > 0 {
    no_vehicle_gets_back_more_than_it_paid(history[..history.size - 1])
  }
}

// However often a vehicle moves, its amounts from joining onward, through any removal, add up to no
// more than its highest full-term premium in that time, and no less than any minimum that it had.
// That leaves out the moves that no longer count, but never the minimum that it joined with.
pub proof fn a_stay_costs_between_its_minimum_and_its_peak(stay: [Line]) {
  require is_one_stay(stay)
  claim stay.sum(line => line.amount_cents()) <= highest_full_term(counting(stay))
  claim stay.sum(line => line.amount_cents()) >= stay[0].cover().minimum_earned_cents
  claim every line in counting(stay) {
    line.cover().minimum_earned_cents <= stay.sum(each => each.amount_cents())
  }

  the_latest_change_sums_up(stay)
  what_counts_is_a_chain(stay)
  the_latest_cover_sums_up(counting(stay))
}

// However soon a vehicle leaves, and wherever it moves first, the insurer keeps the flat amount
// that it joined under, or all that it was first charged if that's less.
pub proof fn a_stay_pays_for_its_paperwork(stay: [Line], joined: Addition) {
  require is_one_stay(stay) and stay[0] == :add(joined)
  require joined.cover == Cover.starting(
    joined.cover.term,
    joined.cover.from,
    joined.rating.annual_cents,
    joined.rating.minimum(),
  )

  claim stay.sum(line => line.amount_cents())
    >= min(joined.rating.minimum_earned_flat_cents, joined.cover.premium_cents)

  a_stay_costs_between_its_minimum_and_its_peak(stay)
}

// Each change that counts goes on from the one before it, which is never a move that covers no day,
// unless an earlier release priced that. So the proofs about a chain hold of those changes.
pub proof fn what_counts_is_a_chain(stay: [Line]) {
  require is_one_stay(stay)
  claim is_chain(counting(stay))
  claim counting(stay).first() == stay.first() and counting(stay).last() == stay.last()
  decreases stay.size

  if stay.size > 1 {
    spec earlier = stay[..stay.size - 1]
    spec on = stay[stay.size - 1].effective()
    undoing_leaves_a_stay(earlier, on)
    what_counts_is_a_chain(without_moves(earlier, on))
  }
}

proof fn undoing_leaves_a_stay(stay: [Line], on: Date) {
  require is_one_stay(stay)

  spec rest = without_moves(stay, on)
  claim is_one_stay(rest) and rest.first() == stay.first()
  claim rest.last() is some(line) and line.lasts_until(on)

  if stay.size > 1 { undoing_leaves_a_stay(stay[..stay.size - 1], on) }
}

// No change that counts lowers the minimum, up to and including a removal.
pub proof fn the_minimum_never_falls(chain: [Line], at: Int) {
  require is_chain(chain) and 0 < at < chain.size
  claim chain[at - 1].cover().minimum_earned_cents <= chain[at].cover().minimum_earned_cents

  if at < chain.size - 1 { the_minimum_never_falls(chain[..chain.size - 1], at) }
}

// What the latest line says was paid is the sum of all the amounts, even those of undone moves.
pub proof fn the_latest_change_sums_up(stay: [Line]) {
  require is_one_stay(stay)
  claim stay.sum(line => line.amount_cents())
    == if stay.last() is some(:remove(left)) {
      left.cancellation.earned_cents()
    } else {
      stay[stay.size - 1].cover().premium_cents
    }

  claim if Vehicle.after(stay.last()) is some(vehicle) {
    stay[0] is :add(joined) and vehicle.joined_under == joined.rating.minimum()
  }

  if stay.size > 1 { the_latest_change_sums_up(stay[..stay.size - 1]) }
}

// What a move or a removal is priced from is true of all the changes that count.
proof fn the_latest_cover_sums_up(chain: [Line]) {
  require is_chain(chain)

  spec latest = chain[chain.size - 1].cover()
  claim max(latest.full_term_cents, latest.earlier_peak_cents) == highest_full_term(chain)
  claim every line in chain {
    line.cover().minimum_earned_cents <= latest.minimum_earned_cents
  }

  if chain.size > 1 { the_latest_cover_sums_up(chain[..chain.size - 1]) }
}

// A pro rata premium really is worked out from the sum of each day's full-term premium.
pub proof fn each_day_keeps_its_premium(chain: [Line]) {
  require is_chain(chain)

  spec latest = chain[chain.size - 1].cover()
  claim latest.cent_days() == sum_of_days(chain, latest.term.ends.day_number())

  adds_up_until(chain, latest.term.ends.day_number())
}

proof fn adds_up_until(chain: [Line], end: Int) {
  require is_chain(chain) and end >= chain[chain.size - 1].cover().from.day_number()

  spec latest = chain[chain.size - 1].cover()
  claim sum_of_days(chain, end)
    == latest.earlier_cent_days + latest.full_term_cents * (end - latest.from.day_number())

  decreases (chain.size, end - latest.from.day_number())

  if end > latest.from.day_number() {
    adds_up_until(chain, end - 1)
  } else {
    leaves_earlier_days(chain, end)
    if chain.size > 1 { adds_up_until(chain[..chain.size - 1], end) }
  }
}

proof fn leaves_earlier_days(chain: [Line], end: Int) {
  require chain.size > 0 and end <= chain[chain.size - 1].cover().from.day_number()
  claim sum_of_days(chain, end)
    == if chain.size == 1 { 0 } else { sum_of_days(chain[..chain.size - 1], end) }
  decreases max(end - first_day(chain), 0)

  if end > first_day(chain) { leaves_earlier_days(chain, end - 1) }
}

// Adds up the full-term premium of each day from the joining to the one before the day number
// `end`.
spec fn sum_of_days(chain: [Line], end: Int) -> Int {
  decreases max(end - first_day(chain), 0)

  if end <= first_day(chain) { return 0 }
  sum_of_days(chain, end - 1) + full_term_on(chain, end - 1)
}

spec fn first_day(chain: [Line]) -> Int { chain.first()?.cover().from.day_number() else 0 }

// That of the latest addition or move that's dated on or before this day.
spec fn full_term_on(chain: [Line], day: Int) -> Int {
  last = chain.last() else return 0
  if last.cover().from.day_number() <= day { return last.cover().full_term_cents }
  full_term_on(chain[..chain.size - 1], day)
}

spec fn highest_full_term(chain: [Line]) -> Int {
  last = chain.last() else return 0
  max(highest_full_term(chain[..chain.size - 1]), last.cover().full_term_cents)
}

// The day number of the latest addition.
spec fn joining_day(history: [Line]) -> Int {
  last = history.last() else return 0
  if last is :add(joined) { return joined.cover.from.day_number() }
  joining_day(history[..history.size - 1])
}

// How often this day was charged for, less how often it was given back. An addition is charged from
// its date to the end of the term, and a removal gives back from its date to the end. A move
// only changes the price of days that were paid for.
spec fn times_paid(history: [Line], day: Date) -> Int {
  history.sum(line => match line {
    :add(joined) => if days(joined.cover.from, day) >= 0 { 1 } else { 0 }
    :remove(left) => if days(left.cancellation.on, day) >= 0 { -1 } else { 0 }
    :move(_) => 0
  })
}
