// What each vehicle was before each of its moves, so that a later change can undo those. A
// vehicle's rows are a stack, whose height is its `undoable_moves`. Any above that are left from
// before it last rejoined, and are never read.
part of book

// Keyed by the broker's id, the policy's number, the VIN and the number of the move that ended it.
type Stints = store.Table<(Text, Text, Text, Int), Stint>

// Returns where a vehicle stands for a change that's dated `on`.
pub fn Book.standing(self, broker: Broker, number: Str, vin: Str, on: Date) -> Standing {
  claim result == @saved_standing(broker.id, number, vin, on)
  claim if @is_valid() and result is :on_policy(OnPolicy { latest, basis }) {
    @saved_policy(broker.id, number) is some(policy)
      and latest.vin == vin
      and basis.cover.term == policy.term
  }

  find_standing(@stints, broker.id, number, @last_change(broker, number, vin), on)
}

// `last` is the vehicle's latest change on the policy.
fn find_standing(stints: Stints, owner: Str, number: Str, last: Line?, on: Date) -> Standing {
  claim result == standing_in(stints, owner, number, last, on)

  // Nothing is priced from a move that would cover no day, unless an earlier release priced it.
  claim if result is :on_policy(OnPolicy { basis, .. }) {
    basis.undoable_moves == 0 or days(basis.cover.from, on) > 0
  }

  latest = Vehicle.after(last) else return Standing.after(last)
  var basis = copy latest
  while basis.has_move_to_undo(on) {
    invariant rewound(stints, owner, number, basis, on)
      == rewound(stints, owner, number, latest, on)

    stint = stints.get((owner, number, basis.vin, basis.undoable_moves))
      else panic("each undoable move has the stint that it ended")
    basis = basis.back_in(stint)
  }

  :on_policy(OnPolicy { latest, basis })
}

pub spec fn Book.saved_standing(self, owner: Text, number: Text, vin: Text, on: Date) -> Standing {
  standing_in(@stints, owner, number, @vehicles.row((owner, number, vin)), on)
}

spec fn standing_in(stints: Stints, owner: Text, number: Text, last: Line?, on: Date) -> Standing {
  line = last else return :never_joined
  latest = Vehicle.after(line) else return :left(line.effective())
  :on_policy(OnPolicy { latest, basis: rewound(stints, owner, number, latest, on) })
}

// The vehicle without its moves that are dated `on` or later, as far as those can be undone.
spec fn rewound(stints: Stints, owner: Text, number: Text, vehicle: Vehicle, on: Date) -> Vehicle {
  claim if have_term(stints, owner, number, vehicle.cover.term) {
    result.cover.term == vehicle.cover.term
  }

  decreases vehicle.undoable_moves

  if vehicle.undoable_moves == 0 or days(vehicle.cover.from, on) > 0 { return vehicle }
  stint = stints.row((owner, number, vehicle.vin, vehicle.undoable_moves)) else return vehicle
  rewound(stints, owner, number, vehicle.back_in(stint), on)
}

spec fn have_term(stints: Stints, owner: Text, number: Text, term: Term) -> Bool {
  every vin: Text, nth: Int {
    if stints.row((owner, number, vin, nth)) is some(stint) { stint.cover.term == term }
  }
}

spec fn agree_on_stints(owner: Text, number: Text, one: Stints, other: Stints) -> Bool {
  every vin: Text, nth: Int {
    one.row((owner, number, vin, nth)) == other.row((owner, number, vin, nth))
  }
}

// A basis depends on no other policy's stints.
proof fn rewinds_alike(
  one: Stints,
  other: Stints,
  owner: Text,
  number: Text,
  vehicle: Vehicle,
  on: Date,
) {
  claim if agree_on_stints(owner, number, one, other) {
    rewound(one, owner, number, vehicle, on) == rewound(other, owner, number, vehicle, on)
  }

  decreases vehicle.undoable_moves

  if vehicle.undoable_moves > 0
      and one.row((owner, number, vehicle.vin, vehicle.undoable_moves)) is some(stint) {
    rewinds_alike(one, other, owner, number, vehicle.back_in(stint), on)
  }
}

// Saves the stints that these lines end. `vehicles` is the fleet before them.
fn save_stints(
  edit stints: Stints,
  vehicles: store.Table<(Text, Text, Text), Line>,
  owner: Str,
  number: Str,
  lines: [Line],
) {
  claim has_saved(stints, old stints, vehicles, owner, number, lines)

  for at, line in lines {
    invariant has_saved(stints, old stints, vehicles, owner, number, lines[..at])

    if line.ended_stint(vehicles.get((owner, number, line.vin()))) is some((nth, stint)) {
      stints.put((owner, number, line.vin(), nth), stint)
    }
  }
}

spec fn has_saved(
  now: Stints,
  was: Stints,
  vehicles: store.Table<(Text, Text, Text), Line>,
  owner: Text,
  number: Text,
  lines: [Line],
) -> Bool {
  (not quote.are_distinct(lines) or every line in lines {
    if line.ended_stint(vehicles.row((owner, number, line.vin()))) is some((nth, stint)) {
      now.row((owner, number, line.vin(), nth)) == stint
    }
  })
    and every o: Text, n: Text, vin: Text, nth: Int {
      now.row((o, n, vin, nth)) == was.row((o, n, vin, nth))
        or (o == owner and n == number and any line in lines {
          line.vin() == vin
            and line.ended_stint(vehicles.row((o, n, vin))) is some(ended)
            and nth == ended.0
            and now.row((o, n, vin, nth)) == ended.1
        })
    }
}

// Whether the stints are as they were, apart from those that the vehicles' new lines have ended.
spec fn Book.has_stints_since(self, was: Book) -> Bool {
  every owner: Text, number: Text, vin: Text, nth: Int {
    last = was.vehicles.row((owner, number, vin))
    saved = @stints.row((owner, number, vin, nth))
    if @vehicles.row((owner, number, vin))?.ended_stint(last) is some((at, stint)) and at == nth {
      saved == stint
    } else {
      saved == was.stints.row((owner, number, vin, nth))
    }
  }
}
