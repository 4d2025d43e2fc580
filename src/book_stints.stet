// What each vehicle was before each of its moves, so that a later change can undo those. A
// vehicle's rows are a stack, whose height is its `undoable_moves`. Any above that are left from
// before it last rejoined, and are never read.
part of book

// Keyed by the broker's id, the policy's number, the VIN and the number of the move that ended it.
type Stints = store.Table<(Text, Text, Text, Int), Stint>

// Returns the vehicle whose latest change is `last`, as if it had no move dated `on` or later.
// That's none if it isn't on the policy.
pub fn Book.basis(self, broker: Broker, number: Str, last: Line?, on: Date) -> Vehicle? {
  find_basis(@stints, broker.id, number, last, on)
}

fn find_basis(stints: Stints, owner: Str, number: Str, last: Line?, on: Date) -> Vehicle? {
  claim result == basis_in(stints, owner, number, last, on)

  var vehicle = try Vehicle.after(last)
  while vehicle.has_move_to_undo(on) {
    invariant rewound(stints, owner, number, vehicle, on)
      == basis_in(stints, owner, number, last, on)

    stint = stints.get((owner, number, vehicle.vin, vehicle.undoable_moves))
      else panic("each undoable move has the stint that it ended")
    vehicle = vehicle.back_in(stint)
  }

  vehicle
}

pub spec fn Book.saved_basis(self, owner: Text, number: Text, last: Line?, on: Date) -> Vehicle? {
  basis_in(@stints, owner, number, last, on)
}

spec fn basis_in(stints: Stints, owner: Text, number: Text, last: Line?, on: Date) -> Vehicle? {
  vehicle = Vehicle.after(last) else return none
  rewound(stints, owner, number, vehicle, on)
}

spec fn rewound(stints: Stints, owner: Text, number: Text, vehicle: Vehicle, on: Date) -> Vehicle {
  decreases vehicle.undoable_moves

  if vehicle.undoable_moves == 0 or days(vehicle.cover.from, on) > 0 { return vehicle }
  stint = stints.row((owner, number, vehicle.vin, vehicle.undoable_moves)) else return vehicle
  rewound(stints, owner, number, vehicle.back_in(stint), on)
}

// Saves the stints that these lines end. `vehicles` is the fleet before them.
fn save_stints(
  edit stints: Stints,
  vehicles: store.Table<(Text, Text, Text), Line>,
  owner: Str,
  number: Str,
  lines: [Line],
) {
  for line in lines {
    if line.ended_stint(vehicles.get((owner, number, line.vin()))) is some((nth, stint)) {
      stints.put((owner, number, line.vin(), nth), stint)
    }
  }
}
