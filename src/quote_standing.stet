// Where a vehicle stands on a policy, which is what its next change is priced from.
//
// A change undoes the vehicle's moves that are dated on or after it. So a removal may undo several,
// and a move replaces one of its own date. Nothing that's saved is altered by that. The change goes
// on from the vehicle's *basis*, which is the vehicle as it was before those moves, and its amount
// settles up with all that was paid. book_stints.stet saves what it takes to find the basis.
part of quote

// Where a vehicle stands for a change of a given date. `left` has its first day without cover.
pub type Standing = never_joined | left(Date) | on_policy(OnPolicy)

// `latest` is the vehicle as its latest change left it, and so says what it has paid. `basis` is
// the vehicle without the moves that the change undoes. They're the same if it undoes none.
pub data OnPolicy { latest: Vehicle, basis: Vehicle }

// A vehicle as its addition, or one of its moves, left it.
pub data Vehicle { vin: Vin, risk: Risk, cover: Cover, joined_under: Minimum, undoable_moves: Size }

// What a vehicle was until one of its moves.
pub data Stint { risk: Risk, cover: Cover }

// Returns where a vehicle stands if its latest change is `last`, and no move is undone.
pub fn Standing.after(last: Line?) -> Standing {
  claim (result is :never_joined) == (last is none)
  claim if last is some(:remove(left)) { result == :left(left.cancellation.on) }
  claim if Vehicle.after(last) is some(latest) {
    result is :on_policy(vehicle) and vehicle.latest == latest and vehicle.basis == latest
  }

  if last is some(:remove(left)) { return :left(left.cancellation.on) }
  latest = Vehicle.after(last) else return :never_joined
  :on_policy(OnPolicy { latest, basis: latest })
}

// Returns the vehicle as its latest change left it, or none if it isn't on the policy.
pub fn Vehicle.after(last: Line?) -> Vehicle? {
  claim (result is not none) == (last is some(:add(_) | :move(_)))
  claim if result is some(vehicle) and last is some(:add(joined)) {
    vehicle.vin == joined.vin
      and vehicle.risk == joined.rating.risk
      and vehicle.cover == joined.cover
      and vehicle.joined_under == joined.rating.minimum()
      and vehicle.undoable_moves == 0
  }

  claim if result is some(vehicle) and last is some(:move(moved)) {
    vehicle.vin == moved.vin
      and vehicle.risk == moved.rating.risk
      and vehicle.cover == moved.cover
      and vehicle.joined_under == moved.joined_under()
      and vehicle.undoable_moves == moved.nth
  }

  match try last {
    :add(joined) => Vehicle {
      vin: joined.vin,
      risk: joined.rating.risk,
      cover: joined.cover,
      joined_under: joined.rating.minimum(),
      undoable_moves: 0,
    }
    :move(moved) => Vehicle {
      vin: moved.vin,
      risk: moved.rating.risk,
      cover: moved.cover,
      joined_under: moved.joined_under(),
      undoable_moves: moved.nth,
    }
    :remove(_) => none
  }
}

pub fn Vehicle.has_move_to_undo(self, on: Date) -> Bool {
  @undoable_moves > 0 and time.days_between(on, @cover.from) >= 0
}

// Undoes the latest move, which ended this stint.
pub fn Vehicle.back_in(self, stint: Stint) -> Vehicle {
  require @undoable_moves > 0

  Vehicle { ..self, risk: stint.risk, cover: stint.cover, undoable_moves: @undoable_moves - 1 }
}

// If this move ends the stint that `last` began, returns the move's number and that stint. One that
// replaces `last` ends none.
pub fn Line.ended_stint(self, last: Line?) -> (Size, Stint)? {
  :move(moved) = self else return none
  Vehicle { risk, cover, undoable_moves, .. } = try Vehicle.after(last)
  if moved.nth > undoable_moves { (moved.nth, Stint { risk, cover }) } else { none }
}

// Whether this may be a vehicle's next change, given where it stands for this one's date. A vehicle
// joins only once its earlier cover has ended. A move or a removal goes on from its basis, and from
// just what it has paid.
pub fn Line.may_follow(self, standing: Standing) -> Bool {
  match self {
    :add(joined) => standing is :never_joined
      or (standing is :left(on) and time.days_between(on, joined.cover.from) >= 0)
    :remove(left) => standing is :on_policy(OnPolicy { latest, basis })
      and left.cancellation.cover == basis.cover
      and left.cancellation.paid_cents() == latest.cover.premium_cents
      and time.days_between(basis.cover.from, left.cancellation.on) >= 0
    :move(moved) => standing is :on_policy(OnPolicy { latest, basis })
      and moved.cover.continues(basis.cover)
      and time.days_between(latest.cover.from, moved.cover.from) >= 0
      and moved.joined_under() == latest.joined_under
      and moved.previous_risk == latest.risk
      and moved.previous_premium_cents == latest.cover.premium_cents
      and moved.is_numbered_next(latest, basis)
  }
}

fn Move.is_numbered_next(self, latest: Vehicle, basis: Vehicle) -> Bool {
  // A quote that was open at the upgrade can still be accepted. Its move can't be undone, so it
  // mustn't come after one that can.
  if @is_from_earlier_release() { return latest.undoable_moves == 0 }
  @nth - 1 == basis.undoable_moves
}
