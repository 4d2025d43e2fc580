// One vehicle's change, as brokers see it.
import json { Json }
import time { Date }
import ./premium { days }
import ./quote { Line }

pub type Kind = add | remove | move

// `earned_cents` is only for a removal, and `minimum_applied` for a removal or a move. The other
// optional fields are only for a move.
pub data LineView {
  kind: Kind,
  vin: Text,
  class: Text,
  territory: Text,
  previous_class: Text? = none,
  previous_territory: Text? = none,
  effective: Date,
  days_left: Int,
  full_term_cents: Int,
  minimum_earned_cents: Int,
  premium_cents: Int? = none,
  earned_cents: Int? = none,
  minimum_applied: Bool? = none,
  amount_cents: Int,
}

pub LineView is Json { kind as "type" }

// Whether each field is the saved line's own. This calls none of the line's methods, so that a slip
// in one of them makes a proof fail.
pub spec fn LineView.shows(self, line: Line) -> Bool {
  match line {
    :add(added) => @kind is :add
      and @vin == added.vin
      and @class == added.rating.risk.class
      and @territory == added.rating.risk.territory
      and @effective == added.cover.from
      and @days_left == days(added.cover.from, added.cover.term.ends)
      and @full_term_cents == added.cover.full_term_cents
      and @minimum_earned_cents == added.cover.minimum_earned_cents
      and @has_no_move_fields()
      and @earned_cents is none
      and @minimum_applied is none
      and @amount_cents == added.cover.premium_cents
    :remove(removed) => {
      ended = removed.cancellation
      @kind is :remove
        and @vin == removed.vin
        and @class == removed.risk.class
        and @territory == removed.risk.territory
        and @effective == ended.on
        and @days_left == days(ended.on, ended.cover.term.ends)
        and @full_term_cents == ended.cover.full_term_cents
        and @minimum_earned_cents == ended.cover.minimum_earned_cents
        and @has_no_move_fields()
        and @earned_cents is some(earned)
        and earned == ended.cover.premium_cents + ended.undone_cents - ended.return_cents
        and @minimum_applied == ended.is_minimum_applied
        and @amount_cents == -ended.return_cents
    }
    :move(moved) => @kind is :move
      and @vin == moved.vin
      and @class == moved.rating.risk.class
      and @territory == moved.rating.risk.territory
      and @previous_class == moved.previous_risk.class
      and @previous_territory == moved.previous_risk.territory
      and @effective == moved.cover.from
      and @days_left == days(moved.cover.from, moved.cover.term.ends)
      and @full_term_cents == moved.cover.full_term_cents
      and @minimum_earned_cents == moved.cover.minimum_earned_cents
      and @premium_cents == moved.cover.premium_cents
      and @earned_cents is none
      and @minimum_applied == (moved.cover.minimum_earned_cents > moved.cover.pro_rata())
      and @amount_cents == moved.cover.premium_cents - moved.previous_premium_cents
  }
}

spec fn LineView.has_no_move_fields(self) -> Bool {
  @previous_class is none and @previous_territory is none and @premium_cents is none
}

pub fn LineView.of(line: Line) -> LineView {
  claim result.amount_cents == line.amount_cents()
  claim result.shows(line)

  // A broker who checks the spec's rules against just the figures on the line finds them true.
  claim if result.kind is :add { 0 <= result.amount_cents <= result.full_term_cents }
  claim if result.kind is :remove {
    result.amount_cents <= 0
      and result.earned_cents is some(earned)
      and earned >= result.minimum_earned_cents
      and line is :remove(left)
      and earned - result.amount_cents - left.cancellation.undone_cents
        <= max(result.full_term_cents, line.cover().earlier_peak_cents)
  }

  claim if result.premium_cents is some(premium) { premium >= result.minimum_earned_cents }

  match line {
    :add(added) => LineView {
      kind: :add,
      vin: added.vin,
      class: added.rating.risk.class,
      territory: added.rating.risk.territory,
      effective: added.cover.from,
      days_left: added.cover.term.days_left(added.cover.from),
      full_term_cents: added.cover.full_term_cents,
      minimum_earned_cents: added.cover.minimum_earned_cents,
      amount_cents: line.amount_cents(),
    }
    :remove(removed) => {
      ended = removed.cancellation
      LineView {
        kind: :remove,
        vin: removed.vin,
        class: removed.risk.class,
        territory: removed.risk.territory,
        effective: ended.on,
        days_left: ended.cover.term.days_left(ended.on),
        full_term_cents: ended.cover.full_term_cents,
        minimum_earned_cents: ended.cover.minimum_earned_cents,
        earned_cents: ended.earned_cents(),
        minimum_applied: ended.is_minimum_applied,
        amount_cents: line.amount_cents(),
      }
    }
    :move(moved) => LineView {
      kind: :move,
      vin: moved.vin,
      class: moved.rating.risk.class,
      territory: moved.rating.risk.territory,
      previous_class: moved.previous_risk.class,
      previous_territory: moved.previous_risk.territory,
      effective: moved.cover.from,
      days_left: moved.cover.term.days_left(moved.cover.from),
      full_term_cents: moved.cover.full_term_cents,
      minimum_earned_cents: moved.cover.minimum_earned_cents,
      premium_cents: moved.cover.premium_cents,
      minimum_applied: moved.cover.is_minimum_applied(),
      amount_cents: line.amount_cents(),
    }
  }
}
