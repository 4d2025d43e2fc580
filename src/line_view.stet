// One vehicle's change, as brokers see it.
import json { Json }
import time { Date }
import ./premium { days }
import ./quote { Line }

pub type Kind = add | remove

// `earned_cents` and `minimum_applied` are only for a removal.
pub data LineView {
  kind: Kind,
  vin: Text,
  class: Text,
  territory: Text,
  effective: Date,
  days_left: Int,
  full_term_cents: Int,
  minimum_earned_cents: Int,
  earned_cents: Int? = none,
  minimum_applied: Bool? = none,
  amount_cents: Int,
}

pub LineView is Json { kind as "type" }

// Whether each field is the saved line's own. This calls none of the line's methods, so that a slip
// in one of them makes a proof fail.
pub spec fn LineView.shows(self, line: Line) -> Bool {
  match line {
    :add(added) => @kind is :add
      and @vin == added.vin
      and @class == added.rating.risk.class
      and @territory == added.rating.risk.territory
      and @effective == added.cover.from
      and @days_left == days(added.cover.from, added.cover.term.ends)
      and @full_term_cents == added.cover.full_term_cents
      and @minimum_earned_cents == added.cover.minimum_earned_cents
      and @earned_cents is none
      and @minimum_applied is none
      and @amount_cents == added.cover.premium_cents
    :remove(removed) => {
      ended = removed.cancellation
      @kind is :remove
        and @vin == removed.vin
        and @class == removed.risk.class
        and @territory == removed.risk.territory
        and @effective == ended.on
        and @days_left == days(ended.on, ended.cover.term.ends)
        and @full_term_cents == ended.cover.full_term_cents
        and @minimum_earned_cents == ended.cover.minimum_earned_cents
        and @earned_cents is some(earned)
        and earned == ended.cover.premium_cents - ended.return_cents
        and @minimum_applied == ended.is_minimum_applied
        and @amount_cents == -ended.return_cents
    }
  }
}

pub fn LineView.of(line: Line) -> LineView {
  claim result.amount_cents == line.amount_cents()
  claim result.shows(line)

  // A broker who checks the spec's rules against just the figures on the line finds them true.
  claim if result.kind is :add { 0 <= result.amount_cents <= result.full_term_cents }
  claim if result.kind is :remove {
    result.amount_cents <= 0
      and result.earned_cents is some(earned)
      and earned >= result.minimum_earned_cents
      and earned - result.amount_cents <= result.full_term_cents
  }

  match line {
    :add(added) => LineView {
      kind: :add,
      vin: added.vin,
      class: added.rating.risk.class,
      territory: added.rating.risk.territory,
      effective: added.cover.from,
      days_left: added.cover.term.days_left(added.cover.from),
      full_term_cents: added.cover.full_term_cents,
      minimum_earned_cents: added.cover.minimum_earned_cents,
      amount_cents: line.amount_cents(),
    }
    :remove(removed) => {
      ended = removed.cancellation
      LineView {
        kind: :remove,
        vin: removed.vin,
        class: removed.risk.class,
        territory: removed.risk.territory,
        effective: ended.on,
        days_left: ended.cover.term.days_left(ended.on),
        full_term_cents: ended.cover.full_term_cents,
        minimum_earned_cents: ended.cover.minimum_earned_cents,
        earned_cents: ended.earned_cents(),
        minimum_applied: ended.is_minimum_applied,
        amount_cents: line.amount_cents(),
      }
    }
  }
}
