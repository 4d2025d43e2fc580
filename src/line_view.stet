// One vehicle's change, as brokers see it.
import json { Json }
import time { Date }
import ./quote { Line }

pub type Kind = add | remove

// `earned_cents` and `minimum_applied` are only for a removal.
pub data LineView {
  kind: Kind,
  vin: Text,
  class: Text,
  territory: Text,
  effective: Date,
  days_left: Int,
  full_term_cents: Int,
  minimum_earned_cents: Int,
  earned_cents: Int? = none,
  minimum_applied: Bool? = none,
  amount_cents: Int,
}

pub LineView is Json { kind as "type" }

pub fn LineView.of(line: Line) -> LineView {
  claim result.amount_cents == line.amount_cents()

  match line {
    :add(added) => LineView {
      kind: :add,
      vin: added.vin,
      class: added.rating.risk.class,
      territory: added.rating.risk.territory,
      effective: added.cover.from,
      days_left: added.cover.term.days_left(added.cover.from),
      full_term_cents: added.cover.full_term_cents,
      minimum_earned_cents: added.cover.minimum_earned_cents,
      amount_cents: line.amount_cents(),
    }
    :remove(removed) => {
      ended = removed.cancellation
      LineView {
        kind: :remove,
        vin: removed.vin,
        class: removed.risk.class,
        territory: removed.risk.territory,
        effective: ended.on,
        days_left: ended.cover.term.days_left(ended.on),
        full_term_cents: ended.cover.full_term_cents,
        minimum_earned_cents: ended.cover.minimum_earned_cents,
        earned_cents: ended.earned_cents(),
        minimum_applied: ended.is_minimum_applied,
        amount_cents: line.amount_cents(),
      }
    }
  }
}
