// The rules on how one change may edit the book. `State.rules` applies them to every change.
part of book

pub fn Book.keeps_policies(self, before: Book) -> Bool {
  @policies.all_changes(before.policies, (_, was, now) => {
    now is some(policy) and (was is none or was?.term == policy.term)
  })
}

// Whether a change only added quotes, and made them under this version of the rate table.
pub fn Book.only_adds_quotes(self, before: Book, rate_version: Int) -> Bool {
  @quotes.all_changes(before.quotes, (_, was, now) => {
    was is none and now is some(issued) and issued.quote.rate_version == rate_version
  })
}

pub fn Book.keeps_endorsements(self, before: Book) -> Bool {
  @endorsements.all_old_rows(before.endorsements, _ => false)
}

// Whether each vehicle that a change touched went on from where it stood.
pub fn Book.keeps_vehicles_in_order(self, before: Book) -> Bool {
  @vehicles.all_changes(
    before.vehicles,
    (_, was, now) => now is some(line) and line.may_follow(was),
  )
}

// Whether each policy counts its endorsements, which are numbered from 1 with no gaps.
pub fn Book.numbers_endorsements(self, before: Book) -> Bool {
  are_next = @endorsements.all_changes(before.endorsements, ((owner, number, nth), _, _) => {
    before.endorsement_count(owner, number) == nth - 1 and @endorsement_count(owner, number) == nth
  })

  are_next and @policies.all_changes(before.policies, ((owner, number), _, _) => {
    count = @endorsement_count(owner, number)
    was = before.endorsement_count(owner, number)
    count == was or (count - 1 == was and @endorsements.has((owner, number, count)))
  })
}

fn Book.endorsement_count(self, owner: Str, number: Str) -> Size {
  @policies.get((owner, number))?.endorsements else 0
}

// Whether each new endorsement is a quote that was priced for its place in that policy's history,
// under this version of the rate table.
pub fn Book.endorses_open_quotes(self, before: Book, rate_version: Int) -> Bool {
  @endorsements.all_changes(before.endorsements, ((owner, number, nth), _, now) => {
    now is some(endorsement) and @quote_is(owner, number, endorsement.quote_id, issued => {
      issued.endorsement == nth and issued.quote.rate_version == rate_version
    })
  })
}

// Whether each line of a new endorsement went on from where its vehicle stood, and is now that
// vehicle's latest change.
pub fn Book.applies_endorsements(self, before: Book) -> Bool {
  @endorsements.all_changes(before.endorsements, ((owner, number, _), _, now) => {
    now is some(endorsement) and @quote_is(owner, number, endorsement.quote_id, issued => {
      quote.has_distinct_vins(issued.quote.lines) and issued.quote.lines.all(line => {
        line.may_follow(before.vehicles.get((owner, number, line.vin())))
          and @vehicles.get((owner, number, line.vin())) == line
      })
    })
  })
}

// Whether each vehicle that a change touched is on the endorsement that it gave that policy.
pub fn Book.endorses_fleet_changes(self, before: Book) -> Bool {
  @vehicles.all_changes(before.vehicles, ((owner, number, vin), _, _) => {
    nth = @endorsement_count(owner, number)
    nth > before.endorsement_count(owner, number)
      and @endorsements.get((owner, number, nth)) is some(endorsement)
      and @quote_is(
        owner,
        number,
        endorsement.quote_id,
        issued => issued.quote.lines.any(line => line.vin() == vin),
      )
  })
}

// Returns false if there's no such quote. A quote can be large, so this doesn't copy it.
inline fn Book.quote_is(self, owner: Str, number: Str, id: Str, holds: fn(Issued) -> Bool) -> Bool {
  @quotes.read((owner, number, id), issued => holds(issued)) else false
}
