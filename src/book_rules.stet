// The rules on how one change may edit the book. `State.rules` applies them to every change.
part of book

pub fn Book.keeps_policies(self, before: Book) -> Bool {
  @policies.all_changes(before.policies, (_, was, now) => {
    now is some(policy) and (was is none or was?.term == policy.term)
  })
}

// Whether a change altered no quote, and made any new one under this version of the rate table.
pub fn Book.alters_no_quotes(self, before: Book, rate_version: Int) -> Bool {
  @quotes.all_changes(before.quotes, (_, was, now) => {
    now is not some(issued) or (was is none and issued.quote.rate_version == rate_version)
  })
}

// Whether no quote that a change removed is an endorsement.
pub fn Book.keeps_accepted_quotes(self, before: Book) -> Bool {
  @quotes.all_changes(before.quotes, ((owner, number, id), was, _) => {
    was is not some(issued) or not @is_endorsement(owner, number, issued.endorsement, id)
  })
}

pub fn Book.keeps_endorsements(self, before: Book) -> Bool {
  @endorsements.all_old_rows(before.endorsements, _ => false)
}

// Whether each vehicle that a change touched went on from where it stood.
pub fn Book.keeps_vehicles_in_order(self, before: Book) -> Bool {
  @vehicles.all_changes(before.vehicles, ((owner, number, _), was, now) => {
    now is some(line) and before.lets_follow(owner, number, was, line)
  })
}

fn Book.lets_follow(self, owner: Str, number: Str, last: Line?, line: Line) -> Bool {
  claim if last == @vehicles.row((owner, number, line.vin())) {
    result == @may_be_next(owner, number, line)
  }

  line.may_follow(find_standing(@stints, owner, number, last, line.effective()))
}

// Whether a change saved just the stints that its moves ended.
pub fn Book.saves_ended_stints(self, before: Book) -> Bool {
  claim if @has_stints_since(before) { result }

  are_ended = @stints.all_changes(before.stints, ((owner, number, vin, nth), _, now) => {
    @vehicles.get((owner, number, vin)) is some(line)
      and line.ended_stint(before.vehicles.get((owner, number, vin))) is some(ended)
      and nth == ended.0
      and now == ended.1
  })

  are_ended and @vehicles.all_changes(before.vehicles, ((owner, number, vin), was, now) => {
    now?.ended_stint(was) is not some((nth, stint))
      or @stints.get((owner, number, vin, nth)) == stint
  })
}

// Whether each policy counts its endorsements, which are numbered from 1 with no gaps.
pub fn Book.numbers_endorsements(self, before: Book) -> Bool {
  are_next = @endorsements.all_changes(before.endorsements, ((owner, number, nth), _, _) => {
    before.endorsement_count(owner, number) == nth - 1 and @endorsement_count(owner, number) == nth
  })

  are_next and @policies.all_changes(before.policies, ((owner, number), _, _) => {
    count = @endorsement_count(owner, number)
    was = before.endorsement_count(owner, number)
    count == was or (count - 1 == was and @endorsements.has((owner, number, count)))
  })
}

fn Book.endorsement_count(self, owner: Str, number: Str) -> Size {
  @policies.get((owner, number))?.endorsements else 0
}

// Whether each new endorsement is a quote that was priced for its place in that policy's history,
// under this version of the rate table.
pub fn Book.endorses_open_quotes(self, before: Book, rate_version: Int) -> Bool {
  @endorsements.all_changes(before.endorsements, ((owner, number, nth), _, now) => {
    now is some(endorsement) and @quote_is(owner, number, endorsement.quote_id, issued => {
      issued.endorsement == nth and issued.quote.rate_version == rate_version
    })
  })
}

// Whether no new endorsement removes or moves a vehicle as of more than 60 days before `today`.
pub fn Book.endorses_timely_changes(self, before: Book, today: Date) -> Bool {
  @endorsements.all_changes(before.endorsements, ((owner, number, _), _, now) => {
    now is some(endorsement) and @quote_is(owner, number, endorsement.quote_id, issued => {
      issued.quote.lines.all(line => match line {
        :add(_) => true
        :remove(left) => today.day_number() - left.cancellation.on.day_number() <= 60
        :move(moved) => today.day_number() - moved.cover.from.day_number() <= 60
      })
    })
  })
}

// Whether each line of a new endorsement went on from where its vehicle stood, and is now that
// vehicle's latest change.
pub fn Book.applies_endorsements(self, before: Book) -> Bool {
  @endorsements.all_changes(before.endorsements, ((owner, number, _), _, now) => {
    now is some(endorsement) and @quote_is(owner, number, endorsement.quote_id, issued => {
      quote.has_distinct_vins(issued.quote.lines) and issued.quote.lines.all(line => {
        before.lets_follow(owner, number, before.vehicles.get((owner, number, line.vin())), line)
          and @vehicles.get((owner, number, line.vin())) == line
      })
    })
  })
}

// Whether each vehicle that a change touched is on the endorsement that it gave that policy.
pub fn Book.endorses_fleet_changes(self, before: Book) -> Bool {
  @vehicles.all_changes(before.vehicles, ((owner, number, vin), _, _) => {
    nth = @endorsement_count(owner, number)
    nth > before.endorsement_count(owner, number)
      and @endorsements.get((owner, number, nth)) is some(endorsement)
      and @quote_is(
        owner,
        number,
        endorsement.quote_id,
        issued => issued.quote.lines.any(line => line.vin() == vin),
      )
  })
}

// Whether the list has just the unaccepted quotes, among those that a change touched.
pub fn Book.lists_unaccepted_quotes(self, before: Book) -> Bool {
  @quotes.all_changes(
    before.quotes,
    ((owner, number, id), _, _) => @is_listed_rightly(owner, number, id),
  )
    and @unaccepted.all_changes(
      before.unaccepted,
      ((owner, id, number), _, _) => @is_listed_rightly(owner, number, id),
    )
    and @endorsements.all_changes(before.endorsements, ((owner, number, _), _, now) => {
      now is some(endorsement) and @is_listed_rightly(owner, number, endorsement.quote_id)
    })
}

fn Book.is_listed_rightly(self, owner: Str, number: Str, id: Str) -> Bool {
  @unaccepted.get((owner, id, number)) == @changes_to_list(owner, number, id)
}

// Whether the totals moved by as much as the list did.
pub fn Book.totals_unaccepted_quotes(self, before: Book) -> Bool {
  @unaccepted.total_change(before.unaccepted, changes => changes)
    == @unaccepted_totals.total_change(before.unaccepted_totals, total => total)
}

// Whether each broker that got a quote is left with at most 200,000 unaccepted changes. One whose
// quotes from the first release are over that can't go further over.
pub fn Book.limits_unaccepted_quotes(self, before: Book) -> Bool {
  @quotes.all_changes(before.quotes, ((owner, _, _), _, now) => {
    now is none or @unaccepted_total(owner) <= max(200_000, before.unaccepted_total(owner))
  })
}

// Returns false if there's no such quote. A quote can be large, so this doesn't copy it.
inline fn Book.quote_is(self, owner: Str, number: Str, id: Str, holds: fn(Issued) -> Bool) -> Bool {
  @quotes.read((owner, number, id), issued => holds(issued)) else false
}

// What's true of the whole book after every change. The proofs of the rules above start from it.
pub spec fn Book.is_valid(self) -> Bool {
  @has_valid_endorsements()
    and @has_valid_fleets()
    and @has_valid_stints()
    and @has_valid_quotes()
    and @has_valid_list()
}

pub proof fn a_new_book_is_valid() { claim Book.new().is_valid() }

// A policy has just the endorsements that it counts.
spec fn Book.has_valid_endorsements(self) -> Bool {
  every owner: Text, number: Text, nth: Int {
    (@endorsements.row((owner, number, nth)) is not none)
      == (@policies.row((owner, number)) is some(policy) and 1 <= nth <= policy.endorsements)
  }
}

// Each vehicle is kept under its own VIN, and was priced for its policy's term.
spec fn Book.has_valid_fleets(self) -> Bool {
  every owner: Text, number: Text, vin: Text {
    if @vehicles.row((owner, number, vin)) is some(line) {
      @policies.row((owner, number)) is some(policy)
        and line.vin() == vin
        and line.term() == policy.term
    }
  }
}

// Each stint was priced for its policy's term.
spec fn Book.has_valid_stints(self) -> Bool {
  every owner: Text, number: Text, vin: Text, nth: Int {
    if @stints.row((owner, number, vin, nth)) is some(stint) {
      @policies.row((owner, number)) is some(policy) and stint.cover.term == policy.term
    }
  }
}

// No quote is waiting for a later endorsement than the next, and one that could be the next fits
// the fleet.
spec fn Book.has_valid_quotes(self) -> Bool {
  every owner: Text, number: Text, id: Text {
    if @quotes.row((owner, number, id)) is some(issued) {
      @policies.row((owner, number)) is some(policy)
        and 1 <= issued.endorsement <= policy.endorsements + 1
        and (issued.endorsement <= policy.endorsements or @fits(owner, number, issued.quote.lines))
    }
  }
}

// Each endorsement's quote is still saved, and isn't on the list of those that can be dropped.
spec fn Book.has_valid_list(self) -> Bool {
  every owner: Text, number: Text, nth: Int {
    if @endorsements.row((owner, number, nth)) is some(endorsement) {
      @quotes.row((owner, number, endorsement.quote_id)) is some(issued)
        and issued.endorsement == nth
        and @unaccepted.row((owner, endorsement.quote_id, number)) is none
    }
  }
}

// Whether these lines could be this policy's next endorsement.
pub spec fn Book.fits(self, owner: Text, number: Text, lines: [Line]) -> Bool {
  @policies.row((owner, number)) is some(policy)
    and quote.are_distinct(lines)
    and every line in lines {
      line.term() == policy.term and @may_be_next(owner, number, line)
    }
}

pub spec fn Book.may_be_next(self, owner: Text, number: Text, line: Line) -> Bool {
  last = @vehicles.row((owner, number, line.vin()))
  line.may_follow(standing_in(@stints, owner, number, last, line.effective()))
}

// Whether each vehicle is as it was, or has had one change that could be its next.
spec fn Book.has_gone_on_from(self, was: Book) -> Bool {
  every owner: Text, number: Text, vin: Text {
    now = @vehicles.row((owner, number, vin))
    now == was.vehicles.row((owner, number, vin))
      or (now is some(line) and line.vin() == vin and was.may_be_next(owner, number, line))
  }
}
