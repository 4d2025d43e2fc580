// Proves that brokers are kept apart. A handler can reach the tables only by the methods that take
// a Broker, so give each new one a case in `Call`. Nothing calls this code.
part of book

// These are all of those methods but the two that return a page, since a proof can't tell which
// rows a page has. They claim that each item is the broker's own.
pub type Call =
  | policy
  | last_change(vin: Text)
  | standing(vin: Text, on: Date)
  | quote(id: Text)
  | status(id: Text, rate_version: Int, today: Date)
  | history
  | unaccepted_changes
  | oldest_unaccepted
  | add_policy(term: Term)
  | issue(id: Text, priced: Quote, at: Moment)
  | drop_quote(id: Text)
  | accept(id: Text, rate_version: Int, at: Moment)

type Outcome =
  | policy(Policy)
  | line(Line?)
  | standing(Standing)
  | issued(Issued)
  | status(Status)
  | history(List<Endorsement>)
  | count(Int)
  | oldest((Text, Text)?)
  | done
  | refused(error.Error)

fn Book.answer(edit self, broker: Broker, number: Code, call: Call) -> Outcome {
  claim leaves_others_alone(broker.id, self, old self)

  match call {
    :policy => :policy(@policy(broker, number))
    :last_change(vin) => :line(@last_change(broker, number, vin))
    :standing(vin, on) => :standing(@standing(broker, number, vin, on))
    :quote(id) => :issued(@quote(broker, number, id))
    :status(id, rate_version, today) => :status(@status(broker, number, id, rate_version, today))
    :history => :history(@history(broker, number))
    :unaccepted_changes => :count(@unaccepted_changes(broker))
    :oldest_unaccepted => :oldest(@oldest_unaccepted(broker))
    :add_policy(term) => :policy(@add_policy(broker, number, term))
    :issue(id, priced, at) => :issued(@issue(broker, number, id, priced, at))
    :drop_quote(id) => {
      @drop_quote(broker, number, id)
      :done
    }
    :accept(id, rate_version, at) => :issued(@accept(broker, number, id, rate_version, at))
  }
}

fn Book.outcome(edit self, broker: Broker, number: Code, call: Call) -> Outcome {
  @answer(broker, number, call) catch refusal { :refused(refusal) }
}

// Whether this broker has the same rows in both books. Everyone else's may differ in any way.
spec fn agree_on(owner: Text, one: Book, other: Book) -> Bool {
  one.policies.count_in(:under(owner)) == other.policies.count_in(:under(owner))
    and every number: Text {
      one.policies.row((owner, number)) == other.policies.row((owner, number))
    }
    and every number: Text, id: Text {
      one.quotes.row((owner, number, id)) == other.quotes.row((owner, number, id))
    }
    and every number: Text, nth: Int {
      one.endorsements.row((owner, number, nth)) == other.endorsements.row((owner, number, nth))
    }
    and every number: Text, vin: Text {
      one.vehicles.row((owner, number, vin)) == other.vehicles.row((owner, number, vin))
    }
    and every number: Text, vin: Text, nth: Int {
      one.stints.row((owner, number, vin, nth)) == other.stints.row((owner, number, vin, nth))
    }
    and agree_on_unaccepted(owner, one, other)
}

spec fn agree_on_unaccepted(owner: Text, one: Book, other: Book) -> Bool {
  one.unaccepted_totals.row(owner) == other.unaccepted_totals.row(owner)
    and every id: Text, number: Text {
      one.unaccepted.row((owner, id, number)) == other.unaccepted.row((owner, id, number))
    }
}

pub spec fn leaves_others_alone(owner: Text, now: Book, was: Book) -> Bool {
  every other: Text {
    if other != owner { agree_on(other, now, was) }
  }
}

// Other brokers' rows make no difference to an answer or a refusal, or to what the call saves.
pub fn sees_no_other_broker(
  edit one: Book,
  edit other: Book,
  broker: Broker,
  number: Code,
  call: Call,
) -> ProofOnly<Bool> fails nothing {
  proved require one.is_valid() and agree_on(broker.id, one, other)
  claim result

  prove one.oldest_unaccepted(broker) == other.oldest_unaccepted(broker)
  prove every vehicle: Vehicle, on: Date {
    rewound(one.stints, broker.id, number, vehicle, on)
      == rewound(other.stints, broker.id, number, vehicle, on)
  } by {
    rewinds_alike(one.stints, other.stints, broker.id, number, vehicle, on)
  }

  first = one.outcome(broker, number, call)
  second = other.outcome(broker, number, call)

  // Taking the harder calls one at a time keeps the search short.
  prove if call is :policy | :last_change(_) | :quote(_) { identical(first, second) }
  prove if call is :standing(_, _) { identical(first, second) }
  prove if call is :status(_, _, _) { identical(first, second) }
  prove if call is :accept(_, _, _) { identical(first, second) }
  prove if call is :drop_quote(_) { agree_on(broker.id, one, other) }
  prove if call is :accept(_, _, _) { agree_on(broker.id, one, other) }
  proof_only(identical(first, second) and agree_on(broker.id, one, other))
}

// No call adds, alters or removes a row of any other broker's.
pub fn changes_no_other_broker(
  edit book: Book,
  broker: Broker,
  number: Code,
  call: Call,
  someone_else: Text,
) fails nothing {
  claim if someone_else != broker.id { agree_on(someone_else, book, old book) }

  _ = book.outcome(broker, number, call)
}
