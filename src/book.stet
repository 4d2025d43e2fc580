// The brokers' policies and quotes. The tables are private, and each method reaches only the rows
// of the Broker that it's given, so a handler can't touch another broker's.
import error
import server/store
import ./access { Broker }
import ./paging { Paging }
import ./premium { Term }
import ./quote { Line, Quote }
import ./rating { Code }

const max_policies_per_broker = 100_000

pub data Policy { term: Term }

// A quote as it was given to the broker.
pub data Issued { quote: Quote, at: Moment }

// Every key begins with the broker's id and the policy's number.
pub type Book {
  policies: store.Table<(Text, Text), Policy> = store.Table(),
  quotes: store.Table<(Text, Text, Text), Issued> = store.Table(),  // by id
  vehicles: store.Table<(Text, Text, Text), Line> = store.Table(),  // Each VIN's latest change.
}

pub Book is store.Tables { may edit }

pub fn Book.new() -> Book { Book {} }

// Another broker's policy gets 404, as if it didn't exist.
pub fn Book.policy(self, broker: Broker, number: Str) -> Policy {
  error.found(@policies.get((broker.id, number)))
}

pub fn Book.policy_page(self, broker: Broker, wanted: Paging) -> store.Page<(Text, Policy)> {
  @policies.all()
    .under(broker.id)
    .page(wanted.from, wanted.limit, ((_, number), policy) => { some((copy number, copy policy)) })
}

pub fn Book.add_policy(edit self, broker: Broker, number: Code, term: Term) -> Policy {
  if @policies.has((broker.id, number)) {
    fail error.conflict("You already have a policy with that number.", code: "number_taken")
  }

  if @policies.count_under(broker.id) >= max_policies_per_broker {
    fail error.conflict("You have too many policies.", code: "too_many_policies")
  }

  policy = Policy { term }
  @policies.insert((broker.id, number), policy)
  policy
}

pub fn Book.last_change(self, broker: Broker, number: Str, vin: Str) -> Line? {
  @vehicles.get((broker.id, number, vin))
}

pub fn Book.quote(self, broker: Broker, number: Str, id: Str) -> Issued {
  error.found(@quotes.get((broker.id, number, id)))
}

pub fn Book.issue(
  edit self,
  broker: Broker,
  number: Str,
  id: Str,
  take priced: Quote,
  at: Moment,
) -> Issued {
  issued = Issued { quote: priced, at }
  @quotes.insert((broker.id, number, id), issued)
  issued
}

// Whether a change only added quotes, and made them under this version of the rate table.
pub fn Book.only_adds_quotes(self, before: Book, rate_version: Int) -> Bool {
  @quotes.all_changes(before.quotes, (_, was, now) => {
    was is none and now is some(issued) and issued.quote.rate_version == rate_version
  })
}
