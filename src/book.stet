// The brokers' policies. The tables are private, and each method reaches only the rows of the
// Broker that it's given, so a handler can't touch another broker's.
import error
import server/store
import ./access { Broker }
import ./paging { Paging }
import ./premium { Term }
import ./rating { Code }

const max_policies_per_broker = 100_000

pub data Policy { term: Term }

// Every key begins with the broker's id and the policy's number.
pub type Book { policies: store.Table<(Text, Text), Policy> = store.Table() }

pub Book is store.Tables { may edit }

pub fn Book.new() -> Book { Book {} }

// Another broker's policy gets 404, as if it didn't exist.
pub fn Book.policy(self, broker: Broker, number: Str) -> Policy {
  error.found(@policies.get((broker.id, number)))
}

pub fn Book.policy_page(self, broker: Broker, wanted: Paging) -> store.Page<(Text, Policy)> {
  @policies.all()
    .under(broker.id)
    .page(wanted.from, wanted.limit, ((_, number), policy) => { some((copy number, copy policy)) })
}

pub fn Book.add_policy(edit self, broker: Broker, number: Code, term: Term) -> Policy {
  if @policies.has((broker.id, number)) {
    fail error.conflict("You already have a policy with that number.", code: "number_taken")
  }

  if @policies.count_under(broker.id) >= max_policies_per_broker {
    fail error.conflict("You have too many policies.", code: "too_many_policies")
  }

  policy = Policy { term }
  @policies.insert((broker.id, number), policy)
  policy
}
