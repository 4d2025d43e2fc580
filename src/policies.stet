// The routes by which a broker registers and reads its policies.
import error
import json { Json }
import time { Date }
import server/http { Created, Reply, Request, Response }
import server/verbs { Verbs }
import ./access { Broker }
import ./book { Policy }
import ./line_view { LineView }
import ./paging { Paging }
import ./premium { Months, Term }
import ./rating { Code }
import ./state { database }

pub fn add_routes(edit router: http.Router<Text>) {
  router.write("POST /policies", create)
  router.read("GET /policies", list)
  router.read("GET /policies/:number", show)
  router.read("GET /policies/:number/vehicles", list_vehicles)
}

data PolicyView is Json {
  number: Text,
  starts: Date,
  ends: Date,
  term_months: Int,
  endorsements: Int,
}

fn view(number: Str, policy: Policy) -> PolicyView {
  Term { starts, ends, months } = policy.term
  PolicyView { number, starts, ends, term_months: months, endorsements: policy.endorsements }
}

data NewPolicy is Json { number: Code, starts: Date, term_months: Months = 12 }

fn create(broker: Broker, request: Request, new: NewPolicy) -> Response {
  term = error.check_field("starts", Term.of(new.starts, new.term_months), "is too late")
  database.write(request, broker.caller, (state, _) => {
    Created(view(new.number, state.book.add_policy(broker, new.number, term))).respond()
  })
}

data Policies is Json { policies: List<PolicyView>, next: Text? }

fn list(broker: Broker, request: Request, wanted: Paging) -> Policies {
  database.read(request, state => {
    page = state.book.policy_page(broker, wanted)
    Policies {
      policies: page.items.map(((number, policy)) => view(number, policy)),
      next: page.next,
    }
  })
}

fn show(broker: Broker, request: Request, number: Str) -> PolicyView {
  database.read(request, state => view(number, state.book.policy(broker, number)))
}

data Fleet is Json { vehicles: List<LineView>, next: Text? }

fn list_vehicles(broker: Broker, request: Request, number: Str, wanted: Paging) -> Fleet {
  database.read(request, state => {
    page = state.book.fleet_page(broker, number, wanted)
    Fleet { vehicles: page.items.map(line => LineView.of(line)), next: page.next }
  })
}
