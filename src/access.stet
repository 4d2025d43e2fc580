// Who may call. Each handler's first parameter is one of these callers.
import error
import server/api_keys
import server/http
import server/verbs
import ./state { database }

pub const actuary_role = 1
pub const admin_role = 2

// Someone at the insurer who manages its brokers.
pub type Admin = http.Staff<Text>

// Someone at the insurer who publishes rate tables. An admin can do that too.
pub type Actuary = verbs.HasRole<Text, actuary_role>

// A broker's system, which has sent one of that broker's keys.
pub check Broker { pub readonly id: Text, pub readonly caller: http.SignedIn<Text> }

// The options of the routes that take a Broker. They refuse a session, and other routes refuse a
// key.
pub const for_brokers = http.Options { caller_kinds: ["team_key"] }

pub Broker is verbs.Caller<Text> {
  checks = ["broker"]
  fn admit(take by: http.SignedIn<Text>, _given: (), edit _tx: verbs.NoDatabase) -> Broker {
    id = api_keys.team_of(database.members(), by) else fail error.forbidden(code: "not_a_broker")
    Broker { id, caller: by }
  }
}
