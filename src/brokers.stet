// The routes by which an admin sets up brokers, and gives keys to their systems.
import error
import json { Json }
import server/account
import server/api_keys
import server/http { Created, Reply, Request, Response }
import server/members
import server/verbs { Verbs }
import ./access { Admin }
import ./paging { Paging }
import ./state { database, Brokerage, Name, State }

pub fn add_routes(edit router: http.Router<Text>) {
  router.write("POST /brokers", create)
  router.read("GET /brokers", list)
  router.with(members.slow, group => group.write("POST /brokers/:id/keys", create_key))
  router.read("GET /brokers/:id/keys", list_keys)
  router.write("DELETE /brokers/:id/keys/:key_id", revoke_key)
}

data NewBroker is Json { name: Name }
data BrokerView is Json { id: Text, name: Text }

fn create(admin: Admin, request: Request, new: NewBroker) -> Response {
  database.write(request, admin, (state, tx) => {
    id = tx.new_id()
    state.brokers.insert(id, Brokerage { name: new.name })
    Created(BrokerView { id, name: new.name }).respond()
  })
}

data Brokers is Json { brokers: List<BrokerView>, next: Text? }

fn list(_: Admin, request: Request, wanted: Paging) -> Brokers {
  database.read(request, state => {
    page = state.brokers.all().page(wanted.from, wanted.limit, (id, broker) => {
      some(BrokerView { id, name: broker.name })
    })

    Brokers { brokers: page.items, next: page.next }
  })
}

fn check_exists(state: State, id: Str) {
  if not state.brokers.has(id) { fail error.not_found() }
}

data NewKey is Json { label: Name, password: account.Password? }

// The key belongs to the broker and not to the admin, so it works until it's revoked.
fn create_key(
  admin: verbs.HasRole<Text, access.admin_role>,
  request: Request,
  id: Str,
  new: NewKey,
) -> Response {
  api_keys.create(
    request,
    admin.caller,
    new.password,
    new.label,
    database,
    password_grace: 10m,
    (state, _, key) => {
      check_exists(state, id)
      http.json_of(201, key)
    },
    rights: :team(id),
    prefix: "fleet_",
  )
}

data Keys is Json { keys: List<api_keys.Key> }

fn list_keys(_: Admin, id: Str) -> Keys {
  check_exists(database.state(), id)
  Keys { keys: api_keys.list(database.members(), :team(id)) }
}

fn revoke_key(admin: Admin, request: Request, id: Str, key_id: Str) -> Response {
  database.write(request, admin, (_, tx) => {
    api_keys.revoke(edit tx, :team(id), key_id)
    http.empty(204)
  })
}
