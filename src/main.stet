// A service that quotes adding, moving and removing fleet vehicles during a policy's term.
// NOTES.md lists the rules that must always hold, and README.md says what checks each of them.

import cores
import settings
import system
import server/auth
import server/config
import server/http
import server/members
import server/rules
import server/saved_state
import ./access
import ./accounts
import ./brokers
import ./history
import ./policies
import ./quotes
import ./rate_tables
import ./state { database }

fn add_routes(edit router: http.Router<Text>) {
  accounts.add_routes(edit router)
  brokers.add_routes(edit router)
  rate_tables.add_routes(edit router)
  router.with(access.for_brokers, group => {
    policies.add_routes(edit group)
    quotes.add_routes(edit group)
    history.add_routes(edit group)
  })

  router.health("/healthz", () => true)
}

fn sign_in(request: http.SignInRequest) -> auth.SignIn<Text> {
  members.identify_caller(request, database.members())
}

// Only a write that succeeds keeps its idempotency key, and the limits on a broker's policies and
// quotes already bound those. The store's own limit would stop a busy broker well short of them.
const store_options = saved_state.Options { max_idempotency_keys_per_caller: system.no_limit }

// Quotes that the first release saved count like any others, even on a server that they've filled.
fn list_saved_quotes() {
  for batch in database.state().book.batches_to_list() {
    database.change(rules.no_caller(), (state, tx) => {
      tx.allow_when_full()
      state.book.list_saved_quotes(batch)
    })
  }
}

fn main() {
  system.private_file_modes()  // so that this machine's other users can't read what it saves
  host = settings.host("HOST") else "127.0.0.1"
  port = settings.port("PORT") else 8080
  http_config = http.Config {
    max_body: 65_536,
    staff_role: access.admin_role,
    logged_params: ["id", "key_id"],
  }

  // Check the settings first, since opening the data may upgrade it, and that can't be undone.
  http_config.validate(host)
  with saved_state.Store = database.open(store_options) {
    accounts.replace_admin_from_env()
    list_saved_quotes()
    cores.each(config.core_count(port), _ => {
      http.serve(
        host,
        port,
        http_config,
        sign_in,
        http.coded_errors,
        add_routes,
        store: database.upkeep(),
      )
    })
  }
}
