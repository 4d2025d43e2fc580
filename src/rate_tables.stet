// The routes by which an actuary publishes rate tables.
import error
import json { Json }
import server/http { Created, Reply, Request, Response }
import server/verbs { Verbs }
import ./access { Actuary }
import ./rating { RateTable }
import ./state { database, Published, State }

pub fn add_routes(edit router: http.Router<Text>) {
  router.with(http.Options { max_body: 2 << 20, cpu: 2s }, group => {
    group.write("POST /rate-tables", publish)
    group.read("GET /rate-tables/current", show_current)
    group.read("GET /rate-tables/:version", show)
  })
}

data VersionView is Json { version: Int, published_at: Moment }

fn publish(actuary: Actuary, request: Request, rates: RateTable) -> Response {
  if rates.find_stray_name() is some(at) {
    reason = error.bad_request("names a class or territory that isn't listed", code: "stray_name")
    fail error.with_field(reason, "factor_tables[{at}].factors")
  }

  database.write(request, actuary.caller, (state, tx) => {
    state.rate_version += 1
    published = Published { rates, at: tx.now, by: tx.user_id }
    state.rate_tables.insert(state.rate_version, published)
    Created(VersionView { version: state.rate_version, published_at: tx.now }).respond()
  })
}

data TableView is Json { version: Int, published_at: Moment, published_by: Text, rates: RateTable }

fn view(state: State, version: Int) -> TableView {
  Published { rates, at, by } = error.found(state.rate_tables.get(version))
  TableView { version, published_at: at, published_by: by, rates }
}

fn show_current(_: Actuary, request: Request) -> TableView {
  database.read(request, state => view(state, state.rate_version))
}

fn show(_: Actuary, request: Request, version: Int) -> TableView {
  database.read(request, state => view(state, version))
}
