// Starts and calls the built server, for the scripts.
import exec
import json
import settings
import web

const admin_password = "a long password"

pub const van_rates =
  `{"annual_base_cents":{"van":365000},"territories":["city"],"factor_tables":[],`
    + `"minimum_earned_percent":25}`

// `memory` is the server's limit, such as "512M". Without one, it may use the whole machine's.
pub fn start(memory: Setting? = none) -> exec.Child {
  program = settings.program("PROGRAM") else panic("PROGRAM isn't set")
  var variables: List<exec.EnvVar> = [
    exec.EnvVar { name: "ADMIN_NAME", value: "root" },
    exec.EnvVar { name: "ADMIN_PASSWORD", value: admin_password },
  ]

  if memory is some(limit) {
    variables.push(exec.EnvVar { name: "STET_MEMORY", value: limit })
  }

  options = exec.Start {
    output: :pipe,
    error: :inherit,
    settings: variables,
    overrides: exec.any_environment(),
  }

  :started(server) = exec.start(program, options) else panic("the server didn't start")
  if Exec.stream(server, :output)?.next() is none { panic("the server didn't start") }
  server
}

pub fn check(holds: Bool, what: Str) {
  if not holds { panic("expected that {what}") }
}

pub fn post(
  client: web.Client,
  path: Url,
  body: Str,
  status: Int,
  headers: [(Str, Str)] = [],
) -> json.Doc {
  request = web.Request { method: "POST", headers, body: :bytes("application/json", body.bytes) }
  :response(reply) = client.send(path, request) else panic("there was no reply")
  check(reply.status == status, "{reply.status} {reply.lossy_text().first_bytes(200)} is {status}")
  reply.json()
}

// Returns the first admin's client.
pub fn log_in(url: Url) -> web.Client {
  login = json.object().put("name", "root").put("password", admin_password).finish()
  token = post(web.Client { site: web.site(url) }, "/login", login, 200).at("token").text()
  web.Client { site: web.site(url), auth: web.bearer_from_secret(token, url) }
}

// Adds a broker who has the policy CA-1, and returns its system.
pub fn new_broker(admin: web.Client, url: Url, name: Str) -> web.Client {
  id = post(admin, "/brokers", json.object().put("name", name).finish(), 201).at("id").text()
  key = post(admin, "/brokers/{id}/keys", `{"label":"office"}`, 201).at("key").text()
  broker = web.Client { site: web.site(url), auth: web.bearer_from_secret(key, url) }
  _ = post(broker, "/policies", `{"number":"CA-1","starts":"2027-01-01"}`, 201)
  broker
}
