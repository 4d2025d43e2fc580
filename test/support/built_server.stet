// Starts and calls the built server, for the scripts.
import exec
import json
import settings
import web
import ./bodies { policy_body }

const admin_password = "a long password"

// `memory` is the server's limit, such as "512M". Without one, it may use the whole machine's.
pub fn start(memory: Setting? = none) -> exec.Child {
  program = settings.program("PROGRAM") else panic("PROGRAM isn't set")
  var variables: List<exec.EnvVar> = [
    exec.EnvVar { name: "ADMIN_NAME", value: "root" },
    exec.EnvVar { name: "ADMIN_PASSWORD", value: admin_password },
  ]

  if memory is some(limit) {
    variables.push(exec.EnvVar { name: "STET_MEMORY", value: limit })
  }

  options = exec.Start {
    output: :pipe,
    error: :inherit,
    settings: variables,
    overrides: exec.any_environment(),
  }

  :started(server) = exec.start(program, options) else panic("the server didn't start")
  if Exec.stream(server, :output)?.next() is none { panic("the server didn't start") }
  server
}

pub fn check(holds: Bool, what: Str) {
  if not holds { panic("expected that {what}") }
}

// Posts JSON, under an idempotency key if there is one, and returns the reply whatever its status.
pub fn send(client: web.Client, path: Url, body: Str, key: Str? = none) -> web.Response {
  headers: List<(Str, Str)> = if key is some(text) { [("idempotency-key", text)] } else { [] }
  request = web.Request { method: "POST", headers, body: :bytes("application/json", body.bytes) }
  :response(reply) = client.send(path, request) else panic("there was no reply")
  reply
}

// Returns the JSON of a reply that has to have this status.
pub fn json_of(reply: web.Response, status: Int) -> json.Doc {
  check(reply.status == status, "{reply.status} {reply.lossy_text().first_bytes(200)} is {status}")
  reply.json()
}

pub fn post(client: web.Client, path: Url, body: Str, status: Int, key: Str? = none) -> json.Doc {
  json_of(send(client, path, body, key), status)
}

// Returns the first admin's client.
pub fn log_in(url: Url) -> web.Client {
  login = json.object().put("name", "root").put("password", admin_password).finish()
  token = post(web.Client { site: web.site(url) }, "/login", login, 200).at("token").text()
  web.Client { site: web.site(url), auth: web.bearer_from_secret(token, url) }
}

// Adds a broker who has the policy CA-1, and returns its system.
pub fn new_broker(admin: web.Client, url: Url, name: Str) -> web.Client {
  id = post(admin, "/brokers", json.object().put("name", name).finish(), 201).at("id").text()
  key = post(admin, "/brokers/{id}/keys", `{"label":"office"}`, 201).at("key").text()
  broker = web.Client { site: web.site(url), auth: web.bearer_from_secret(key, url) }
  _ = post(broker, "/policies", policy_body("CA-1", "2027-01-01"), 201)
  broker
}
