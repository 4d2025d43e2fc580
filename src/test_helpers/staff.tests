// What the insurer's staff do in a scene. Each one's password is their name and " password".
import json
import server/scenarios { Reply, TestClient, anonymous, as_user, start }

pub fn try_login(name: Str) -> Reply {
  anonymous().post("/login", "name={name}&password={name}+password", :form)
}

pub fn log_in(name: Str) -> TestClient { as_user(name).with_login(try_login(name)) }

pub fn restart_with_admin(name: Str) {
  start(["ADMIN_NAME={name}", "ADMIN_PASSWORD={name} password"])
}

pub fn is_admin(client: TestClient) -> Bool {
  client.post("/brokers", `{"name":"Bo & Co"}`).status() == 201
}

pub fn add_actuary(admin: TestClient, name: Str) -> Text {
  body = json.object().put("name", name).put("password", "{name} password").finish()
  admin.post("/actuaries", body).text_at("id")
}

pub fn add_broker(admin: TestClient, name: Str) -> Text {
  admin.post("/brokers", json.object().put("name", name).finish()).text_at("id")
}

pub fn with_key(name: Str, created: Reply) -> TestClient {
  as_user(name).with_header("authorization", "Bearer {created.text_at("key")}")
}

// Adds a broker, and returns its system.
pub fn new_broker(admin: TestClient, name: Str) -> TestClient {
  with_key(name, admin.post("/brokers/{add_broker(admin, name)}/keys", `{"label":"office"}`))
}
