// These tests run the real server on a simulated network, disk and clock.
import server/scenarios { TestClient, anonymous, as_user, kill, start }

with scenarios

fn with_server(scene: fn()) {
  scenarios.run(main, settings: ["ADMIN_NAME=root", "ADMIN_PASSWORD=root password"], scene)
}

fn log_in(name: Str) -> TestClient {
  as_user(name)
    .with_login(anonymous().post("/login", "name={name}&password={name}+password", :form))
}

test "only an admin who is logged in can add a broker" {
  with_server(() => {
    body = `{"name":"Ann & Co"}`
    expect anonymous().post("/brokers", body).status() == 401
    admin = log_in("root")
    expect admin.post("/brokers", body).text_at("name") == "Ann & Co"
    expect admin.post("/brokers", `{"name":""}`).status() == 400
    expect admin.post("/logout", "").status() == 204
    expect admin.post("/brokers", body).status() == 401
  })
}
