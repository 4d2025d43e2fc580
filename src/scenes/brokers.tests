// Adding brokers, and giving them keys.
import server/scenarios { anonymous, wait }
import ../test_helpers/broker { policy }
import ../test_helpers/rates { Rates }
import ../test_helpers/set_up { with_server }
import ../test_helpers/staff { add_broker, log_in, with_key }

with scenarios

test "only an admin who is logged in can add a broker" {
  with_server(() => {
    body = `{"name":"Ann & Co"}`
    expect anonymous().post("/brokers", body).status() == 401
    admin = log_in("root")
    expect admin.post("/brokers", body).text_at("name") == "Ann & Co"
    expect admin.post("/brokers", `{"name":""}`).status() == 400
    expect admin.post("/logout", "").status() == 204
    expect admin.post("/brokers", body).status() == 401
  })
}

test "a key is shown once, and can be listed and revoked" {
  with_server(() => {
    admin = log_in("root")
    (ann, bo) = (add_broker(admin, "ann"), add_broker(admin, "bo"))
    expect admin.get("/brokers").int_at("brokers.size") == 2
    expect admin.post("/brokers/nobody/keys", `{"label":"office"}`).status() == 404

    key = admin.post("/brokers/{ann}/keys", `{"label":"office"}`)
    listed = admin.get("/brokers/{ann}/keys")
    expect listed.text_at("keys.0.label") == "office" and not listed.contains(key.text_at("key"))
    expect admin.delete("/brokers/{bo}/keys/{key.text_at("id")}").status() == 404
    expect admin.delete("/brokers/{ann}/keys/{key.text_at("id")}").status() == 204
    expect admin.get("/brokers/{ann}/keys").int_at("keys.size") == 0
  })
}

test "an old session needs the password to create a key" {
  with_server(() => {
    admin = log_in("root")
    path = "/brokers/{add_broker(admin, "ann")}/keys"
    wait(1h)
    expect admin.post(path, `{"label":"office"}`).status() == 403
    expect admin.post(path, `{"label":"office","password":"root password"}`).status() == 201
  })
}

test "a key works only on a broker's routes, and only until it's revoked" {
  with_server(() => {
    admin = log_in("root")
    keys = "/brokers/{add_broker(admin, "ann")}/keys"
    (first, second) = (admin.post(keys, `{"label":"a"}`), admin.post(keys, `{"label":"b"}`))
    ann = with_key("ann", first)
    expect ann.post("/policies", policy).status() == 201
    expect ann.post("/rate-tables", Rates {}.json()).status() == 401
    expect ann.post(keys, `{"label":"c"}`).status() == 401
    expect admin.get("/policies").status() == 401

    _ = admin.delete("{keys}/{first.text_at("id")}")
    expect ann.get("/policies/CA-1").status() == 401
    expect with_key("ann", second).get("/policies/CA-1").status() == 200
  })
}
