// The insurer's staff: actuaries, passwords, and replacing an admin.
import server/scenarios { anonymous, kill, start, TestClient }
import ../test_helpers/rates { Rates }
import ../test_helpers/set_up { with_server }
import ../test_helpers/staff {
  add_actuary, is_admin, log_in, new_broker, restart_with_admin, try_login,
}

with scenarios

type AdminName = root | second | third | fourth
type AdminStart = with_admin(AdminName) | with_short_password(AdminName) | with_nobody
type AdminStarts = List<AdminStart> where it.size <= 8

test "an actuary can publish rates and nothing else, until they're disabled" {
  with_server(() => {
    admin = log_in("root")
    id = add_actuary(admin, "ada")
    ada = log_in("ada")
    expect ada.post("/rate-tables", Rates {}.json()).status() == 201
    expect ada.get("/rate-tables/1").text_at("published_by") == id
    expect ada.post("/brokers", `{"name":"Ada & Co"}`).status() == 403
    expect ada.post("/actuaries", `{"name":"al","password":"al password"}`).status() == 403

    expect admin.delete("/actuaries/{id}").status() == 204
    expect ada.post("/rate-tables", Rates {}.json()).status() == 401
    listed = admin.get("/actuaries")
    expect listed.int_at("actuaries.size") == 1 and listed.json_at("actuaries.0.disabled") == "true"
  })
}

test "a new password replaces the old one" {
  with_server(() => {
    _ = add_actuary(log_in("root"), "ada")
    body = `{"password":"ada password","new_password":"only ada knows"}`
    expect log_in("ada").post("/password", body).status() == 200
    expect try_login("ada").status() == 401
    expect anonymous().post("/login", "name=ada&password=only+ada+knows", :form).status() == 200
  })
}

test "a new admin shuts out the old one for good, and nobody else" {
  with_server(() => {
    root = log_in("root")
    _ = add_actuary(root, "ada")
    (ada, ann) = (log_in("ada"), new_broker(root, "ann"))
    for name in ["second", "root"] {
      restart_with_admin(name)
      expect root.get("/brokers").status() == 401
      expect try_login("root").status() == 403
      expect is_admin(log_in("second"))
      expect ada.post("/rate-tables", Rates {}.json()).status() == 201
      expect ann.get("/policies").status() == 200
    }
  })
}

test "a start that adds nobody leaves the admin as they were" {
  with_server(() => {
    root = log_in("root")
    _ = add_actuary(root, "ada")
    starts = [
      ("second", "short"),
      ("", "second password"),
      ("root", "another password"),
      ("ada", "ada password"),
    ]

    for (name, password) in starts {
      start(["ADMIN_NAME={name}", "ADMIN_PASSWORD={password}"])
      expect is_admin(root) and is_admin(log_in("root")) and not is_admin(log_in("ada"))
    }
  })
}

test "whatever the starts and crashes, the admin is just whoever was added last" (
  starts: AdminStarts,
) {
  with_server(() => {
    var added: List<(AdminName, TestClient)> = [(:root, log_in("root"))]
    for how in starts {
      match how {
        :with_admin(admin) => restart_with_admin(admin.name)
        :with_short_password(admin) => start(["ADMIN_NAME={admin.name}", "ADMIN_PASSWORD=short"])
        :with_nobody => start(["ADMIN_NAME="])
      }

      kill()
      start(["ADMIN_NAME="])
      if how is :with_admin(admin) and not added.any(((known, _)) => known == admin) {
        added.push((admin, log_in(admin.name)))
      }

      for at, (admin, session) in added {
        is_latest = at == added.size - 1
        expect is_admin(session) == is_latest
        expect try_login(admin.name).status() == if is_latest { 200 } else { 403 }
      }
    }
  })
}

test "whatever fails as an admin is replaced, just one of the two is the admin" {
  with_server(() => {
    root = log_in("root")
    simulate(() => restart_with_admin("second"))
    start(["ADMIN_NAME="])
    is_replaced = try_login("second").status() == 200
    expect is_admin(root) == not is_replaced
    expect try_login("root").status() == if is_replaced { 403 } else { 200 }
  })
}

test "the admin can't disable themselves" {
  with_server(() => {
    root = log_in("root")
    expect root.post("/rate-tables", Rates {}.json()).status() == 201
    id = root.get("/rate-tables/1").text_at("published_by")
    expect root.delete("/actuaries/{id}").status() == 403 and is_admin(root)
  })
}
