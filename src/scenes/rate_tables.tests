// Publishing rate tables, and reading them back.
import server/scenarios { anonymous, kill, start }
import ../test_helpers/rates { Rates }
import ../test_helpers/set_up { with_server }
import ../test_helpers/staff { log_in }

with scenarios

// Returns a rate table whose flat amount is any JSON.
fn with_flat(flat: Str) -> Text {
  `{"minimum_earned_flat_cents":` + flat + "," + Rates {}.json()[1..]
}

test "each rate table gets the next version, and they all survive a crash" {
  with_server(() => {
    admin = log_in("root")
    expect admin.get("/rate-tables/current").status() == 404
    expect anonymous().post("/rate-tables", Rates {}.json()).status() == 401
    expect admin.post("/rate-tables", Rates { van_cents: 100 }.json()).int_at("version") == 1
    expect admin.post("/rate-tables", Rates { van_cents: 200 }.json()).int_at("version") == 2

    kill()
    start([])
    expect admin.get("/rate-tables/current").int_at("rates.annual_base_cents.van") == 200
    expect admin.get("/rate-tables/1").int_at("rates.annual_base_cents.van") == 100
    expect admin.get("/rate-tables/3").status() == 404
  })
}

test "a rate table with a misspelled territory isn't published" {
  with_server(() => {
    admin = log_in("root")
    refused = admin.post("/rate-tables", Rates { territories: ["city", "rurl"] }.json())
    expect refused.status() == 400 and refused.text_at("field") == "factor_tables[0].factors"
    expect admin.get("/rate-tables/current").status() == 404
  })
}

test "a rate table is shown with its flat amount, which is 0 if it was left out" {
  with_server(() => {
    admin = log_in("root")
    expect admin.post("/rate-tables", Rates {}.json()).status() == 201
    for flat in ["25000", "0", "10000000000"] {
      expect admin.post("/rate-tables", with_flat(flat)).status() == 201
    }

    kill()
    start([])
    for at, flat in [0, 25_000, 0, 10_000_000_000] {
      expect admin.get("/rate-tables/{at + 1}").int_at("rates.minimum_earned_flat_cents") == flat
    }
  })
}

test "a rate table with a bad flat amount isn't published" {
  with_server(() => {
    admin = log_in("root")
    expect admin.post("/rate-tables", Rates {}.json()).status() == 201
    for flat in ["-1", "12.5", "10000000001", `"250"`, "99999999999999999999", "1e999", "null"] {
      refused = admin.post("/rate-tables", with_flat(flat))
      expect refused.status() == 400 and refused.text_at("field") == "minimum_earned_flat_cents"
      expect admin.get("/rate-tables/current").int_at("version") == 1
    }
  })
}
