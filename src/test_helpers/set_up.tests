// How scenes begin. A scene runs the real server on a simulated network, disk and clock.
// The broker is Ann, and her policy is CA-1, for 2027.
import server/scenarios { TestClient }
import ../main
import ./broker { add, endorse, policy }
import ./rates { Rates }
import ./scene_clock { set_clock }
import ./staff { log_in, new_broker }

// It's March 1, 2027, and the server has nothing but its admin, root.
pub fn with_server(scene: fn()) {
  scenarios.run(main.main, settings: ["ADMIN_NAME=root", "ADMIN_PASSWORD=root password"], scene)
}

// Publishes these rates, and returns the admin and the broker.
pub fn set_up(rates: Rates) -> (TestClient, TestClient) {
  admin = log_in("root")
  expect admin.post("/rate-tables", rates.json()).status() == 201
  ann = new_broker(admin, "ann")
  expect ann.post("/policies", policy).status() == 201
  (admin, ann)
}

// It's January 1, and the policy is empty.
pub fn with_policy(rates: Rates, scene: fn(TestClient)) {
  with_server(() => {
    set_clock("2027-01-01")
    (_, ann) = set_up(rates)
    scene(ann)
  })
}

// It's February 1, and van A joined the policy in the city on January 1.
pub fn with_van(rates: Rates, scene: fn(TestClient)) {
  with_policy(rates, ann => {
    set_clock("2027-02-01")
    _ = endorse(ann, [add("A", "2027-01-01")])
    scene(ann)
  })
}
