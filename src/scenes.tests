// Helpers for tests that run the real server on a simulated network, disk and clock.
import json { Json }
import server/scenarios { Reply, TestClient, anonymous, as_user, becomes_true }
import ./plan { Channels, Plan }
import ./samples { plan_of }

pub fn sign_up(name: Str) -> TestClient {
  as_user(name).with_login(anonymous().post("/join", "name={name}&password={name}+password", :form))
}

pub fn log_in(name: Str) -> TestClient {
  as_user(name)
    .with_login(anonymous().post("/login", "name={name}&password={name}+password", :form))
}

// Up to order 3, only 2*A - B lands near Desk. Its band is 499.3 to 499.9 MHz, and Desk's begins
// 50 kHz above that.
pub const gala = `{"name":"Gala","transmitters":[`
  + `{"name":"B","centre_hz":500400000,"bandwidth_hz":200000},`
  + `{"name":"A","centre_hz":500000000,"bandwidth_hz":200000}],`
  + `"receivers":[{"name":"Desk","centre_hz":500000000,"bandwidth_hz":100000}]}`

// All 10,201 products of order 2 are listed, so its run is saved in two batches, and swept in two.
pub const two_batches = plan_of(List.filled_by(101, i => (1_000 + i * i, 0)), [(1_000, 0)])
pub const wide_margin = `{"max_order":2,"margin_hz":1000000}`

data Upload is Json { name: Text, transmitters: Channels, receivers: Channels }

// Returns the new plan's id.
pub fn upload(client: TestClient, plan: Plan) -> Text {
  body = Upload { name: plan.name, transmitters: plan.transmitters, receivers: plan.receivers }
  client.post("/plans", json.encode(body)).text_at("id")
}

// Asks for a report, and returns its status once it's no longer pending.
pub fn finished_report(client: TestClient, plan_id: Str, criteria: Str) -> Reply {
  path = "/reports/{client.post("/plans/{plan_id}/reports", criteria).text_at("id")}"
  expect becomes_true(1m, () => client.get(path).text_at("status") != "pending")
  client.get(path)
}
