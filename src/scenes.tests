// Helpers for tests that run the real server on a simulated network, disk and clock.
import csv
import json { Json }
import server/scenarios { Reply, TestClient, anonymous, as_user, becomes_true }
import ./plan { Channel, Channels, Plan }
import ./samples { plan_of }

pub fn sign_up(name: Str) -> TestClient {
  as_user(name).with_login(anonymous().post("/join", "name={name}&password={name}+password", :form))
}

pub fn log_in(name: Str) -> TestClient {
  as_user(name)
    .with_login(anonymous().post("/login", "name={name}&password={name}+password", :form))
}

// Up to order 3, only 2*A - B lands near Desk. Its band is 499.3 to 499.9 MHz, and Desk's begins
// 50 kHz above that.
pub const gala = `{"name":"Gala","transmitters":[`
  + `{"name":"B","centre_hz":500400000,"bandwidth_hz":200000},`
  + `{"name":"A","centre_hz":500000000,"bandwidth_hz":200000}],`
  + `"receivers":[{"name":"Desk","centre_hz":500000000,"bandwidth_hz":100000}]}`

pub const third_order = `{"max_order":3,"margin_hz":50000}`

// All 10,201 products of order 2 are listed, so its run is saved in two batches, and swept in two.
pub const two_batches = plan_of(List.filled_by(101, i => (1_000 + i * i, 0)), [(1_000, 0)])
pub const wide_margin = `{"max_order":2,"margin_hz":1000000}`

// With `concert_criteria`, this has six rows. By closeness, they are:
//
//   1  R  A + C - B      order 3  gap 0
//   2  P  3*A - 2*B      order 5  gap 0
//   3  Q  2*A - B        order 3  gap 20,000
//   4  P  2*B - C        order 3  gap 300,000
//   5  R  3*B - 2*A      order 5  gap 300,000
//   6  Q  3*B - A - C    order 5  gap 320,000
pub const concert = `{"name":"Concert","transmitters":[`
  + `{"name":"A","centre_hz":500000000,"bandwidth_hz":0},`
  + `{"name":"B","centre_hz":501000000,"bandwidth_hz":0},`
  + `{"name":"C","centre_hz":504300000,"bandwidth_hz":0},`
  + `{"name":"D","centre_hz":77777777,"bandwidth_hz":0}],"receivers":[`
  + `{"name":"P","centre_hz":498000000,"bandwidth_hz":0},`
  + `{"name":"Q","centre_hz":499020000,"bandwidth_hz":0},`
  + `{"name":"R","centre_hz":503300000,"bandwidth_hz":0},`
  + `{"name":"S","centre_hz":700000000,"bandwidth_hz":0}]}`

// `limits` is the JSON for `max_order_by_contributors`.
pub fn concert_criteria(limits: Str) -> Text {
  `{"max_order":5,"margin_hz":400000,"max_order_by_contributors":` + limits + "}"
}

// Returns the numbers above for a page's rows, each of which has a frequency of its own.
pub fn concert_rows(page: Reply) -> List<Int> {
  frequencies = [503_300_000, 498_000_000, 499_000_000, 497_700_000, 503_000_000, 498_700_000]
  List.filled_by(page.int_at("rows.size"), i => {
    (frequencies.find(page.int_at("rows.{i}.frequency_hz")) else panic("it has no such row")) + 1
  })
}

// Every product of these is within the margin.
pub const forty = plan_of(List.filled_by(40, i => (500_000_000 + 1_000 * i, 0)), [(500_000_000, 0)])

pub const forty_criteria =
  `{"max_order":5,"margin_hz":3000000000,"max_order_by_contributors":[5,5,3]}`

// With `grid_criteria`, each of the 2,500 products is near every receiver.
pub const grid = Plan {
  name: "Grid",
  transmitters: List.filled_by(50, i => channel_at("T{i}", 500_000_000 + 1_000 * i)),
  receivers: List.filled_by(20, i => channel_at("R{i}", 600_000_000)),
}

pub const grid_criteria = `{"max_order":2,"margin_hz":2000000000}`

pub fn channel_at(name: Str, centre_hz: Int) -> Channel {
  Channel { name, centre_hz, bandwidth_hz: 0 }
}

data Upload is Json { name: Text, transmitters: Channels, receivers: Channels }

// Returns the new plan's id.
pub fn upload(client: TestClient, plan: Plan) -> Text {
  body = Upload { name: plan.name, transmitters: plan.transmitters, receivers: plan.receivers }
  client.post("/plans", json.encode(body)).text_at("id")
}

// Waits for a report to be ready, and returns its status.
pub fn once_ready(client: TestClient, id: Str, time_limit: Duration = 1m) -> Reply {
  expect becomes_true(time_limit, () => client.get("/reports/{id}").text_at("status") == "ready")
  client.get("/reports/{id}")
}

// Asks for a report, and returns its status once it's ready.
pub fn finished_report(client: TestClient, plan_id: Str, criteria: Str) -> Reply {
  once_ready(client, client.post("/plans/{plan_id}/reports", criteria).text_at("id"))
}

pub fn cells_of(sheet: Str) -> List<List<Text>> {
  csv.rows(sheet.strip_prefix("\u{feff}") else panic("it has no byte-order mark"), ',')
}
