// Helpers for tests that run the real server on a simulated network, disk and clock.
import server/scenarios { TestClient, anonymous, as_user }

pub fn sign_up(name: Str) -> TestClient {
  as_user(name).with_login(anonymous().post("/join", "name={name}&password={name}+password", :form))
}

pub fn log_in(name: Str) -> TestClient {
  as_user(name)
    .with_login(anonymous().post("/login", "name={name}&password={name}+password", :form))
}

// Up to order 3, only 2*A - B lands near Desk. Its band is 499.3 to 499.9 MHz, and Desk's begins
// 50 kHz above that.
pub const gala = `{"name":"Gala","transmitters":[`
  + `{"name":"B","centre_hz":500400000,"bandwidth_hz":200000},`
  + `{"name":"A","centre_hz":500000000,"bandwidth_hz":200000}],`
  + `"receivers":[{"name":"Desk","centre_hz":500000000,"bandwidth_hz":100000}]}`
