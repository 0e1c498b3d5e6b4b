import server/scenarios { kill, start }
import ./main
import ./scenes { gala, sign_up }

with scenarios

test "a plan is saved once for each idempotency key, even across a crash" {
  scenarios.run(main.main, () => {
    ann = sign_up("ann").with_header("idempotency-key", "k")
    first = ann.post("/plans", gala)
    expect first.status() == 201 and first.int_at("revision") == 1
    kill()
    start([])
    expect ann.post("/plans", gala).body == first.body
    saved = ann.get("/plans/{first.text_at("id")}/revisions/1")
    expect saved.text_at("transmitters.0.name") == "A"
    expect saved.int_at("transmitters.1.centre_hz") == 500_400_000
  })
}

test "a plan that makes no sense is refused" {
  scenarios.run(main.main, () => {
    ann = sign_up("ann")
    for bad in [
      gala.replace(`"B"`, `"A"`),
      gala.replace(`"B"`, `""`),
      gala.replace("500400000", "0"),
      gala.replace("500400000", "500.4"),
      gala.replace("500400000", "3000000000001"),
      gala.replace("100000}", "-1}"),
      `{"name":"Empty","transmitters":[],"receivers":[]}`,
    ] {
      expect ann.post("/plans", bad).status() == 400
    }
  })
}
