import tasks
import server/scenarios { kill, start }
import ./main
import ./plan { Channel }
import ./scenes { channel_at, finished_report, gala, sign_up, third_order, upload }

with scenarios

test "a plan is saved once for each idempotency key, even across a crash" {
  scenarios.run(main.main, () => {
    ann = sign_up("ann").with_header("idempotency-key", "k")
    first = ann.post("/plans", gala)
    expect first.status() == 201 and first.int_at("revision") == 1
    kill()
    start([])
    expect ann.post("/plans", gala).body == first.body
    saved = ann.get("/plans/{first.text_at("id")}/revisions/1")
    expect saved.text_at("transmitters.0.name") == "A"
    expect saved.int_at("transmitters.1.centre_hz") == 500_400_000
  })
}

test "a plan that makes no sense is refused" {
  scenarios.run(main.main, () => {
    ann = sign_up("ann")
    for bad in [
      gala.replace(`"B"`, `"A"`),
      gala.replace(`"B"`, `""`),
      gala.replace("500400000", "0"),
      gala.replace("500400000", "500.4"),
      gala.replace("500400000", "3000000000001"),
      gala.replace("100000}", "-1}"),
      `{"name":"Empty","transmitters":[],"receivers":[]}`,
    ] {
      expect ann.post("/plans", bad).status() == 400
    }
  })
}

test "an upload adds a revision, and leaves the earlier one as it was" {
  scenarios.run(main.main, () => {
    ann = sign_up("ann")
    id = ann.post("/plans", gala).text_at("id")
    first = ann.get("/plans/{id}").body
    expect ann.put("/plans/{id}", gala.replace("Gala", "Encore")).int_at("revision") == 2
    expect ann.get("/plans/{id}").text_at("name") == "Encore"
    expect ann.get("/plans/{id}/revisions/1").body == first
    expect ann.get("/plans/{id}/revisions/3").status() == 404
    expect ann.get("/plans").body
      == `{"plans":[{"id":"` + id + `","name":"Encore","revision":2}],"next":null}`
  })
}

test "uploads at the same time each get a revision of their own" {
  scenarios.run(main.main, () => {
    ann = sign_up("ann")
    id = ann.post("/plans", gala).text_at("id")
    revisions = simulate(only: [], () => tasks.map_index(3, i => {
      ann.put("/plans/{id}", gala.replace("Gala", "Take {i}")).int_at("revision")
    }))

    expect revisions.sorted() == [2, 3, 4]
    for i, revision in revisions {
      expect ann.get("/plans/{id}/revisions/{revision}").text_at("name") == "Take {i}"
    }
  })
}

test "plans are listed 50 at a time, or up to 200" {
  scenarios.run(main.main, () => {
    ann = sign_up("ann")
    ids = List.filled_by(51, _ => ann.post("/plans", gala).text_at("id"))
    first = json.decode<PlanList>(ann.get("/plans").body)
    cursor = first.next else panic("there's another page")
    rest = json.decode<PlanList>(ann.get("/plans?cursor={cursor}").body)
    expect first.plans.size == 50 and rest.next is none
    expect (first.plans + rest.plans).map(listed => listed.id) == ids

    expect json.decode<PlanList>(ann.get("/plans?limit=200").body)
      == PlanList { plans: first.plans + rest.plans, next: none }
    for limit in [0, 201] {
      refusal = ann.get("/plans?limit={limit}")
      expect refusal.status() == 400 and refusal.text_at("field") == "limit"
    }
  })
}

test "names are ordered and measured in bytes" {
  mixed = Plan {
    name: "Mixed",
    transmitters: ["b", "Mic 2", "É", "Mic 10", "B"].map(name => channel_at(name, 100_000_000)),
    receivers: [Channel { name: "Desk", centre_hz: 500_000_000, bandwidth_hz: 100_000 }],
  }

  scenarios.run(main.main, () => {
    ann = sign_up("ann")
    id = upload(ann, mixed)
    report = finished_report(ann, id, third_order)
    expect report.int_at("row_count") == 0
    for shown in [ann.get("/plans/{id}"), ann.get("/reports/{report.text_at("id")}/summary")] {
      expect List.filled_by(5, i => shown.text_at("transmitters.{i}.name"))
        == ["B", "Mic 10", "Mic 2", "b", "É"]
    }

    longest = "é".repeat(50)
    expect ann.post("/plans", gala.replace("Gala", longest)).status() == 201
    refusal = ann.post("/plans", gala.replace("Gala", "{longest}a"))
    expect refusal.status() == 400 and refusal.text_at("field") == "name"
  })
}
