// Tests of the route in plans.stet that takes back an upload.
import tasks
import server/scenarios { TestClient, day, kill, power_loss, set_disk_fault, start, wait }
import ./main
import ./scenes { finished_report, gala, log_in, once_ready, sign_up, third_order }

with scenarios

const wrong_file = `{"name":"Wrong file",`
  + `"transmitters":[{"name":"X","centre_hz":600000000,"bandwidth_hz":0}],`
  + `"receivers":[{"name":"Y","centre_hz":1200000000,"bandwidth_hz":0}]}`

// All that can be read of a plan of up to four revisions, and of its reports.
fn readings(client: TestClient, id: Str) -> List<Text> {
  reports = client.get("/plans/{id}/reports")
  var paths: List<Text> = ["/plans", "/plans/{id}", "/plans/{id}/reports"]
  for revision in 0..=4 { paths.push("/plans/{id}/revisions/{revision}") }
  for i in 0..reports.int_at("reports.size") {
    report = "/reports/{reports.text_at("reports.{i}.id")}"
    for part in ["", "/rows", "/rows.csv", "/summary"] { paths.push("{report}{part}") }
  }

  paths.map(path => Text(client.get(path).body))
}

// Returns the id of a plan that has a revision with each of these names.
fn plan_with(client: TestClient, names: [Str]) -> Text {
  id = client.post("/plans", gala.replace("Gala", names[0])).text_at("id")
  for name in names[1..] {
    expect client.put("/plans/{id}", gala.replace("Gala", name)).status() == 200
  }

  id
}

fn expect_latest(client: TestClient, id: Str, name: Str, revision: Int) {
  (shown, listed) = (client.get("/plans/{id}"), client.get("/plans"))
  expect shown.text_at("name") == name and shown.int_at("revision") == revision
  expect listed.text_at("plans.0.name") == name and listed.int_at("plans.0.revision") == revision
}

// Tries to take back a revision, and checks that it's refused and changes nothing.
fn expect_refused(client: TestClient, id: Str, revision: Int, status: Int, code: Str) {
  before = readings(client, id)
  refusal = client.delete("/plans/{id}/revisions/{revision}")
  expect refusal.status() == status and refusal.text_at("error") == code
  expect readings(client, id) == before
}

fn expect_galas_channels(shown: scenarios.Reply) {
  expect shown.int_at("transmitters.size") == 2 and shown.int_at("receivers.size") == 1
  expect shown.text_at("transmitters.0.name") == "A" and shown.text_at("transmitters.1.name") == "B"
  expect shown.text_at("receivers.0.name") == "Desk"
}

fn expect_one_row(client: TestClient, report: scenarios.Reply, frequency_hz: Int, gap_hz: Int) {
  page = client.get("/reports/{report.text_at("id")}/rows")
  expect page.int_at("rows.size") == 1 and page.int_at("rows.0.gap_hz") == gap_hz
  expect page.int_at("rows.0.frequency_hz") == frequency_hz
  expect page.json_at("rows.0.terms")
    == `[{"transmitter":"A","coefficient":2},{"transmitter":"B","coefficient":-1}]`
}

test "an upload that's taken back leaves the plan as it was, and its number to the next" {
  scenarios.run(main.main, () => {
    ann = sign_up("ann")
    id = ann.post("/plans", gala).text_at("id")
    first = finished_report(ann, id, third_order)
    first_path = "/reports/{first.text_at("id")}"
    before = readings(ann, id)
    expect ann.put("/plans/{id}", wrong_file).int_at("revision") == 2
    expect ann.get(first_path).json_at("is_outdated") == "true"

    expect ann.delete("/plans/{id}/revisions/2").status() == 204
    expect readings(ann, id) == before
    expect_latest(ann, id, "Gala", 1)
    expect_galas_channels(ann.get("/plans/{id}"))
    expect ann.get(first_path).json_at("is_outdated") == "false"
    expect_one_row(ann, first, 499_600_000, 50_000)

    expect ann.get("/plans/{id}/revisions/2").status() == 404
    of_second = `{"max_order":3,"margin_hz":50000,"revision":2}`
    expect ann.post("/plans/{id}/reports", of_second).status() == 404
    expect_refused(ann, id, 2, 404, "not_found")
    again = finished_report(ann, id, third_order)
    expect again.int_at("revision") == 1
    expect_one_row(ann, again, 499_600_000, 50_000)

    kill()
    start([])
    expect_latest(ann, id, "Gala", 1)
    expect ann.get("/plans/{id}/revisions/2").status() == 404

    expect ann.put("/plans/{id}", gala.replace("500400000", "500300000")).int_at("revision") == 2
    expect_galas_channels(ann.get("/plans/{id}/revisions/2"))
    moved = finished_report(ann, id, third_order)
    expect moved.int_at("revision") == 2
    expect_one_row(ann, moved, 499_700_000, 0)
    expect ann.get(first_path).json_at("is_outdated") == "true"
  })
}

test "uploads are taken back latest first, as far as revision 1" {
  scenarios.run(main.main, () => {
    ann = sign_up("ann")
    id = plan_with(ann, ["One", "Two", "Three"])
    for revision in [1, 2] { expect_refused(ann, id, revision, 409, "not_latest") }
    for revision in [0, 4, -1, Int.min_value(), Int.max_value()] {
      expect_refused(ann, id, revision, 404, "not_found")
    }

    expect_latest(ann, id, "Three", 3)
    expect ann.delete("/plans/{id}/revisions/3").status() == 204
    expect_latest(ann, id, "Two", 2)
    expect ann.delete("/plans/{id}/revisions/2").status() == 204
    expect_refused(ann, id, 1, 409, "only_revision")
    expect_latest(ann, id, "One", 1)
  })
}

test "someone else's plan, or a deleted one, has no upload to take back" {
  scenarios.run(main.main, () => {
    (ann, bo) = (sign_up("ann"), sign_up("bo"))
    (id, deleted) = (plan_with(ann, ["One", "Two"]), plan_with(bo, ["One", "Two"]))
    expect bo.delete("/plans/{deleted}").status() == 204
    missing = bo.delete("/plans/missing/revisions/2")
    expect missing.status() == 404
    for plan_id in [deleted, id] {
      for revision in 1..=3 {
        refusal = bo.delete("/plans/{plan_id}/revisions/{revision}")
        expect refusal.status() == 404 and refusal.body == missing.body
      }
    }

    expect_latest(ann, id, "Two", 2)
  })
}

test "an upload can be taken back once its own reports have been deleted" {
  scenarios.run(main.main, () => {
    ann = sign_up("ann")
    id = ann.post("/plans", gala).text_at("id")
    _ = finished_report(ann, id, third_order)
    _ = finished_report(ann, plan_with(ann, ["One", "Two"]), third_order)  // of another revision 2
    expect_refused(ann, id, 1, 409, "only_revision")
    before = readings(ann, id)

    expect ann.put("/plans/{id}", wrong_file).status() == 200
    report_id = finished_report(ann, id, third_order).text_at("id")
    expect_refused(ann, id, 1, 409, "not_latest")
    expect_refused(ann, id, 2, 409, "has_reports")
    expect ann.delete("/reports/{report_id}").status() == 204
    expect ann.delete("/plans/{id}/revisions/2").status() == 204
    expect readings(ann, id) == before
  })
}

test "a pending report keeps its revision, and is finished" {
  scenarios.run(main.main, () => {
    ann = sign_up("ann")
    id = plan_with(ann, ["One", "Two"])
    set_disk_fault(:slow(1s))
    report_id = ann.post("/plans/{id}/reports", third_order).text_at("id")
    expect ann.get("/reports/{report_id}").text_at("status") == "pending"
    expect ann.delete("/plans/{id}/revisions/2").text_at("error") == "has_reports"
    set_disk_fault(:ok)
    expect_one_row(ann, once_ready(ann, report_id), 499_600_000, 50_000)
  })
}

test "sending it twice at the same time takes back one upload" {
  scenarios.run(main.main, () => {
    ann = sign_up("ann")
    id = plan_with(ann, ["One", "Two", "Three"])
    statuses = simulate(only: [], () => tasks.map_index(2, _ => {
      ann.delete("/plans/{id}/revisions/3").status()
    }))

    expect statuses.sorted() == [204, 404]
    expect_latest(ann, id, "Two", 2)
  })
}

test "an upload that comes as another is taken back is kept, and leaves no hole" {
  scenarios.run(main.main, () => {
    ann = sign_up("ann")
    id = plan_with(ann, ["One", "Two"])
    replies = simulate(only: [], () => tasks.map_index(2, i => {
      if i == 0 { ann.delete("/plans/{id}/revisions/2") } else { ann.put("/plans/{id}", gala) }
    }))

    revision = replies[1].int_at("revision")
    expect (replies[0].status(), revision) is (204, 2) | (409, 3)
    expect_latest(ann, id, "Gala", revision)
    expect ann.get("/plans/{id}/revisions/{revision - 1}").status() == 200
  })
}

test "a report that's asked for as an upload is taken back gets a revision that stays" {
  scenarios.run(main.main, () => {
    ann = sign_up("ann")
    id = plan_with(ann, ["One", "Two"])
    replies = simulate(only: [], () => tasks.map_index(2, i => {
      if i == 0 {
        ann.delete("/plans/{id}/revisions/2")
      } else {
        ann.post("/plans/{id}/reports", third_order)
      }
    }))

    expect (replies[0].status(), replies[1].int_at("revision")) is (204, 1) | (409, 2)
    expect_one_row(ann, once_ready(ann, replies[1].text_at("id")), 499_600_000, 50_000)
  })
}

test "whatever fails, an upload is taken back whole or not at all" {
  set_time_limit(5m)
  scenarios.run(main.main, () => {
    ann = sign_up("ann")
    id = plan_with(ann, ["One", "Two"])
    before = readings(ann, id)
    expect ann.put("/plans/{id}", wrong_file).status() == 200
    uploaded = readings(ann, id)

    reply = simulate(() => ann.delete("/plans/{id}/revisions/3"))
    is_taken_back = readings(ann, id) == before
    if not is_taken_back {
      expect reply.end is not :status(204) and readings(ann, id) == uploaded
    }

    expect ann.delete("/plans/{id}/revisions/3").status() == if is_taken_back { 404 } else { 204 }
    expect readings(ann, id) == before
  })
}

test "a repeat with an idempotency key neither restores an upload nor takes back the next" {
  scenarios.run(main.main, () => {
    ann = sign_up("ann")
    id = plan_with(ann, ["One"])
    uploader = ann.with_header("idempotency-key", "a")
    taker = ann.with_header("idempotency-key", "b")
    for _ in 0..2 {
      expect uploader.put("/plans/{id}", wrong_file).int_at("revision") == 2
      expect taker.delete("/plans/{id}/revisions/2").status() == 204
      expect_latest(ann, id, "One", 1)
    }

    expect ann.put("/plans/{id}", gala).status() == 200
    expect taker.delete("/plans/{id}/revisions/2").status() == 204
    expect_latest(ann, id, "Gala", 2)
  })
}

test "for a day, a take-back's repeat with its key removes nothing, even after a restart" {
  (delay, loses_power) = (each(0s, day - 1m), each(false, true))
  scenarios.run(main.main, () => {
    ann = sign_up("ann")
    id = plan_with(ann, ["Gala", "Wrong"])
    second = "/plans/{id}/revisions/2"
    expect ann.with_header("idempotency-key", "undo-1").delete(second).status() == 204
    expect ann.put("/plans/{id}", gala.replace("Gala", "Right")).int_at("revision") == 2
    if loses_power { power_loss() } else { kill() }
    start([])
    wait(delay)

    for client in [ann, log_in("ann")] {
      expect client.with_header("idempotency-key", "undo-1").delete(second).status() == 204
      expect_latest(ann, id, "Right", 2)
    }

    expect ann.delete(second).status() == 204
    expect_latest(ann, id, "Gala", 1)
  })
}

test "a take-back's key is forgotten after a day, and isn't used up by a refusal" {
  scenarios.run(main.main, () => {
    ann = sign_up("ann")
    id = plan_with(ann, ["Gala"])
    taker = ann.with_header("idempotency-key", "undo-1")
    expect taker.delete("/plans/{id}/revisions/2").status() == 404
    for _ in 0..2 {
      expect ann.put("/plans/{id}", wrong_file).int_at("revision") == 2
      expect taker.delete("/plans/{id}/revisions/2").status() == 204
      expect_latest(ann, id, "Gala", 1)
      expect taker.delete("/plans/{id}/revisions/1").text_at("error") == "key_reused"
      wait(day + 1m)
    }
  })
}
