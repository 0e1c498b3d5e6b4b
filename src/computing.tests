import server/scenarios { TestClient, becomes_true, kill, power_loss, set_disk_fault, start, wait }
import ./main
import ./samples { plan_of }
import ./scenes { once_ready, sign_up, two_batches, upload, wide_margin }

// This has 400 products of order 2, and 200 receivers, so its report goes to a worker. The only
// near miss is the second harmonic of 1 Hz.
const wide = plan_of(
  List.filled_by(20, i => (Int(3).pow(i) * 10 - 9, 0)),
  List.filled_by(200, i => (if i == 0 { 2 } else { 1_000_000_000_000 }, 0)),
)

const second_order = `{"max_order":2,"margin_hz":0}`

expect not is_small(wide, Criteria { max_order: 2, margin_hz: 0 })
expect is_small(plan_of([(5, 0), (7, 0)], [(3, 0)]), Criteria { max_order: 15, margin_hz: 0 })

test "several coordinators' large reports share the workers, and each is finished" with scenarios {
  scenarios.run(main.main, () => {
    clients = ["ann", "bob", "cat"].map(name => sign_up(name))
    paths = clients.map(client => "/plans/{upload(client, wide)}/reports")
    since = scenarios.checkpoint()
    simulate(only: [], () => {
      tasks.each_index(9, i => {
        expect clients[i % 3].post(paths[i % 3], second_order).status() == 202
      })

      wait(1s)
    })

    // The simulation may resume each step late, so the last of them can still be running.
    for i, client in clients {
      expect becomes_true(10s, () => not client.get(paths[i]).contains("pending"))
      reports = client.get(paths[i])
      for n in 0..3 { expect reports.int_at("reports.{n}.row_count") == 1 }
    }

    expect not since.was_logged("will be retried")
  })
}

// The workers' queue is in memory, so this depends on the job that was saved with the report.
test "whatever fails, a large report that was accepted is finished" with scenarios {
  set_time_limit(5m)
  scenarios.run(main.main, () => {
    ann = sign_up("ann")
    path = "/plans/{upload(ann, wide)}/reports"
    client = ann.with_header("idempotency-key", "k")
    simulate(() => {
      _ = client.post(path, second_order)
      wait(1s)
    })

    id = client.post(path, second_order).text_at("id")
    _ = once_ready(ann, id, 2m)
    page = ann.get("/reports/{id}/rows")
    expect page.int_at("rows.size") == 1 and page.int_at("rows.0.frequency_hz") == 2
  })
}

expect count_products(101, Criteria { max_order: 2, margin_hz: 0 }) is some(rows)
  and rows > chunk_rows * chunks_per_change

fn expect_every_row(client: TestClient, id: Str) {
  _ = once_ready(client, id, 2m)
  sheet = client.get("/reports/{id}/rows.csv").body
  lines = sheet.lines()
  expect lines.size == 10_202 and Set.of(lines.map(line => Text(line))).size == 10_202
}

test "whatever fails, a run that's saved in two batches is whole" with scenarios {
  set_time_limit(5m)
  scenarios.run(main.main, () => {
    ann = sign_up("ann")
    path = "/plans/{upload(ann, two_batches)}/reports"
    client = ann.with_header("idempotency-key", "k")
    simulate(() => {
      _ = client.post(path, wide_margin)
      wait(1s)
    })

    expect_every_row(ann, client.post(path, wide_margin).text_at("id"))
  })
}

// The simulation above is too long to try every write. Here each change takes a second to sync, so
// this stops the server in each in turn: the first batch, the second, and marking it ready.
test "a crash between two batches of a run loses and repeats no row" with scenarios {
  set_time_limit(5m)
  (seconds, loses_power) = (each(0..3), each(false, true))
  scenarios.run(main.main, () => {
    ann = sign_up("ann")
    path = "/plans/{upload(ann, two_batches)}/reports"
    set_disk_fault(:slow(1s))
    id = ann.post(path, wide_margin).text_at("id")
    wait(1s * seconds + 500ms)
    expect ann.get("/reports/{id}").text_at("status") == "pending"
    if loses_power { power_loss() } else { kill() }
    set_disk_fault(:ok)
    start([])
    expect_every_row(ann, id)
  })
}
