import server/scenarios { becomes_true, wait }
import ./main
import ./samples { plan_of }
import ./scenes { sign_up, upload }

// This has 400 products of order 2, and 200 receivers, so its report goes to a worker. The only
// near miss is the second harmonic of 1 Hz.
const wide = plan_of(
  List.filled_by(20, i => (Int(3).pow(i) * 10 - 9, 0)),
  List.filled_by(200, i => (if i == 0 { 2 } else { 1_000_000_000_000 }, 0)),
)

const second_order = `{"max_order":2,"margin_hz":0}`

expect not is_small(wide, Criteria { max_order: 2, margin_hz: 0 })
expect is_small(plan_of([(5, 0), (7, 0)], [(3, 0)]), Criteria { max_order: 15, margin_hz: 0 })

test "several coordinators' large reports share the workers, and each is finished" with scenarios {
  scenarios.run(main.main, () => {
    clients = ["ann", "bob", "cat"].map(name => sign_up(name))
    paths = clients.map(client => "/plans/{upload(client, wide)}/reports")
    simulate(only: [], () => {
      tasks.each_index(9, i => {
        expect clients[i % 3].post(paths[i % 3], second_order).status() == 202
      })

      wait(1s)
    })

    for i, client in clients {
      reports = client.get(paths[i])
      for n in 0..3 { expect reports.int_at("reports.{n}.row_count") == 1 }
    }
  })
}

// The workers' queue is in memory, so this depends on the job that was saved with the report.
test "whatever fails, a large report that was accepted is finished" with scenarios {
  set_time_limit(5m)
  scenarios.run(main.main, () => {
    ann = sign_up("ann")
    path = "/plans/{upload(ann, wide)}/reports"
    client = ann.with_header("idempotency-key", "k")
    simulate(() => {
      _ = client.post(path, second_order)
      wait(1s)
    })

    id = client.post(path, second_order).text_at("id")
    expect becomes_true(2m, () => ann.get("/reports/{id}").text_at("status") == "ready")
    page = ann.get("/reports/{id}/rows")
    expect page.int_at("rows.size") == 1 and page.int_at("rows.0.frequency_hz") == 2
  })
}
