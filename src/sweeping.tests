import tasks
import server/private_rows { Private }
import server/scenarios { count_files_containing, day, power_loss, set_disk_fault, start, wait }
import ./main
import ./scenes { finished_report, gala, sign_up, third_order, two_batches, upload, wide_margin }
import ./state { Chunk, chunk_rows }

test "a deleted report's chunks go in batches, and no other report's do" {
  var state = State {}, tx = saved_state.fake_tx("", Moment.epoch())
  for i in 0..2 * batch_size + 1 {
    for id in ["r", "r2"] {
      state.chunks.put(("ann", id, 0, i), Private("ann", Chunk { rows: [] }))
    }
  }

  state.deleted.put(("ann", "r"), Moment.epoch())
  for _ in 0..3 {
    expect state.deleted.has(("ann", "r"))
    sweep(edit state, edit tx, ("ann", "r"))
  }

  expect state.deleted.size() == 0 and state.chunks.count_under(("ann", "r")) == 0
  expect state.chunks.count_under(("ann", "r2")) == 2 * batch_size + 1
}

// Only a plan's revisions have the names of its channels, and each of a report's chunks has the
// report's id in its key. The store erases what has been removed within a day.
fn expect_erased(texts: [Text]) {
  for text in texts { expect count_files_containing(text) > 0 }
  wait(day * 2)
  for text in texts { expect count_files_containing(text) == 0 }
}

test "a deleted report's rows leave the disk, even across a crash, and no other report's do"
    with scenarios {
  set_time_limit(5m)
  crashes = each(false, true)
  scenarios.run(main.main, () => {
    ann = sign_up("ann")
    plan_id = upload(ann, two_batches)
    kept = finished_report(ann, plan_id, wide_margin).text_at("id")
    deleted = finished_report(ann, plan_id, wide_margin)
    expect deleted.int_at("row_count") > batch_size * chunk_rows
    sheet = ann.get("/reports/{kept}/rows.csv").body

    // The slow disk keeps the sweeper from finishing before the power fails.
    set_disk_fault(:slow(1s))
    expect ann.delete("/reports/{deleted.text_at("id")}").status() == 204
    if crashes { power_loss() }
    set_disk_fault(:ok)
    if crashes { start([]) }

    expect_erased([deleted.text_at("id")])
    expect ann.get("/reports/{kept}/rows.csv").body == sheet
  })
}

test "a report that's deleted between two batches leaves no rows" with scenarios {
  scenarios.run(main.main, () => {
    ann = sign_up("ann")
    path = "/plans/{upload(ann, two_batches)}/reports"
    set_disk_fault(:slow(1s))
    id = ann.post(path, wide_margin).text_at("id")
    wait(500ms)  // The first batch is being synced.
    expect ann.delete("/reports/{id}").status() == 204
    set_disk_fault(:ok)
    expect_erased([id])
  })
}

test "a plan can be deleted once its reports have been" with scenarios {
  scenarios.run(main.main, () => {
    ann = sign_up("ann")
    plan_id = ann.post("/plans", gala).text_at("id")
    for _ in 0..batch_size { expect ann.put("/plans/{plan_id}", gala).status() == 200 }
    id = finished_report(ann, plan_id, third_order).text_at("id")
    expect ann.delete("/plans/{plan_id}").text_at("error") == "has_reports"

    expect ann.delete("/reports/{id}").status() == 204
    expect ann.get("/reports/{id}/rows").status() == 404
    expect ann.delete("/plans/{plan_id}").status() == 204
    expect ann.get("/plans/{plan_id}/revisions/21").status() == 404
    expect ann.post("/plans/{plan_id}/reports", `{"max_order":2,"margin_hz":0,"revision":21}`)
        .status()
      == 404
    expect_erased(["Desk", id])
  })
}

test "an upload that's taken back leaves the disk, and the revision before it stays"
    with scenarios {
  scenarios.run(main.main, () => {
    ann = sign_up("ann")
    path = "/plans/{ann.post("/plans", gala).text_at("id")}"
    first = ann.get(path).body
    wrong_file = gala.replace("Gala", "Wrong file").replace("Desk", "Balcony")
    expect ann.put(path, wrong_file).status() == 200
    wait(each(0s, day * 2))
    expect ann.delete("{path}/revisions/2").status() == 204
    expect_erased(["Wrong file", "Balcony"])
    expect ann.get(path).body == first
  })
}

test "a report that's deleted while it's computed stays deleted" with scenarios {
  scenarios.run(main.main, () => {
    ann = sign_up("ann")
    plan_id = ann.post("/plans", gala).text_at("id")
    simulate(only: [], () => {
      id = ann.post("/plans/{plan_id}/reports", third_order).text_at("id")
      statuses = tasks.map_index(2, _ => ann.delete("/reports/{id}").status())
      expect statuses.has(204) and statuses.has(404)
      wait(1s)
    })

    expect ann.get("/plans/{plan_id}/reports").int_at("reports.size") == 0
  })
}

test "when a plan is deleted as a report is asked for, only one of them succeeds" with scenarios {
  scenarios.run(main.main, () => {
    ann = sign_up("ann")
    path = "/plans/{ann.post("/plans", gala).text_at("id")}"
    statuses = simulate(only: [], () => tasks.map_index(2, i => {
      if i == 0 {
        ann.delete(path).status()
      } else {
        ann.post("{path}/reports", third_order).status()
      }
    }))

    expect statuses == [204, 404] or statuses == [409, 202]
  })
}

test "a coordinator who leaves takes their plans and reports along" with scenarios {
  scenarios.run(main.main, () => {
    ann = sign_up("ann")
    plan_id = ann.post("/plans", gala).text_at("id")
    finished = finished_report(ann, plan_id, third_order)
    pending = ann.post("/plans/{plan_id}/reports", third_order)
    expect pending.status() == 202
    expect ann.delete("/me").status() == 204
    expect_erased(["Desk", finished.text_at("id"), pending.text_at("id")])
  })
}

test "what's deleted before the disk fills up is erased within a day of there being room"
    with scenarios {
  set_time_limit(5m)
  (is_swept, restarts) = (each(true, false), each(false, true))
  scenarios.run(main.main, () => {
    ann = sign_up("ann")
    path = "/plans/{ann.post("/plans", gala).text_at("id")}"

    // The slow disk keeps the sweeper from finishing before it's full.
    set_disk_fault(:slow(1s))
    expect ann.delete(path).status() == 204
    if is_swept { wait(1m) }
    set_disk_fault(:full)
    since = scenarios.checkpoint()
    wait(day * 2)
    expect count_files_containing("Desk") > 0
    expect since.was_logged("store: removed data hasn't been erased yet")  // as README.md says

    if restarts { power_loss() }
    set_disk_fault(:ok)
    if restarts { start([]) }
    wait(day)
    expect count_files_containing("Desk") == 0
  })
}
