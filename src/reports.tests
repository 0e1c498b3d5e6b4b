import tasks
import server/scenarios { wait }
import ./main
import ./scenes {
  concert, concert_criteria, concert_rows, finished_report, forty, forty_criteria, gala, once_ready,
  sign_up, third_order, upload,
}
import ./samples { plan_of }

with scenarios

test "a report is computed in the background, from the revision that it was asked for" {
  scenarios.run(main.main, () => {
    ann = sign_up("ann")
    plan_id = ann.post("/plans", gala).text_at("id")
    accepted = ann.post("/plans/{plan_id}/reports", third_order)
    expect accepted.status() == 202 and accepted.text_at("status") == "pending"
    expect accepted.json_at("is_outdated") == "false"

    // This moves B out of harm's way.
    expect ann.put("/plans/{plan_id}", gala.replace("500400000", "600000000")).status() == 200
    wait(1s)
    first = ann.get("/reports/{accepted.text_at("id")}")
    expect first.text_at("status") == "ready" and first.int_at("row_count") == 1
    expect first.int_at("revision") == 1 and first.json_at("is_outdated") == "true"

    latest = finished_report(ann, plan_id, third_order)
    expect latest.int_at("revision") == 2 and latest.int_at("row_count") == 0
    again = finished_report(ann, plan_id, `{"max_order":3,"margin_hz":50000,"revision":1}`)
    expect again.int_at("revision") == 1 and again.int_at("row_count") == 1
    expect ann.get("/plans/{plan_id}/reports").int_at("reports.size") == 3
  })
}

test "a report that can't be computed is refused" {
  scenarios.run(main.main, () => {
    ann = sign_up("ann")
    plan_id = upload(ann, plan_of(List.filled(100, (500, 2)), [(500, 2)]))
    path = "/plans/{plan_id}/reports"
    expect ann.post(path, `{"max_order":1,"margin_hz":0}`).status() == 400
    expect ann.post(path, `{"max_order":16,"margin_hz":0}`).status() == 400
    expect ann.post(path, `{"max_order":2,"margin_hz":-1}`).status() == 400
    expect ann.post(path, `{"max_order":2,"margin_hz":0,"revision":2}`).status() == 404
    for max_order in [5, 15] {
      refusal = ann.post(path, "\{\"max_order\":{max_order},\"margin_hz\":0}")
      expect refusal.status() == 422 and refusal.text_at("error") == "too_many_products"
    }

    expect ann.get(path).int_at("reports.size") == 0
  })
}

test "a report has just the mixes that were chosen, and shows the choice" {
  cases: List<(Text, List<Int>)> = [
    ("[5,5,3]", [1, 2, 3, 4, 5]),
    ("[5,5]", [2, 3, 4, 5]),
    ("[3,3]", [3, 4]),
    ("[5]", []),
    ("[5,5,5]", [1, 2, 3, 4, 5, 6]),
    (json.encode(List.filled(15, 5)), [1, 2, 3, 4, 5, 6]),
  ]
  scenarios.run(main.main, () => {
    ann = sign_up("ann")
    plan_id = ann.post("/plans", concert).text_at("id")
    for i, (limits, rows) in cases {
      report = finished_report(ann, plan_id, concert_criteria(limits))
      expect report.json_at("max_order_by_contributors") == limits
      expect ann.get("/plans/{plan_id}/reports").json_at("reports.{i}") == report.body
      expect concert_rows(ann.get("/reports/{report.text_at("id")}/rows")) == rows
    }

    accepted = ann.post("/plans/{plan_id}/reports", concert_criteria("[5,4]"))
    expect accepted.json_at("max_order_by_contributors") == "[5,4]"

    for criteria in [`{"max_order":5,"margin_hz":400000}`, concert_criteria("null")] {
      report = finished_report(ann, plan_id, criteria)
      expect not report.contains("max_order_by_contributors")
      expect concert_rows(ann.get("/reports/{report.text_at("id")}/rows")) == [1, 2, 3, 4, 5, 6]
    }
  })
}

test "any other list of orders is refused, and makes no report" {
  scenarios.run(main.main, () => {
    ann = sign_up("ann")
    path = "/plans/{ann.post("/plans", concert).text_at("id")}/reports"
    sixteen = json.encode(List.filled(16, 5))
    for limits in ["[]", "[3,5]", "[5,3,4]", "[6,5]", "[5,1]", sixteen, "[4.5]", `["5"]`, "5"] {
      refusal = ann.post(path, concert_criteria(limits))
      expect refusal.status() == 400 and refusal.contains("max_order_by_contributors")
    }

    expect ann.get(path).int_at("reports.size") == 0
  })
}

test "products that are left out count towards neither limit" {
  scenarios.run(main.main, () => {
    ann = sign_up("ann")
    expect finished_report(ann, upload(ann, forty), forty_criteria).int_at("row_count") == 55_280

    // test/large.py has the plan of 720, which is accepted.
    path = "/plans/{upload(ann, plan_of(List.filled(721, (500, 0)), [(1, 0)]))}/reports"
    expect ann.post(path, concert_criteria("[5,5,4]")).status() == 422
    expect ann.post(path, `{"max_order":15,"margin_hz":0,"max_order_by_contributors":[15]}`)
        .status()
      == 202
  })
}

test "a coordinator has at most 100 reports, and deleting one makes room for another" {
  scenarios.run(main.main, () => {
    (ann, bo) = (sign_up("ann"), sign_up("bo"))
    paths = List.filled_by(3, _ => "/plans/{ann.post("/plans", gala).text_at("id")}/reports")
    ids = List.filled_by(100, i => ann.post(paths[i % 2], third_order).text_at("id"))
    refusal = ann.post(paths[2], third_order)
    expect refusal.status() == 409
    expect refusal.text_at("message") == "You have 100 reports. Delete one first."
    expect ann.get(paths[2]).int_at("reports.size") == 0

    bos = bo.post("/plans", gala).text_at("id")
    expect bo.post("/plans/{bos}/reports", third_order).status() == 202

    expect ann.delete("/reports/{ids[0]}").status() == 204
    expect ann.post(paths[2], third_order).status() == 202
    expect ann.post(paths[2], third_order).status() == 409
  })
}

// This runs many times, each with a different fault inside `simulate`: a crash, a power loss, a
// full disk or a failed sync, at each write and sync in turn.
test "whatever fails, an accepted report is finished, and a retry doesn't ask for it twice" {
  set_time_limit(5m)
  scenarios.run(main.main, () => {
    ann = sign_up("ann")
    path = "/plans/{ann.post("/plans", gala).text_at("id")}/reports"
    clients = [ann.with_header("idempotency-key", "a"), ann.with_header("idempotency-key", "b")]
    replies = simulate(() => {
      sent = tasks.map_index(2, i => clients[i].post(path, third_order))
      wait(1s)
      sent
    })

    for i, reply in replies {
      id = clients[i].post(path, third_order).text_at("id")
      if reply.end is :status(202) { expect id == reply.text_at("id") }
      expect once_ready(ann, id, 2m).int_at("row_count") == 1
      expect ann.get("/reports/{id}/rows").int_at("rows.0.frequency_hz") == 499_600_000
    }

    expect ann.get(path).int_at("reports.size") == 2
  })
}
