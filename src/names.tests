import server/scenarios { Reply, anonymous }
import ./main
import ./scenes { concert, concert_criteria, finished_report, gala, sign_up }

with scenarios

const third_order = `{"max_order":3,"margin_hz":50000}`

fn expect_unknown(reply: Reply, name: Str) {
  expect reply.status() == 400
  expect reply.text_at("error") == "unknown_name" and reply.text_at("field") == name
}

test "a plan isn't deleted by a request that names one of its revisions" {
  scenarios.run(main.main, () => {
    (ann, bo) = (sign_up("ann"), sign_up("bo"))
    plan = "/plans/{ann.post("/plans", gala).text_at("id")}"
    for _ in 2..=3 { expect ann.put(plan, gala).status() == 200 }

    expect_unknown(ann.delete("{plan}?revision=3"), "revision")
    expect_unknown(ann.call("DELETE", plan, `{"revision": 3}`), "revision")
    expect_unknown(bo.delete("{plan}?revision=3"), "revision")
    expect_unknown(ann.delete("/plans/missing?revision=3"), "revision")
    expect anonymous().delete("{plan}?revision=3").status() == 401
    for revision in 1..=3 {
      expect ann.get("{plan}/revisions/{revision}").status() == 200
    }

    expect ann.call("DELETE", plan, each("", "\{}")).status() == 204
    expect ann.get(plan).status() == 404
  })
}

test "a revision in the query isn't taken for the latest" {
  scenarios.run(main.main, () => {
    ann = sign_up("ann")
    plan = "/plans/{ann.post("/plans", gala).text_at("id")}"
    expect ann.put(plan, gala).status() == 200
    expect_unknown(ann.get("{plan}?revision=1"), "revision")
    expect_unknown(ann.post("{plan}/reports?revision=1", third_order), "revision")
    expect ann.get("{plan}/reports").int_at("reports.size") == 0
  })
}

test "a report is read with just the names that each route takes, however they're written" {
  scenarios.run(main.main, () => {
    ann = sign_up("ann")
    plan_id = ann.post("/plans", concert).text_at("id")
    report = "/reports/{finished_report(ann, plan_id, concert_criteria("[5,5,3]")).text_at("id")}"
    expect ann.get("{report}/rows").int_at("row_count") == 5
    expect_unknown(ann.get("{report}/rows?reciever=P"), "reciever")
    expect_unknown(ann.get("{report}/rows.csv?limit=1"), "limit")
    expect_unknown(ann.get("{report}/summary?receiver=P"), "receiver")
    for query in ["receiver=P&", "%72eceiver=P", "receiver=P&sort=order&limit=1&cursor="] {
      page = ann.get("{report}/rows?{query}")
      expect page.status() == 200 and page.int_at("row_count") == 2
    }
  })
}
