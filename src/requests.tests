import server/scenarios { Reply, TestClient, anonymous, served_routes }
import ./main
import ./scenes { concert, concert_criteria, finished_report, gala, sign_up, third_order }

with scenarios

fn expect_unknown(reply: Reply, name: Str) {
  expect reply.status() == 400
  expect reply.text_at("error") == "unknown_name" and reply.text_at("field") == name
}

test "a plan isn't deleted by a request that names one of its revisions" {
  scenarios.run(main.main, () => {
    (ann, bo) = (sign_up("ann"), sign_up("bo"))
    plan = "/plans/{ann.post("/plans", gala).text_at("id")}"
    for _ in 2..=3 { expect ann.put(plan, gala).status() == 200 }

    expect_unknown(ann.delete("{plan}?revision=3"), "revision")
    expect_unknown(ann.call("DELETE", plan, `{"revision": 3}`), "revision")
    expect_unknown(bo.delete("{plan}?revision=3"), "revision")
    expect_unknown(ann.delete("/plans/missing?revision=3"), "revision")
    expect anonymous().delete("{plan}?revision=3").status() == 401
    for revision in 1..=3 {
      expect ann.get("{plan}/revisions/{revision}").status() == 200
    }

    expect ann.call("DELETE", plan, each("", "\{}")).status() == 204
    expect ann.get(plan).status() == 404
  })
}

test "a revision in the query isn't taken for the latest" {
  scenarios.run(main.main, () => {
    ann = sign_up("ann")
    plan = "/plans/{ann.post("/plans", gala).text_at("id")}"
    expect ann.put(plan, gala).status() == 200
    expect_unknown(ann.get("{plan}?revision=1"), "revision")
    expect_unknown(ann.post("{plan}/reports?revision=1", third_order), "revision")
    expect ann.get("{plan}/reports").int_at("reports.size") == 0
  })
}

test "a body that's refused says what's wrong, and changes nothing" {
  scenarios.run(main.main, () => {
    ann = sign_up("ann")
    plan = "/plans/{ann.post("/plans", gala).text_at("id")}"
    expect_unknown(ann.put(plan, gala.replace(`"Gala"`, `"Gala","notes":"x"`)), "notes")

    desk = `{"name":"Desk","centre_hz":500000000,"bandwidth_hz":100000}`
    twice = ann.put(plan, gala.replace(desk, "{desk},{desk}"))
    expect twice.status() == 400 and twice.text_at("error") == "bad_request"
    expect twice.text_at("field") == "receivers"

    misspelled = third_order.replace("}", `,"revison":1}`)
    expect_unknown(ann.post("{plan}/reports", misspelled), "revison")

    not_json = ann.call("DELETE", plan, "revision=3")
    expect not_json.status() == 400 and not_json.text_at("error") == "bad_request"

    expect ann.get(plan).int_at("revision") == 1
    expect ann.get("{plan}/reports").int_at("reports.size") == 0
  })
}

test "a report is read with just the names that each route takes, however they're written" {
  scenarios.run(main.main, () => {
    ann = sign_up("ann")
    plan_id = ann.post("/plans", concert).text_at("id")
    report = "/reports/{finished_report(ann, plan_id, concert_criteria("[5,5,3]")).text_at("id")}"
    expect ann.get("{report}/rows").int_at("row_count") == 5
    expect_unknown(ann.get("{report}/rows?reciever=P"), "reciever")
    expect_unknown(ann.get("{report}/rows.csv?limit=1"), "limit")
    expect_unknown(ann.get("{report}/summary?receiver=P"), "receiver")
    for query in ["receiver=P&", "%72eceiver=P", "receiver=P&sort=order&limit=1&cursor="] {
      page = ann.get("{report}/rows?{query}")
      expect page.status() == 200 and page.int_at("row_count") == 2
    }
  })
}

// Every other route is for plans or reports, including any that's added later.
const other_paths: [Str] = ["/join", "/login", "/logout", "/me", "/healthz"]

// These are from README.md's table of routes.
table names_taken(route: Str) -> List<Text> {
  "GET /plans"                => ["cursor", "limit"]
  "GET /reports/:id/rows"     => ["sort", "cursor", "limit", "receiver", "transmitter"]
  "GET /reports/:id/rows.csv" => ["sort", "receiver", "transmitter"]
  else                        => []
}

// Each has a name, and a query that sends it. The first five suit some route.
const queries: List<(Text, Text)> = [
  ("sort", "sort=order"),
  ("cursor", "&cursor=&&"),
  ("limit", "%6Cimit=1"),
  ("receiver", "receiver=Desk"),
  ("transmitter", "transmitter=A"),
  ("x", "x=1"),
  ("x", "&&x"),
  ("id", "id="),
  ("revision", "revision=1"),
  ("Limit", "Limit=1"),
  ("limit[]", "limit%5B%5D=1"),
  ("a b", "a+b=1"),
  ("%zz", "%zz=1"),
  ("?limit", "?limit=1"),
  ("\u{fffd}", "%ff=1"),
]

// `has_real_ids` says whether the plan, revision or report in the path exists.
data Sample { method: Text, pattern: Text, path: Text, body: Text, has_real_ids: Bool }

// Returns a request for each route, which would work by itself if the ids are the sender's.
fn requests_for(plan_id: Str, report_id: Str, revision: Str, has_real_ids: Bool) -> List<Sample> {
  routes = served_routes().filter(((_, pattern)) => not other_paths.has(pattern))
  expect routes.size >= 14
  routes.map(((method, pattern)) => Sample {
    method,
    pattern,
    path: pattern
      .replace(":id", if pattern.starts_with("/reports") { report_id } else { plan_id })
      .replace(":revision", revision),
    body: match method {
      "POST" | "PUT" => if pattern.ends_with("/reports") { third_order } else { gala }
      else => ""
    },
    has_real_ids,
  })
}

// Passes `try_it` Ann and two requests for each route: one with her own ids, and one with ids that
// would get 404. Then checks that nothing has changed. She has Gala at revision 2, and a report on
// revision 1, so deleting her plan would get 409.
fn with_each_request(try_it: fn(TestClient, Sample)) {
  scenarios.run(main.main, () => {
    ann = sign_up("ann")
    plan_id = ann.post("/plans", gala).text_at("id")
    report_id = finished_report(ann, plan_id, third_order).text_at("id")
    expect ann.put("/plans/{plan_id}", gala).status() == 200
    lists = ["/plans", "/plans/{plan_id}/reports"]
    before = lists.map(path => Text(ann.get(path).body))

    requests = requests_for(plan_id, report_id, "2", has_real_ids: true)
      + requests_for("missing", "missing", "latest", has_real_ids: false)
    for request in requests { try_it(ann, request) }
    expect lists.map(path => Text(ann.get(path).body)) == before
  })
}

test "each route takes the names that README.md gives it, and refuses any other" {
  with_each_request((ann, request) => {
    Sample { method, pattern, path, body, has_real_ids } = request
    expect anonymous().call(method, "{path}?x=1", body).status() == 401
    for (name, query) in queries {
      reply = ann.call(method, "{path}?{query}", body)
      if not names_taken("{method} {pattern}").has(name) {
        expect_unknown(reply, name)
      } else if has_real_ids {
        expect reply.status() == 200
      }
    }

    // Nothing else that's in the request hides it, whether that's right or wrong.
    for name in names_taken("{method} {pattern}") {
      expect_unknown(ann.call(method, "{path}?{name}=0&x=1", body), "x")
    }

    expect_unknown(ann.call(method, "{path}?x=1", ""), "x")
  })
}

test "no DELETE ignores what's in its body" {
  with_each_request((ann, request) => {
    if request.method != "DELETE" { return }
    expect anonymous().call("DELETE", request.path, `{"x":1}`).status() == 401
    for name in ["x", "id", "revision"] {
      for value in ["2", "null", "\{}"] {
        expect_unknown(ann.call("DELETE", request.path, "\{\"{name}\":{value}}"), name)
      }
    }

    for body in ["revision=2", `{"revision":2`, `[{"revision":2}]`, "2"] {
      expect ann.call("DELETE", request.path, body).status() == 400
    }
  })
}

test "a stray & isn't a name, and nor is an empty body" {
  (query, body) = (each("?", "?&&"), each("", "\{}", " \{ }\n", "\n", "null"))
  scenarios.run(main.main, () => {
    ann = sign_up("ann")
    plan_id = ann.post("/plans{query}", gala).text_at("id")
    expect ann.put("/plans/{plan_id}{query}", gala).status() == 200
    report = "/reports/{finished_report(ann, plan_id, third_order).text_at("id")}"
    for path in [report, "/plans/{plan_id}/revisions/2", "/plans/{plan_id}"] {
      expect ann.get("{path}{query}").status() == 200
      expect ann.call("DELETE", "{path}{query}", body).status() == 204
    }
  })
}

test "the other routes still ignore a name that they don't take" {
  scenarios.run(main.main, () => {
    expect anonymous().get("/healthz?x=1").status() == 200
    expect sign_up("ann").post("/logout?x=1", "").status() == 204
    expect sign_up("bo").call("DELETE", "/me?x=1", `{"x":1}`).status() == 204
  })
}
