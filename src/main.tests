// Tests of the whole server that find each route by themselves, and of accounts.
import server/access_test { Customer }
import server/request_search
import server/scenarios { anonymous, day, wait }
import server/two_worlds
import ./scenes { finished_report, gala, log_in, sign_up }

fn with_server(scenario: fn()) { scenarios.run(main, scenario) }

fn set_up_customer(name: Str) -> Customer {
  (owner, spare) = (sign_up(name), log_in(name))
  plan_id = owner.post("/plans", gala.replace("Gala", name).replace("Desk", name)).text_at("id")
  expect owner.get("/plans/{plan_id}/revisions/1").status() == 200
  report = finished_report(owner, plan_id, `{"max_order":3,"margin_hz":500000}`)
  rows = "/reports/{report.text_at("id")}/rows"
  expect owner.get("{rows}?cursor={owner.get("{rows}?limit=1").text_at("next")}").status() == 200
  expect owner.get("{rows}?receiver={name}&transmitter=A").status() == 200

  // This passes through taking an upload back, and leaves one that can be taken back again.
  second = gala.replace("Gala", name)
  expect owner.put("/plans/{plan_id}", second).status() == 200
  expect owner.delete("/plans/{plan_id}/revisions/2").status() == 204
  expect owner.put("/plans/{plan_id}", second).int_at("revision") == 2
  Customer { people: [owner], leavers: [(spare, spare.new_request("POST", "/logout", ""))] }
}

test "each route keeps coordinators apart" with scenarios {
  set_time_limit(5m)
  access_test.run(with_server, set_up_customer)
}

// This sends thousands of generated requests, and fails if one breaks a rule in rules.stet, causes
// a panic or gets a 500.
test "no sequence of requests breaks a rule" (seed: request_search.Seed) with scenarios {
  set_time_limit(5m)
  request_search.run(with_server, seed, set_up_customer)
}

// This runs in two worlds, and Ann uploads her plan in only one. Then Bo and a guest try every
// route, and the test fails if they're sent anything different.
test "nobody else can tell that Ann has a plan" with scenarios {
  set_time_limit(5m)
  two_worlds.run(with_server, worlds => {
    (ann, bo) = (set_up_customer("ann").people[0], set_up_customer("bo").people[0])
    _ = worlds.secretly(owner: ann, outsiders: [bo, anonymous()], () => {
      id = ann.post("/plans", gala).text_at("id")
      ann.get("/plans/{id}/revisions/1")
    })
  })
}

// Here both worlds have the plan, so the outsiders know its id.
test "nobody else can tell that Ann has a second revision" with scenarios {
  set_time_limit(5m)
  two_worlds.run(with_server, worlds => {
    (ann, bo) = (set_up_customer("ann").people[0], set_up_customer("bo").people[0])
    id = ann.post("/plans", gala).text_at("id")
    _ = worlds.secretly(owner: ann, outsiders: [bo, anonymous()], () => {
      expect ann.put("/plans/{id}", gala.replace("Gala", "Encore")).status() == 200
      ann.get("/plans/{id}/revisions/2")
    })

    _ = bo.post("/plans/{id}/reports", `{"max_order":3,"margin_hz":0,"revision":2}`)
    worlds.also_get(["/plans/{id}/revisions/2"])
  })
}

test "nobody else can tell that Ann has a report" with scenarios {
  set_time_limit(5m)
  two_worlds.run(with_server, worlds => {
    (ann, bo) = (set_up_customer("ann").people[0], set_up_customer("bo").people[0])
    plan_id = ann.post("/plans", gala).text_at("id")
    report = worlds.secretly(owner: ann, outsiders: [bo, anonymous()], () => {
      finished_report(ann, plan_id, `{"max_order":3,"margin_hz":500000}`)
    })

    // A cursor's refusal could give away the size of a run.
    id = report.text_at("id")
    worlds.also_get(["{id}.0.1", "{id}.0.999"].map(cursor => "/reports/{id}/rows?cursor={cursor}"))

    // And a name's refusal could give away which channels there are.
    worlds.also_get(["Desk", "Stage"].map(name => "/reports/{id}/rows?receiver={name}"))
  })
}

test "an old session needs the password to delete the account" with scenarios {
  with_server(() => {
    ann = sign_up("ann")
    wait(day)
    expect ann.delete("/me").status() == 403
    expect ann.call("DELETE", "/me", `{"password":"ann password"}`).status() == 204
  })
}
