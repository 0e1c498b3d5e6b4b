import server/scenarios
import ./main
import ./plan { Channel, Plan }
import ./samples { SmallCriteria, SmallPlan }
import ./scenes {
  concert, concert_criteria, finished_report, forty, forty_criteria, sign_up, upload,
}
import ./search

const concert_summary = `{"revision":1,"row_count":5,"receivers":[`
  + `{"name":"P","row_count":2,"hit_count":1,"lowest_order":3,"smallest_gap_hz":0},`
  + `{"name":"R","row_count":2,"hit_count":1,"lowest_order":3,"smallest_gap_hz":0},`
  + `{"name":"Q","row_count":1,"hit_count":0,"lowest_order":3,"smallest_gap_hz":20000},`
  + `{"name":"S","row_count":0,"hit_count":0,"lowest_order":null,"smallest_gap_hz":null}`
  + `],"transmitters":[`
  + `{"name":"B","row_count":5,"hit_count":2,"lowest_order":3,"smallest_gap_hz":0,`
  + `"clears":["P","Q","R"]},`
  + `{"name":"A","row_count":4,"hit_count":2,"lowest_order":3,"smallest_gap_hz":0,`
  + `"clears":["Q","R"]},`
  + `{"name":"C","row_count":2,"hit_count":1,"lowest_order":3,"smallest_gap_hz":0,"clears":[]},`
  + `{"name":"D","row_count":0,"hit_count":0,"lowest_order":null,"smallest_gap_hz":null,`
  + `"clears":[]}]}`

test "a summary has each channel of its own revision, worst first" with scenarios {
  scenarios.run(main.main, () => {
    ann = sign_up("ann")
    plan_id = ann.post("/plans", concert).text_at("id")
    id = finished_report(ann, plan_id, concert_criteria("[5,5,3]")).text_at("id")
    expect ann.get("/reports/{id}/summary").body == concert_summary

    expect ann.put("/plans/{plan_id}", concert.replace(`"B"`, `"E"`)).status() == 200
    expect ann.get("/reports/{id}/summary").body == concert_summary
  })
}

test "only its owner gets a summary, and only while the report is ready" with scenarios {
  scenarios.run(main.main, () => {
    (ann, bo) = (sign_up("ann"), sign_up("bo"))
    plan_id = ann.post("/plans", concert).text_at("id")
    scenarios.set_disk_fault(:slow(1s))
    id = ann.post("/plans/{plan_id}/reports", concert_criteria("[5,5,3]")).text_at("id")
    path = "/reports/{id}/summary"
    early = ann.get(path)
    expect early.status() == 409 and early.text_at("error") == "report_pending"
    expect bo.get(path).status() == 404

    scenarios.set_disk_fault(:ok)
    expect scenarios.becomes_true(1m, () => ann.get(path).status() == 200)
    expect bo.get(path).status() == 404
    expect ann.delete("/reports/{id}").status() == 204
    expect ann.get(path).status() == 404
  })
}

test "a summary covers every chunk of every run" with scenarios {
  scenarios.run(main.main, () => {
    ann = sign_up("ann")
    id = finished_report(ann, upload(ann, forty), forty_criteria).text_at("id")
    summary = ann.get("/reports/{id}/summary")
    expect summary.int_at("row_count") == 55_280 and summary.int_at("transmitters.size") == 40
    expect summary.int_at("receivers.0.row_count") == 55_280
    for i in 0..40 { expect summary.int_at("transmitters.{i}.row_count") == 3_748 }
  })
}

// A slow model of a summary, as README.md describes one.
fn model_entry(name: Str, rows: [NearMiss]) -> Entry {
  Entry {
    name,
    row_count: rows.size,
    hit_count: rows.count(row => row.gap_hz == 0),
    lowest_order: rows.map(row => row.order).min(),
    smallest_gap_hz: rows.map(row => row.gap_hz).min(),
    clears: none,
  }
}

// It finds what a transmitter clears by switching it off, and searching again.
fn model_clears(plan: Plan, chosen: SmallCriteria, rows: [NearMiss], off: Size) -> List<Text> {
  var others: List<Channel> = copy plan.transmitters, left = List<NearMiss>()
  _ = others.remove(off)
  if others.size > 0 {
    left = search.near_misses(Plan { ..plan, transmitters: others }, chosen.criteria(), 10_000)
  }

  var names = List<Text>()
  for at, receiver in plan.receivers {
    if rows.any(row => row.receiver == at) and not left.any(row => row.receiver == at) {
      names.push(receiver.name)
    }
  }

  names.sorted()
}

fn is_worse(a: Entry, b: Entry) -> Bool {
  if a.hit_count != b.hit_count { return a.hit_count > b.hit_count }
  if a.row_count != b.row_count { return a.row_count > b.row_count }
  a.name < b.name
}

test "a summary agrees with a slow model" (small: SmallPlan, chosen: SmallCriteria) {
  plan = small.plan()
  rows = search.near_misses(plan, chosen.criteria(), 10_000)

  var receivers = List.filled_by(plan.receivers.size, at => {
    model_entry(plan.receivers[at].name, rows.filter(row => row.receiver == at))
  })

  var transmitters = List.filled_by(plan.transmitters.size, at => {
    own = rows.filter(row => row.terms.any(term => term.transmitter == at))
    clears = model_clears(plan, chosen, rows, at)
    Entry { ..model_entry(plan.transmitters[at].name, own), clears: some(clears) }
  })

  receivers.sort_with(is_worse)
  transmitters.sort_with(is_worse)

  var summary = Summary(plan)
  summary.add_all(rows)

  expect reply_for(Ready { id: "r", revision: 3, plan, run_sizes: [rows.size] }, summary)
    == SummaryReply { revision: 3, row_count: rows.size, receivers, transmitters }
}
