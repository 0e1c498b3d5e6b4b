import gzip
import server/scenarios { TestClient, kill, start }
import ./main
import ./plan { Channel }
import ./product { Criteria, Term }
import ./samples { plan_of, row_with }
import ./scenes {
  cells_of, concert, concert_criteria, concert_rows, finished_report, gala, grid, grid_criteria,
  sign_up, third_order, upload,
}
import ./search
import ./sheet { columns }
import ./state { chunk_rows }

with scenarios

test "a row shows its product, its width and how close it comes" {
  scenarios.run(main.main, () => {
    ann = sign_up("ann")
    plan_id = ann.post("/plans", gala).text_at("id")
    id = finished_report(ann, plan_id, third_order).text_at("id")

    // The names come from the report's own revision.
    expect ann.put("/plans/{plan_id}", gala.replace(`"A"`, `"Z"`)).status() == 200
    expect ann.get("/reports/{id}/rows").body
      == `{"revision":1,"row_count":1,"rows":[`
        + `{"receiver":"Desk","terms":[{"transmitter":"A","coefficient":2},`
        + `{"transmitter":"B","coefficient":-1}],"order":3,"frequency_hz":499600000,`
        + `"width_hz":600000,"offset_hz":-400000,"gap_hz":50000}],"next":null}`

    empty = finished_report(ann, plan_id, `{"max_order":3,"margin_hz":49999}`).text_at("id")
    expect ann.get("/reports/{empty}/rows").body
      == `{"revision":2,"row_count":0,"rows":[],"next":null}`
  })
}

type Contributors = List<(Channel, Int)> where 1 <= it.size <= 4

test "whatever the names are, a row shows its own receiver and terms" (
  receiver: Channel,
  drawn: Contributors,
) {
  plan = Plan { name: "Sample", transmitters: drawn.map(each => each.0), receivers: [receiver] }
  terms = List.filled_by(drawn.size, i => Term { transmitter: i, coefficient: drawn[i].1 })
  shown = row_reply(plan, row_with(terms))
  expect shown.receiver == receiver.name
  expect shown.terms
    == drawn.map(((channel, coefficient)) => TermReply { transmitter: channel.name, coefficient })
}

// These are evenly spaced, so many rows tie, and a run has several chunks.
const crowded =
  plan_of(List.filled_by(7, i => (100 + 10 * i, 2)), [(20, 4), (110, 4), (135, 4), (250, 4)])

const fifth_order = `{"max_order":5,"margin_hz":25}`

fn get_page(client: TestClient, id: Str, query: Str) -> PageReply {
  json.decode<PageReply>(client.get("/reports/{id}/rows?{query}").body)
}

test "a page has the closest 100 rows, unless its query says otherwise" {
  scenarios.run(main.main, () => {
    ann = sign_up("ann")
    id = finished_report(ann, upload(ann, grid), grid_criteria).text_at("id")
    page = ann.get("/reports/{id}/rows")
    expect page.int_at("row_count") == 50_000 and page.int_at("rows.size") == 100
    expect page.json_at("rows.0.terms") == `[{"transmitter":"T0","coefficient":2}]`
    expect page.text_at("rows.0.receiver") == "R0" and page.int_at("rows.0.gap_hz") == 400_000_000
    expect page.json_at("rows.99.terms")
      == `[{"transmitter":"T1","coefficient":1},{"transmitter":"T2","coefficient":1}]`
    expect page.text_at("rows.99.receiver") == "R17"
    expect page.int_at("rows.99.gap_hz") == 400_003_000
  })
}

test "every row comes once, across switches of ranking, new revisions and restarts" {
  scenarios.run(main.main, () => {
    ann = sign_up("ann")
    plan_id = upload(ann, crowded)
    id = finished_report(ann, plan_id, fifth_order).text_at("id")
    var unread = search.near_misses(crowded, Criteria { max_order: 5, margin_hz: 25 }, 10_000)
    expect unread.count(row => row.order == 5) > 2 * chunk_rows

    var cursor = "", turn = 0
    loop {
      sort = Ranking.all[turn % 2]
      page = get_page(ann, id, "sort={sort.name}&limit=333&cursor={cursor}")
      unread.sort_with((a, b) => sort.precedes(a, b))
      expect page.rows == unread.first_items(333).map(row => row_reply(crowded, row))
      unread.remove_range(0, page.rows.size)
      cursor = page.next else break
      turn += 1

      expect ann.put("/plans/{plan_id}", gala).status() == 200
      kill()
      start([])
    }

    expect unread.is_empty()
  })
}

test "the order of an upload makes no difference, but a cursor is for one report" {
  scenarios.run(main.main, () => {
    ann = sign_up("ann")
    reversed = Plan {
      name: "Reversed",
      transmitters: crowded.transmitters.reversed(),
      receivers: crowded.receivers.reversed(),
    }

    first = finished_report(ann, upload(ann, crowded), fifth_order).text_at("id")
    second = finished_report(ann, upload(ann, reversed), fifth_order).text_at("id")
    expect get_page(ann, first, "limit=5000") == get_page(ann, second, "limit=5000")

    cursor = ann.get("/reports/{first}/rows").text_at("next")
    for query in ["cursor={cursor}", "cursor=nonsense", "limit=0", "limit=5001", "sort=name"] {
      expect ann.get("/reports/{second}/rows?{query}").status() == 400
    }
  })
}

test "a pending report shows no rows" {
  scenarios.run(main.main, () => {
    ann = sign_up("ann")
    plan_id = upload(ann, crowded)
    scenarios.set_disk_fault(:slow(1s))
    id = ann.post("/plans/{plan_id}/reports", fifth_order).text_at("id")
    early = ann.get("/reports/{id}/rows")
    expect early.status() == 409 and early.text_at("error") == "report_pending"
    expect ann.get("/reports/{id}/rows.csv").status() == 409
    expect ann.get("/reports/{id}/rows?receiver=0000").status() == 409
    scenarios.set_disk_fault(:ok)
  })
}

// Returns the path of the rows of the concert's report, which has its first five.
fn concert_path(client: TestClient) -> Text {
  plan_id = client.post("/plans", concert).text_at("id")
  "/reports/{finished_report(client, plan_id, concert_criteria("[5,5,3]")).text_at("id")}/rows"
}

test "a transmitter's rows can be paged, with a switch of ranking at each page" {
  scenarios.run(main.main, () => {
    ann = sign_up("ann")
    path = concert_path(ann)
    first = ann.get("{path}?transmitter=A&limit=1")
    expect concert_rows(first) == [1] and first.int_at("row_count") == 4
    second = ann.get("{path}?transmitter=A&sort=order&limit=1&cursor={first.text_at("next")}")
    expect concert_rows(second) == [3] and second.int_at("row_count") == 4
    last = ann.get("{path}?transmitter=A&sort=closeness&limit=2&cursor={second.text_at("next")}")
    expect concert_rows(last) == [2, 5] and last.json_at("next") == "null"
  })
}

test "a cursor is for one choice of receiver and transmitter" {
  scenarios.run(main.main, () => {
    ann = sign_up("ann")
    path = concert_path(ann)
    filters = ["", "transmitter=A&", "transmitter=B&", "receiver=P&", "receiver=P&transmitter=B&"]
    for given in filters {
      cursor = ann.get("{path}?{given}limit=1").text_at("next")
      for sent in filters {
        expected = if sent == given { 200 } else { 400 }
        expect ann.get("{path}?{sent}cursor={cursor}").status() == expected
      }

      expect ann.get("{path}?transmitter=A&receiver=P&cursor={cursor}").status() == 400
    }
  })
}

test "a narrowed page or download has just the matching rows" {
  scenarios.run(main.main, () => {
    ann = sign_up("ann")
    path = concert_path(ann)
    full = ann.get("{path}?transmitter=C&limit=2")
    expect concert_rows(full) == [1, 4] and full.json_at("next") == "null"
    expect concert_rows(ann.get("{path}?receiver=P&transmitter=C")) == [4]
    expect ann.get("{path}?receiver=S").body == `{"revision":1,"row_count":0,"rows":[],"next":null}`

    expect cells_of(ann.get("{path}.csv?receiver=P&sort=order").body).map(cells => cells[2])
      == ["product", "2*B - C", "3*A - 2*B"]
    expect cells_of(ann.get("{path}.csv?transmitter=D").body) == [columns]
  })
}

test "a name has to be exactly one of its kind, in the report's own revision" {
  scenarios.run(main.main, () => {
    ann = sign_up("ann")
    plan_id = ann.post("/plans", concert).text_at("id")
    id = finished_report(ann, plan_id, concert_criteria("[5,5,3]")).text_at("id")
    expect ann.put("/plans/{plan_id}", concert.replace(`"B"`, `"E"`)).status() == 200
    expect concert_rows(ann.get("/reports/{id}/rows?transmitter=B")) == [1, 2, 3, 4, 5]

    for query in [
      "receiver=p", "receiver=A", "receiver=P%20", "receiver=", "receiver", "transmitter=",
      "transmitter=E", "transmitter=P", "receiver=P&transmitter=", "receiver=P&receiver=Q",
    ] {
      expect ann.get("/reports/{id}/rows?{query}").status() == 400
      expect ann.get("/reports/{id}/rows.csv?{query}").status() == 400
    }
  })
}

test "a name may have anything that means something in a URL" {
  name = each(" A ", "A+1 & B=2%", "null", "Zoë.~r0")
  scenarios.run(main.main, () => {
    ann = sign_up("ann")
    plan = gala.replace(`"A"`, json.quote(name)).replace(`"Desk"`, json.quote(name))
    plan_id = ann.post("/plans", plan).text_at("id")
    id = finished_report(ann, plan_id, third_order).text_at("id")
    query = "receiver={name.percent_encode()}&transmitter={name.percent_encode()}"
    expect get_page(ann, id, query).rows.size == 1
  })
}

test "each matching row comes once, across chunks, switches of ranking and restarts" {
  (receiver, transmitter) = each((some(1), none), (none, some(6)), (some(3), some(0)))
  var query = ""
  var unread = search.near_misses(crowded, Criteria { max_order: 5, margin_hz: 25 }, 10_000)
  if receiver is some(at) {
    query.add("receiver={crowded.receivers[at].name}&")
    unread.retain(row => row.receiver == at)
  }

  if transmitter is some(at) {
    query.add("transmitter={crowded.transmitters[at].name}&")
    unread.retain(row => row.terms.any(term => term.transmitter == at))
  }

  scenarios.run(main.main, () => {
    ann = sign_up("ann")
    id = finished_report(ann, upload(ann, crowded), fifth_order).text_at("id")
    row_count = unread.size
    expect cells_of(ann.get("/reports/{id}/rows.csv?{query}").body).size == row_count + 1

    var cursor = "", turn = 0
    loop {
      sort = Ranking.all[turn % 2]
      page = get_page(ann, id, "{query}sort={sort.name}&limit=77&cursor={cursor}")
      unread.sort_with((a, b) => sort.precedes(a, b))
      expect page.rows == unread.first_items(77).map(row => row_reply(crowded, row))
      unread.remove_range(0, page.rows.size)
      expect page.row_count == row_count and (page.next is none) == unread.is_empty()
      cursor = page.next else break
      turn += 1

      kill()
      start([])
    }

    expect turn > 0
  })
}

test "a download has the same rows as the pages, and both can be compressed" {
  scenarios.run(main.main, () => {
    ann = sign_up("ann")
    id = finished_report(ann, upload(ann, crowded), fifth_order).text_at("id")
    for sort in Ranking.all {
      sheet = cells_of(ann.get("/reports/{id}/rows.csv?sort={sort.name}").body)
      expect sheet[1..].map(cells => cells[3..].join(" "))
        == get_page(ann, id, "sort={sort.name}&limit=5000").rows.map(row => {
          "{row.order} {row.frequency_hz} {row.width_hz} {row.offset_hz} {row.gap_hz}"
        })
    }

    for path in ["/reports/{id}/rows", "/reports/{id}/rows.csv"] {
      packed = ann.with_header("accept-encoding", "gzip").get(path)
      expect packed.header("content-encoding") == "gzip"
      expect gzip.decompress(packed.bytes(), 1 << 20, :gzip) == ann.get(path).bytes()
    }
  })
}
