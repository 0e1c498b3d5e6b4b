import server/scenarios
import ./main
import ./plan { Plan }
import ./samples { plan_of }
import ./scenes {
  cells_of, channel_at, concert, concert_criteria, finished_report, gala, sign_up, third_order,
  upload,
}

with scenarios

test "a download is an attachment with a byte-order mark, and lines that end in CR LF" {
  scenarios.run(main.main, () => {
    ann = sign_up("ann")
    plan_id = ann.post("/plans", concert).text_at("id")
    id = finished_report(ann, plan_id, concert_criteria("[5,5,3]")).text_at("id")
    sheet = ann.get("/reports/{id}/rows.csv?transmitter=B&receiver=P")
    name = "near-misses-{id}-revision-1.csv"
    expect sheet.header("content-disposition")
      == "attachment; filename=\"{name}\"; filename*=UTF-8''{name}"
    expect sheet.body
      == "\u{feff}revision,receiver,product,order,frequency_hz,width_hz,offset_hz,gap_hz\r\n"
        + `1,P,"3*A - 2*B","5","498000000","0","0","0"`
        + "\r\n"
        + `1,P,"2*B - C","3","497700000","0","-300000","300000"`
        + "\r\n"
  })
}

test "a download is a sheet in which no name can run as a formula" {
  scenarios.run(main.main, () => {
    ann = sign_up("ann")
    risky = gala.replace(`"A"`, `"Z, \"lead\""`).replace("Desk", "=1+1")
    plan_id = ann.post("/plans", risky).text_at("id")
    id = finished_report(ann, plan_id, third_order).text_at("id")
    sheet = ann.get("/reports/{id}/rows.csv")
    expect sheet.header("content-type") == "text/csv; charset=utf-8"
    expect sheet.header("content-disposition").contains("revision-1.csv")
    row: List<Text> = [
      "1",
      "'=1+1",
      `2*Z, "lead" - B`,
      "3",
      "499600000",
      "600000",
      "-400000",
      "50000",
    ]
    expect cells_of(sheet.body) == [columns, row]

    empty = finished_report(ann, plan_id, `{"max_order":2,"margin_hz":0}`).text_at("id")
    expect cells_of(ann.get("/reports/{empty}/rows.csv").body) == [columns]
  })
}

test "a download tells two products apart when a name has a minus in it" {
  scenarios.run(main.main, () => {
    ann = sign_up("ann")
    transmitters = [("A - B", 900), ("C", 400), ("A", 700), ("B - C", 200)]
    plan = Plan {
      ..plan_of([(1, 0)], [(500, 0)]),
      transmitters: transmitters.map(((name, hz)) => channel_at(name, hz)),
    }

    id = finished_report(ann, upload(ann, plan), `{"max_order":2,"margin_hz":0}`).text_at("id")
    sheet = cells_of(ann.get("/reports/{id}/rows.csv").body)
    expect sheet.size == 3 and sheet[1] != sheet[2]
  })
}
