// The records that `GET /history` gives, and its filters and pages.
import server/scenarios { move_clock, power_loss, start, wait }
import ../repairs
import ../samples { shelter_at }
import ../shelter { Shelter }
import ./steps {
  crew, fail_lamp, install, office, put, recorded, report_after_a_cut, send, with_server,
}

with scenarios

test "a record has its repair's id, and is the same after new figures and a power failure" {
  with_server(() => {
    controller = install(0)
    fail_lamp(controller)
    listed = crew().get("/repairs")
    expect crew().get("/history").body == `{"repairs":[],"next":null}`
    closed_at = send(controller, 0, 400).text_at("now")
    before = crew().get("/history")
    for field in [
      "id", "kind", "symptom", "circuit", "shelters", "parts", "opened_at", "passenger_hours",
    ] {
      expect before.json_at("repairs.0.{field}") == listed.json_at("repairs.0.{field}")
    }

    expect before.text_at("repairs.0.closed_at") == closed_at and before.int_at("repairs.size") == 1
    _ = put("s0", Shelter { ..shelter_at(0), name: "Market", boardings: [20; 24] })
    power_loss()
    start([])
    expect office().get("/history").body == before.body
  })
}

test "the history keeps the records of a shelter, of a circuit, or of both" {
  with_server(() => {
    (first, _, third) = (install(0, "east"), install(1, "east"), install(2, "west"))
    report_after_a_cut(first)
    _ = put("s1", shelter_at(1, "west"))
    report_after_a_cut(third)
    for (query, expected) in [
      ("", "circuit west, circuit east"),
      ("shelter=&circuit=", "circuit west, circuit east"),
      ("shelter=s0", "circuit east"),
      ("shelter=s1", "circuit west, circuit east"),
      ("circuit=west", "circuit west"),
      ("shelter=s1&circuit=east", "circuit east"),
      ("shelter=s0&circuit=west", ""),
      ("shelter=s", ""),
      ("shelter=east", ""),
      ("circuit=a%2Fb", ""),
    ] {
      expect recorded(query).join(", ") == expected
    }

    expect recorded("shelter={"x".repeat(20_000)}") == []
  })
}

test "a page of the history holds 1 to 200 records" {
  with_server(() => {
    expect crew().get("/history?limit={each("0", "201", "x")}").status() == 400
    expect crew().get("/history?limit=200").status() == 200
  })
}

test "paging skips and repeats no record, though more close and the clock is set back" {
  filter = each("", "&shelter=s0", "&circuit=main")
  with_server(() => {
    controller = install(0)
    for _ in 0..5 { report_after_a_cut(controller) }
    all = crew().get("/history")
    var from: Text = ""
    for number in 0..5 {
      page = crew().get("/history?limit=1&from={from}{filter}")
      expect page.int_at("repairs.size") == 1
      expect page.json_at("repairs.0") == all.json_at("repairs.{number}")
      expect (page.json_at("next") == "null") == (number == 4)
      if number < 4 { from = page.text_at("next") }

      // This one closes at an earlier time than any of the five.
      move_clock(31m)
      wait(3s)
      move_clock(0s - 12h)
      _ = send(controller, 9_000, 0)
      move_clock(12h)
      expect recorded(filter).size == 6 + number
    }
  })
}
