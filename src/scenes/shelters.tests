// Describing shelters, and looking at them.
import json
import server/scenarios { kill, start }
import ../samples { shelter_at }
import ./steps { crew, install, office, put, send, with_server }

with scenarios

test "a shelter survives a crash" {
  with_server(() => {
    expect put("s0", shelter_at(0)).status() == 201
    kill()
    start([])
    expect put("s0", shelter_at(0)).status() == 200
  })
}

test "a shelter that makes no sense is refused" {
  (good, bad) = each(
    ("51.48", "91"),
    (`"main"`, `"a/b"`),
    (":400", ":0"),
    ("23:30", "24:30"),
    ("[10,", "["),
    ("[10,", "[-1,"),
  )

  with_server(() => {
    body = json.encode(shelter_at(0)).replace(good, bad)
    expect office().put("/shelters/s0", body).status() == 400
  })
}

test "the crew can look at shelters, a page at a time" {
  with_server(() => {
    controller = install(0)
    _ = install(1)
    _ = send(controller, 20_000, 7)
    shown = crew().get("/shelters/s0")
    expect shown.json_at("shelter") == json.encode(shelter_at(0))
    expect shown.json_at("neighbors") == `["s1"]` and shown.int_at("last_current.ma") == 7
    expect crew().get("/shelters/s9").status() == 404

    next = crew().get("/shelters?limit=1").text_at("next")
    expect crew().get("/shelters?from={next}").text_at("shelters.0.id") == "s1"
    expect controller.get(each("/shelters", "/shelters/s0")).status() == 403
  })
}
