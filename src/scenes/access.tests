// Who may call each route, and what becomes of a controller's key.
import json
import tasks
import server/scenarios { anonymous, checkpoint, count_writes_containing, served_routes, wait }
import server/two_worlds
import ../samples { shelter_at }
import ./steps { bearer, crew, install, new_key, office, put, send, with_server }

with scenarios

// A new route fails the test below until it has a row here.
table callers_of(route: Str) -> Str {
  "PUT /shelters/:id"                => "office"
  "POST /shelters/:id/key"           => "office"
  "GET /shelters"                    => "crew office"
  "GET /shelters/:id"                => "crew office"
  "POST /shelters/:id/relearn-shade" => "crew office"
  "GET /repairs"                     => "crew office"
  "POST /repairs/:id/done"           => "crew office"
  "GET /history"                     => "crew office"
  "POST /reports"                    => "controller"
  "GET /healthz"                     => "stranger controller crew office"
  else                               => "not listed"
}

test "each route lets in just the callers that it's for" {
  with_server(() => {
    _ = install(0)
    expect served_routes().size == 10
    for (method, path) in served_routes() {
      // The office is last, since it may replace the controller's key.
      callers = [
        ("stranger", anonymous()),
        ("controller", new_key("s0")),
        ("crew", crew()),
        ("office", office()),
      ]
      admitted = callers.filter(((_, client)) => {
        client.call(method, path.replace(":id", "s0"), "").status() is not 401 | 403
      })

      expect admitted.map(((name, _)) => name).join(" ") == callers_of("{method} {path}")
    }
  })
}

test "only the office describes shelters" {
  with_server(() => {
    body = json.encode(shelter_at(0))
    expect anonymous().put("/shelters/s0", body).status() == 401
    expect crew().put("/shelters/s0", body).status() == 403
  })
}

test "only a controller reports, and its key opens nothing else" {
  with_server(() => {
    controller = install(0)
    expect send(office(), 0, 0).status() == 403 and send(crew(), 0, 0).status() == 403
    expect send(bearer("guess", "0123456789abcdef0123"), 0, 0).status() == 401
    expect controller.put("/shelters/s0", json.encode(shelter_at(0))).status() == 403
    expect controller.post("/shelters/s0/key", "").status() == 403
    expect crew().post("/shelters/s0/key", "").status() == 403
  })
}

test "the crew can have a shade learned again, and a controller can't" {
  with_server(() => {
    expect install(0).post("/shelters/s0/relearn-shade", "").status() == 403
    expect crew().post("/shelters/s0/relearn-shade", "").status() == 204
    expect crew().post("/shelters/s9/relearn-shade", "").status() == 404
  })
}

test "a new key replaces the old one" {
  with_server(() => {
    (first, second) = (install(0), new_key("s0"))
    expect send(first, 0, 0).status() == 401 and send(second, 0, 0).status() == 200
    expect office().post("/shelters/s9/key", "").status() == 404
  })
}

test "a report that's still arriving when its key is replaced is refused" {
  with_server(() => {
    slow = install(0).with_slow_body(400ms)
    replies = tasks.map_index(2, i => {
      if i == 0 { return send(slow, 0, 7) }
      wait(100ms)
      office().post("/shelters/s0/key", "")
    })

    expect replies[0].status() == 401 and replies[0].text_at("error") == "key_replaced"
    expect crew().get("/shelters/s0").json_at("last_current") == "null"
  })
}

test "a controller's key is shown once, and is never stored or logged" {
  with_server(() => {
    since = checkpoint()
    expect put("s0", shelter_at(0)).status() == 201
    repeating = office().with_header("idempotency-key", "the-first-key")
    key = repeating.post("/shelters/s0/key", "").text_at("key")
    expect not repeating.post("/shelters/s0/key", "").contains(key)
    expect send(bearer("s0", key), 0, 0).status() == 200
    expect send(bearer("s0", key), 1_000_001, 0).status() == 400
    expect count_writes_containing("Stop 0") > 0 and count_writes_containing(key) == 0
    expect since.places_reached(key) == []
  })
}

// In one world, s0's key is replaced by another, which only its controller should notice.
test "no reply to the crew or to another controller depends on a shelter's key" {
  two_worlds.run(with_server, worlds => {
    (owner, neighbor) = (install(0), install(1))
    _ = worlds.secretly(
      owner: owner,
      outsiders: [crew(), neighbor, anonymous()],
      () => office().post("/shelters/s0/key", ""),
    )

    // The search can't make up a report by itself.
    _ = send(neighbor, 100, 0)
  })
}
