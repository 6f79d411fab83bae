// These test the server as a whole. The scenes for each of its jobs are in src/scenes.
import server/access_test { Customer }
import server/request_search
import server/scenarios { checkpoint, kill, start }
import ./samples { shelter_at }
import ./scenes/steps {
  crew, fail_sensor, listed_kinds, new_key, office, put, send, tick, with_server,
}

with scenarios

test "the server doesn't start with a zone or a silence that makes no sense" {
  with_server(() => {
    kill()
    since = checkpoint()
    start([each("TIME_ZONE=", "TIME_ZONE=Europe/Nowhere", "SILENT_AFTER=0s")])
    expect since.exit_codes() == [2]
  })
}

fn set_up_operator(name: Str) -> Customer {
  _ = put(name, shelter_at(0, name))
  controller = new_key(name)
  _ = send(controller, 100, 0)
  _ = crew().post("/shelters/{name}/relearn-shade", "")
  fail_sensor(controller)
  at = listed_kinds().find("sensor") else panic("its sensor is listed")
  expect tick(crew(), crew().get("/repairs").text_at("repairs.{at}.id")).status() == 204
  Customer { people: [office(), crew(), controller] }
}

// This sends generated requests, moves the clock and restarts the server. It fails if a request
// breaks a rule in state.stet, causes a panic or gets a 500.
test "no sequence of requests breaks a rule" (seed: request_search.Seed) {
  request_search.run(with_server, seed, set_up_operator)
}
