// The steps that scenes share. A scene runs the real server on a simulated network, disk and clock,
// which starts on 2027-03-01 just after 09:00 UTC.
import json
import server/scenarios { Reply, TestClient, as_user, kill, move_clock, start, wait }
import ../main
import ../samples { at, evening_stop, shelter_at }
import ../shelter { Shelter }

const office_token = "office-0123456789abcdef"
const crew_token = "crew-0123456789abcdef"

pub fn with_server(scene: fn()) {
  scenarios.run(
    main.main,
    settings: [
      "OFFICE_TOKENS=olga:{office_token}",
      "CREW_TOKENS=carl:{crew_token}",
      "TIME_ZONE=Europe/London",
    ],
    scene,
  )
}

pub fn bearer(name: Str, token: Str) -> TestClient {
  as_user(name).with_header("authorization", "Bearer {token}")
}

pub fn office() -> TestClient { bearer("olga", office_token) }
pub fn crew() -> TestClient { bearer("carl", crew_token) }

pub fn put(id: Str, shelter: Shelter) -> Reply {
  office().put("/shelters/{id}", json.encode(shelter))
}

pub fn new_key(id: Str) -> TestClient {
  bearer(id, office().post("/shelters/{id}/key", "").text_at("key"))
}

// Adds the shelter s0, s1 or the like, and returns its controller.
pub fn install(stop: Int, circuit: Str = "main") -> TestClient {
  expect put("s{stop}", shelter_at(stop, circuit)).status() == 201
  new_key("s{stop}")
}

// Puts so many shelters on one circuit, and returns the controllers of the first three. A dark
// night costs each of them 10 hours.
pub fn install_street(shelters: Int) -> List<TestClient> {
  for stop in 0..shelters { expect put("s{stop}", evening_stop(stop)).status() == 201 }
  List.filled_by(3, stop => new_key("s{stop}"))
}

pub fn send(controller: TestClient, lux: Int, lamp_ma: Int) -> Reply {
  controller.post("/reports", json.object().put("lux", lux).put("lamp_ma", lamp_ma).finish())
}

// Sends `lux` just as it's written, with the lamp off.
pub fn send_lux(controller: TestClient, lux: Str) -> Reply {
  controller.post("/reports", "\{\"lux\":{lux},\"lamp_ma\":0}")
}

pub fn first_id() -> Text { crew().get("/repairs").text_at("repairs.0.id") }
pub fn tick(client: TestClient, id: Str) -> Reply { client.post("/repairs/{id}/done", "") }

pub fn listed_kinds() -> List<Text> {
  listed = crew().get("/repairs")
  List.filled_by(listed.int_at("repairs.size"), i => listed.text_at("repairs.{i}.kind"))
}

// The list in short, as in "power silent s0 1 10.00".
pub fn listed_in_short() -> List<Text> {
  listed = crew().get("/repairs")
  List.filled_by(listed.int_at("repairs.size"), i => {
    ids = List.filled_by(listed.int_at("repairs.{i}.shelters.size"), j => {
      listed.text_at("repairs.{i}.shelters.{j}.id")
    })

    what = ["kind", "symptom"].map(field => listed.text_at("repairs.{i}.{field}"))
    cost = ["failures", "passenger_hours"].map(field => listed.json_at("repairs.{i}.{field}"))
    (what + ids + cost).join(" ")
  })
}

pub fn recorded(query: Str) -> List<Text> {
  page = crew().get("/history?{query}")
  List.filled_by(page.int_at("repairs.size"), i => {
    "{page.text_at("repairs.{i}.kind")} {page.text_at("repairs.{i}.circuit")}"
  })
}

// Sets the server's clock, and waits until its jobs have noticed.
pub fn set_clock(time: Moment) {
  move_clock(time - Clock.now())
  wait(3s)
}

pub fn restart_at(time: Moment, settings: [Text] = []) {
  kill()
  move_clock(time - Clock.now())
  start(settings)
}

// Plays up to a time, with a report from each of these every ten minutes, on the ten.
pub fn play_to(time: Str, reporting: [TestClient] = []) {
  while Clock.now() < at(time) {
    move_clock(Duration.from_ms(600_000 - Clock.now().ms() % 600_000))
    for controller in reporting { expect send(controller, 9_000, 400).status() == 200 }
    wait(3s)
  }
}

// Lets a lamp draw nothing from about 19:00, until it needs a repair.
pub fn fail_lamp(controller: TestClient) {
  move_clock(10h)
  for _ in 0..3 {
    expect send(controller, 0, 0).status() == 200
    move_clock(10m)
  }
}

// Gives a shelter's sensor a repair, by an hour of reports with no reading.
pub fn fail_sensor(controller: TestClient) {
  for round in 0..4 {
    if round > 0 { move_clock(20m) }
    expect send_lux(controller, "null").status() == 200
  }
}

// Lets every circuit fall silent, and then has one shelter report.
pub fn report_after_a_cut(controller: TestClient) {
  move_clock(31m)
  wait(3s)
  expect send(controller, 9_000, 400).status() == 200
}
