// These tests run the real server on a simulated network, disk and clock, which starts on
// 2027-03-01 just after 09:00 UTC.
import json
import server/scenarios { Reply, TestClient, anonymous, as_user, kill, start }
import ./samples { shelter_at }
import ./shelter { Shelter }

with scenarios

const office_token = "office-0123456789abcdef"
const crew_token = "crew-0123456789abcdef"

fn with_server(scene: fn()) {
  tokens = ["OFFICE_TOKENS=olga:{office_token}", "CREW_TOKENS=carl:{crew_token}"]
  scenarios.run(main, settings: tokens, scene)
}

fn bearer(name: Str, token: Str) -> TestClient {
  as_user(name).with_header("authorization", "Bearer {token}")
}

fn office() -> TestClient { bearer("olga", office_token) }
fn crew() -> TestClient { bearer("carl", crew_token) }

fn put(id: Str, shelter: Shelter) -> Reply { office().put("/shelters/{id}", json.encode(shelter)) }

test "a shelter survives a crash" {
  with_server(() => {
    expect put("s0", shelter_at(0)).status() == 201
    kill()
    start([])
    expect put("s0", shelter_at(0)).status() == 200
  })
}

test "only the office describes shelters" {
  with_server(() => {
    body = json.encode(shelter_at(0))
    expect anonymous().put("/shelters/s0", body).status() == 401
    expect crew().put("/shelters/s0", body).status() == 403
  })
}

test "a shelter that makes no sense is refused" {
  (good, bad) = each(
    ("51.48", "91"),
    (`"main"`, `"a/b"`),
    (":400", ":0"),
    ("23:30", "24:30"),
    ("[10,", "["),
    ("[10,", "[-1,"),
  )

  with_server(() => {
    body = json.encode(shelter_at(0)).replace(good, bad)
    expect office().put("/shelters/s0", body).status() == 400
  })
}
