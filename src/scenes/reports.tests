// How a report is answered, and the lamp and sensor repairs that reports open and close.
import server/scenarios { anonymous, kill, move_clock, start, wait }
import ../reading { Lux }
import ../repairs
import ../samples { shelter_at }
import ../shelter { Shelter }
import ./steps {
  crew, fail_lamp, install, listed_kinds, put, recorded, send, send_lux, with_server,
}

with scenarios

type ErrorCode = Int where it < 0
type Sensed = light(Lux) | error_code(ErrorCode) | null

// A run is a few reports that say the same. They're `Gap` minutes apart, which is short of silence.
type Repeats = Int where 1 <= it <= 4
type Gap = Int where 1 <= it < 30
type Runs = List<(Sensed, Repeats, Gap)> where it.size <= 6

test "a controller's report is answered with its switching times" {
  with_server(() => {
    reply = send(install(0), 20_000, 0)
    expect reply.text_at("periods.0.on").starts_with("2027-03-01T17:39:")
    expect reply.text_at("periods.0.off") == "2027-03-01T23:45:00.000Z"
  })
}

test "a report in the morning is answered to the end of tomorrow night" {
  with_server(() => {
    reply = send(install(0), 20_000, 0)
    expect reply.int_at("periods.size") == 4
    expect reply.text_at("periods.3.off").starts_with("2027-03-03T06:41:")
  })
}

// From 28 March, London is an hour ahead of UTC.
test "in summer time, a lamp is on for the first bus and off after the last" {
  with_server(() => {
    move_clock(24h * 35)
    reply = send(install(0), 20_000, 0)
    expect reply.text_at("periods.0.off") == "2027-04-05T22:45:00.000Z"
    expect reply.text_at("periods.1.on") == "2027-04-06T04:15:00.000Z"
  })
}

test "a report is refused if it's out of range, or its shelter is out of service" {
  with_server(() => {
    controller = install(0)
    for body in [
      `{"lamp_ma": 0}`,
      `{"lux": 3.4, "lamp_ma": 0}`,
      `{"lux": 1000001, "lamp_ma": 0}`,
      `{"lux": 0, "lamp_ma": -1}`,
      `{"lux": null, "lamp_ma": -1}`,
    ] {
      expect controller.post("/reports", body).status() == 400
    }

    expect crew().get("/shelters/s0").json_at("last_current") == "null"
    _ = put("s0", Shelter { ..shelter_at(0), in_service: false })
    expect send(controller, 0, 0).status() == 409 and send(controller, -1, 0).status() == 409
  })
}

test "a lamp repair lists its parts, survives a crash, and closes when the lamp works" {
  with_server(() => {
    controller = install(0)
    fail_lamp(controller)
    kill()
    start([])
    listed = crew().get("/repairs")
    expect listed.text_at("repairs.0.kind") == "lamp"
    expect listed.text_at("repairs.0.shelters.0.name") == "Stop 0"
    expect listed.json_at("repairs.0.parts") == `["lamp","lamp driver","lamp fuse"]`
    expect listed.json_at("repairs.0.passenger_hours") == "0.33"
    expect controller.get("/repairs").status() == 403
      and anonymous().get("/repairs").status() == 401

    _ = send(controller, 0, 400)
    expect crew().get("/repairs").int_at("repairs.size") == 0
  })
}

test "a month out of service adds no hours to a lamp repair, through a crash" {
  with_server(() => {
    controller = install(0)
    fail_lamp(controller)
    _ = put("s0", Shelter { ..shelter_at(0), in_service: false })
    kill()
    move_clock(24h * 30)
    start([])
    _ = put("s0", shelter_at(0))
    expect crew().get("/repairs").json_at("repairs.0.passenger_hours") == "0.33"
  })
}

test "in summer time, passengers are counted by the local hour" {
  with_server(() => {
    move_clock(24h * 35)
    controller = install(0)
    var shelter = Shelter { ..shelter_at(0), boardings: [0; 24] }
    shelter.boardings[20] = 30  // This is from 19:00 UTC.
    expect put("s0", shelter).status() == 200
    fail_lamp(controller)
    expect crew().get("/repairs").json_at("repairs.0.passenger_hours") == "1.00"
  })
}

test "whatever fails, a lamp repair is closed and recorded once if its report was answered" {
  with_server(() => {
    controller = install(0)
    fail_lamp(controller)
    reply = simulate(() => send(controller, 0, 400))
    if reply.end is :status(200) { expect listed_kinds() == [] }
    expect (listed_kinds() + recorded("")).count(line => line.starts_with("lamp")) == 1
    expect send(controller, 0, 400).status() == 200 and listed_kinds() == []
    expect recorded("").count(line => line == "lamp main") == 1
  })
}

test "a controller that can't read its sensor gets its times, and a sensor repair after an hour" {
  with_server(() => {
    move_clock(3h)
    controller = install(0)
    others = List.filled_by(each(0, 2), i => install(i + 1))
    for round in 0..7 {
      expect listed_kinds() == []
      reply = send_lux(controller, if round % 2 == 0 { "-1" } else { "null" })
      expect reply.status() == 200 and reply.int_at("periods.size") == 4
      for other in others { _ = send(other, 9_000, 0) }
      move_clock(10m)
      wait(3s)
    }

    kill()
    start([])
    expect listed_kinds() == ["sensor"]
    listed = crew().get("/repairs")
    expect listed.text_at("repairs.0.symptom") == "unreadable"
    expect listed.text_at("repairs.0.opened_at").starts_with("2027-03-01T13:00:")
    expect listed.json_at("repairs.0.passenger_hours") == "0.00"
    expect listed.json_at("repairs.0.parts") == `["daylight sensor","sensor cable"]`
    expect send(controller, 9_000, 0).status() == 200 and listed_kinds() == []
  })
}

test "whatever its sensor says, a controller is heard, and is listed just for an hour of errors" (
  runs: Runs,
) {
  with_server(() => {
    controller = install(0)
    var minutes_unread: Int? = none
    for (sensed, repeats, gap) in runs {
      for _ in 0..repeats {
        move_clock(1m * gap)
        wait(3s)
        expect listed_kinds().all(kind => kind == "sensor")
        reply = match sensed {
          :light(lux) => send(controller, lux, 400)
          :error_code(code) => send(controller, code, 400)
          :null => controller.post("/reports", `{"lux":null,"lamp_ma":400}`)
        }

        expect reply.status() == 200 and reply.int_at("periods.size") >= 3
        minutes_unread = if sensed is :light(_) {
          none
        } else {
          minutes_unread.map(sum => sum + gap) else 0
        }

        expect listed_kinds() == if (minutes_unread else 0) >= 60 { ["sensor"] } else { [] }
      }
    }
  })
}
