// Ticking jobs off, through failures and at the same time as others.
import tasks
import server/scenarios { anonymous, becomes_true, move_clock, power_loss, start }
import ../repairs
import ../samples { shelter_at }
import ../shelter { Shelter }
import ./steps {
  crew, fail_lamp, fail_sensor, first_id, install, listed_kinds, office, put, recorded,
  report_after_a_cut, restart_at, send, tick, with_server,
}

with scenarios

test "a tick of an open lamp, power or circuit repair is refused with a reason" {
  kind = each("lamp", "power", "circuit")
  with_server(() => {
    controller = install(0)
    if kind == "lamp" {
      fail_lamp(controller)
    } else {
      _ = install(1)
      move_clock(20m)
      if kind == "power" { _ = send(controller, 20_000, 0) }
      move_clock(11m)
    }

    expect becomes_true(5s, () => listed_kinds() == [kind])
    id = first_id()
    reply = tick(each(crew(), office()), id)
    expect reply.status() == 409 and reply.text_at("message").contains("closes")
    expect reply.text_at("error")
      == if kind == "lamp" { "needs_normal_current" } else { "needs_report" }
    expect tick(controller, id).status() == 403 and tick(anonymous(), id).status() == 401
    expect listed_kinds() == [kind] and first_id() == id and recorded("") == []
  })
}

test "a tick of an id that isn't on the list gets 404" {
  with_server(() => {
    fail_lamp(install(0))
    id = first_id()
    for other in [
      "nothing",
      "lamp.",
      "lamp.s0",
      "{id}0",
      "{id}.",
      id.replace("lamp", "sensor"),
      id.replace("lamp", "power"),
      id.replace("s0", "s9"),
      "circuit.main.0.0",
      "circuit.s0.0.0",
      "lamp.{"x".repeat(4_000)}.0.0",
      "circuit.{"x".repeat(4_000)}.0.0",
      "power.%C3%A9.0.0",
    ] {
      expect tick(crew(), other).status() == 404
    }

    _ = put("s0", Shelter { ..shelter_at(0), in_service: false })
    expect tick(crew(), id).status() == 404
  })
}

test "an intermittent entry that's ticked off stays off the list through a power failure" {
  with_server(() => {
    move_clock(10h)
    controller = install(0)
    for _ in 0..3 { report_after_a_cut(controller) }
    (id, records) = (first_id(), crew().get("/history").body)
    expect tick(crew(), id).status() == 204 and listed_kinds() == []
    power_loss()
    start([])
    expect listed_kinds() == [] and crew().get("/history").body == records
    expect tick(crew(), id).status() == 404
  })
}

test "a job that's ticked off just before its silence ends stays off the list through a restart" {
  with_server(() => {
    move_clock(10h)
    controller = install(0)
    for _ in 0..3 { report_after_a_cut(controller) }
    move_clock(25m)
    expect tick(crew(), first_id()).status() == 204
    move_clock(6m)
    expect becomes_true(5s, () => listed_kinds() == ["circuit"])
    restart_at(Clock.now())
    expect send(controller, 0, 400).status() == 200 and listed_kinds() == []
    restart_at(Clock.now())
    expect listed_kinds() == [] and recorded("").size == 4
  })
}

test "a sensor's repair that's ticked off is recorded, and stays closed through a power failure" {
  with_server(() => {
    fail_sensor(install(0))
    id = first_id()
    move_clock(5m)
    expect tick(each(crew(), office()), id).status() == 204
    power_loss()
    start([])
    expect listed_kinds() == [] and tick(crew(), id).status() == 404
    records = crew().get("/history")
    expect records.int_at("repairs.size") == 1 and records.text_at("repairs.0.id") == id
    expect records.text_at("repairs.0.closed_at").starts_with("2027-03-01T10:05:")
    expect crew().get("/shelters/s0").json_at("sensor_is_faulty") == "false"
  })
}

test "when two tick off a sensor just as its reading comes back, it's recorded once" {
  with_server(() => {
    controller = install(0)
    fail_sensor(controller)
    id = first_id()
    statuses = simulate(only: [], () => tasks.map_index(3, i => {
      match i {
        0 => tick(crew(), id).status()
        1 => tick(office(), id).status()
        else => send(controller, 9_000, 0).status()
      }
    }))

    expect statuses.sorted() is [200, 204 | 404, 404]
    expect listed_kinds() == [] and recorded("") == ["sensor main"]
  })
}

test "whatever fails, a sensor's repair is closed and recorded once if its tick was answered" {
  with_server(() => {
    fail_sensor(install(0))
    id = first_id()
    reply = simulate(() => tick(crew(), id))
    is_listed = listed_kinds().has("sensor")
    if reply.end is :status(204) { expect not is_listed }
    expect recorded("") == if is_listed { [] } else { ["sensor main"] }
    expect tick(crew(), id).status() == if is_listed { 204 } else { 404 }
    expect not listed_kinds().has("sensor") and recorded("") == ["sensor main"]
  })
}
