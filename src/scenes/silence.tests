// The server finds silent shelters and circuits by itself, and remembers them.
import tasks
import server/scenarios { becomes_true, kill, move_clock, start, wait }
import ../repairs
import ../samples { at, shelter_at }
import ./steps {
  crew, install, install_street, listed_in_short, listed_kinds, play_to, put, recorded,
  report_after_a_cut, restart_at, send, with_server,
}

with scenarios

test "a circuit that goes silent gets one repair, which outlasts a restart" {
  with_server(() => {
    controllers = [install(0), install(1), install(2)]
    for controller in controllers {
      _ = send(controller, 20_000, 0)
      move_clock(3m)
    }

    move_clock(20m)
    wait(5s)
    expect listed_kinds() == []
    wait(2m)
    expect listed_kinds() == ["circuit"]
    kill()
    start([])
    expect listed_kinds() == ["circuit"]
    _ = send(controllers[1], 20_000, 0)
    expect listed_kinds() == []
  })
}

test "a power repair outlasts its circuit's, through cuts and restarts" {
  with_server(() => {
    (_, live) = (install(0), install(1))
    move_clock(20m)
    _ = send(live, 20_000, 0)
    move_clock(11m)
    expect becomes_true(5s, () => listed_kinds() == ["power"])
    opened_at = crew().get("/repairs").text_at("repairs.0.opened_at")
    for _ in 0..2 {
      move_clock(31m)
      expect becomes_true(5s, () => listed_kinds() == ["circuit"])
      kill()
      start([])
      expect send(live, 20_000, 0).status() == 200 and listed_kinds() == ["power"]
      expect crew().get("/repairs").text_at("repairs.0.opened_at") == opened_at
    }
  })
}

test "shelters aren't blamed for the time that the server was down" {
  with_server(() => {
    _ = send(install(0), 20_000, 0)
    kill()
    move_clock(5h)
    start([])
    wait(1m)
    expect listed_kinds() == []
  })
}

test "a shorter SILENT_AFTER applies from the restart, without a report" {
  with_server(() => {
    restart_at(at("01-04T09:00"))
    play_to("01-04T12:00", install_street(3))
    restart_at(at("01-04T12:01"), ["SILENT_AFTER=5m"])
    wait(at("01-04T12:05") - Clock.now())
    expect listed_kinds() == []
    wait(2m)
    expect listed_in_short() == ["circuit silent s0 s1 s2 1 0.00"]
    expect crew().get("/repairs").text_at("repairs.0.opened_at").starts_with("2027-01-04T12:06:")
  })
}

test "a circuit that trips three times in the dark is intermittent, through a crash" {
  with_server(() => {
    move_clock(10h)
    controller = install(0)
    for _ in 0..3 { report_after_a_cut(controller) }
    kill()
    start([])
    listed = crew().get("/repairs")
    expect listed_kinds() == ["circuit"] and listed.text_at("repairs.0.symptom") == "intermittent"
    expect listed.int_at("repairs.0.failures") == 3
    expect listed.text_at("repairs.0.id") == crew().get("/history").text_at("repairs.0.id")
  })
}

test "controllers that report at once are all heard, while the office moves one of them" {
  with_server(() => {
    controllers = [install(0), install(1), install(2)]
    move_clock(31m)
    expect becomes_true(5s, () => listed_kinds() == ["circuit"])
    statuses = simulate(only: [], () => tasks.map_index(4, i => {
      if i == 3 {
        put("s2", shelter_at(2, "spur")).status()
      } else {
        send(controllers[i], 9_000, 0).status()
      }
    }))

    expect statuses == [200, 200, 200, 200]
    expect recorded("circuit=main") == ["circuit main"]
    for stop in 0..3 {
      expect crew().get("/shelters/s{stop}").int_at("last_current.ma") == 0
    }

    move_clock(25m)
    wait(5s)
    expect listed_kinds() == []
  })
}

test "whatever fails while a circuit is found to be down, it gets one repair" {
  set_time_limit(120s)
  with_server(() => {
    for stop in 0..2 { _ = install(stop) }
    simulate(() => {
      move_clock(31m)
      wait(3s)
    })

    move_clock(31m)  // A restart begins the count again.
    expect becomes_true(2m, () => listed_kinds() == ["circuit"])
  })
}
