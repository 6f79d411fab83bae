// The server's clock is slow or fast, and is then put right.
import json
import server/scenarios { TestClient, becomes_true, move_clock, wait }
import ../darkness { Hours }
import ../entry { Entry }
import ../samples { Feed, StopNumber, at, clock, evening_stop, shelter_at }
import ../shelter { Shelter }
import ./steps {
  crew, install, install_street, listed_in_short, listed_kinds, new_key, play_to, put, recorded,
  restart_at, send, set_clock, with_server,
}

with scenarios

table ClockError | ahead: Duration {
  year_slow      | -8_760h
  months_slow    | -4_800h
  hour_slow      | -1h
  right          | 0s
  minutes_fast   | 20m
  hours_fast     | 5h
  year_fast      | 8_760h
}

type Act = report(StopNumber) | report_all | rewire(StopNumber, Feed) | restart | nothing
type WrongClockActs = List<(ClockError, Act)> where it.size <= 8

// At 11:55 the clock jumps a year ahead. Three shelters report, and it's put right at 11:56.
fn street_after_a_fast_clock() -> List<TestClient> {
  restart_at(at("2027-01-04T09:00"))
  controllers = install_street(3)
  play_to("01-04T11:50", controllers)
  set_clock(at("2028-01-04T11:55"))
  expect listed_kinds() == ["circuit"]
  for controller in controllers { _ = send(controller, 9_000, 400) }
  set_clock(at("2027-01-04T11:56"))
  controllers
}

fn listed_as_silent(stop: Int) -> Bool {
  listed_in_short().any(line => line.contains(" silent ") and line.contains(" s{stop} "))
}

// The hours of the repairs that are open, with their runs.
fn silent_hours() -> Hours {
  json.decode<List<Entry>>(crew().get("/repairs").json_at("repairs"))
    .filter(entry => entry.symptom == "silent")
    .sum(entry => entry.passenger_hours)
}

test "after a slow clock is put right, a full circuit's next report gets its times" {
  with_server(() => {
    restart_at(at("2000-01-04T09:00"))
    controllers = install_street(250)
    set_clock(at("2027-01-04T09:00"))
    reply = send(controllers[0], 9_000, 0)
    expect reply.status() == 200 and reply.int_at("periods.size") == 4
    expect listed_kinds() == [] and recorded("") == ["circuit main"]
  })
}

test "a circuit's repair counts only the last 365 days of silence" {
  with_server(() => {
    restart_at(at("2000-01-04T09:00"))
    controllers = install_street(3)
    set_clock(at("2027-01-04T09:05"))
    expect crew().get("/repairs").json_at("repairs.0.passenger_hours") == "10534.05"
    expect send(controllers[0], 9_000, 0).status() == 200 and recorded("") == ["circuit main"]
    expect crew().get("/history").json_at("repairs.0.passenger_hours") == "10534.05"
  })
}

// Buses run all night, which is the most to count. The first report after each jump closes a repair
// for its lamp and one for its circuit.
test "whatever the clock has read, a shelter on a full circuit gets its times" {
  set_time_limit(120s)
  wrong_year = each(1970, 2200)
  with_server(() => {
    for stop in 0..250 {
      _ = put("s{stop}", Shelter { ..shelter_at(stop), last_bus: clock("05:30") })
    }

    controller = new_key("s0")
    for year in [2027, wrong_year, 2027] {
      set_clock(at("{year}-03-01T20:00"))
      for lamp_ma in [400, 0, 0] {
        reply = send(controller, 0, lamp_ma)
        expect reply.status() == 200 and reply.int_at("periods.size") == 2
        set_clock(Clock.now() + 16m)
      }
    }
  })
}

test "after a fast clock is put right, silence is listed on time and with just its own hours" {
  (silent, entry) = each((3, "circuit silent s0 s1 s2 1 30.00"), (1, "power silent s0 1 10.00"))
  with_server(() => {
    controllers = street_after_a_fast_clock()
    false_outage = crew().get("/history").body
    play_to("01-04T12:30", controllers)
    play_to("01-04T23:00", controllers[silent..])
    expect listed_in_short() == [entry]
    expect crew().get("/repairs").text_at("repairs.0.opened_at").starts_with("2027-01-04T13:00:")
    expect recorded("") == ["circuit main"] and crew().get("/history").body == false_outage
  })
}

test "a fast clock that's put right is noticed without a report" {
  restart = each("never", "afterwards", "while fast")
  with_server(() => {
    if restart == "while fast" {
      restart_at(at("2028-01-04T09:00"))
      for controller in install_street(3) { _ = send(controller, 9_000, 400) }
      set_clock(at("2027-01-04T11:56"))
    } else {
      _ = street_after_a_fast_clock()
    }

    if restart == "afterwards" { restart_at(at("2027-01-04T12:00")) }
    play_to("01-04T12:20")
    expect listed_kinds() == []
    play_to("01-04T13:00")
    expect listed_kinds() == ["circuit"]
    play_to("01-04T23:00")
    expect listed_in_short() == ["circuit silent s0 s1 s2 1 30.00"]
  })
}

test "whatever fails while a fast clock is put right, a dead circuit gets its repair" {
  set_time_limit(120s)
  with_server(() => {
    move_clock(24h)
    _ = send(install(0), 9_000, 400)
    wait(3s)
    simulate(() => {
      move_clock(0s - 24h)
      wait(3s)
    })

    wait(5s)
    move_clock(31m)
    expect becomes_true(2m, () => listed_kinds() == ["circuit"])
  })
}

// Each act comes 20 minutes after the last. The clock is put right at noon.
test "whatever the clock has read, just the silent shelters are listed, and their night counts" (
  acts: WrongClockActs,
  is_silent: [Bool; 3],
) {
  with_server(() => {
    began = at("2027-01-04T09:00")
    restart_at(began)
    controllers = install_street(3)
    for number, (error, act) in acts {
      set_clock(began + 20m * number + error.ahead)
      match act {
        :report(stop) => expect send(controllers[stop], 9_000, 400).status() == 200
        :report_all => for each_one in controllers { _ = send(each_one, 9_000, 400) }
        :rewire(stop, feed) =>
          _ = put("s{stop}", Shelter { ..evening_stop(stop), circuit: feed.name })
        :restart => restart_at(Clock.now())
        :nothing => {}
      }

      wait(3s)
    }

    // A repair that's open already may keep the wrong clock's times.
    had_repair = [0, 1, 2].any(stop => listed_as_silent(stop))
    set_clock(at("2027-01-04T12:00"))
    reporting = [0, 1, 2].filter(stop => not is_silent[stop]).map(stop => copy controllers[stop])
    play_to("01-04T13:00", reporting)
    for stop in 0..3 { expect listed_as_silent(stop) == is_silent[stop] }

    // After 365 days of silence, each night that's counted takes the place of one a year before.
    if had_repair or acts.any(((error, _)) => error is :year_slow) { return }
    by_day = silent_hours()
    play_to("01-04T22:00", reporting)
    expect silent_hours() - by_day == Hours.units(1_000 * (3 - reporting.size))
  })
}
