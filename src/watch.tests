import ./samples { Feed, StopNumber, at, shelter_at }
import ./street/town { Stop, Town, january_street, march_street, settled_street }
import ./sun

test "lamps come on at sunset until the neighbors have seen a dusk, and then at that" {
  var town = march_street()
  town.run_to("03-01T17:00")
  expect town.minutes_after_sunset(0) == 0
  town.run_to("03-02T17:00")
  expect 12 <= town.minutes_after_sunset(0) <= 15
}

test "a shaded shelter switches with its neighbors" {
  var town = march_street()
  town.stops[0].light_percent = 10
  town.run_to("03-02T17:00")
  expect town.minutes_after_sunset(0) == town.minutes_after_sunset(1)
  expect town.minutes_after_sunset(0) >= 12
}

test "a storm brings the lamps on early that same evening" {
  var town = march_street()
  town.run_to("03-02T16:00")
  town.sky_percent = 0
  town.run_to("03-02T16:20")
  expect town.stops.all(stop => stop.periods[0].has(town.now))
}

test "a busy shelter overtakes a quiet one that went dark first" {
  var town = march_street()
  town.describe(3, Shelter { ..shelter_at(3), boardings: [50; 24] })
  town.stops[1].lamp_ma = 0
  town.run_to("03-01T20:00")
  town.stops[3].lamp_ma = 0
  town.run_to("03-01T20:30")
  expect town.repairs() == ["lamp no_current s1", "lamp no_current s3"]
  town.run_to("03-01T22:00")
  expect town.repairs() == ["lamp no_current s3", "lamp no_current s1"]
}

test "shade and a dull day aren't faults, but two days of dirt are, until it's cleaned" {
  var town = settled_street()
  expect town.state.sensor("s0").shade.usual_percent() == 20
  town.sky_percent = 10
  town.stops[1].light_percent = 40
  town.run_to("03-09T13:00")
  expect town.repairs() == []
  town.run_to("03-09T15:00")
  expect town.repairs() == ["sensor dirty s1"]

  town.stops[1].light_percent = 60
  town.run_to("03-10T15:00")
  expect town.repairs() == ["sensor dirty s1"]
  town.stops[1].light_percent = 100
  town.run_to("03-11T15:00")
  expect town.repairs() == []
}

test "a dirty sensor isn't cleared when one of its two neighbors gets dirty too" {
  var town = Town(["main", "main", "main"])
  town.run_to("03-08T00:00")
  town.stops[0].light_percent = 10
  town.run_to("03-10T00:00")
  expect town.repairs() == ["sensor dirty s0"]
  town.stops[1].light_percent = 10
  town.run_to("03-20T00:00")
  expect town.repairs() == ["sensor dirty s0"]
}

test "one odd day at a time is no fault" {
  var town = settled_street()
  for (percent, end) in [(10, "03-09T00:00"), (100, "03-10T00:00"), (10, "03-11T00:00")] {
    town.stops[1].light_percent = percent
    town.run_to(end)
    expect town.repairs() == []
  }
}

test "a dead or stuck sensor is found without a learned shade, and its lamp still works" {
  (lux, repair) = each((0, "sensor dead s2"), (30_000, "sensor stuck s2"))
  var town = march_street()
  town.stops[2].stuck_lux = lux
  town.run_to("03-02T17:00")
  expect town.repairs() == [repair]
  expect town.minutes_after_sunset(2) == town.minutes_after_sunset(1)
  town.stops[2].stuck_lux = none
  town.run_to("03-03T15:00")
  expect town.repairs() == []
}

test "with one neighbor, there's no telling whose sensor is wrong" {
  var town = Town(["main", "main"])
  town.stops[0].stuck_lux = 0
  town.run_to("03-04T00:00")
  expect town.repairs() == []
}

test "faulty sensors move nobody's times, even once they outnumber the rest" {
  var town = settled_street()
  for (stop, end) in [(0, "03-10T00:00"), (1, "03-12T00:00"), (4, "03-14T00:00")] {
    town.stops[stop].light_percent = 1
    town.run_to(end)
  }

  expect town.repairs() == ["sensor dirty s0", "sensor dirty s1", "sensor dirty s4"]
  var other = copy town
  for stop in [0, 1, 4] { other.stops[stop].stuck_lux = each(0, 50_000) }
  for time in ["03-14T17:00", "03-14T18:00", "03-14T19:00", "03-15T17:00"] {
    town.run_to(time)
    other.run_to(time)
    expect town.stops.map(stop => copy stop.periods) == other.stops.map(stop => copy stop.periods)
    expect town.minutes_after_sunset(2) >= 12
  }
}

test "deep shade on dull days isn't a dead sensor" {
  var town = march_street()
  town.stops[0].light_percent = 5
  town.sky_percent = 3
  town.run_to("03-04T00:00")
  expect town.repairs() == []
}

test "a dead sensor that reads a little stays listed as dead through a dull day" {
  var town = if each(false, true) { settled_street() } else { march_street() }
  town.stops[2].stuck_lux = 20
  town.run_for(48h)
  expect town.repairs() == ["sensor dead s2"]
  town.sky_percent = 5
  town.run_for(24h)
  expect town.repairs() == ["sensor dead s2"]
}

test "a dull day between two bright ones doesn't hide a dead sensor" {
  var town = march_street()
  town.stops[2].stuck_lux = 20
  for sky_percent in [100, 5, 100] {
    town.sky_percent = sky_percent
    town.run_for(24h)
  }

  expect town.repairs() == ["sensor dead s2"]
}

test "a stuck sensor isn't cleared by a night that its neighbors missed" {
  var town = Town(["a", "b", "b"])
  town.stops[0].stuck_lux = 30_000
  town.cut([1, 2], "03-02T23:00", "03-03T03:10")
  town.run_to("03-03T15:00")
  expect town.repairs() == ["sensor stuck s0"]
}

test "a reading starts the hour again, and a lamp is judged without one" {
  var town = january_street()
  for (has_reading, end) in [(true, "11:50"), (false, "12:50"), (true, "13:00"), (false, "14:00")] {
    town.stops[0].has_reading = has_reading
    town.run_to("01-04T{end}")
    expect town.repairs() == []
  }

  unreadable = "sensor unreadable s0 01-04T14:10 0.00"
  town.run_to("01-04T14:10")
  expect town.repairs_in_full() == [unreadable]
  town.run_to("01-04T17:50")
  town.stops[0].lamp_ma = 0
  town.run_to("01-04T18:10")
  expect town.repairs_in_full() == ["lamp no_current s0 01-04T18:10 0.00", unreadable]
  town.stops[0].lamp_ma = 400
  town.run_to("01-04T18:20")
  expect town.repairs_in_full() == [unreadable]
}

test "after the clock is set back, another hour with no reading lists a sensor" {
  var town = Town(["main"], at("2028-03-01T12:00"))
  town.stops[0].has_reading = false
  town.run_for(10m)
  town.now = at("2027-03-01T12:00")
  town.run_to("03-01T13:00")
  expect town.repairs() == []
  town.run_to("03-01T13:10")
  expect town.repairs() == ["sensor unreadable s0"]
}

test "a dirty sensor keeps its one repair while it's unreadable, and still needs a good day" {
  var town = january_street()
  town.run_to("01-19T00:00")
  town.stops[0].light_percent = 10
  for (has_reading, end, symptom) in [
    (true, "01-21T15:50", "dirty"),
    (false, "01-21T16:50", "dirty"),
    (false, "01-21T17:00", "unreadable"),
    (true, "01-21T17:10", "dirty"),
    (false, "01-21T20:00", "unreadable"),
    (true, "01-21T20:10", "dirty"),
  ] {
    town.stops[0].has_reading = has_reading
    town.run_to(end)
    expect town.repairs_in_full() == ["sensor {symptom} s0 01-20T14:00 0.00"]
  }

  town.stops[0].light_percent = 100
  town.run_to("01-22T13:50")
  expect town.repairs() == ["sensor dirty s0"]
  town.run_to("01-22T14:00")
  expect town.repairs() == []
}

test "the reading that closes an unreadable repair may be the one that has its day judged" {
  var town = settled_street()
  town.stops[1].light_percent = 10
  town.run_to("03-08T13:00")
  town.stops[1].has_reading = false
  town.run_to("03-08T14:10")
  expect town.repairs() == ["sensor unreadable s1"]
  town.stops[1].has_reading = true
  town.run_to("03-09T13:50")
  expect town.repairs() == []  // One odd day isn't enough.
  town.run_to("03-09T14:00")
  expect town.repairs_in_full() == ["sensor dirty s1 03-09T14:00 0.00"]
}

// The shaded s0 sees dusk first, and of two votes the earlier wins. One vote alone means sunset.
test "once it's listed as unreadable, a sensor's last dusk has no say in its neighbor's" {
  var town = Town(["main", "main"])
  town.stops[0].light_percent = 5
  town.run_to("03-02T12:00")
  town.stops[0].has_reading = false
  town.run_to("03-02T13:00")
  expect town.minutes_after_sunset(1) < 0
  for (has_reading, end) in [(false, "03-02T13:10"), (true, "03-02T13:20")] {
    town.stops[0].has_reading = has_reading
    town.run_to(end)
    expect town.minutes_after_sunset(0) == 0 and town.minutes_after_sunset(1) == 0
  }
}

test "a dead circuit is one repair, with all of its passengers, beside a failed lamp on it" {
  var town = Town(["east", "east", "east", "west", "west"])
  town.stops[0].lamp_ma = 0
  town.run_to("03-01T20:00")
  town.cut_power([0, 1, 2, 3])
  town.run_to("03-01T23:00")
  expect town.repairs() == ["circuit silent s0 s1 s2", "lamp no_current s0", "power silent s3"]
  listed = town.entries()
  expect listed[0].passenger_hours == 9 and listed[2].passenger_hours == 3
  expect listed[0].parts == ["circuit breaker", "cable joint"]
  expect listed[2].parts == ["shelter fuse", "power supply", "controller"]

  town.restore_power([0, 1, 2, 3], "03-01T23:10")
  expect town.repairs() == ["lamp no_current s0"]
}

test "a shelter that never reports is listed until it's out of service" {
  var town = march_street()
  town.cut_power([2])
  town.run_to("03-01T01:00")
  expect town.repairs() == ["power silent s2"]
  town.describe(2, Shelter { ..shelter_at(2), in_service: false })
  expect town.repairs() == []
}

test "correcting a silent shelter's circuit leaves one repair" {
  var town = Town(["east", "west", "west"])
  town.cut_power([0, 1])
  town.run_to("03-01T01:00")
  expect town.repairs() == ["circuit silent s0", "power silent s1"]
  town.describe(1, shelter_at(1, "east"))
  expect town.repairs() == ["circuit silent s0 s1"]
}

test "a silent shelter takes its passenger hours with it to another circuit" {
  var town = Town(["east", "east", "west"])
  town.run_to("03-01T19:00")
  town.cut_power([0])
  town.run_to("03-01T21:00")
  town.describe(0, shelter_at(0, "west"))
  town.run_to("03-01T21:10")
  expect town.repairs() == ["power silent s0"]
  entry = town.entries()[0]
  expect entry.circuit == "west" and entry.passenger_hours == 2.16
}

test "describing a silent shelter again leaves its repair as it was" {
  var town = march_street()
  town.cut_power([0])
  town.run_to("03-01T21:00")
  before = town.entries()
  town.describe(0, shelter_at(0))
  expect before.size == 1 and town.entries() == before
}

test "a shelter that's back in service isn't blamed for the time that it was out" {
  var town = march_street()
  town.cut_power([0])
  town.describe(0, Shelter { ..shelter_at(0), in_service: false })
  town.run_to("03-01T21:00")
  town.describe(0, shelter_at(0))
  town.run_to("03-01T21:20")
  expect town.repairs() == []
  town.run_to("03-01T21:30")
  expect town.entries()[0].passenger_hours == 0.5
}

test "when a circuit comes back, its other shelters have half an hour to report" {
  var town = Town(["east", "east", "west"])
  town.cut_power([0, 1])
  town.restore_power([0], "03-01T02:10")
  town.describe(2, shelter_at(2, "east"))  // This has the circuit checked.
  town.run_to("03-01T02:30")
  expect town.repairs() == []
  town.run_to("03-01T02:40")
  expect town.repairs() == ["power silent s1"]
}

// s0 has been silent for a week when its circuit is cut, and the server restarts during the cut.
fn cut_beside_a_dead_shelter() -> Town {
  var town = january_street()
  town.run_to("01-04T12:00")
  town.cut_power([0])
  town.run_to("01-11T09:00")
  town.cut_power([0, 1, 2])
  town.run_to("01-11T10:00")
  town.started = town.now
  town.run_to("01-11T10:50")
  expect town.repairs_in_full() == ["circuit silent s0 s1 s2 01-11T09:30 70.00"]
  town
}

test "a shelter that's still dead has its repair back the moment that its circuit's closes" {
  var town = cut_beside_a_dead_shelter()
  dead = "power silent s0 01-04T12:30 70.00"
  town.restore_power([1], "01-11T11:00")
  for time in ["11:00", "11:20"] {
    town.run_to("01-11T{time}")
    expect town.repairs_in_full() == [dead]
  }

  town.run_to("01-11T11:30")
  expect town.repairs_in_full() == [dead, "power silent s2 01-11T11:30 0.00"]
}

test "a dead shelter that's the first to report after a cut has no repair left" {
  var town = cut_beside_a_dead_shelter()
  town.restore_power([0], "01-11T11:00")
  expect town.repairs() == []
}

test "a circuit has room for 250 shelters" {
  var town = Town(List.filled(250, "main"))
  expect town.describe(250, shelter_at(250)) fails error.Error { status: 409, .. }
}

test "new shade is accepted once the crew says so, and a dead sensor isn't" {
  (percent, left) = each((30, 0), (0, 1))
  var town = settled_street()
  town.stops[1].light_percent = percent
  town.run_to("03-10T00:00")
  expect town.state.sensors.update("s1", sensor => sensor.relearn_shade())
  expect town.repairs().size == 1
  town.run_to("03-13T00:00")
  expect town.repairs().size == left
}

test "shelters that are left alone and silent on a circuit get one repair, even after a restart" {
  var town = Town(["east", "east", "east"])
  town.cut_power([0, 1])
  town.run_to("03-01T01:00")
  expect town.repairs() == ["power silent s0", "power silent s1"]
  town.started = town.now
  town.describe(2, shelter_at(2, "west"))
  town.run_to("03-01T01:30")
  expect town.repairs() == ["circuit silent s0 s1"]
}

test "a shelter that's left alone gets its circuit's repair, though its own is from a fast clock" {
  var town = Town(["east", "east"], at("2028-03-01T00:00"))
  town.cut_power([0])
  town.run_for(1h)
  town.now = at("2027-03-01T00:00")
  town.started = town.now
  town.describe(1, shelter_at(1, "west"))
  town.run_for(20m)
  expect town.repairs() == ["power silent s0"]
  town.run_for(20m)
  expect town.repairs() == ["circuit silent s0"]
}

type Event =
  | cut(StopNumber)
  | mend(StopNumber)
  | move(StopNumber, Feed)
  | retire(StopNumber)
  | restart
  | wait

type Events = List<Event> where it.size <= 30

test "whatever came before, half an hour without power leaves one repair for each circuit" (
  events: Events,
) {
  var town = Town(["main", "main", "main"]), feeds: [Feed?; 3] = [:main, :main, :main]
  for event in events {
    match event {
      :cut(stop) => town.cut_power([stop])
      :mend(stop) => town.stops[stop].has_power = feeds[stop] is not none
      :move(stop, feed) => {
        town.describe(stop, shelter_at(stop, feed.name))
        feeds[stop] = feed
      }
      :retire(stop) => {
        town.describe(stop, Shelter { ..shelter_at(stop), in_service: false })
        town.cut_power([stop])
        feeds[stop] = none
      }
      :restart => town.started = town.now
      :wait => town.run_for(30m)
    }
  }

  town.cut_power([0, 1, 2])
  town.run_for(30m)
  expected = Feed.all.filter_map(feed => {
    ids = [0, 1, 2].filter(stop => feeds[stop] == feed).map(stop => "s{stop}")
    if ids.is_empty() { none } else { "circuit silent {ids.join(" ")}" }
  })

  expect town.repairs().sorted() == expected.sorted()
}

// s1's sensor has this fault from midnight at the start of 9 March, and is listed on the 10th.
fn street_with_sensor(symptom: Str) -> Town {
  var town = settled_street()
  town.run_to("03-08T23:50")
  match symptom {
    "dirty" => town.stops[1].light_percent = 10
    "dead" => town.stops[1].stuck_lux = 0
    else => town.stops[1].stuck_lux = 30_000
  }

  town.run_to("03-10T15:00")
  expect town.repairs() == ["sensor {symptom} s1"]
  town
}

test "a sensor that's ticked off keeps its shade, and is listed again after two more odd days" {
  (symptom, ticked, listed) = each(
    ("dirty", "09:00", "12"),
    ("dirty", "13:50", "13"),
    ("dead", "09:00", "12"),
    ("dead", "11:00", "13"),
    ("dead", "15:00", "13"),
    ("stuck", "01:00", "12"),
    ("stuck", "09:00", "13"),
  )

  var town = street_with_sensor(symptom)
  town.run_to("03-11T{ticked}")
  shade = town.state.sensor("s1").shade
  town.tick_off(town.entries()[0].id)
  expect town.state.sensor("s1").shade == shade
  town.run_to("03-{listed}T13:50")
  expect town.repairs() == [] and not town.state.sensor("s1").is_trusted()
  town.run_for(10m)
  expect town.repairs_in_full() == ["sensor {symptom} s1 03-{listed}T14:00 0.00"]
}

test "a sensor that's mended and ticked off is trusted after its first good day" {
  (symptom, day) = each(("dirty", "11"), ("dead", "11"), ("stuck", "12"))
  var town = street_with_sensor(symptom)
  town.run_to("03-11T09:00")
  town.stops[1] = Stop { periods: town.stops[1].periods }
  town.tick_off(town.entries()[0].id)
  town.run_to("03-{day}T13:50")
  expect not town.state.sensor("s1").is_trusted()
  town.run_to("03-{day}T19:00")
  expect town.state.sensor("s1").vote(sun.night_of(shelter_at(1).position, town.now)) is not none
  expect town.repairs() == []
}

test "sensors that are ticked off and not mended move nobody's times" {
  var town = settled_street()
  for (stop, end) in [(0, "03-10T00:00"), (1, "03-12T00:00"), (4, "03-14T09:00")] {
    town.stops[stop].light_percent = 1
    town.run_to(end)
  }

  var unticked = copy town
  for entry in town.entries() { town.tick_off(entry.id) }
  expect town.repairs() == [] and town.history().size == 3
  for time in ["03-14T17:00", "03-14T19:00", "03-15T13:00", "03-15T17:00"] {
    town.run_to(time)
    unticked.run_to(time)
    expect town.stops == unticked.stops
  }
}
