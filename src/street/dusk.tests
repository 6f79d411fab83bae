// The dusk that a street's lamps follow, and whose sensors have a say in it.
import ./town { Town, march_street, settled_street }

test "lamps come on at sunset until the neighbors have seen a dusk, and then at that" {
  var town = march_street()
  town.run_to("03-01T17:00")
  expect town.minutes_after_sunset(0) == 0
  town.run_to("03-02T17:00")
  expect 12 <= town.minutes_after_sunset(0) <= 15
}

test "a shaded shelter switches with its neighbors" {
  var town = march_street()
  town.stops[0].light_percent = 10
  town.run_to("03-02T17:00")
  expect town.minutes_after_sunset(0) == town.minutes_after_sunset(1)
  expect town.minutes_after_sunset(0) >= 12
}

test "a storm brings the lamps on early that same evening" {
  var town = march_street()
  town.run_to("03-02T16:00")
  town.sky_percent = 0
  town.run_to("03-02T16:20")
  expect town.stops.all(stop => stop.periods[0].has(town.now))
}

test "faulty sensors move nobody's times, even once they outnumber the rest" {
  var town = settled_street()
  for (stop, end) in [(0, "03-10T00:00"), (1, "03-12T00:00"), (4, "03-14T00:00")] {
    town.stops[stop].light_percent = 1
    town.run_to(end)
  }

  expect town.repairs() == ["sensor dirty s0", "sensor dirty s1", "sensor dirty s4"]
  var other = copy town
  for stop in [0, 1, 4] { other.stops[stop].stuck_lux = each(0, 50_000) }
  for time in ["03-14T17:00", "03-14T18:00", "03-14T19:00", "03-15T17:00"] {
    town.run_to(time)
    other.run_to(time)
    expect town.stops.map(stop => copy stop.periods) == other.stops.map(stop => copy stop.periods)
    expect town.minutes_after_sunset(2) >= 12
  }
}

// The shaded s0 sees dusk first, and of two votes the earlier wins. One vote alone means sunset.
test "once it's listed as unreadable, a sensor's last dusk has no say in its neighbor's" {
  var town = Town(["main", "main"])
  town.stops[0].light_percent = 5
  town.run_to("03-02T12:00")
  town.stops[0].has_reading = false
  town.run_to("03-02T13:00")
  expect town.minutes_after_sunset(1) < 0
  for (has_reading, end) in [(false, "03-02T13:10"), (true, "03-02T13:20")] {
    town.stops[0].has_reading = has_reading
    town.run_to(end)
    expect town.minutes_after_sunset(0) == 0 and town.minutes_after_sunset(1) == 0
  }
}

test "sensors that are ticked off and not mended move nobody's times" {
  var town = settled_street()
  for (stop, end) in [(0, "03-10T00:00"), (1, "03-12T00:00"), (4, "03-14T09:00")] {
    town.stops[stop].light_percent = 1
    town.run_to(end)
  }

  var unticked = copy town
  for entry in town.entries() { town.tick_off(entry.id) }
  expect town.repairs() == [] and town.history().size == 3
  for time in ["03-14T17:00", "03-14T19:00", "03-15T13:00", "03-15T17:00"] {
    town.run_to(time)
    unticked.run_to(time)
    expect town.stops == unticked.stops
  }
}
