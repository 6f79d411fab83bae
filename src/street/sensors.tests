// When a sensor is listed as dirty, dead, stuck or unreadable, and when it's cleared.
import ../samples { at }
import ./town { Town, january_street, march_street, settled_street }

test "shade and a dull day aren't faults, but two days of dirt are, until it's cleaned" {
  var town = settled_street()
  expect town.state.sensor("s0").shade.usual_percent() == 20
  town.sky_percent = 10
  town.stops[1].light_percent = 40
  town.run_to("03-09T13:00")
  expect town.repairs() == []
  town.run_to("03-09T15:00")
  expect town.repairs() == ["sensor dirty s1"]

  town.stops[1].light_percent = 60
  town.run_to("03-10T15:00")
  expect town.repairs() == ["sensor dirty s1"]
  town.stops[1].light_percent = 100
  town.run_to("03-11T15:00")
  expect town.repairs() == []
}

test "a dirty sensor isn't cleared when one of its two neighbors gets dirty too" {
  var town = Town(["main", "main", "main"])
  town.run_to("03-08T00:00")
  town.stops[0].light_percent = 10
  town.run_to("03-10T00:00")
  expect town.repairs() == ["sensor dirty s0"]
  town.stops[1].light_percent = 10
  town.run_to("03-20T00:00")
  expect town.repairs() == ["sensor dirty s0"]
}

test "one odd day at a time is no fault" {
  var town = settled_street()
  for (percent, end) in [(10, "03-09T00:00"), (100, "03-10T00:00"), (10, "03-11T00:00")] {
    town.stops[1].light_percent = percent
    town.run_to(end)
    expect town.repairs() == []
  }
}

test "new shade is accepted once the crew says so, and a dead sensor isn't" {
  (percent, left) = each((30, 0), (0, 1))
  var town = settled_street()
  town.stops[1].light_percent = percent
  town.run_to("03-10T00:00")
  expect town.state.sensors.update("s1", sensor => sensor.relearn_shade())
  expect town.repairs().size == 1
  town.run_to("03-13T00:00")
  expect town.repairs().size == left
}

test "a dead or stuck sensor is found without a learned shade, and its lamp still works" {
  (lux, repair) = each((0, "sensor dead s2"), (30_000, "sensor stuck s2"))
  var town = march_street()
  town.stops[2].stuck_lux = lux
  town.run_to("03-02T17:00")
  expect town.repairs() == [repair]
  expect town.minutes_after_sunset(2) == town.minutes_after_sunset(1)
  town.stops[2].stuck_lux = none
  town.run_to("03-03T15:00")
  expect town.repairs() == []
}

test "with one neighbor, there's no telling whose sensor is wrong" {
  var town = Town(["main", "main"])
  town.stops[0].stuck_lux = 0
  town.run_to("03-04T00:00")
  expect town.repairs() == []
}

test "deep shade on dull days isn't a dead sensor" {
  var town = march_street()
  town.stops[0].light_percent = 5
  town.sky_percent = 3
  town.run_to("03-04T00:00")
  expect town.repairs() == []
}

test "a dead sensor that reads a little stays listed as dead through a dull day" {
  var town = if each(false, true) { settled_street() } else { march_street() }
  town.stops[2].stuck_lux = 20
  town.run_for(48h)
  expect town.repairs() == ["sensor dead s2"]
  town.sky_percent = 5
  town.run_for(24h)
  expect town.repairs() == ["sensor dead s2"]
}

test "a dull day between two bright ones doesn't hide a dead sensor" {
  var town = march_street()
  town.stops[2].stuck_lux = 20
  for sky_percent in [100, 5, 100] {
    town.sky_percent = sky_percent
    town.run_for(24h)
  }

  expect town.repairs() == ["sensor dead s2"]
}

test "a stuck sensor isn't cleared by a night that its neighbors missed" {
  var town = Town(["a", "b", "b"])
  town.stops[0].stuck_lux = 30_000
  town.cut([1, 2], "03-02T23:00", "03-03T03:10")
  town.run_to("03-03T15:00")
  expect town.repairs() == ["sensor stuck s0"]
}

test "a reading starts the hour again, and a lamp is judged without one" {
  var town = january_street()
  for (has_reading, end) in [(true, "11:50"), (false, "12:50"), (true, "13:00"), (false, "14:00")] {
    town.stops[0].has_reading = has_reading
    town.run_to("01-04T{end}")
    expect town.repairs() == []
  }

  unreadable = "sensor unreadable s0 01-04T14:10 0.00"
  town.run_to("01-04T14:10")
  expect town.repairs_in_full() == [unreadable]
  town.run_to("01-04T17:50")
  town.stops[0].lamp_ma = 0
  town.run_to("01-04T18:10")
  expect town.repairs_in_full() == ["lamp no_current s0 01-04T18:10 0.00", unreadable]
  town.stops[0].lamp_ma = 400
  town.run_to("01-04T18:20")
  expect town.repairs_in_full() == [unreadable]
}

test "after the clock is set back, another hour with no reading lists a sensor" {
  var town = Town(["main"], at("2028-03-01T12:00"))
  town.stops[0].has_reading = false
  town.run_for(10m)
  town.now = at("2027-03-01T12:00")
  town.run_to("03-01T13:00")
  expect town.repairs() == []
  town.run_to("03-01T13:10")
  expect town.repairs() == ["sensor unreadable s0"]
}

test "a dirty sensor keeps its one repair while it's unreadable, and still needs a good day" {
  var town = january_street()
  town.run_to("01-19T00:00")
  town.stops[0].light_percent = 10
  for (has_reading, end, symptom) in [
    (true, "01-21T15:50", "dirty"),
    (false, "01-21T16:50", "dirty"),
    (false, "01-21T17:00", "unreadable"),
    (true, "01-21T17:10", "dirty"),
    (false, "01-21T20:00", "unreadable"),
    (true, "01-21T20:10", "dirty"),
  ] {
    town.stops[0].has_reading = has_reading
    town.run_to(end)
    expect town.repairs_in_full() == ["sensor {symptom} s0 01-20T14:00 0.00"]
  }

  town.stops[0].light_percent = 100
  town.run_to("01-22T13:50")
  expect town.repairs() == ["sensor dirty s0"]
  town.run_to("01-22T14:00")
  expect town.repairs() == []
}

test "the reading that closes an unreadable repair may be the one that has its day judged" {
  var town = settled_street()
  town.stops[1].light_percent = 10
  town.run_to("03-08T13:00")
  town.stops[1].has_reading = false
  town.run_to("03-08T14:10")
  expect town.repairs() == ["sensor unreadable s1"]
  town.stops[1].has_reading = true
  town.run_to("03-09T13:50")
  expect town.repairs() == []  // One odd day isn't enough.
  town.run_to("03-09T14:00")
  expect town.repairs_in_full() == ["sensor dirty s1 03-09T14:00 0.00"]
}
