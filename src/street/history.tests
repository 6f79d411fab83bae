// The records that closed repairs leave.
import ../history
import ../repairs
import ../samples { evening_stop }
import ../shelter { Shelter }
import ./town { Town, january_street }

test "a mended lamp is recorded as it was last listed, whatever the office changes later" {
  var town = january_street()
  town.run_to("01-04T17:50")
  town.stops[0].lamp_ma = 0
  town.run_to("01-06T17:50")
  listed = town.entries()[0]
  town.stops[0].lamp_ma = 400
  town.run_to("01-06T18:00")
  expect town.repairs() == []
  expect town.history() == ["lamp no_current s0 01-04T18:10 01-06T18:00 20.00"]
  record = town.records()[0]
  expect record.id == listed.id and record.circuit == "main"
  expect record.shelters == listed.shelters and record.parts == listed.parts

  var busier = Shelter { ..evening_stop(0), name: "Market" }
  busier.boardings[21] = 120
  town.describe(0, busier)
  town.run_to("01-07T18:00")
  expect town.records() == [record]
}

test "a lamp's record has the figures at closing, and none of its time out of service" {
  var town = january_street()
  town.run_to("01-04T17:50")
  town.stops[0].lamp_ma = 0
  town.run_to("01-05T12:00")
  town.describe(0, Shelter { ..evening_stop(0), in_service: false })
  town.run_to("01-07T12:00")
  town.describe(0, Shelter { ..evening_stop(0), wait_minutes: 20 })
  town.stops[0].lamp_ma = 400
  town.run_to("01-07T18:00")
  expect town.history().size == 1 and town.records()[0].passenger_hours == 20
}

// At noon in winter, a day more or less of silence is 10 hours.
test "a power repair counts only the last 365 days of its shelter's silence" {
  var town = january_street()
  town.run_to("01-04T12:00")
  town.cut_power([0])
  town.run_for(30m)
  hours = [364, 365, 366].map(days => {
    repairs.list(town.state, town.network.zone, town.now + 24h * days)[0].passenger_hours
  })

  expect hours[1] == hours[0] + 10 and hours[2] == hours[1]
  town.now += 24h * 366
  town.report(0)
  expect town.records()[0].passenger_hours == hours[1]
}

test "a repair that the office ends leaves no record" {
  var town = january_street()
  town.run_to("01-04T12:00")
  silent = each(1, 3)
  town.cut_power([0, 1, 2][..silent])
  town.run_to("01-06T12:00")
  expect town.repairs().size == 1
  for stop in 0..silent {
    town.describe(stop, Shelter { ..evening_stop(stop), in_service: false })
  }

  town.run_for(1h)
  expect town.repairs() == [] and town.history() == []
}

test "one report's records go lamp, sensor, power, circuit" {
  var town = january_street()
  town.run_to("01-04T17:50")
  town.stops[0].lamp_ma = 0
  town.stops[0].has_reading = false
  town.run_to("01-04T19:00")
  town.cut_power([0])
  town.run_to("01-04T20:00")
  town.cut_power([1, 2])
  town.stops[0].lamp_ma = 400
  town.stops[0].has_reading = true
  town.restore_power([0], "01-04T22:00")

  // The lamp's record has the silent hour too.
  expect town.history() == [
    "lamp no_current s0 01-04T18:10 01-04T22:00 10.00",
    "sensor unreadable s0 01-04T19:00 01-04T22:00 0.00",
    "power silent s0 01-04T19:30 01-04T22:00 10.00",
    "circuit silent s0 s1 s2 01-04T20:30 01-04T22:00 20.00",
  ]
}

test "a circuit's record leaves out the hours that power repairs keep, and those count on from it" {
  var town = january_street()
  town.run_to("01-04T12:00")
  town.cut_power([0])
  town.run_to("01-11T20:00")
  town.cut_power([1, 2])
  town.run_to("01-12T06:50")
  expect town.repairs_in_full() == ["circuit silent s0 s1 s2 01-11T20:30 100.00"]

  town.restore_power([1], "01-12T07:00")
  cut = "circuit silent s0 s1 s2 01-11T20:30 01-12T07:00 20.00"
  dead = "power silent s0 01-04T12:30 80.00"
  expect town.history() == [cut] and town.repairs_in_full() == [dead]
  town.run_to("01-12T07:30")
  expect town.repairs_in_full() == [dead, "power silent s2 01-12T07:30 0.00"]

  town.restore_power([0], "01-13T12:00")
  expect town.history() == ["power silent s0 01-04T12:30 01-13T12:00 90.00", cut]
  expect town.repairs_in_full() == ["power silent s2 01-12T07:30 10.00"]
  expect history.page(town.state.history, "s0", "", "", 50).items == town.records()
  expect history.page(town.state.history, "s1", "", "", 50).items == [town.records()[1]]
}

test "a shelter that's moved after its circuit's record takes its silence, but not those hours" {
  var town = january_street()
  town.run_to("01-04T20:00")
  town.cut_power([0, 1, 2])
  town.restore_power([0, 1], "01-05T07:00")
  town.describe(2, Shelter { ..evening_stop(2), circuit: "spur" })
  town.run_to("01-05T07:10")
  expect town.repairs_in_full() == ["circuit silent s2 01-05T07:10 0.00"]
}

test "a dirty sensor that's unreadable for a while has one record, with its last symptom" {
  var town = january_street()
  town.run_to("01-19T00:00")
  town.stops[0].light_percent = 10
  for (has_reading, end) in [(true, "01-21T15:50"), (false, "01-21T17:00"), (true, "01-21T17:10")] {
    town.stops[0].has_reading = has_reading
    town.run_to(end)
  }

  expect town.history() == []
  town.stops[0].light_percent = 100
  town.run_to("01-22T13:50")
  (has_reading, symptom) = each((true, "dirty"), (false, "unreadable"))
  town.stops[0].has_reading = has_reading
  town.run_to("01-22T15:00")
  town.stops[0].has_reading = true
  town.run_to("01-22T15:10")
  closed_at = if has_reading { "14:00" } else { "15:10" }
  expect town.history() == ["sensor {symptom} s0 01-20T14:00 01-22T{closed_at} 0.00"]
}

test "an unreadable sensor is recorded when the reading that closes its repair opens another" {
  var town = Town(["main", "main", "main"])
  town.stops[0].stuck_lux = 0
  town.run_to("03-02T13:00")
  town.stops[0].has_reading = false
  town.run_to("03-02T14:10")
  town.stops[0].has_reading = true
  town.report(0)
  expect town.history() == ["sensor unreadable s0 03-02T14:10 03-02T14:10 0.00"]
  expect town.repairs_in_full() == ["sensor dead s0 03-02T14:10 0.00"]
  expect town.entries()[0].id != town.records()[0].id
}
