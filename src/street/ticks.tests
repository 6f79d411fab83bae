// What the crew can tick off, and what brings such a job back.
import error
import ../history { Record }
import ../samples { at, evening_stop, shelter_at }
import ../shelter { Shelter }
import ../sun
import ../watch
import ./town { Stop, Town, january_street, settled_street }

fn after_ticking_off_a_circuit() -> Town {
  var town = january_street()
  town.cut_nightly([0, 1, 2], [4, 5, 6])
  town.run_to("01-07T08:00")
  (id, records) = (town.entries()[0].id, town.records())
  town.tick_off(id)
  expect town.repairs() == [] and town.records() == records and records.size == 3
  expect town.tick_off(id) fails error.Error { status: 404, .. }
  town
}

// These stops are intermittent, and are switched off for mending after their report at 21:00 on the
// 7th. The crew ticks the job off at 21:25, and the stops next report at this minute.
fn mended_and_ticked_off(stops: [Int], minute: Int) -> Town {
  var town = january_street()
  town.cut_nightly(stops, [4, 5, 6])
  town.run_to("01-07T21:00")
  town.cut_power(stops)
  town.run_to("01-07T21:20")
  town.tick_off(town.entries()[0].id)
  town.run_to("01-07T21:30")
  expect town.entries().map(entry => copy entry.symptom) == ["silent"] and town.failures() == [4]

  town.run_for(10m * (minute / 10 - 3))
  town.now += 1m * (minute % 10)
  for stop in stops {
    town.stops[stop].has_power = true
    town.report(stop)
  }

  town
}

// s1's sensor has this fault from midnight at the start of 9 March, and is listed on the 10th.
fn street_with_sensor(symptom: Str) -> Town {
  var town = settled_street()
  town.run_to("03-08T23:50")
  match symptom {
    "dirty" => town.stops[1].light_percent = 10
    "dead" => town.stops[1].stuck_lux = 0
    else => town.stops[1].stuck_lux = 30_000
  }

  town.run_to("03-10T15:00")
  expect town.repairs() == ["sensor {symptom} s1"]
  town
}

test "an intermittent lamp can be ticked off, and an open lamp repair can't, even once it's mended" {
  var town = january_street()
  town.fail_on_three_evenings([0, 0, 0])
  town.run_to("01-07T09:00")
  town.stops[1].lamp_ma = 400
  expect town.repairs() == ["lamp intermittent s0", "lamp no_current s1"]
  (before, records) = (town.entries(), town.records())
  expect town.tick_off(before[1].id) fails error.Error { status: 409, .. }
  expect town.entries() == before
  town.tick_off(before[0].id)
  expect town.entries() == before[1..] and town.records() == records
  town.run_to("01-07T18:00")
  expect town.repairs() == []
}

test "an open power repair can't be ticked off" {
  var town = january_street()
  town.run_to("01-04T12:00")
  town.cut_power([0])
  town.run_to("01-05T09:00")
  before = town.entries()
  expect town.tick_off(before[0].id) fails error.Error { status: 409, .. }
  expect town.entries() == before and town.history() == []
  expect town.repairs_in_full() == ["power silent s0 01-04T12:30 10.00"]
}

test "ticking off a shelter's intermittent power leaves another's repair just as it was" {
  var town = january_street()
  town.cut_nightly([1], [4, 5, 6])
  town.run_to("01-07T09:50")
  town.stops[2].has_reading = false
  town.run_to("01-07T12:00")
  expect town.repairs() == ["power intermittent s1", "sensor unreadable s2"]
  before = town.entries()
  town.tick_off(before[0].id)
  expect town.entries() == before[1..]
}

test "a run that's ticked off goes on, and is intermittent again only once it gains a record" {
  var town = after_ticking_off_a_circuit()
  town.run_to("01-07T10:00")
  town.cut_power([0, 1, 2])
  town.run_to("01-07T11:00")
  expect town.repairs() == ["circuit silent s0 s1 s2"]
  town.restore_power([0, 1, 2], "01-07T12:00")
  expect town.repairs() == []
  expect town.history()[0] == "circuit silent s0 s1 s2 01-07T10:30 01-07T12:00 0.00"

  town.run_to("01-08T20:00")
  town.cut_power([0, 1, 2])
  town.run_to("01-08T20:30")
  expect town.repairs_in_full() == ["circuit silent s0 s1 s2 01-08T20:30 90.00"]
  expect town.failures() == [4]
  town.restore_power([0, 1, 2], "01-09T07:00")
  town.run_to("01-09T08:00")
  expect town.repairs_in_full() == ["circuit intermittent s0 s1 s2 01-04T20:30 120.00"]
  expect town.failures() == [4]
}

test "a tick doesn't prolong a run" {
  (last_report, failures) = each(("06:20", 4), ("06:30", 1))
  var town = after_ticking_off_a_circuit()
  town.run_to("01-10T{last_report}")
  town.cut_power([0, 1, 2])
  town.run_for(30m)
  expect town.failures() == [failures]
}

test "a run that's ticked off isn't brought back by the office" {
  var town = after_ticking_off_a_circuit()
  town.cut_power([0, 1, 2])
  town.run_for(30m)
  for stop in 0..3 {
    town.describe(stop, Shelter { ..evening_stop(stop), in_service: false })
  }

  town.describe(0, evening_stop(0))
  expect town.repairs() == []
}

test "silence that ends just after a tick is recorded and counted, but doesn't bring the job back" {
  (is_circuit, record) = each(
    (false, "power silent s1 01-07T21:30 01-07T21:32 5.33"),
    (true, "circuit silent s0 s1 s2 01-07T21:30 01-07T21:32 15.99"),
  )

  stops: List<Int> = if is_circuit { [0, 1, 2] } else { [1] }
  var town = mended_and_ticked_off(stops, 32)
  expect town.repairs() == [] and town.history().size == 4 and town.history()[0] == record
  town.run_to("01-08T12:02")
  expect town.repairs() == []

  town.cut(stops, "01-08T20:02", "01-09T07:02")
  expect town.entries()[0].is_intermittent() and town.failures() == [5]
}

test "silence that ends half an hour after a tick brings the job back" {
  expect mended_and_ticked_off([1], 54).repairs() == []
  town = mended_and_ticked_off([1], 55)
  expect town.repairs_in_full() == ["power intermittent s1 01-04T20:30 39.16"]
  expect town.failures() == [4]
}

test "a lamp that fails just after a tick is intermittent again, since only silence is excused" {
  var town = january_street("01-04T09:00")
  for day in 4..=6 {
    for time in ["21:10", "21:20"] { town.draw_at("01-0{day}T{time}", 0) }
  }

  town.run_to("01-07T21:00")
  expect town.repairs_in_full() == ["lamp intermittent s0 01-04T21:20 9.99"]
  expect town.failures() == [3]
  town.tick_off(town.entries()[0].id)
  town.draw_at("01-07T21:10", 0)
  expect town.repairs() == []
  town.draw_at("01-07T21:20", 0)
  town.run_to("01-07T21:30")
  expect town.repairs_in_full() == ["lamp intermittent s0 01-04T21:20 13.32"]
  expect town.failures() == [4]
}

test "a tick under a fast clock excuses silence only if that ends at about the same time" {
  (ticked, entries) = each(("01-07T21:35", 0), ("01-08T21:35", 1))
  var town = january_street()
  town.cut_nightly([1], [4, 5, 6])
  town.run_to("01-07T20:00")
  watch.tick_off(edit town.state, town.network, town.entries()[0].id, at(ticked))
  town.cut([1], "01-07T20:00", "01-07T21:30")
  expect town.repairs().size == entries
}

test "a sensor that's ticked off keeps its shade, and is listed again after two more odd days" {
  (symptom, ticked, listed) = each(
    ("dirty", "09:00", "12"),
    ("dirty", "13:50", "13"),
    ("dead", "09:00", "12"),
    ("dead", "11:00", "13"),
    ("dead", "15:00", "13"),
    ("stuck", "01:00", "12"),
    ("stuck", "09:00", "13"),
  )

  var town = street_with_sensor(symptom)
  town.run_to("03-11T{ticked}")
  shade = town.state.sensor("s1").shade
  town.tick_off(town.entries()[0].id)
  expect town.state.sensor("s1").shade == shade
  town.run_to("03-{listed}T13:50")
  expect town.repairs() == [] and not town.state.sensor("s1").is_trusted()
  town.run_for(10m)
  expect town.repairs_in_full() == ["sensor {symptom} s1 03-{listed}T14:00 0.00"]
}

test "a sensor that's mended and ticked off is trusted after its first good day" {
  (symptom, day) = each(("dirty", "11"), ("dead", "11"), ("stuck", "12"))
  var town = street_with_sensor(symptom)
  town.run_to("03-11T09:00")
  town.stops[1] = Stop { periods: town.stops[1].periods }
  town.tick_off(town.entries()[0].id)
  town.run_to("03-{day}T13:50")
  expect not town.state.sensor("s1").is_trusted()
  town.run_to("03-{day}T19:00")
  expect town.state.sensor("s1").vote(sun.night_of(shelter_at(1).position, town.now)) is not none
  expect town.repairs() == []
}

test "a half-cleaned sensor that's ticked off leaves a small street's others unjudged" {
  (cleaned_to, listed) = each((55, ""), (100, "sensor dead s1 01-21T14:00 0.00"))
  var town = january_street("01-04T09:00")
  town.run_to("01-12T23:50")
  town.stops[0].light_percent = 30
  town.run_to("01-16T09:00")
  expect town.repairs_in_full() == ["sensor dirty s0 01-14T14:00 0.00"]
  town.stops[0].light_percent = cleaned_to
  town.tick_off(town.entries()[0].id)
  town.run_to("01-19T23:50")
  town.stops[1].stuck_lux = 0
  town.run_to("01-22T09:00")
  expect town.repairs_in_full().join(", ") == listed
}

test "a sensor that's replaced and ticked off is recorded at that moment, and stays off the list" {
  var town = january_street()
  town.run_to("01-04T23:50")
  town.stops[0].stuck_lux = 0
  town.run_to("01-07T09:00")
  town.stops[0].stuck_lux = none
  listed = town.entries()[0]
  town.tick_off(listed.id)
  expect town.repairs() == []
  town.run_to("01-10T15:00")
  expect town.repairs() == [] and town.records() == [Record(listed, at("2027-01-07T09:05"))]
  expect town.history() == ["sensor dead s0 01-06T14:00 01-07T09:05 0.00"]
}

test "a sensor that's ticked off and still gives no reading is listed after a fresh hour" {
  var town = january_street()
  town.run_to("01-04T09:50")
  town.stops[0].has_reading = false
  town.run_to("01-04T12:00")
  id = town.entries()[0].id
  town.tick_off(id)
  town.run_to("01-04T13:00")
  expect town.repairs() == []
  town.run_to("01-04T13:10")
  expect town.repairs_in_full() == ["sensor unreadable s0 01-04T13:10 0.00"]
  expect town.entries()[0].id != id
  expect town.history() == ["sensor unreadable s0 01-04T11:00 01-04T12:05 0.00"]
}

test "a tick closes the older symptom behind an unreadable sensor too" {
  var town = january_street()
  town.stops[0].stuck_lux = 0
  town.run_to("01-05T15:00")
  town.stops[0].has_reading = false
  town.run_to("01-05T17:00")
  town.tick_off(town.entries()[0].id)
  town.stops[0].has_reading = true
  town.run_to("01-06T17:00")
  expect town.repairs() == []
  expect town.history() == ["sensor unreadable s0 01-05T14:00 01-05T17:05 0.00"]
}
