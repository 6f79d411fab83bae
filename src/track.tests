import ./samples { at }
import ./shelter { Shelter }
import ./town { Town, evening_stop, january_street }

// These stops report at `from`, and not again until `to`. Both are in January, as in "04T20:00".
fn Town.cut(edit self, stops: [Int], from: Str, to: Str) {
  @run_to_date("01-{from}")
  for stop in stops { @stops[stop].has_power = false }
  @run_for(at("2027-01-{to}") - 10m - @now)
  for stop in stops { @stops[stop].has_power = true }
  @run_for(10m)
}

// s0 is silent for a week, and then reports at noon on the 11th.
fn after_a_dead_week() -> Town {
  var town = january_street()
  town.cut([0], "04T12:00", "11T12:00")
  town
}

test "one report from a dead shelter doesn't take its hours off the list" {
  var town = after_a_dead_week()
  town.stops[0].has_power = false
  town.run_to_date("01-11T12:30")
  expect town.repairs_in_full() == ["power silent s0 01-11T12:30 70.00"] and town.failures() == [2]
  expect town.entries()[0].id != town.records()[0].id
  town.run_to_date("01-12T12:00")
  expect town.repairs_in_full() == ["power silent s0 01-11T12:30 80.00"]
  expect town.history() == ["power silent s0 01-04T12:30 01-11T12:00 70.00"]
}

test "a repair continues a run only if it opens less than 72 hours after its latest record" {
  (last_report, opened, failures, hours) = each(("11:20", "11:50", 2, 70), ("11:30", "12:00", 1, 0))
  var town = after_a_dead_week()
  town.run_to_date("01-14T{last_report}")
  town.stops[0].has_power = false
  town.run_to_date("01-14T12:00")
  expect town.repairs_in_full() == ["power silent s0 01-14T{opened} {hours}.00"]
  expect town.failures() == [failures]
}

test "a repair that cost nothing neither counts in a run nor prolongs it" {
  (day, failures) = each((13, 2), (14, 1))
  var town = after_a_dead_week()
  town.cut([0], "13T10:00", "13T12:00")
  town.run_to_date("01-{day}T13:00")
  town.stops[0].has_power = false
  town.run_for(30m)
  expect town.history().size == 2 and town.failures() == [failures]
}

test "a run goes with its shelter, and keeps its hours when the figures change" {
  var town = after_a_dead_week()
  town.describe(1, Shelter { ..evening_stop(1), circuit: "spur" })
  town.describe(0, Shelter { ..evening_stop(0), circuit: "spur", wait_minutes: 20 })
  town.stops[0].has_power = false
  town.run_to_date("01-12T12:00")
  expect town.repairs_in_full() == ["power silent s0 01-11T12:30 90.00"] and town.failures() == [2]
}
