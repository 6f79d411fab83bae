// Runs of failures, and when they're listed as intermittent.
import ../history
import ../repairs
import ../samples { at, evening_stop }
import ../shelter { Shelter }
import ./town { Town, january_street }

// s0 is silent for a week, and then reports at noon on the 11th.
fn after_a_dead_week() -> Town {
  var town = january_street("01-04T09:00")
  town.cut([0], "01-04T12:00", "01-11T12:00")
  town
}

// It's then silent again, and it's noon on the 15th.
fn after_four_more_dead_days() -> Town {
  var town = after_a_dead_week()
  town.cut_power([0])
  town.run_to("01-15T12:00")
  expect town.repairs_in_full() == ["power silent s0 01-11T12:30 110.00"] and town.failures() == [2]
  town
}

test "one report from a dead shelter doesn't take its hours off the list" {
  var town = after_a_dead_week()
  town.cut_power([0])
  town.run_to("01-11T12:30")
  expect town.repairs_in_full() == ["power silent s0 01-11T12:30 70.00"] and town.failures() == [2]
  expect town.entries()[0].id != town.records()[0].id
  town.run_to("01-12T12:00")
  expect town.repairs_in_full() == ["power silent s0 01-11T12:30 80.00"]
  expect town.history() == ["power silent s0 01-04T12:30 01-11T12:00 70.00"]
}

test "a repair continues a run only if it opens less than 72 hours after its latest record" {
  (last_report, opened, failures, hours) = each(("11:20", "11:50", 2, 70), ("11:30", "12:00", 1, 0))
  var town = after_a_dead_week()
  town.run_to("01-14T{last_report}")
  town.cut_power([0])
  town.run_to("01-14T12:00")
  expect town.repairs_in_full() == ["power silent s0 01-14T{opened} {hours}.00"]
  expect town.failures() == [failures]
}

test "a repair that cost nothing neither counts in a run nor prolongs it" {
  (day, failures) = each((13, 2), (14, 1))
  var town = after_a_dead_week()
  town.cut([0], "01-13T10:00", "01-13T12:00")
  town.run_to("01-{day}T13:00")
  town.cut_power([0])
  town.run_for(30m)
  expect town.history().size == 2 and town.failures() == [failures]
}

test "a run goes with its shelter, and keeps its hours when the figures change" {
  var town = after_a_dead_week()
  town.describe(1, Shelter { ..evening_stop(1), circuit: "spur" })
  town.describe(0, Shelter { ..evening_stop(0), circuit: "spur", wait_minutes: 20 })
  town.cut_power([0])
  town.run_to("01-12T12:00")
  expect town.repairs_in_full() == ["power silent s0 01-11T12:30 90.00"] and town.failures() == [2]
}

test "a silent shelter that's moved 72 hours or more after its latest record loses its run" {
  var town = after_four_more_dead_days()
  for stop in 0..2 {
    town.describe(stop, Shelter { ..evening_stop(stop), circuit: "spur" })
  }

  town.run_to("01-15T12:10")
  expect town.repairs_in_full() == ["power silent s0 01-15T12:10 40.00"] and town.failures() == [1]
  expect town.history() == ["power silent s0 01-04T12:30 01-11T12:00 70.00"]
}

test "a circuit's entry leaves out the run of a power repair that it hides" {
  var town = after_four_more_dead_days()
  at_noon = town.entries()
  town.cut_power([1, 2])
  town.run_to("01-15T13:00")
  expect town.repairs_in_full() == ["circuit silent s0 s1 s2 01-15T12:30 40.00"]
  expect town.failures() == [1]
  town.restore_power([1, 2], "01-15T14:00")
  expect town.entries() == at_noon
  expect town.history()[0] == "circuit silent s0 s1 s2 01-15T12:30 01-15T14:00 0.00"
}

test "a circuit that trips on three nights stays on the list for 72 hours" {
  var town = january_street()
  town.cut_nightly([0, 1, 2], [4, 5])
  town.run_to("01-06T08:00")
  expect town.repairs() == []
  town.run_to("01-06T20:00")
  town.cut_power([0, 1, 2])
  town.run_to("01-06T20:30")
  expect town.repairs_in_full() == ["circuit silent s0 s1 s2 01-06T20:30 60.00"]
  expect town.failures() == [3]

  town.restore_power([0, 1, 2], "01-07T07:00")
  for time in ["01-07T08:00", "01-10T06:50"] {
    town.run_to(time)
    expect town.repairs_in_full() == ["circuit intermittent s0 s1 s2 01-04T20:30 90.00"]
    expect town.failures() == [3]
  }

  expect repairs.list(town.state, town.network.zone, at("2027-01-10T06:59")).size == 1
  town.run_to("01-10T07:00")
  expect town.repairs() == []
  expect town.records().map(record => "{record.passenger_hours}") == ["30.00", "30.00", "30.00"]
}

test "a run whose latest record closed at a time still to come is neither listed nor continued" {
  var town = january_street()
  town.cut_nightly([0], [4, 5, 6])
  expect town.repairs() == ["power intermittent s0"]
  town.now = at("2027-01-06T12:00")
  expect town.repairs() == []

  // Nor does the repair join the run when the clock catches up.
  town.cut([0], "01-06T20:00", "01-07T08:00")
  town.cut_power([0])
  town.run_for(30m)
  expect town.repairs_in_full() == ["power silent s0 01-07T08:30 10.00"] and town.failures() == [2]
}

test "a repair that opened under a fast clock doesn't carry that clock's run back with it" {
  var town = january_street()
  town.cut_nightly([0, 1, 2], [8, 9])
  town.cut_power([0, 1, 2])
  town.run_for(30m)
  expect town.failures() == [3]
  town.now = at("2027-01-04T12:00")
  expect town.failures() == [1]
}

test "an intermittent lamp is ranked among open repairs, and hidden while it's out of service" {
  var town = january_street()
  town.fail_on_three_evenings([0, 0, 0])
  intermittent = "lamp intermittent s0 01-04T21:10 15.00"
  town.run_to("01-07T12:00")
  expect town.repairs_in_full() == [intermittent, "lamp no_current s1 01-06T18:10 10.00"]
  town.run_to("01-08T12:00")
  failed = "lamp no_current s1 01-06T18:10 20.00"
  expect town.repairs_in_full() == [failed, intermittent]
  town.describe(0, Shelter { ..evening_stop(0), in_service: false })
  expect town.repairs_in_full() == [failed]

  (back_at, entries) = each(("21:20", 2), ("21:30", 1))
  town.run_to("01-09T{back_at}")
  town.describe(0, evening_stop(0))
  expect town.repairs().size == entries
}

test "an intermittent entry has the latest record's id and parts, and its shelter as it is now" {
  var town = january_street()
  town.fail_on_three_evenings([0, 0, 600])
  town.run_to("01-07T12:00")
  town.describe(0, Shelter {
    ..evening_stop(0),
    name: "Market",
    circuit: "spur",
    wait_minutes: 20,
    lamp_part: "tray",
  })

  entry = town.entries()[0]
  expect entry.id == town.records()[0].id and entry.parts == ["lamp driver", "lamp"]
  expect entry.circuit == "spur" and entry.shelters[0].name == "Market"
  expect entry.passenger_hours == 15 and entry.passenger_hours_per_night == 20

  town.stops[0].lamp_ma = 0
  town.run_to("01-07T18:00")
  expect town.repairs() == ["lamp no_current s0", "lamp no_current s1"]
    and town.failures() == [4, 1]
}

test "intermittent power is hidden under its circuit's repair, and adds nothing to it" {
  var town = january_street()
  town.cut_nightly([0], [4, 5, 6])
  town.run_to("01-07T08:00")
  expect town.repairs_in_full() == ["power intermittent s0 01-04T20:30 30.00"]
  before = town.entries()
  town.run_to("01-07T09:00")
  town.cut_power([0, 1, 2])
  town.run_to("01-07T09:30")
  expect town.repairs_in_full() == ["circuit silent s0 s1 s2 01-07T09:30 0.00"]
  expect town.failures() == [1]
  town.restore_power([0, 1, 2], "01-07T11:00")
  expect town.entries() == before
}

test "an intermittent circuit hides nothing, and is hidden while it has no shelter in service" {
  var town = january_street()
  town.cut_nightly([0, 1, 2], [4, 5, 6])
  town.cut_power([0])
  town.run_for(30m)
  expect town.repairs() == ["circuit intermittent s0 s1 s2", "power silent s0"]
  for stop in 0..3 {
    town.describe(stop, Shelter { ..evening_stop(stop), in_service: false })
  }

  expect town.repairs() == []
  town.describe(1, evening_stop(1))
  expect town.repairs_in_full() == ["circuit intermittent s1 01-04T20:30 90.00"]
}

test "faults that cost nothing are recorded, and are never intermittent" {
  var town = january_street()
  for day in 4..=6 {
    town.cut([0, 1, 2], "01-0{day}T10:00", "01-0{day}T12:00")
    for (has_reading, end) in [(true, "12:50"), (false, "14:00"), (true, "15:00")] {
      town.stops[0].has_reading = has_reading
      town.run_to("01-0{day}T{end}")
    }
  }

  expect town.repairs() == []
  expect town.records().map(record => "{record.kind.name} {record.passenger_hours}").join(", ")
    == "sensor 0.00, circuit 0.00, sensor 0.00, circuit 0.00, sensor 0.00, circuit 0.00"

  first = history.page(town.state.history, "", "", "", 4)
  all = town.records()
  town.cut([0], "01-06T15:00", "01-06T16:00")
  second = history.page(town.state.history, "", "", first.next else "", 4)
  expect town.records().size == 7
  expect first.items == all[..4] and second.items == all[4..] and second.next is none
}
