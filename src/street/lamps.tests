// When a lamp gets a repair, how it's tried, and which hours count.
import zone
import ../samples { MinuteOfDay, at, clock, clock_at, evening_stop, shelter_at }
import ../shelter { Position, Shelter }
import ../sun
import ../watch
import ./town { Town, january_street, march_street }

type DayOfYear = Int where 0 <= it < 365

fn Town.times(self, stop: Int) -> List<Text> {
  @stops[stop].periods.map(period => {
    "{zone.format("%d %H:%M:%S", period.on)}-{zone.format("%H:%M:%S", period.off)}"
  })
}

// Takes s0 out of service or puts it back, at a time that may be between two rounds of reports.
fn Town.set_service_at(edit self, time: Str, in_service: Bool) {
  now = at(time)
  @run_for(10m * ((now - @now) / 10m))
  watch.describe(edit @state, "s0", Shelter { ..evening_stop(0), in_service }, now)
}

fn street_whose_lamp_has_just_failed() -> Town {
  var town = january_street()
  town.run_to("01-04T17:50")
  town.stops[0].lamp_ma = 0
  town.run_to("01-04T18:00")
  town
}

test "a failed lamp stays on the list until it's seen working at night" {
  var town = march_street()
  town.stops[1].lamp_ma = 0
  town.run_to("03-01T12:00")
  expect town.repairs() == ["lamp no_current s1"]
  town.stops[1].lamp_ma = 400
  town.run_to("03-01T17:30")
  expect town.repairs() == ["lamp no_current s1"]
  town.run_to("03-01T18:00")
  expect town.repairs() == []
}

test "a lamp that cuts out at every other report is listed, and after three nights stays listed" {
  var town = january_street()
  for time in ["21:00", "21:20"] { town.draw_at("01-04T{time}", 0) }
  town.run_to("01-04T21:30")
  expect town.repairs() == []
  town.draw_at("01-04T21:40", 0)
  expect town.repairs_in_full() == ["lamp no_current s0 01-04T21:40 6.66"]
  town.run_to("01-04T21:50")
  expect town.repairs() == []

  for day in ["05", "06"] {
    for time in ["21:00", "21:20", "21:40"] { town.draw_at("01-{day}T{time}", 0) }
  }

  town.run_to("01-07T09:00")
  expect town.repairs_in_full() == ["lamp intermittent s0 01-04T21:40 24.99"]
  expect town.failures() == [3]
}

test "three wrong currents open a repair only if each is at most 30 minutes after the one before" {
  (times, records) = each(
    ("20:30 21:00 21:30", "lamp no_current s0 01-04T21:30 01-04T21:40 6.66"),
    ("20:00 20:30 21:10 21:40", ""),
  )

  var town = january_street()
  for time in times.words() { town.draw_at("01-04T{time}", 0) }
  town.run_to("01-05T09:00")
  expect town.repairs() == [] and town.history().join(", ") == records
}

test "a series may mix its symptoms, and its repair has the latest" {
  var town = january_street("01-04T09:00")
  for (time, lamp_ma) in [("01-04T21:00", 0), ("01-04T21:20", 600), ("01-04T21:40", 200)] {
    town.draw_at(time, lamp_ma)
  }

  expect town.repairs_in_full() == ["lamp low_current s0 01-04T21:40 6.66"]
  town.run_to("01-04T21:50")
  expect town.repairs() == []
  expect town.history() == ["lamp low_current s0 01-04T21:40 01-04T21:50 8.33"]
  expect town.records()[0].parts == ["lamp", "lamp driver"]
}

test "a series of wrong currents counts no hours for a spell out of service in the middle of it" {
  var town = january_street()
  town.draw_at("01-04T21:00", 0)
  town.run_for(10m)
  for (in_service, minutes) in [(false, 1), (true, 7)] {
    shelter = Shelter { ..evening_stop(0), in_service }
    watch.describe(edit town.state, "s0", shelter, town.now + 1m * minutes)
  }

  for time in ["21:20", "21:40"] { town.draw_at("01-04T{time}", 0) }
  expect town.repairs_in_full() == ["lamp no_current s0 01-04T21:40 5.66"]
}

test "a mended lamp on a daytime route is tried after sunset, and its repair closes" {
  var town = Town(["main", "main", "main"], at("2027-03-01T09:00"))
  for stop in 0..3 {
    town.describe(stop, Shelter {
      ..evening_stop(stop),
      first_bus: clock("07:30"),
      last_bus: clock("18:30"),
    })
  }

  town.stops[0].lamp_ma = 0
  town.run_to("03-29T08:50")
  town.stops[0].lamp_ma = 400
  town.run_to("03-29T09:00")
  expect town.times(0) == ["29 18:57:09-19:27:09", "30 18:58:48-19:28:48"] and town.times(1) == []
  town.run_to("03-29T18:50")
  expect town.repairs() == ["lamp no_current s0"]
  town.run_to("03-29T19:00")
  expect town.repairs() == [] and town.times(0) == []
}

test "a lamp that fails its trial keeps its repair, with the new symptom and no more hours" {
  var town = march_street()
  town.stops[0].lamp_ma = 0
  town.run_to("03-01T12:00")
  town.describe(0, Shelter { ..shelter_at(0), last_bus: clock("15:00") })
  before = town.entries()[0]
  town.stops[0].lamp_ma = 200
  town.run_to("03-01T23:00")
  expect town.repairs() == ["lamp low_current s0"]
  expect town.entries()[0].passenger_hours == before.passenger_hours
}

// The lamp fails at Greenwich, and is then given the drawn place and buses.
test "wherever and whenever its buses run, a mended lamp leaves the list on its first night" (
  position: Position,
  first: MinuteOfDay,
  last: MinuteOfDay,
  day: DayOfYear,
) {
  var town = Town(["main"], at("2027-01-01T21:30") + 24h * day)
  town.stops[0].lamp_ma = 0
  town.run_for(30m)
  town.describe(0, Shelter {
    ..shelter_at(0),
    position,
    first_bus: clock_at(first),
    last_bus: clock_at(last),
  })

  town.run_for(10m)
  expect town.repairs() == ["lamp no_current s0"]
  town.stops[0].lamp_ma = 400
  night = sun.night(position, sun.night_of(position, town.now) + 1)
  town.run_for(night.sunset + 40m - town.now)

  // In a shorter night, the lamp may be on only between two reports.
  if night.sunrise - night.sunset >= 40m { expect town.repairs() == [] }
}

test "taking a shelter out of service hides its lamp repair, and doesn't close it" {
  var town = march_street()
  town.stops[1].lamp_ma = 0
  town.run_to("03-01T12:00")
  town.describe(1, Shelter { ..shelter_at(1), in_service: false })
  expect town.repairs() == []
  town.describe(1, shelter_at(1))
  expect town.repairs() == ["lamp no_current s1"]
}

test "a lamp repair keeps its hours, and adds none, in each spell out of service" {
  var town = street_whose_lamp_has_just_failed()
  town.set_service_at("01-06T12:00", false)
  town.set_service_at("02-05T12:00", true)
  expect town.repairs_in_full() == ["lamp no_current s0 01-04T18:10 20.00"]
  town.set_service_at("02-06T21:30", false)
  town.set_service_at("02-08T21:45", true)
  town.run_to("02-09T12:00")
  expect town.repairs_in_full() == ["lamp no_current s0 01-04T18:10 37.50"]
}

test "a spell out of service counts no hours, even if the lamp's repair only opens after it" {
  var town = street_whose_lamp_has_just_failed()
  town.set_service_at("01-04T18:05", false)
  town.set_service_at("01-05T17:55", true)
  town.run_to("01-05T18:00")
  expect town.repairs_in_full() == ["lamp no_current s0 01-05T18:00 0.00"]
}
