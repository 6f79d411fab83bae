import ./samples { shelter_at }
import ./town { Town }

fn street() -> Town { Town(["main", "main", "main", "main", "main"]) }

test "lamps come on at sunset until the neighbors have seen a dusk, and then at that" {
  var town = street()
  town.run_to("01T17:00")
  expect town.minutes_after_sunset(0) == 0
  town.run_to("02T17:00")
  expect 12 <= town.minutes_after_sunset(0) <= 15
}

test "a shaded shelter switches with its neighbors" {
  var town = street()
  town.stops[0].light_percent = 10
  town.run_to("02T17:00")
  expect town.minutes_after_sunset(0) == town.minutes_after_sunset(1)
  expect town.minutes_after_sunset(0) >= 12
}

test "a storm brings the lamps on early that same evening" {
  var town = street()
  town.run_to("02T16:00")
  town.sky_percent = 0
  town.run_to("02T16:20")
  expect town.stops.all(stop => stop.periods[0].has(town.now))
}

test "a failed lamp stays on the list until it's seen working at night" {
  var town = street()
  town.stops[1].lamp_ma = 0
  town.run_to("01T12:00")
  expect town.repairs() == ["lamp no_current s1"]
  town.stops[1].lamp_ma = 400
  town.run_to("01T17:30")
  expect town.repairs() == ["lamp no_current s1"]
  town.run_to("01T18:00")
  expect town.repairs() == []
}

test "taking a shelter out of service hides its lamp repair, and doesn't close it" {
  var town = street()
  town.stops[1].lamp_ma = 0
  town.run_to("01T12:00")
  describe(edit town.state, "s1", Shelter { ..shelter_at(1), in_service: false })
  expect town.repairs() == []
  describe(edit town.state, "s1", shelter_at(1))
  expect town.repairs() == ["lamp no_current s1"]
}

test "a busy shelter overtakes a quiet one that went dark first" {
  var town = street()
  describe(edit town.state, "s3", Shelter { ..shelter_at(3), boardings: [50; 24] })
  town.stops[1].lamp_ma = 0
  town.run_to("01T20:00")
  town.stops[3].lamp_ma = 0
  town.run_to("01T20:30")
  expect town.repairs() == ["lamp no_current s1", "lamp no_current s3"]
  town.run_to("01T22:00")
  expect town.repairs() == ["lamp no_current s3", "lamp no_current s1"]
}
