import ./town { Town }

fn street() -> Town { Town(["main", "main", "main", "main", "main"]) }

test "lamps come on at sunset until the neighbors have seen a dusk, and then at that" {
  var town = street()
  town.run_to("01T17:00")
  expect town.minutes_after_sunset(0) == 0
  town.run_to("02T17:00")
  expect 12 <= town.minutes_after_sunset(0) <= 15
}

test "a shaded shelter switches with its neighbors" {
  var town = street()
  town.stops[0].light_percent = 10
  town.run_to("02T17:00")
  expect town.minutes_after_sunset(0) == town.minutes_after_sunset(1)
  expect town.minutes_after_sunset(0) >= 12
}

test "a storm brings the lamps on early that same evening" {
  var town = street()
  town.run_to("02T16:00")
  town.sky_percent = 0
  town.run_to("02T16:20")
  expect town.stops.all(stop => stop.periods[0].has(town.now))
}
