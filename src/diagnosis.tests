// Each reading is at so many minutes after solar midnight.
fn day_with(readings: [(Int, Lux)]) -> Day {
  var day = Day { number: 1 }
  for (minutes, lux) in readings { day.record(1m * minutes, lux) }
  day
}

test "a night is judged by its darkest reading before two, so headlights don't count" {
  expect day_with([(10, 5_000), (119, 69), (60, 5_000)]).went_dark()
  bright = day_with([(10, 70), (120, 0)])
  expect bright.stayed_bright() and not bright.went_dark()
  missed = day_with([(120, 0)])
  expect not missed.stayed_bright() and not missed.went_dark()
}

test "midday is the mean of each hour's brightest reading, and needs all four hours" {
  hours: List<(Int, Lux)> = [(600, 1_000), (610, 5), (660, 2_000), (720, 3_000)]
  expect day_with(hours + [(599, 90_000), (839, 6_000), (840, 90_000)]).midday_lux() == 3_000
  expect day_with(hours + [(840, 6_000)]).midday_lux() is none
}
