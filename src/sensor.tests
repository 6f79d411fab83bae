import ./samples { at, shelter_at }

const place = shelter_at(0).position
const tonight = sun.night_of(place, at("2027-03-01T18:00"))

// Each reading is at so many minutes after sunset.
fn after_readings(readings: [(Int, Lux)]) -> Sensor {
  var sensor = Sensor {}
  for (minutes, lux) in readings {
    sensor.observe(place, lux, [], sun.night(place, tonight).sunset + 1m * minutes)
  }

  sensor
}

test "dusk is timed between two readings, and its vote lasts for one more night" {
  sensor = after_readings([(5, 300), (10, 100), (15, 50), (20, 10)])
  expect sensor.vote(tonight) == 13 * 60 and sensor.vote(tonight + 1) == 13 * 60
  expect sensor.vote(tonight + 2) is none
}

test "a dark cloud is forgotten once real dusk comes, and headlights aren't dusk" {
  expect after_readings([(-200, 900), (-195, 20)]).vote(tonight) == dusk.earliest
  readings: [(Int, Lux)] = [(-200, 900), (-195, 20), (10, 70), (15, 9), (120, 400), (125, 0)]
  expect after_readings(readings).vote(tonight) == 10 * 60
}

test "dusk isn't timed across a long gap, or a clock that went back" {
  expect after_readings([(-20, 900), (each(20, -25), 5)]).vote(tonight) is none
}
