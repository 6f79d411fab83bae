import time
import ./samples { at }

fn night_on(date: Str, place: Position) -> Night {
  night(place, (time.Date.parse(date) else panic("not a date")).day_number())
}

test "sunset and sunrise match published tables" {
  (latitude, longitude, date, sunset, sunrise) = each(
    (51.51, -0.13, "2027-06-21", "2027-06-21T20:21", "2027-06-22T03:43"),  // London
    (51.51, -0.13, "2027-12-21", "2027-12-21T15:53", "2027-12-22T08:04"),
    (40.71, -74.01, "2027-11-03", "2027-11-03T21:50", "2027-11-04T11:30"),   // New York
    (-33.87, 151.21, "2027-12-21", "2027-12-21T09:05", "2027-12-21T18:41"),  // Sydney
  )

  found = night_on(date, Position { latitude, longitude })
  expect (found.sunset - at(sunset)).abs() <= 2m and (found.sunrise - at(sunrise)).abs() <= 2m
}

test "a polar winter is all night, and a polar summer has none" {
  place = Position { latitude: each(78.2, 90.0), longitude: 15.6 }
  expect is_night(place, at("2027-01-15T10:00") + 10m * each(0..12))
  summer = night_on("2027-06-21", place)
  expect (summer.sunrise - summer.sunset).abs() < 1m
}

test "a time is in its own solar day, anywhere on Earth" (place: Position, seconds: u32) {
  now = Moment.from_seconds(seconds)
  day = day_of(place, now)
  expect start_of(place, day) <= now < start_of(place, day + 1)
  expect night(place, day).sunset <= night(place, day + 1).sunset
}
