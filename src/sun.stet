// The almanac: when the sun sets and rises at a place, to within a few minutes.
//
// Days here are solar days, counted from 1970 and running from one mean solar midnight to the next,
// so they don't depend on a time zone. A night has the number of the day on whose evening it
// begins.
import math { pi }
import ./shelter { Position }

pub data Night { sunset: Moment, sunrise: Moment }

// How far solar time is ahead of UTC.
fn lead(place: Position) -> Duration { to_duration(place.longitude * 240.0) }

fn to_duration(seconds: F64) -> Duration {
  Duration.from_float_seconds(seconds.round()) else panic("the almanac's times are finite")
}

pub fn day_of(place: Position, time: Moment) -> Int {
  (time + lead(place)).seconds().floor_div(86_400)
}

// The solar midnight at which a day begins.
pub fn start_of(place: Position, day: Int) -> Moment { Moment.epoch() + 24h * day - lead(place) }

// The night that belongs to a time. That changes when the sun is highest, so in the morning it's
// the one that's over.
pub fn night_of(place: Position, time: Moment) -> Int {
  day = day_of(place, time)
  (noon, _) = noon_and_half_day(place, day)
  if time < noon { day - 1 } else { day }
}

// In a polar summer a night has next to no length, and in a polar winter it's from noon to noon.
pub fn night(place: Position, number: Int) -> Night {
  (evening_noon, evening_half) = noon_and_half_day(place, number)
  (morning_noon, morning_half) = noon_and_half_day(place, number + 1)
  Night { sunset: evening_noon + evening_half, sunrise: morning_noon - morning_half }
}

// It's opaque so that proofs about night don't wander into the trigonometry.
spec fn is_between_sunset_and_sunrise(place: Position, time: Moment) -> Bool {
  opaque
  night(place, night_of(place, time)).sunset <= time < night(place, night_of(place, time)).sunrise
}

pub fn is_night(place: Position, time: Moment) -> Bool {
  claim result == is_between_sunset_and_sunrise(place, time)

  tonight = night(place, night_of(place, time))
  tonight.sunset <= time < tonight.sunrise
}

// The Astronomical Almanac's low-precision formulas. Returns when the sun is highest, and how long
// it stays up on each side of that.
fn noon_and_half_day(place: Position, day: Int) -> (Moment, Duration) {
  days_since_2000 = F64(day - 10_957) - place.longitude / 360.0
  anomaly = (357.529 + 0.985_600_28 * days_since_2000).to_radians()
  mean_longitude = 280.459 + 0.985_647_36 * days_since_2000
  longitude = (mean_longitude + 1.915 * anomaly.sin() + 0.02 * (2.0 * anomaly).sin()).to_radians()
  declination = (0.397_77 * longitude.sin()).asin()
  noon_delay = 458.0 * anomaly.sin() - 596.0 * (2.0 * longitude).sin()

  // The sun's top touches the horizon when its center is 0.833 degrees below it.
  latitude = place.latitude.to_radians()
  height = -0.014_54 - latitude.sin() * declination.sin()
  reach = latitude.cos() * declination.cos()
  hour_angle = if height >= reach {
    0.0
  } else if height <= -reach {
    pi
  } else {
    (height / reach).acos()
  }

  (start_of(place, day) + 12h + to_duration(noon_delay), to_duration(hour_angle / pi * 43_200.0))
}
