// What an unlit shelter costs its passengers.
import zone { Zone }
import ./schedule
import ./shelter { Shelter }
import ./sun

pub type Hours = Decimal(2)

// The time that passengers wait at a shelter between two moments, while the sun is down and the
// lamp should be on.
pub fn passenger_hours(shelter: Shelter, local: Zone, from: Moment, to: Moment) -> Hours {
  place = shelter.position
  var boardings_times_seconds = 0
  for number in sun.night_of(place, from)..=sun.night_of(place, to) {
    night = sun.night(place, number)
    for period in schedule.lit_parts(schedule.service_around(shelter, local, night), night, 0) {
      boardings_times_seconds += weighted_seconds(
        shelter,
        local,
        max(period.on, from),
        min(period.off, to),
      )
    }
  }

  // Boardings are per hour and a wait is in minutes, so 3,600 * 60 of these make an hour.
  Hours.units(boardings_times_seconds * shelter.wait_minutes / 2_160)
}

// Counts each second as many times as there are boardings in its local hour.
fn weighted_seconds(shelter: Shelter, local: Zone, from: Moment, to: Moment) -> Int {
  var total = 0, second = from.seconds()
  while second < to.seconds() {
    wall = second + local.offset_at(Moment.from_seconds(second)).seconds
    span = min(3_600 - wall.floor_mod(3_600), to.seconds() - second)
    total += shelter.boardings[wall.floor_div(3_600).floor_mod(24)] * span
    second += span
  }

  total
}
