// What an unlit shelter costs its passengers.
import zone { Zone }
import ./schedule { Period }
import ./shelter { Shelter }
import ./sun

pub type Hours = Decimal(2)

// The time that passengers wait at a shelter between two moments, while the sun is down and the
// lamp should be on. Nobody waits there while it's `closed`.
pub fn passenger_hours(
  shelter: Shelter,
  local: Zone,
  from: Moment,
  to: Moment,
  closed: [Period] = [],
) -> Hours {
  boardings_times_seconds = open_parts(from, to, closed)
    .sum(part => weighted_dark_seconds(shelter, local, part.on, part.off))

  // Boardings are per hour and a wait is in minutes, so 3,600 * 60 of these make an hour.
  Hours.units(boardings_times_seconds * shelter.wait_minutes / 2_160)
}

// If the clock has been set back, the closed spells may overlap or be out of order.
fn open_parts(from: Moment, to: Moment, closed: [Period]) -> List<Period> {
  claim every time: Moment {
    result.any(part => part.has(time))
      == (from <= time < to and not closed.any(spell => spell.has(time)))
  }

  // No time is counted twice.
  claim every i in 0..result.size {
    every j in 0..i { result[j].off <= result[i].on }
  }

  var parts = List<Period>(), start = from
  in_order = closed.sorted_by(spell => spell.on)
  for at, spell in in_order {
    invariant from <= start and every done in in_order[..at] { done.off <= max(start, done.on) }
    invariant every time: Moment {
      parts.any(part => part.has(time))
        == (from <= time < min(start, to) and not closed.any(any_spell => any_spell.has(time)))
    }

    if spell.off <= spell.on { continue }
    end = min(spell.on, to)
    if start < end { parts.push(Period { on: start, off: end }) }
    start = max(start, spell.off)
  }

  if start < to { parts.push(Period { on: start, off: to }) }
  parts
}

fn weighted_dark_seconds(shelter: Shelter, local: Zone, from: Moment, to: Moment) -> Int {
  place = shelter.position
  var total = 0
  for number in sun.night_of(place, from)..=sun.night_of(place, to) {
    night = sun.night(place, number)
    for period in schedule.lit_parts(schedule.service_around(shelter, local, night), night, 0) {
      total += weighted_seconds(shelter, local, max(period.on, from), min(period.off, to))
    }
  }

  total
}

// Counts each second as many times as there are boardings in its local hour.
fn weighted_seconds(shelter: Shelter, local: Zone, from: Moment, to: Moment) -> Int {
  var total = 0, second = from.seconds()
  while second < to.seconds() {
    wall = second + local.offset_at(Moment.from_seconds(second)).seconds
    span = min(3_600 - wall.floor_mod(3_600), to.seconds() - second)
    total += shelter.boardings[wall.floor_div(3_600).floor_mod(24)] * span
    second += span
  }

  total
}
