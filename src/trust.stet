// The only way that one shelter's sensor reaches another shelter, which keeps faulty ones out.
import ./dusk { Delay }
import ./reading { Lux }
import ./sensor { Neighbor, Sensor }
import ./shelter { Position }
import ./sun

// Returns a shelter's sensor as this reading leaves it, and the dusk that its lamp should follow.
pub fn sense(
  own: Sensor,
  nearby: [Neighbor],
  place: Position,
  lux: Lux?,
  now: Moment,
) -> (Sensor, Delay) {
  sense_with(own, trusted_among(nearby), place, lux, now)
}

fn trusted_among(nearby: [Neighbor]) -> List<Neighbor> {
  nearby.filter(neighbor => neighbor.sensor.is_trusted())
}

fn sense_with(
  own: Sensor,
  trusted: [Neighbor],
  place: Position,
  lux: Lux?,
  now: Moment,
) -> (Sensor, Delay) {
  var sensor = copy own
  match lux {
    some(light) => sensor.observe(place, light, trusted, now)
    none => sensor.miss_reading(now)
  }

  tonight = sun.night_of(place, now)
  var votes = trusted.filter_map(neighbor => neighbor.sensor.vote(tonight))
  if sensor.vote(tonight) is some(vote) { votes.push(vote) }
  (sensor, dusk.agreed(votes))
}

spec fn only_faulty_neighbors_differ(a: [Neighbor], b: [Neighbor]) -> Bool {
  a.size == b.size and every i in 0..a.size {
    identical(a[i], b[i]) or (a[i].sensor.is_judged_faulty() and b[i].sensor.is_judged_faulty())
  }
}

// Whatever its faulty neighbors have read, a shelter gets the same dusk, and its own sensor is
// judged the same and remembers the same for later.
pub proof fn faulty_sensors_have_no_influence(
  own: Sensor,
  a: [Neighbor],
  b: [Neighbor],
  place: Position,
  lux: Lux?,
  now: Moment,
) {
  require only_faulty_neighbors_differ(a, b)
  claim if sense(own, a, place, lux, now) returns first {
    if sense(own, b, place, lux, now) returns second { identical(first, second) }
  }

  same_are_trusted(a, b)
}

proof fn same_are_trusted(a: [Neighbor], b: [Neighbor]) {
  require only_faulty_neighbors_differ(a, b)
  claim identical(trusted_among(a), trusted_among(b))

  if a.size > 0 { same_are_trusted(a[..a.size - 1], b[..b.size - 1]) }
}
