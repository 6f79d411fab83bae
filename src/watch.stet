// Applies what the office and the controllers say to the stored data.
import error
import ./dusk { Delay }
import ./lamp { Current, Lamp }
import ./neighbors
import ./network { Network }
import ./reading { Reading }
import ./schedule { Period }
import ./sensor { Neighbor, Sensor }
import ./shelter { Position, Shelter }
import ./state { State }
import ./sun

const max_shelters = 10_000

// Adds a shelter, or replaces what's known about one.
pub fn describe(edit state: State, id: Str, shelter: Shelter) {
  if not state.shelters.has(id) {
    if state.shelters.size() >= max_shelters { fail error.conflict(code: "too_many_shelters") }
    state.sensors.insert(id, Sensor())
    state.lamps.insert(id, Lamp())
  }

  state.shelters.put(id, shelter)
}

// Takes in a controller's report, and returns its switching times.
pub fn report(
  edit state: State,
  network: Network,
  id: Str,
  reading: Reading,
  now: Moment,
) -> List<Period> {
  shelter = error.found(state.shelters.get(id))
  if not shelter.in_service { fail error.conflict(code: "out_of_service") }
  trusted = trusted_neighbors(state, id, shelter.position)

  var sensor = state.sensor(id)
  sensor.observe(shelter.position, reading.lux, trusted, now)
  delay = dusk_for(shelter.position, sensor, trusted, now)
  state.sensors.put(id, sensor)
  periods = schedule.switching_times(shelter, network.zone, delay, now)

  var lamp = state.lamp(id)
  lamp.observe(shelter, Current { at: now, ma: reading.lamp_ma }, periods)
  state.lamps.put(id, lamp)
  periods
}

// This is the only way that one shelter's sensor reaches another shelter.
fn trusted_neighbors(state: State, id: Str, place: Position) -> List<Neighbor> {
  claim every neighbor in result { not neighbor.sensor.is_faulty() }

  neighbors.of(state, id, place)
    .map(other => Neighbor { id: other, sensor: state.sensor(other) })
    .filter(neighbor => not neighbor.sensor.is_faulty())
}

fn dusk_for(place: Position, own: Sensor, trusted: [Neighbor], now: Moment) -> Delay {
  tonight = sun.night_of(place, now)
  var votes = trusted.filter_map(neighbor => neighbor.sensor.vote(tonight))
  if own.vote(tonight) is some(vote) { votes.push(vote) }
  dusk.agreed(votes)
}
