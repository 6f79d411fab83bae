// Applies what the office and the controllers say to the stored data.
import error
import ./lamp { Current, Lamp }
import ./neighbors
import ./network { Network }
import ./reading { Reading }
import ./schedule { Period }
import ./sensor { Neighbor, Sensor }
import ./shelter { Shelter }
import ./state { State }
import ./trust

const max_shelters = 10_000

// Adds a shelter, or replaces what's known about one.
pub fn describe(edit state: State, id: Str, shelter: Shelter) {
  if not state.shelters.has(id) {
    if state.shelters.size() >= max_shelters { fail error.conflict(code: "too_many_shelters") }
    state.sensors.insert(id, Sensor())
    state.lamps.insert(id, Lamp())
  }

  state.shelters.put(id, shelter)
}

// Takes in a controller's report, and returns its switching times.
pub fn report(
  edit state: State,
  network: Network,
  id: Str,
  reading: Reading,
  now: Moment,
) -> List<Period> {
  shelter = error.found(state.shelters.get(id))
  if not shelter.in_service { fail error.conflict(code: "out_of_service") }
  nearby = neighbors.of(state, id, shelter.position)
    .map(other => Neighbor { id: other, sensor: state.sensor(other) })

  (sensor, delay) = trust.sense(state.sensor(id), nearby, shelter.position, reading.lux, now)
  state.sensors.put(id, sensor)
  periods = schedule.switching_times(shelter, network.zone, delay, now)

  var lamp = state.lamp(id)
  lamp.observe(shelter, Current { at: now, ma: reading.lamp_ma }, periods)
  state.lamps.put(id, lamp)
  periods
}
