// Applies what the office, the crew and the controllers say to the stored data.
part watch_proofs, watch_spec

import error
import zone { Zone }
import ./circuit { Circuit, Member }
import ./closing
import ./closures { Closures }
import ./darkness
import ./entry { Entry }
import ./fault { Fault, Kind }
import ./lamp { Current, Lamp }
import ./neighbors
import ./network { Network }
import ./reading { Reading }
import ./repairs
import ./schedule { Period }
import ./sensor { Neighbor, Sensor }
import ./shelter { Shelter }
import ./state { State }
import ./trust

const max_shelters = 10_000

// Each report saves its whole circuit.
const max_shelters_on_circuit = 250

// Adds a shelter, or replaces what's known about one.
pub fn describe(edit state: State, id: Str, shelter: Shelter, now: Moment) {
  before = state.shelters.get(id)
  if before is none {
    if state.shelters.size() >= max_shelters { fail error.conflict(code: "too_many_shelters") }
    state.sensors.insert(id, Sensor())
    state.lamps.insert(id, Lamp())
  }

  rewire(edit state, id, watched_circuit(before), watched_circuit(shelter), now)
  record_service(edit state, id, shelter.in_service, now)
  state.shelters.put(id, shelter)
}

// Spells out of service are only kept for a lamp that may be dark. No other repair reaches back
// past one, since a shelter's silence starts again when it's put back.
fn record_service(edit state: State, id: Str, in_service: Bool, now: Moment) {
  if not state.lamp(id).may_be_dark() { return state.closures.remove(id) }
  var closures = state.closures.get(id) else Closures()
  closures.record(in_service, now)
  state.closures.put(id, closures)
}

fn watched_circuit(shelter: Shelter?) -> Text? {
  if shelter is some(known) and known.in_service { known.circuit } else { none }
}

// A shelter takes its silence with it to another circuit.
fn rewire(edit state: State, id: Str, from: Text?, to: Text?, now: Moment) {
  if from == to { return }
  var member = Member { quiet_since: now }
  if from is some(name) {
    var circuit = state.circuit(name)
    member = circuit.leave(id, now) else panic("it's a member of its circuit")
    if member.repair_opened_at is not none {
      state.change_track(Fault(:power, id), track => track.drop_repair())
    }

    if circuit.members.is_empty() {
      if circuit.repair_opened_at is not none {
        state.change_track(Fault(:circuit, name), track => track.drop_repair())
      }

      state.circuits.remove(name)
    } else {
      state.circuits.put(name, circuit)
    }
  }

  if to is some(name) {
    var circuit = state.circuits.get(name) else Circuit()
    if circuit.members.size >= max_shelters_on_circuit { fail error.conflict(code: "circuit_full") }
    circuit.join(id, member, now)
    state.circuits.put(name, circuit)
  }
}

pub fn check_circuit(edit state: State, network: Network, id: Str, started: Moment, now: Moment) {
  // This holds whatever the clock has read before.
  claim state.circuits.row(id) is some(feed) and feed.is_watched(network.silent_after, now)

  var circuit = state.circuit(id)
  circuit.check(network.silent_after, started, now)
  state.circuits.put(id, circuit)
}

// Takes an entry off the list, on the crew's word that the job is done.
pub fn tick_off(edit state: State, network: Network, id: Str, now: Moment) {
  claim if fails { identical(state, old state) }
  claim if repairs.find(old state, id, network.zone, now) returns found {
    succeeds == (found is some(job) and (job.is_intermittent() or job.kind is :sensor))
  }

  claim if succeeds and repairs.find(old state, id, network.zone, now) returns some(job) {
    changes_only_that_job(old state, state, job, now)
  }

  entry = error.found(repairs.find(state, id, network.zone, now))
  fault = entry.fault()
  if entry.is_intermittent() {
    return state.change_track(fault, track => track.tick_off(now))
  }

  match fault.kind {
    :sensor => {
      var sensor = state.sensor(fault.owner)
      sensor.tick_off()
      closing.add_record(edit state, network, entry, now)
      state.sensors.put(fault.owner, sensor)
    }
    :lamp => fail error.conflict(
      "A lamp repair closes only when its shelter reports normal current at night.",
      code: "needs_normal_current",
    )
    :power | :circuit => fail error.conflict(
      "A power or circuit repair closes at the next report.",
      code: "needs_report",
    )
  }
}

// Takes in a controller's report, and returns its switching times. The terms of its claims are in
// watch_spec.stet.
pub fn report(
  edit state: State,
  network: Network,
  id: Str,
  reading: Reading,
  now: Moment,
) -> List<Period> {
  spec described = (old state).shelters.row(id)
  claim succeeds == (described?.in_service == true)
  claim if fails { identical(state, old state) }
  claim changes_only_its_own_rows(old state, state, id)
  claim keeps_others_power_repairs(old state, state, id)
  claim if succeeds and described is some(known) {
    lights_every_wait(result, known, network.zone, now)
  }

  claim if succeeds and described is some(known) and state.lamps.row(id)?.repair is not none {
    has_every_trial(result, known, now)
  }

  claim if succeeds and described is some(known) {
    is_heard(state, network, id, known, Current { at: now, ma: reading.lamp_ma })
  }

  claim if succeeds and described is some(known) {
    records_what_it_closes(old state, state, id, known.circuit)
  }

  claim if succeeds and described is some(known) {
    follows_from_the_sensors(result, old state, state, network, id, known, reading, now)
  }

  claim before darkness.passenger_hours(_, _, from, to, _) {
    is_quick_to_count(old state, id, from, to)
  }

  shelter = error.found(state.shelters.get(id))
  if not shelter.in_service { fail error.conflict(code: "out_of_service") }
  nearby = sensors_of(state, neighbors.of(state.shelters, id, shelter.position))
  (sensor, delay) = trust.sense(state.sensor(id), nearby, shelter.position, reading.lux, now)

  var lamp = state.lamp(id)
  lamp.observe(shelter, Current { at: now, ma: reading.lamp_ma })
  periods = schedule.switching_times(shelter, network.zone, delay, now, lamp.repair is not none)
  lamp.tell(periods)

  closed = closing.closed_by_report(state, id, shelter, lamp, sensor, network.zone, now)
  closing.record_all(edit state, network, closed, now)

  state.sensors.put(id, sensor)
  state.lamps.put(id, lamp)

  var circuit = state.circuit(shelter.circuit)
  circuit.hear(id, network.silent_after, now)
  state.circuits.put(shelter.circuit, circuit)
  periods
}

fn sensors_of(state: State, ids: [Text]) -> List<Neighbor> {
  claim result.size == ids.size and every i in 0..ids.size {
    result[i].id == ids[i] and identical(state.sensors.row(ids[i]), some(result[i].sensor))
  }

  ids.map(id => Neighbor { id, sensor: state.sensor(id) })
}
