// Applies what the office, the crew and the controllers say to the stored data.
part watch_proofs

import error
import ./circuit { Circuit, Member }
import ./closing
import ./closures { Closures }
import ./darkness
import ./fault { Fault, Kind }
import ./lamp { Current, Lamp }
import ./neighbors
import ./network { Network }
import ./reading { Reading }
import ./repairs
import ./schedule { Period }
import ./sensor { Neighbor, Sensor }
import ./shelter { Shelter }
import ./state { State }
import ./trust

const max_shelters = 10_000

// Each report saves its whole circuit.
const max_shelters_on_circuit = 250

// Adds a shelter, or replaces what's known about one.
pub fn describe(edit state: State, id: Str, shelter: Shelter, now: Moment) {
  before = state.shelters.get(id)
  if before is none {
    if state.shelters.size() >= max_shelters { fail error.conflict(code: "too_many_shelters") }
    state.sensors.insert(id, Sensor())
    state.lamps.insert(id, Lamp())
  }

  rewire(edit state, id, watched_circuit(before), watched_circuit(shelter), now)
  record_service(edit state, id, shelter.in_service, now)
  state.shelters.put(id, shelter)
}

// Spells out of service are only kept for a lamp that may be dark. No other repair reaches back
// past one, since a shelter's silence starts again when it's put back.
fn record_service(edit state: State, id: Str, in_service: Bool, now: Moment) {
  if not state.lamp(id).may_be_dark() { return state.closures.remove(id) }
  var closures = state.closures.get(id) else Closures()
  closures.record(in_service, now)
  state.closures.put(id, closures)
}

fn watched_circuit(shelter: Shelter?) -> Text? {
  if shelter is some(known) and known.in_service { known.circuit } else { none }
}

// A shelter takes its silence with it to another circuit.
fn rewire(edit state: State, id: Str, from: Text?, to: Text?, now: Moment) {
  if from == to { return }
  var member = Member { quiet_since: now }
  if from is some(name) {
    var circuit = state.circuit(name)
    member = circuit.leave(id, now) else panic("it's a member of its circuit")
    if member.repair_opened_at is not none {
      state.change_track(Fault(:power, id), track => track.drop_repair())
    }

    if circuit.members.is_empty() {
      if circuit.repair_opened_at is not none {
        state.change_track(Fault(:circuit, name), track => track.drop_repair())
      }

      state.circuits.remove(name)
    } else {
      state.circuits.put(name, circuit)
    }
  }

  if to is some(name) {
    var circuit = state.circuits.get(name) else Circuit()
    if circuit.members.size >= max_shelters_on_circuit { fail error.conflict(code: "circuit_full") }
    circuit.join(id, member, now)
    state.circuits.put(name, circuit)
  }
}

pub fn check_circuit(edit state: State, network: Network, id: Str, started: Moment, now: Moment) {
  // This holds whatever the clock has read before.
  claim state.circuits.row(id) is some(feed) and feed.is_watched(network.silent_after, now)

  var circuit = state.circuit(id)
  circuit.check(network.silent_after, started, now)
  state.circuits.put(id, circuit)
}

// Takes an entry off the list, on the crew's word that the job is done.
pub fn tick_off(edit state: State, network: Network, id: Str, now: Moment) {
  claim if fails { identical(state, old state) }
  claim if repairs.find(old state, id, network.zone, now) returns found {
    succeeds == (found is some(job) and (job.is_intermittent() or job.kind is :sensor))
  }

  // It changes nothing that's stored for any other entry, and only a sensor's adds a record.
  claim if succeeds and repairs.find(old state, id, network.zone, now) returns some(job) {
    state.tracks.differs_only_at((old state).tracks, job.fault().key())
      and if job.is_intermittent() {
        identical(state, State { ..old state, tracks: state.tracks })
          and state.track(job.fault()).intermittent(now) is none
      } else {
        identical(state, State {
          ..old state,
          tracks: state.tracks,
          sensors: state.sensors,
          history: state.history,
        })
          and state.sensors.differs_only_at((old state).sensors, job.fault().owner)
          and state.sensors.row(job.fault().owner)?.repair is none
          and every kind: Kind {
            closing.records_once(old state, state, kind, kind is :sensor)
          }
      }
  }

  entry = error.found(repairs.find(state, id, network.zone, now))
  fault = entry.fault()
  if entry.is_intermittent() {
    return state.change_track(fault, track => track.tick_off(now))
  }

  match fault.kind {
    :sensor => {
      var sensor = state.sensor(fault.owner)
      sensor.tick_off()
      closing.add_record(edit state, network, entry, now)
      state.sensors.put(fault.owner, sensor)
    }
    :lamp => fail error.conflict(
      "A lamp repair closes only when its shelter reports normal current at night.",
      code: "needs_normal_current",
    )
    :power | :circuit => fail error.conflict(
      "A power or circuit repair closes at the next report.",
      code: "needs_report",
    )
  }
}

// Takes in a controller's report, and returns its switching times.
pub fn report(
  edit state: State,
  network: Network,
  id: Str,
  reading: Reading,
  now: Moment,
) -> List<Period> {
  // A report is only refused if its shelter isn't in service.
  claim succeeds == ((old state).shelters.row(id)?.in_service == true)

  // Whatever the clock has read, it never counts the hours of more than 365 days, except for its
  // own lamp. Decades of them for a whole circuit would take more time than a request has.
  claim before darkness.passenger_hours(_, _, from, to, _) {
    to - from <= 24h * 365 or (old state).lamps.row(id)?.repair?.dark_since == from
  }

  // Whatever any sensor has said, the lamp is told to be on whenever a passenger could be waiting
  // in the dark, from now to the end of tomorrow night.
  claim if succeeds and (old state).shelters.row(id) is some(known) {
    every time: Moment {
      if schedule.needs_light_ahead(known, network.zone, now, time) {
        result.any(period => period.on <= time < period.off)
      }
    }
  }

  // A lamp whose repair is left open gets a chance to close it each night, buses or not.
  claim if succeeds
      and (old state).shelters.row(id) is some(known)
      and state.lamps.row(id)?.repair is not none {
    every time: Moment {
      if schedule.is_trial_ahead(known, now, time) { result.any(period => period.has(time)) }
    }
  }

  // It changes only its own shelter's sensor and lamp, and that shelter's circuit.
  claim identical(state.shelters, (old state).shelters)
    and identical(state.keys, (old state).keys)
    and identical(state.closures, (old state).closures)
    and state.sensors.differs_only_at((old state).sensors, id)
    and state.lamps.differs_only_at((old state).lamps, id)
    and every name: Text {
      state.shelters.row(id)?.circuit == name
        or identical(state.circuits.row(name), (old state).circuits.row(name))
    }

  // It closes its power repair and its circuit's, and a normal current at night closes its lamp's.
  claim if succeeds and state.shelters.row(id) is some(known) {
    state.circuits.row(known.circuit) is some(feed)
      and feed.repair_opened_at is none
      and feed.members.get(id) == Member { quiet_since: now }
      and if (Current { at: now, ma: reading.lamp_ma }).is_normal_at_night(known) {
        state.lamps.row(id)?.repair is none
      }
  }

  // The other shelters keep their power repairs just as they were.
  claim every name: Text {
    every other: Text {
      if other != id
          and (old state).circuits.row(name) is some(feed)
          and feed.members.get(other) is some(member)
          and member.repair_opened_at is not none {
        state.circuits.row(name) is some(kept) and kept.members.get(other) == member
      }
    }
  }

  // Whatever the clock has read before, it leaves its circuit watched.
  claim if succeeds and state.shelters.row(id) is some(known) {
    state.circuits.row(known.circuit) is some(feed) and feed.is_watched(network.silent_after, now)
  }

  // The current that's saved, which is what the store's rule on lamp repairs goes by, is the one
  // that was reported.
  claim if succeeds {
    state.lamps.row(id)?.last == Current { at: now, ma: reading.lamp_ma }
  }

  // The times, the sensor and the lamp depend on nothing but the shelters, the sensors, that lamp
  // and the reading.
  claim if succeeds and (old state).shelters.row(id) is some(known) {
    if trust.sense(
      (old state).sensor(id),
      sensors_of(old state, neighbors.of((old state).shelters, id, known.position)),
      known.position,
      reading.lux,
      now,
    ) returns sensed {
      identical(state.sensors.row(id), some(sensed.0))
        and state.lamps.row(id) is some(lamp)
        and lamp == lamp_after(
          (old state).lamp(id),
          known,
          Current { at: now, ma: reading.lamp_ma },
          result,
        )
        and result
          == schedule.switching_times(known, network.zone, sensed.1, now, lamp.repair is not none)
    }
  }

  claim if fails { identical(state, old state) }

  // Each repair that it closes gets one record, and nothing else gets any.
  claim if succeeds and state.shelters.row(id) is some(known) {
    every kind: Kind {
      closing.records_once(
        old state,
        state,
        kind,
        closes(old state, state, kind, id, known.circuit),
      )
    }
  }

  shelter = error.found(state.shelters.get(id))
  if not shelter.in_service { fail error.conflict(code: "out_of_service") }
  nearby = sensors_of(state, neighbors.of(state.shelters, id, shelter.position))
  (sensor, delay) = trust.sense(state.sensor(id), nearby, shelter.position, reading.lux, now)

  var lamp = state.lamp(id)
  lamp.observe(shelter, Current { at: now, ma: reading.lamp_ma })
  periods = schedule.switching_times(shelter, network.zone, delay, now, lamp.repair is not none)
  lamp.tell(periods)

  closed = closing.closed_by_report(state, id, shelter, lamp, sensor, network.zone, now)
  closing.record_all(edit state, network, closed, now)

  state.sensors.put(id, sensor)
  state.lamps.put(id, lamp)

  var circuit = state.circuit(shelter.circuit)
  circuit.hear(id, network.silent_after, now)
  state.circuits.put(shelter.circuit, circuit)
  periods
}

spec fn lamp_after(before: Lamp, shelter: Shelter, current: Current, told: List<Period>) -> Lamp {
  var lamp = copy before
  lamp.observe(shelter, current)
  lamp.tell(told)
  lamp
}

// A shelter's repair of this kind, or its circuit's, was open before and isn't after.
spec fn closes(before: State, after: State, kind: Kind, id: Str, circuit_id: Str) -> Bool {
  match kind {
    :lamp => before.lamps.row(id)?.repair is not none and after.lamps.row(id)?.repair is none
    :sensor => before.sensors.row(id) is some(was)
      and after.sensors.row(id) is some(sensor)
      and was.repair_closed_in(sensor) is not none
    :power => before.circuits.row(circuit_id) is some(feed)
      and feed.members.get(id)?.repair_opened_at is not none
    :circuit => before.circuits.row(circuit_id)?.repair_opened_at is not none
  }
}

fn sensors_of(state: State, ids: [Text]) -> List<Neighbor> {
  claim result.size == ids.size and every i in 0..ids.size {
    result[i].id == ids[i] and identical(state.sensors.row(ids[i]), some(result[i].sensor))
  }

  ids.map(id => Neighbor { id, sensor: state.sensor(id) })
}
