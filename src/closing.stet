// Which repairs a report closes, and the record that a closed repair leaves.
import zone { Zone }
import ./entry { Entry }
import ./fault { Kind }
import ./history { Record }
import ./lamp { Lamp }
import ./network { Network }
import ./sensor { Sensor }
import ./shelter { Shelter }
import ./state { State }

// The repairs that a shelter's report closes, as they last were but with only their own hours, in
// the order of their kinds. The state is from before the report, and the lamp and the sensor are
// from after it.
pub fn closed_by_report(
  state: State,
  id: Str,
  shelter: Shelter,
  new_lamp: Lamp,
  new_sensor: Sensor,
  local: Zone,
  now: Moment,
) -> List<Entry> {
  claim every i in 0..result.size {
    every j in 0..i { Int(result[j].kind) < Int(result[i].kind) }
  }

  claim result.any(entry => entry.kind == :lamp)
    == (state.lamps.row(id)?.repair is not none and new_lamp.repair is none)
  claim result.any(entry => entry.kind == :sensor)
    == (state.sensors.row(id) is some(was) and was.repair_closed_in(new_sensor) is not none)
  claim state.circuits.row(shelter.circuit) is some(feed)
    and result.any(entry => entry.kind == :power)
      == (feed.members.get(id)?.repair_opened_at is not none)
    and result.any(entry => entry.kind == :circuit) == (feed.repair_opened_at is not none)

  var closed = List<Entry>()
  if new_lamp.repair is none and state.lamp(id).repair is some(repair) {
    closed.push(Entry.of_lamp(state, id, shelter, repair, local, now))
  }

  if state.sensor(id).repair_closed_in(new_sensor) is some(repair) {
    closed.push(Entry.of_sensor(state, id, shelter, repair))
  }

  circuit = state.circuit(shelter.circuit)
  closed + circuit.closed_by(shelter.circuit, id)
    .map(outage => Entry.of_outage(state, shelter.circuit, circuit, outage, local, now))
}

// Records the repairs that a report has closed. The history is read from its end, so the
// first goes in last.
pub fn record_all(edit state: State, network: Network, closed: [Entry], now: Moment) {
  spec first = (old state).history.count_in(:all)
  claim identical(state, State { ..old state, tracks: state.tracks, history: state.history })
  claim every number: Int {
    (old state).history.row(number) is none
      or identical(state.history.row(number), (old state).history.row(number))
  }

  claim if every i in 0..closed.size {
    every j in 0..i { closed[j].kind != closed[i].kind }
  } {
    every kind: Kind {
      records_once(old state, state, kind, closed.any(repair => repair.kind == kind))
    }
  }

  for at, repair in reverse closed {
    invariant state.history.count_in(:all) == first + closed.size - at
    invariant every number: Int {
      if first <= number < first + closed.size - at {
        (old state).history.row(number) is none
          and state.history.row(number)?.kind == closed[first + closed.size - 1 - number].kind
      } else {
        identical(state.history.row(number), (old state).history.row(number))
      }
    }

    add_record(edit state, network, repair, now)
  }
}

pub fn add_record(edit state: State, network: Network, repair: Entry, now: Moment) {
  record = Record(repair, now)
  state.change_track(repair.fault(), track => track.close_repair(record, network.silent_after))
  state.history.insert(state.history.size(), record)
}

// There's one new record of this kind if it's wanted, and otherwise none.
pub spec fn records_once(before: State, after: State, kind: Kind, is_wanted: Bool) -> Bool {
  (any number: Int { adds_record(before, after, kind, number) }) == is_wanted and every a: Int {
    every b: Int {
      if adds_record(before, after, kind, a) and adds_record(before, after, kind, b) { a == b }
    }
  }
}

spec fn adds_record(before: State, after: State, kind: Kind, number: Int) -> Bool {
  before.history.row(number) is none and after.history.row(number)?.kind == kind
}
