// Chooses what's on the crew's list: which open repairs, and which intermittent faults.
part repairs_spec

import zone { Zone }
import ./circuit { Circuit }
import ./entry { Entry }
import ./fault { Fault, Kind }
import ./ranking
import ./shelter { Shelter }
import ./state { State }

pub fn list(state: State, local: Zone, now: Moment) -> List<Entry> {
  claim every i in 1..result.size { ranking.may_precede(result[i - 1], result[i]) }

  // A circuit that's down is one repair, and none of its shelters has a power repair beside it.
  claim every id: Text {
    if state.circuits.row(id) is some(circuit) and circuit.repair_opened_at is not none {
      has_one_repair_for(result, id, circuit)
    }
  }

  // No other open repair is left out, unless its shelter is out of service.
  claim every id: Text { has_repairs_of_shelter(result, state, id) }
  claim every id: Text {
    if state.circuits.row(id) is some(circuit) { has_power_repairs(result, circuit) }
  }

  // Nothing is listed twice, whether it's open or intermittent.
  claim if state.is_wired_as_described() {
    every fault: Fault { times_listed(result, fault) <= 1 }
  }

  ranking.worst_first(listed_at_shelters(state, local, now) + listed_on_circuits(state, local, now))
}

// The entry that has this id, if it's on the list now. An id says whose fault it is, so only that
// part of the list is worked out.
pub fn find(state: State, id: Str, local: Zone, now: Moment) -> Entry? {
  Fault { kind, owner } = try Fault.from_repair_id(id)
  entries = match kind {
    :lamp | :sensor => listed_at_shelter(state, owner, try state.shelters.get(owner), local, now)
    :power => {
      name = try state.shelters.get(owner)?.circuit
      listed_on_circuit(state, name, try state.circuits.get(name), local, now)
    }
    :circuit => listed_on_circuit(state, owner, try state.circuits.get(owner), local, now)
  }

  entries.first_where(entry => entry.id == id)
}

fn listed_at_shelters(state: State, local: Zone, now: Moment) -> List<Entry> {
  claim every entry in result { entry.kind is :lamp | :sensor }
  claim every id: Text { has_repairs_of_shelter(result, state, id) }
  claim every fault: Fault { times_listed(result, fault) <= 1 }

  var entries = List<Entry>()
  shelters = state.shelters.all().to_list()
  for at, (id, shelter) in shelters {
    invariant every i in 0..at { has_repairs_of_shelter(entries, state, shelters[i].0) }
    invariant every fault: Fault {
      times_listed(entries, fault)
        <= if (any i in 0..at { shelters[i].0 == fault.owner }) { 1 } else { 0 }
    }

    entries.append(listed_at_shelter(state, id, shelter, local, now))
  }

  entries
}

// What's listed of one shelter's lamp and sensor.
fn listed_at_shelter(
  state: State,
  id: Str,
  shelter: Shelter,
  local: Zone,
  now: Moment,
) -> List<Entry> {
  var entries = List<Entry>()
  if not shelter.in_service { return entries }
  if state.lamp(id).repair is some(repair) {
    entries.push(Entry.of_lamp(state, id, shelter, repair, local, now).with_run(state, now))
  } else if state.track(Fault(:lamp, id)).intermittent(now) is some(run) {
    entries.push(Entry.of_run(state, :lamp, shelter.circuit, [id], run, local, now))
  }

  if state.sensor(id).repair is some(repair) {
    entries.push(Entry.of_sensor(state, id, shelter, repair))
  }

  entries
}

fn listed_on_circuits(state: State, local: Zone, now: Moment) -> List<Entry> {
  claim every id: Text {
    if state.circuits.row(id) is some(circuit) and circuit.repair_opened_at is not none {
      has_one_repair_for(result, id, circuit)
    }
  }

  claim every id: Text {
    if state.circuits.row(id) is some(circuit) { has_power_repairs(result, circuit) }
  }

  claim every entry in result { entry.kind is :power | :circuit }
  claim every id: Text { times_listed(result, Fault(:circuit, id)) <= 1 }
  claim if state.is_wired_as_described() {
    every id: Text { times_listed(result, Fault(:power, id)) <= 1 }
  }

  var entries = List<Entry>()
  circuits = state.circuits.all().to_list()
  for at, (id, circuit) in circuits {
    invariant every entry in entries {
      any i in 0..at { entry.circuit == circuits[i].0 }
    }

    invariant every i in 0..at { has_power_repairs(entries, circuits[i].1) }
    invariant every i in 0..at {
      if circuits[i].1.repair_opened_at is not none {
        has_one_repair_for(entries, circuits[i].0, circuits[i].1)
      }
    }

    invariant if state.is_wired_as_described() {
      every shelter: Text {
        times_listed(entries, Fault(:power, shelter))
          <= if any i in 0..at { circuits[i].1.members.has(shelter) } { 1 } else { 0 }
      }
    }

    // A shelter is on only one circuit.
    prove if state.is_wired_as_described() {
      every shelter: Text {
        every i in 0..at {
          not (circuits[i].1.members.has(shelter) and circuit.members.has(shelter))
        }
      }
    } by {
      prove state.circuits.row(id) is some(row) and identical(row, circuit)
      prove every i in 0..at {
        circuits[i].0 != id and identical(state.circuits.row(circuits[i].0), some(circuits[i].1))
      }
    }

    entries.append(listed_on_circuit(state, id, circuit, local, now))
  }

  entries
}

// What's listed of one circuit's power, and of its shelters'.
fn listed_on_circuit(
  state: State,
  id: Str,
  circuit: Circuit,
  local: Zone,
  now: Moment,
) -> List<Entry> {
  claim every entry in result { entry.circuit == id }
  claim if circuit.repair_opened_at is not none { has_one_repair_for(result, id, circuit) }
  claim has_power_repairs(result, circuit)
  claim every entry in result { entry.kind is :power | :circuit }
  claim every name: Text {
    times_listed(result, Fault(:circuit, name)) <= if name == id { 1 } else { 0 }
  }

  claim every shelter: Text {
    times_listed(result, Fault(:power, shelter)) <= if circuit.members.has(shelter) { 1 } else { 0 }
  }

  open = circuit.outages(id)
    .map(outage => Entry.of_outage(state, id, circuit, outage, local, now).with_run(state, now))

  if circuit.repair_opened_at is not none { return open }
  spec outages = circuit.outages(id)
  prove every i in 0..open.size {
    open[i].kind is :power and every shelter: Text {
      open[i].is_for(Fault(:power, shelter)) == (outages[i].fault.owner == shelter)
    }
  }

  prove every shelter: Text {
    times_listed(open, Fault(:power, shelter))
      == outages.count(outage => outage.fault.owner == shelter)
  }

  open + intermittent_on_circuit(state, id, circuit, local, now)
}

// The intermittent faults of a circuit that has no repair, and of its shelters that have none.
fn intermittent_on_circuit(
  state: State,
  circuit_id: Str,
  circuit: Circuit,
  local: Zone,
  now: Moment,
) -> List<Entry> {
  claim every entry in result {
    entry.kind is :power | :circuit and entry.circuit == circuit_id
  }

  claim result.count(entry => entry.kind is :circuit) <= 1
  claim every id: Text {
    times_listed(result, Fault(:power, id))
      <= if circuit.members.get(id) is some(member) and member.repair_opened_at is none {
        1
      } else {
        0
      }
  }

  var entries = circuit.members.filter_map((id, member) => {
    if member.repair_opened_at is not none { return none }
    run = try state.track(Fault(:power, id)).intermittent(now)
    Entry.of_run(state, :power, circuit_id, [copy id], run, local, now)
  })

  if state.track(Fault(:circuit, circuit_id)).intermittent(now) is some(run) {
    entries.push(
      Entry.of_run(state, :circuit, circuit_id, circuit.members.keys().sorted(), run, local, now)
    )
  }

  entries
}
