// The terms that the claims about the crew's list are stated in. None of this runs.
part of repairs

// How often this lamp, sensor, shelter's power or circuit is among the entries.
spec fn times_listed(entries: [Entry], fault: Fault) -> Int {
  entries.count(entry => entry.is_for(fault))
}

// There's one repair for this circuit's power, which is for the whole of it and names each shelter.
pub spec fn has_one_repair_for(entries: [Entry], circuit_id: Str, circuit: Circuit) -> Bool {
  entries.count(entry => entry.is_outage_on(circuit_id)) == 1 and every entry in entries {
    if entry.is_outage_on(circuit_id) {
      entry.kind is :circuit
        and not entry.is_intermittent()
        and every id, _ in circuit.members { entry.names(id) }
    }
  }
}

// One of the entries is an open repair of this kind that names this shelter.
spec fn has_repair(entries: [Entry], kind: Kind, id: Str) -> Bool {
  entries.any(entry => entry.kind == kind and not entry.is_intermittent() and entry.names(id))
}

// A shelter in service has its open lamp and sensor repairs among the entries.
spec fn has_repairs_of_shelter(entries: [Entry], state: State, id: Str) -> Bool {
  if state.shelters.row(id)?.in_service == true {
    (state.lamps.row(id)?.repair is none or has_repair(entries, :lamp, id))
      and (state.sensors.row(id)?.repair is none or has_repair(entries, :sensor, id))
  }
}

// Each shelter with a power repair is among the entries, alone or under its circuit.
spec fn has_power_repairs(entries: [Entry], circuit: Circuit) -> Bool {
  kind = if circuit.repair_opened_at is none { Kind.power } else { Kind.circuit }
  every id, member in circuit.members {
    member.repair_opened_at is none or has_repair(entries, kind, id)
  }
}
