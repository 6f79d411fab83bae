// Nothing calls these functions. Each is here for its claim, which is about several calls together.
part of watch

// Whatever the other shelters' faulty sensors have read, a report gets the same times. They leave
// no trace in its own sensor or lamp either, so the same goes for later reports.
pub fn faulty_sensors_change_no_reply(
  edit a: State,
  edit b: State,
  network: Network,
  id: Str,
  reading: Reading,
  now: Moment,
) -> Bool fails nothing {
  proved require states_differ_only_in_faulty_sensors(a, b)
  proved require identical(a.sensors.row(id), b.sensors.row(id))
  claim result and states_differ_only_in_faulty_sensors(a, b)

  proof if a.shelters.row(id) is some(shelter) {
    ids = neighbors.of(a.shelters, id, shelter.position)
    trust.faulty_sensors_have_no_influence(
      a.sensor(id),
      sensors_of(a, ids),
      sensors_of(b, ids),
      shelter.position,
      reading.lux,
      now,
    )
  }

  first: List<Period>? = some(report(edit a, network, id, reading, now)) catch _ { none }
  second: List<Period>? = some(report(edit b, network, id, reading, now)) catch _ { none }

  // This step keeps the search short.
  prove identical(a.sensors.row(id), b.sensors.row(id)) and first == second
  first == second
}

// Both have the same shelters, lamps and sensors, except for sensors that are faulty in both.
spec fn states_differ_only_in_faulty_sensors(a: State, b: State) -> Bool {
  identical(a.shelters, b.shelters) and every id: Text {
    a.lamps.row(id) == b.lamps.row(id)
      and (identical(a.sensors.row(id), b.sensors.row(id))
        or (a.sensors.row(id) is some(in_a)
          and in_a.is_judged_faulty()
          and b.sensors.row(id) is some(in_b)
          and in_b.is_judged_faulty()))
  }
}

// Once a circuit whose shelters are all silent has been checked, the crew's list has one repair for
// it.
pub fn silent_circuit_is_one_repair(
  edit state: State,
  network: Network,
  id: Str,
  started: Moment,
  now: Moment,
  read_at: Moment,
) -> ProofOnly<Bool> {
  claim result

  circuit = state.circuit(id)
  are_all_silent = circuit.members.size > 0 and circuit.members.all((_, member) => {
    now - max(member.quiet_since, max(started, circuit.restored_at)) >= network.silent_after
  })

  check_circuit(edit state, network, id, started, now)
  listed = repairs.list(state, network.zone, read_at)
  proof_only(not are_all_silent or repairs.has_one_repair_for(listed, id, circuit))
}
