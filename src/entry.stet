// One entry on the crew's list, and how each kind is built. repairs.stet chooses which are listed.
import json { Json }
import zone { Zone }
import ./circuit { Circuit, Outage }
import ./closures { Closures }
import ./darkness { Hours }
import ./fault { Fault, Kind }
import ./lamp
import ./parts
import ./sensor
import ./shelter { Position, Shelter }
import ./state { State }
import ./track { Run }

const intermittent = "intermittent"

// A clock that jumps ahead can't be told from an outage, and decades take too long to count.
const longest_counted_silence = 24h * 365

pub data Site { id: Text, name: Text, position: Position }

pub data Entry is Json {
  id: Text,
  kind: Kind,
  symptom: Text,
  circuit: Text,
  shelters: List<Site>,
  parts: List<Text>,  // the likeliest first
  opened_at: Moment,
  failures: Int = 1,                 // the repairs in its run
  passenger_hours: Hours,            // spent in darkness so far, in all of those
  passenger_hours_per_night: Hours,  // what the next 24 hours would add
}

pub fn Entry.fault(self) -> Fault {
  Fault(@kind, if @kind is :circuit { @circuit } else { @shelters[0].id })
}

pub fn Entry.is_intermittent(self) -> Bool {
  claim result == (@symptom == "intermittent")  // The other claims go by this.

  @symptom == intermittent
}

pub spec fn Entry.is_outage_on(self, circuit_id: Str) -> Bool {
  @kind is :circuit | :power and @circuit == circuit_id
}

pub spec fn Entry.names(self, id: Str) -> Bool { @shelters.any(site => site.id == id) }

pub spec fn Entry.is_for(self, fault: Fault) -> Bool {
  @kind == fault.kind
    and if @kind is :circuit {
      @circuit == fault.owner
    } else {
      @shelters.first()?.id == fault.owner
    }
}

pub fn Entry.of_lamp(
  state: State,
  id: Str,
  shelter: Shelter,
  repair: lamp.Repair,
  local: Zone,
  now: Moment,
) -> Entry {
  var entry =
    opened(state, Fault(:lamp, id), shelter.circuit, repair.symptom.name, repair.opened_at)
  entry.parts = parts.for_lamp(shelter, repair.symptom)
  entry.add_dark_shelter(id, shelter, local, now)
  closures = state.closures.get(id) else Closures()
  entry.passenger_hours =
    darkness.passenger_hours(shelter, local, repair.dark_since, now, closures.past)
  entry
}

// A faulty sensor leaves nobody in the dark, since its neighbors switch its lamp.
pub fn Entry.of_sensor(state: State, id: Str, shelter: Shelter, repair: sensor.Repair) -> Entry {
  var entry =
    opened(state, Fault(:sensor, id), shelter.circuit, repair.symptom.name, repair.opened_at)
  entry.parts = parts.for_sensor(shelter, repair.symptom)
  entry.add_shelter(id, shelter)
  entry
}

// A silent shelter is taken to have been dark since it was last heard from, or last recorded.
pub fn Entry.of_outage(
  state: State,
  circuit_id: Str,
  circuit: Circuit,
  outage: Outage,
  local: Zone,
  now: Moment,
) -> Entry {
  claim result.circuit == circuit_id and result.kind == outage.fault.kind
  claim result.symptom == "silent"
  claim every id in outage.shelters { result.names(id) }
  claim if outage.shelters.size == 1 { result.shelters.first()?.id == outage.shelters[0] }

  var entry = opened(state, outage.fault, circuit_id, "silent", outage.opened_at)
  entry.parts = parts.for_outage(outage)
  counted = Set.of(outage.counted)
  in_order = outage.shelters.sorted()
  for at, id in in_order {
    invariant entry.shelters.size == at and every i in 0..at { entry.shelters[i].id == in_order[i] }

    shelter = state.shelter(id)
    entry.add_dark_shelter(id, shelter, local, now)
    if counted.has(id) {
      dark_since = max(circuit.members[id].dark_since(), now - longest_counted_silence)
      entry.passenger_hours += darkness.passenger_hours(shelter, local, dark_since, now)
    }
  }

  entry
}

// An intermittent fault. It has its run's id, and its shelters as they are now.
pub fn Entry.of_run(
  state: State,
  kind: Kind,
  circuit_id: Str,
  shelters: [Text],
  run: Run,
  local: Zone,
  now: Moment,
) -> Entry {
  claim result.circuit == circuit_id and result.kind == kind
  claim if shelters.size == 1 { result.shelters.first()?.id == shelters[0] }

  var entry = Entry {
    ..blank(run.id, kind, circuit_id, intermittent, run.opened_at),
    parts: run.parts,
    failures: run.failures,
    passenger_hours: run.passenger_hours,
  }

  for at, id in shelters {
    invariant entry.shelters.size == at and every i in 0..at { entry.shelters[i].id == shelters[i] }

    entry.add_dark_shelter(id, state.shelter(id), local, now)
  }

  entry
}

// Adds the earlier failures of the run that an open repair continues.
pub fn Entry.with_run(take self, state: State, now: Moment) -> Entry {
  run = state.track(@fault()).run_at(@opened_at, now) else return self
  Entry {
    ..self,
    failures: run.failures + 1,
    passenger_hours: run.passenger_hours + @passenger_hours,
  }
}

// An entry with no shelters, parts or hours yet.
fn blank(take id: Text, kind: Kind, circuit: Str, symptom: Str, opened_at: Moment) -> Entry {
  Entry {
    id,
    kind,
    symptom,
    circuit,
    shelters: [],
    parts: [],
    opened_at,
    passenger_hours: 0,
    passenger_hours_per_night: 0,
  }
}

// The same for an open repair, whose id is worked out.
fn opened(state: State, fault: Fault, circuit: Str, symptom: Str, at: Moment) -> Entry {
  blank(fault.repair_id(state.track(fault).ended, at), fault.kind, circuit, symptom, at)
}

fn Entry.add_shelter(edit self, id: Str, shelter: Shelter) {
  @shelters.push(Site { id, name: shelter.name, position: shelter.position })
}

// Its passengers wait in the dark until the repair is done.
fn Entry.add_dark_shelter(edit self, id: Str, shelter: Shelter, local: Zone, now: Moment) {
  @add_shelter(id, shelter)
  @passenger_hours_per_night += darkness.passenger_hours(shelter, local, now, now + 24h)
}
