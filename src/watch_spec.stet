// The terms that the claims about a report and a tick are stated in. None of this runs.
part of watch

// A report changes only its own shelter's sensor and lamp, and that shelter's circuit.
spec fn changes_only_its_own_rows(before: State, after: State, id: Str) -> Bool {
  identical(after.shelters, before.shelters)
    and identical(after.keys, before.keys)
    and identical(after.closures, before.closures)
    and after.sensors.differs_only_at(before.sensors, id)
    and after.lamps.differs_only_at(before.lamps, id)
    and every name: Text {
      after.shelters.row(id)?.circuit == name
        or identical(after.circuits.row(name), before.circuits.row(name))
    }
}

// The other shelters keep their power repairs just as they were.
spec fn keeps_others_power_repairs(before: State, after: State, id: Str) -> Bool {
  every name: Text {
    every other: Text {
      if other != id
          and before.circuits.row(name) is some(feed)
          and feed.members.get(other) is some(member)
          and member.repair_opened_at is not none {
        after.circuits.row(name) is some(kept) and kept.members.get(other) == member
      }
    }
  }
}

// Whatever any sensor has said, the lamp is told to be on whenever a passenger could be waiting in
// the dark, from now to the end of tomorrow night.
spec fn lights_every_wait(told: [Period], shelter: Shelter, local: Zone, now: Moment) -> Bool {
  every time: Moment {
    if schedule.needs_light_ahead(shelter, local, now, time) {
      told.any(period => period.on <= time < period.off)
    }
  }
}

// The lamp gets a chance to close its repair each night, buses or not.
spec fn has_every_trial(told: [Period], shelter: Shelter, now: Moment) -> Bool {
  every time: Moment {
    if schedule.is_trial_ahead(shelter, now, time) { told.any(period => period.has(time)) }
  }
}

// The shelter's power repair and its circuit's are closed, and the circuit is watched whatever the
// clock has read before. The reported current is saved, which is what the store's rule on lamp
// repairs goes by, and a normal one at night has closed the lamp's.
spec fn is_heard(
  after: State,
  network: Network,
  id: Str,
  shelter: Shelter,
  current: Current,
) -> Bool {
  after.circuits.row(shelter.circuit) is some(feed)
    and feed.repair_opened_at is none
    and feed.members.get(id) == Member { quiet_since: current.at }
    and feed.is_watched(network.silent_after, current.at)
    and after.lamps.row(id)?.last == current
    and if current.is_normal_at_night(shelter) { after.lamps.row(id)?.repair is none }
}

// Each repair that a report closes gets one record, and nothing else gets any.
spec fn records_what_it_closes(before: State, after: State, id: Str, circuit_id: Str) -> Bool {
  every kind: Kind {
    closing.records_once(before, after, kind, closes(before, after, kind, id, circuit_id))
  }
}

// A shelter's repair of this kind, or its circuit's, was open before and isn't after.
spec fn closes(before: State, after: State, kind: Kind, id: Str, circuit_id: Str) -> Bool {
  match kind {
    :lamp => before.lamps.row(id)?.repair is not none and after.lamps.row(id)?.repair is none
    :sensor => before.sensors.row(id) is some(was)
      and after.sensors.row(id) is some(sensor)
      and was.repair_closed_in(sensor) is not none
    :power => before.circuits.row(circuit_id) is some(feed)
      and feed.members.get(id)?.repair_opened_at is not none
    :circuit => before.circuits.row(circuit_id)?.repair_opened_at is not none
  }
}

// The times, the sensor and the lamp depend on nothing but the shelters, the sensors, that lamp and
// the reading.
spec fn follows_from_the_sensors(
  told: List<Period>,
  before: State,
  after: State,
  network: Network,
  id: Str,
  shelter: Shelter,
  reading: Reading,
  now: Moment,
) -> Bool {
  if trust.sense(
    before.sensor(id),
    sensors_of(before, neighbors.of(before.shelters, id, shelter.position)),
    shelter.position,
    reading.lux,
    now,
  ) returns sensed {
    identical(after.sensors.row(id), some(sensed.0))
      and after.lamps.row(id) is some(lamp)
      and lamp
        == lamp_after(before.lamp(id), shelter, Current { at: now, ma: reading.lamp_ma }, told)
      and told
        == schedule.switching_times(shelter, network.zone, sensed.1, now, lamp.repair is not none)
  }
}

spec fn lamp_after(before: Lamp, shelter: Shelter, current: Current, told: List<Period>) -> Lamp {
  var lamp = copy before
  lamp.observe(shelter, current)
  lamp.tell(told)
  lamp
}

// Whatever the clock has read, a report never counts the hours of more than 365 days, except for
// its own lamp. Decades of them for a whole circuit would take more time than a request has.
spec fn is_quick_to_count(before: State, id: Str, from: Moment, to: Moment) -> Bool {
  to - from <= 24h * 365 or before.lamps.row(id)?.repair?.dark_since == from
}

// A tick changes nothing that's stored for any other entry, and only a sensor's adds a record.
spec fn changes_only_that_job(before: State, after: State, job: Entry, now: Moment) -> Bool {
  fault = job.fault()
  after.tracks.differs_only_at(before.tracks, fault.key())
    and if job.is_intermittent() {
      identical(after, State { ..before, tracks: after.tracks })
        and after.track(fault).intermittent(now) is none
    } else {
      identical(after, State {
        ..before,
        tracks: after.tracks,
        sensors: after.sensors,
        history: after.history,
      })
        and after.sensors.differs_only_at(before.sensors, fault.owner)
        and after.sensors.row(fault.owner)?.repair is none
        and every kind: Kind { closing.records_once(before, after, kind, kind is :sensor) }
    }
}
