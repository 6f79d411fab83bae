// When a lamp should be on: while it's dark and passengers may be waiting, or to try a repair.
import json { Json }
import time { TimeOfDay }
import zone { LocalTime, Zone }
import ./dusk { Delay }
import ./shelter { Shelter }
import ./sun { Night }

// Lamps are on this long before the first bus and after the last.
const bus_margin = 15m

// A lamp repair closes only at night, so until then the lamp is tried for this part of each one.
const trial_from_sunset = 30m
const trial_length = 30m

pub data Period is Json { on: Moment, off: Moment }

pub fn Period.has(self, time: Moment) -> Bool { @on <= time < @off }

// The parts of `spells` that are between dusk and sunrise.
pub fn lit_parts(spells: [Period], night: Night, delay: Delay) -> List<Period> {
  claim every time: Moment {
    result.any(period => period.has(time))
      == (night.sunset + 1s * delay <= time < night.sunrise
        and spells.any(spell => spell.has(time)))
  }

  nightfall = night.sunset + 1s * delay
  spells
    .map(spell => Period { on: max(spell.on, nightfall), off: min(spell.off, night.sunrise) })
    .filter(period => period.on < period.off)
}

// A time is from the first bus to the last, of the timetable's day that's `days` after `date`.
spec fn is_in_service_day(
  shelter: Shelter,
  local: Zone,
  date: time.Date,
  days: Int,
  at: Moment,
) -> Bool {
  runs_past_midnight = shelter.last_bus.ms_since_midnight() <= shelter.first_bus.ms_since_midnight()
  instants(local, date, days, shelter.first_bus).0
    <= at
    <= instants(local, date, if runs_past_midnight { days + 1 } else { days }, shelter.last_bus).1
}

// Buses run at a time, by the local timetable of the five days around a night.
spec fn buses_run(shelter: Shelter, local: Zone, night: Night, at: Moment) -> Bool {
  any days in -2..=2 {
    is_in_service_day(shelter, local, local.to_local(night.sunset).date, days, at)
  }
}

// The spells around a night in which buses run, with their margins. They're in order and apart.
pub fn service_around(shelter: Shelter, local: Zone, night: Night) -> List<Period> {
  claim every time: Moment {
    if buses_run(shelter, local, night, time) { result.any(spell => spell.has(time)) }
  }

  ends_next_day = shelter.last_bus.ms_since_midnight() <= shelter.first_bus.ms_since_midnight()
  evening = local.to_local(night.sunset).date
  var spells = List<Period>()

  // A last bus at 23:55 runs into a second day by its margin, and a first at 00:05 into the one
  // before.
  for day in -2..3 {
    invariant every time: Moment {
      every done in -2..day {
        if is_in_service_day(shelter, local, evening, done, time) {
          spells.any(spell => spell.has(time))
        }
      }
    }

    (first, _) = instants(local, evening, day, shelter.first_bus)
    (_, last) =
      instants(local, evening, if ends_next_day { day + 1 } else { day }, shelter.last_bus)
    add_period(edit spells, Period { on: first - bus_margin, off: last + bus_margin })
  }

  spells
}

// Adds a period that ends later than the others, and joins it to the last if they meet.
pub fn add_period(edit periods: List<Period>, period: Period) {
  claim every time: Moment {
    if period.has(time) or (old periods).any(earlier => earlier.has(time)) {
      periods.any(joined => joined.has(time))
    }
  }

  if periods.last() is some(last) and period.on <= last.off {
    periods[periods.size - 1] = Period {
      on: min(last.on, period.on),
      off: max(last.off, period.off),
    }
  } else {
    periods.push(period)
  }
}

// The earliest and the latest instant that a local time could mean, some days after `date`. They
// differ only when the clocks change.
fn instants(local: Zone, date: time.Date, days: Int, clock: TimeOfDay) -> (Moment, Moment) {
  day = date.plus_days(days) else panic("the clock is within the calendar's range")
  match local.to_moment(LocalTime { date: day, time: clock }) {
    :unique(instant) => (instant, instant)
    :ambiguous(early, late) | :skipped(early, late) => (early, late)
  }
}

// A passenger could be waiting in the dark at a time: it's from half an hour after sunset until
// sunrise, on the night with this number, and buses run.
spec fn needs_light(shelter: Shelter, local: Zone, number: Int, time: Moment) -> Bool {
  night = sun.night(shelter.position, number)
  time - night.sunset >= 30m and time < night.sunrise and buses_run(shelter, local, night, time)
}

// The same, for a time from `now` to the end of tomorrow night. A night that's over isn't one of
// the two.
pub spec fn needs_light_ahead(shelter: Shelter, local: Zone, now: Moment, time: Moment) -> Bool {
  latest = sun.night_of(shelter.position, now)
  is_over = sun.night(shelter.position, latest).sunrise <= now
  now <= time
    and (needs_light(shelter, local, latest, time)
      or needs_light(shelter, local, latest + 1, time)
      or (is_over and needs_light(shelter, local, latest + 2, time)))
}

// A time is from 30 to 60 minutes after sunset and before sunrise, on the night with this number.
spec fn is_trial_time(shelter: Shelter, number: Int, time: Moment) -> Bool {
  night = sun.night(shelter.position, number)
  30m <= time - night.sunset < 60m and time < night.sunrise
}

// The same, for a time from `now` to the end of tomorrow night.
pub spec fn is_trial_ahead(shelter: Shelter, now: Moment, time: Moment) -> Bool {
  latest = sun.night_of(shelter.position, now)
  is_over = sun.night(shelter.position, latest).sunrise <= now
  now <= time
    and (is_trial_time(shelter, latest, time)
      or is_trial_time(shelter, latest + 1, time)
      or (is_over and is_trial_time(shelter, latest + 2, time)))
}

// The switching times from now to the end of tomorrow night, so that a controller which loses its
// link for a day still has some.
pub fn switching_times(
  shelter: Shelter,
  local: Zone,
  delay: Delay,
  now: Moment,
  has_lamp_repair: Bool,
) -> List<Period> {
  claim every time: Moment {
    if needs_light_ahead(shelter, local, now, time)
        or (has_lamp_repair and is_trial_ahead(shelter, now, time)) {
      result.any(period => period.on <= time < period.off)
    }
  }

  latest = sun.night_of(shelter.position, now)
  tonight = if now < sun.night(shelter.position, latest).sunrise { latest } else { latest + 1 }
  var periods = List<Period>()
  add_night(edit periods, shelter, local, tonight, delay, now, has_lamp_repair)
  add_night(edit periods, shelter, local, tonight + 1, delay, now, has_lamp_repair)
  periods
}

// Adds the periods of one night that aren't over yet.
fn add_night(
  edit periods: List<Period>,
  shelter: Shelter,
  local: Zone,
  number: Int,
  delay: Delay,
  now: Moment,
  has_lamp_repair: Bool,
) {
  claim every time: Moment {
    if (old periods).any(period => period.has(time))
        or (now <= time and needs_light(shelter, local, number, time))
        or (now <= time and has_lamp_repair and is_trial_time(shelter, number, time)) {
      periods.any(period => period.has(time))
    }
  }

  night = sun.night(shelter.position, number)
  var spells = service_around(shelter, local, night)
  if has_lamp_repair {
    on = night.sunset + trial_from_sunset
    spells.push(Period { on, off: on + trial_length })
    spells.sort_by(spell => spell.on)
  }

  parts = lit_parts(spells, night, delay)
  for at, part in parts {
    invariant every time: Moment {
      if (old periods).any(period => period.has(time))
          or (now <= time and parts[..at].any(period => period.has(time))) {
        periods.any(period => period.has(time))
      }
    }

    if now < part.off { add_period(edit periods, part) }
  }
}
