// What a shelter's daylight sensor has seen.
import server/store
import ./dusk { Delay }
import ./reading { Lux }
import ./shelter { Position }
import ./sun

// Below this it's dark enough for a lamp.
const dark_lux = 70

// Dusk can't be timed between two readings that are further apart than this.
const longest_gap = 30m

data Sample { at: Moment, lux: Lux }
data Sighting { night: Int, delay: Delay }

pub type Sensor { last: Sample? = none, sighting: Sighting? = none }
pub Sensor is store.Row

pub fn Sensor.new() -> Sensor { Sensor {} }

pub fn Sensor.observe(edit self, place: Position, lux: Lux, now: Moment) {
  sample = Sample { at: now, lux }
  if @last is some(before) and sighting_between(place, before, sample) is some(seen) {
    @sighting = seen
  }

  @last = sample
}

// The sensor's vote on tonight's dusk: what it saw tonight, or until then what it saw last night.
pub fn Sensor.vote(self, tonight: Int) -> Delay? {
  seen = try @sighting
  if seen.night == tonight or seen.night == tonight - 1 { seen.delay } else { none }
}

// Returns none unless the light went between these two readings.
fn sighting_between(place: Position, before: Sample, after: Sample) -> Sighting? {
  gap = after.at - before.at
  if not (after.lux < dark_lux <= before.lux and 0s <= gap <= longest_gap) { return none }
  went_at = before.at + gap * (before.lux - dark_lux) / (before.lux - after.lux)
  night = sun.night_of(place, went_at)
  delay = went_at - sun.night(place, night).sunset

  // Any later, and it's a passing headlight or a shop that has closed.
  if delay > 1h { return none }
  Sighting { night, delay: delay.seconds().clamp(dusk.earliest, dusk.latest) }
}
