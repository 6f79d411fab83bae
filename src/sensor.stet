// What a shelter's daylight sensor has seen, and whether it can be trusted.
import server/store
import ./diagnosis { Day, Symptom, Witness }
import ./dusk { Delay }
import ./reading { Lux, dark_lux }
import ./shade { Shade }
import ./shelter { Position }
import ./sun

// Dusk can't be timed between two readings that are further apart than this.
const longest_gap = 30m

data Sample { at: Moment, lux: Lux }
data Sighting { night: Int, delay: Delay }
pub data Repair { opened_at: Moment, symptom: Symptom }

pub type Sensor {
  pub readonly repair: Repair? = none,
  pub readonly shade: Shade = Shade(),
  last: Sample? = none,
  sighting: Sighting? = none,
  today: Day = Day { number: 0 },
  is_judged_today: Bool = false,
  was_odd: Bool = false,  // on the last day that it was judged
}
  // A faulty sensor has no dusk to offer, so it doesn't bring a bad one back when it's cleared.
  claim if @repair is not none { @sighting is none }

pub Sensor is store.Row

pub data Neighbor { id: Text, sensor: Sensor }

pub fn Sensor.new() -> Sensor { Sensor {} }

pub fn Sensor.is_faulty(self) -> Bool { @repair is not none }

pub fn Sensor.observe(edit self, place: Position, lux: Lux, trusted: [Neighbor], now: Moment) {
  // A faulty sensor isn't cleared, or put down to dirt, until it has told night from day.
  claim if old @repair is some(before) and not tells_night_from_day(@today) {
    @repair is some(after) and (after.symptom != :dirty or before.symptom == :dirty)
  }

  // Whatever the weather, a day on which it's dark at midday never counts in its favor.
  claim if @today.midday_lux() is some(midday) and midday < dark_lux {
    identical(@shade, old @shade) and (@was_odd or not old @was_odd)
  }

  sample = Sample { at: now, lux }
  if not @is_faulty()
      and @last is some(before)
      and sighting_between(place, before, sample) is some(seen) {
    @sighting = seen
  }

  @last = sample

  day = sun.day_of(place, now)
  if @today.number != day {
    @today = Day { number: day }
    @is_judged_today = false
  }

  since_midnight = now - sun.start_of(place, day)
  @today.record(since_midnight, lux)
  if since_midnight >= diagnosis.day_complete and not @is_judged_today {
    @is_judged_today = true
    @judge(trusted, now)
  }
}

spec fn tells_night_from_day(day: Day) -> Bool {
  day.darkest is some(night) and day.midday_lux() is some(midday) and night < dark_lux <= midday
}

// The sensor's vote on tonight's dusk: what it saw tonight, or until then what it saw last night.
pub fn Sensor.vote(self, tonight: Int) -> Delay? {
  claim if @is_faulty() { result is none }

  seen = try @sighting
  if seen.night == tonight or seen.night == tonight - 1 { seen.delay } else { none }
}

// For when the crew finds new shade and not dirt. A faulty sensor still has to pass a day's
// judging.
pub fn Sensor.relearn_shade(edit self) {
  claim @repair == old @repair

  @shade = Shade()
  @was_odd = false
}

fn Sensor.judge(edit self, trusted: [Neighbor], now: Moment) {
  lux = @today.midday_lux() else return
  witnesses = trusted
    .filter(neighbor => neighbor.sensor.today.number == @today.number)
    .filter_map(neighbor => neighbor.sensor.today.as_witness(neighbor.id))

  standard: diagnosis.Standard = if @is_faulty() { :keep } else { :accuse }
  if witnesses.size < standard.witnesses { return }
  middays = diagnosis.middays(witnesses)

  // On a dull day a dead sensor may look like a dirty one, or like a good one in deep shade.
  saw_daylight = lux >= dark_lux
  follows_the_light = saw_daylight and @today.went_dark()

  if diagnosis.symptom_of(@today, lux, @shade, witnesses, standard) is some(symptom) {
    if @is_faulty() and symptom is :dirty and not follows_the_light { return }

    // One odd day may be a parked truck.
    if @is_faulty() or @was_odd {
      @sighting = none
      @repair = Repair { opened_at: @repair?.opened_at else now, symptom }
    }

    @was_odd = true
  } else if not @is_faulty() and saw_daylight {
    @was_odd = false
    @shade.forget_all_but(trusted.map(neighbor => copy neighbor.id))
    @shade.learn(lux, middays)
  } else if follows_the_light and @shade.can_compare(middays) {
    // It's cleared only by a day that would have shown each symptom.
    @was_odd = false
    @repair = none
  }
}

// Returns none unless the light went between these two readings.
fn sighting_between(place: Position, before: Sample, after: Sample) -> Sighting? {
  gap = after.at - before.at
  if not (after.lux < dark_lux <= before.lux and 0s <= gap <= longest_gap) { return none }
  went_at = before.at + gap * (before.lux - dark_lux) / (before.lux - after.lux)
  night = sun.night_of(place, went_at)
  delay = went_at - sun.night(place, night).sunset

  // Any later, and it's a passing headlight or a shop that has closed.
  if delay > 1h { return none }
  Sighting { night, delay: delay.seconds().clamp(dusk.earliest, dusk.latest) }
}
