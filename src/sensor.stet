// What a shelter's daylight sensor has seen, and whether it can be trusted.
import server/store
import ./diagnosis { Day, Symptom, Witness }
import ./dusk { Delay }
import ./reading { Lux, dark_lux }
import ./shade { Shade }
import ./shelter { Position }
import ./sun

// Dusk can't be timed between two readings that are further apart than this.
const longest_gap = 30m

// A sensor that gives no reading for this long is faulty.
const unreadable_after = 1h

data Sample { at: Moment, lux: Lux }
data Sighting { night: Int, delay: Delay }
pub data Repair { opened_at: Moment, symptom: Symptom }

pub type Sensor {
  pub readonly repair: Repair? = none,
  pub readonly shade: Shade = Shade(),
  last: Sample? = none,
  sighting: Sighting? = none,
  today: Day = Day { number: 0 },
  is_judged_today: Bool = false,
  was_odd: Bool = false,          // on the last day that it was judged
  unread_since: Moment? = none,   // the first report with no reading, if none since has had one
  set_aside: Repair? = none,      // while it's listed as unreadable, the repair that it had before
  is_on_probation: Bool = false,  // ticked off as dirty, dead or stuck, with no good day since
}
  // A faulty sensor has no dusk to offer, so it doesn't bring a bad one back when it's cleared.
  claim if @repair is not none { @sighting is none }
  claim if @is_on_probation { @sighting is none }
  claim @set_aside?.symptom != :unreadable

pub Sensor is store.Row { is_on_probation as "is_on_trial" }

pub data Neighbor { id: Text, sensor: Sensor }

pub fn Sensor.new() -> Sensor { Sensor {} }

pub fn Sensor.has_repair(self) -> Bool { @repair is not none }

// It's listed, or it has been ticked off and has yet to show that it's mended.
pub spec fn Sensor.is_judged_faulty(self) -> Bool { @repair is not none or @is_on_probation }

// Whether it has a say in dusk, and in judging its neighbors.
pub fn Sensor.is_trusted(self) -> Bool { not @has_repair() and not @is_on_probation }

fn Sensor.is_unreadable(self) -> Bool { @repair?.symptom == :unreadable }

fn Sensor.is_only_unreadable(self) -> Bool { @is_unreadable() and @set_aside is none }

// Its repair for being dirty, dead or stuck, whether or not that's what the crew is shown.
spec fn Sensor.judged_repair(self) -> Repair? {
  if @is_unreadable() { @set_aside } else { @repair }
}

// Its repair, if the report that left it as `after` closed that. The reading that closes one for
// being unreadable may open another for the day that it has had.
pub fn Sensor.repair_closed_in(self, after: Sensor) -> Repair? {
  is_closed = if @is_only_unreadable() { not after.is_unreadable() } else { not after.has_repair() }
  if is_closed { @repair } else { none }
}

// Takes in a report that has no reading.
pub fn Sensor.miss_reading(edit self, now: Moment) {
  // Whatever the clock has read before, it's at most an hour from being listed.
  claim @unread_since == min(old @unread_since else now, now)
  claim @is_unreadable() == ((old self).is_unreadable() or now - (old @unread_since else now) >= 1h)

  // A repair that it already had is kept, with its opening time.
  claim @judged_repair() == (old self).judged_repair()
  claim if @repair is some(after) { after.opened_at == (old @repair?.opened_at else now) }

  // What it has seen and learned is as if the report had been lost.
  claim identical(self, Sensor {
    ..old self,
    unread_since: @unread_since,
    repair: @repair,
    set_aside: @set_aside,
    sighting: if @has_repair() { none } else { old @sighting },
  })

  since = min(@unread_since else now, now)
  @unread_since = since
  if now - since >= unreadable_after and not @is_unreadable() {
    @sighting = none
    @set_aside = @repair
    @repair = Repair { opened_at: @repair?.opened_at else now, symptom: :unreadable }
  }
}

pub fn Sensor.observe(edit self, place: Position, lux: Lux, trusted: [Neighbor], now: Moment) {
  claim @unread_since is none and not @is_unreadable()

  // A dirty, dead or stuck sensor isn't cleared, or put down to dirt, until it has told night from
  // day.
  claim if (old self).judged_repair() is some(before) and not tells_night_from_day(@today) {
    @repair is some(after) and (after.symptom != :dirty or before.symptom == :dirty)
  }

  // Nor is it trusted until then, if it's been ticked off.
  claim if old @is_on_probation and not tells_night_from_day(@today) { @is_on_probation }

  // One odd day never lists it.
  claim if (old self).judged_repair() is none and not old @was_odd { @repair is none }

  // Whatever the weather, a day on which it's dark at midday never counts in its favor.
  claim if @today.midday_lux() is some(midday) and midday < dark_lux {
    identical(@shade, old @shade) and (@was_odd or not old @was_odd)
  }

  @unread_since = none
  if @is_unreadable() { @repair = @set_aside.take() }

  sample = Sample { at: now, lux }
  if @is_trusted()
      and @last is some(before)
      and sighting_between(place, before, sample) is some(seen) {
    @sighting = seen
  }

  @last = sample

  day = sun.day_of(place, now)
  if @today.number != day {
    @today = Day { number: day }
    @is_judged_today = false
  }

  since_midnight = now - sun.start_of(place, day)
  @today.record(since_midnight, lux)
  if since_midnight >= diagnosis.day_complete and not @is_judged_today {
    @is_judged_today = true
    @judge(trusted, now)
  }
}

spec fn tells_night_from_day(day: Day) -> Bool {
  day.darkest is some(night) and day.midday_lux() is some(midday) and night < dark_lux <= midday
}

// The sensor's vote on tonight's dusk: what it saw tonight, or until then what it saw last night.
pub fn Sensor.vote(self, tonight: Int) -> Delay? {
  claim if @is_judged_faulty() { result is none }

  seen = try @sighting
  if seen.night == tonight or seen.night == tonight - 1 { seen.delay } else { none }
}

// For when the crew finds new shade and not dirt. A faulty sensor still has to pass a day's
// judging.
pub fn Sensor.relearn_shade(edit self) {
  claim @repair == old @repair and @is_on_probation == old @is_on_probation

  @shade = Shade()
  @was_odd = false
}

// Closes its repair on the crew's word, so that nothing it has sent counts against it. The mend may
// not hold, so a dirty, dead or stuck one isn't trusted until it has had a good day.
pub fn Sensor.tick_off(edit self) {
  claim @repair is none and identical(@shade, old @shade)

  // It has no odd day, and no part of one or of an hour with no reading, to be listed again for.
  claim not @was_odd and @unread_since is none and @set_aside is none
  claim not @today.stayed_bright() and @today.brightest == [none; 4]

  // The crew's word alone never gives it a say in its neighbors' times.
  claim if (old self).judged_repair() is not none or old @is_on_probation { @is_judged_faulty() }
  claim @sighting is none and @last is none

  self = Sensor {
    shade: @shade,
    today: @today.forgiven(),
    is_on_probation: @is_on_probation or (@has_repair() and not @is_only_unreadable()),
  }
}

fn Sensor.judge(edit self, trusted: [Neighbor], now: Moment) {
  lux = @today.midday_lux() else return
  witnesses = trusted
    .filter(neighbor => neighbor.sensor.today.number == @today.number)
    .filter_map(neighbor => neighbor.sensor.today.as_witness(neighbor.id))

  if @is_on_probation and @had_good_day(lux, witnesses) { @is_on_probation = false }

  standard: diagnosis.Standard = if @has_repair() { :keep } else { :accuse }
  if witnesses.size < standard.witnesses { return }
  middays = diagnosis.middays(witnesses)

  // On a dull day a dead sensor may look like a dirty one, or like a good one in deep shade.
  saw_daylight = lux >= dark_lux
  follows_the_light = saw_daylight and @today.went_dark()

  if diagnosis.symptom_of(@today, lux, @shade, witnesses, standard) is some(symptom) {
    if @has_repair() and symptom is :dirty and not follows_the_light { return }

    // One odd day may be a parked truck.
    if @has_repair() or @was_odd {
      @sighting = none
      @repair = Repair { opened_at: @repair?.opened_at else now, symptom }
    }

    @was_odd = true
  } else if not @has_repair() and saw_daylight {
    @was_odd = false
    if @is_on_probation and not follows_the_light { return }  // It may still be stuck.
    @shade.forget_all_but(trusted.map(neighbor => copy neighbor.id))
    @shade.learn(lux, middays)
  } else if @had_good_day(lux, witnesses) {
    @was_odd = false
    @repair = none
  }
}

// It's cleared only by a day that would have shown each symptom.
fn Sensor.had_good_day(self, lux: Lux, witnesses: [Witness]) -> Bool {
  witnesses.size >= diagnosis.Standard.keep.witnesses
    and lux >= dark_lux
    and @today.went_dark()
    and @shade.can_compare(diagnosis.middays(witnesses))
    and diagnosis.symptom_of(@today, lux, @shade, witnesses, :keep) is none
}

// Returns none unless the light went between these two readings.
fn sighting_between(place: Position, before: Sample, after: Sample) -> Sighting? {
  gap = after.at - before.at
  if not (after.lux < dark_lux <= before.lux and 0s <= gap <= longest_gap) { return none }
  went_at = before.at + gap * (before.lux - dark_lux) / (before.lux - after.lux)
  night = sun.night_of(place, went_at)
  delay = went_at - sun.night(place, night).sunset

  // Any later, and it's a passing headlight or a shop that has closed.
  if delay > 1h { return none }
  Sighting { night, delay: delay.seconds().clamp(dusk.earliest, dusk.latest) }
}
