// Judges a lamp by the current that it draws while it's been told to be on.
import server/store
import ./reading { Milliamps }
import ./schedule { Period }
import ./shelter { RatedMilliamps, Shelter }
import ./sun

// One wrong reading may be a lamp warming up, or a controller that missed its last reply.
const wrong_for = 10m

// A lamp that keeps cutting out is wrong this many times, each at most this long after the last.
const series_size = 3
const longest_series_gap = 30m

pub type Symptom = no_current | low_current | high_current

pub data Current { at: Moment, ma: Milliamps }
pub data Repair { opened_at: Moment, dark_since: Moment, symptom: Symptom }

// Wrong currents while the lamp was told to be on, whatever came between them.
data Series { first: Moment, latest: Moment, size: Int }

pub type Lamp {
  pub readonly last: Current? = none,
  pub readonly repair: Repair? = none,
  told: List<Period> = [],      // the switching times in the last reply
  wrong_since: Moment? = none,  // in every report since then
  series: Series? = none,
}

pub Lamp is store.Row

pub fn Lamp.new() -> Lamp { Lamp {} }

// It has a repair, or may get one that counts from a wrong current that it has already drawn.
pub fn Lamp.may_be_dark(self) -> Bool {
  @repair is not none or @wrong_since is not none or @series is not none
}

// Returns none for a normal current.
pub fn symptom_of(ma: Milliamps, rated: RatedMilliamps) -> Symptom? {
  claim (result is none) == (70 * rated <= 100 * ma <= 130 * rated)

  if ma * 10 < rated { return :no_current }
  if ma * 10 < rated * 7 { return :low_current }
  if ma * 10 > rated * 13 { return :high_current }
  none
}

pub fn Current.is_normal_at_night(self, shelter: Shelter) -> Bool {
  symptom_of(@ma, shelter.rated_ma) is none and sun.is_night(shelter.position, @at)
}

// Judges a report by the times that the controller already had.
pub fn Lamp.observe(edit self, shelter: Shelter, current: Current) {
  spec is_normal = symptom_of(current.ma, shelter.rated_ma) is none
  claim @last == current

  // An open repair closes exactly when the current is normal at night.
  claim if old @repair is some(before) {
    if current.is_normal_at_night(shelter) {
      @repair is none
    } else {
      @repair is some(after) and after.dark_since == before.dark_since
    }
  }

  // Nobody is sent to a lamp that works, or to one that was meant to be off.
  claim if old @repair is none and @repair is not none {
    not is_normal and (old @told).any(period => period.has(current.at))
  }

  // Whatever the clock has read before, no wrong current is counted from a time still to come.
  claim (@wrong_since else current.at) <= current.at
  claim (@series?.latest else current.at) <= current.at

  should_be_on = @told.any(period => period.has(current.at))
  @last = current
  if @series is some(series) and not (0s <= current.at - series.latest <= longest_series_gap) {
    @series = none
  }

  match symptom_of(current.ma, shelter.rated_ma) {
    none => {
      @wrong_since = none
      if @repair is not none and sun.is_night(shelter.position, current.at) {
        @repair = none
        @series = none
      }
    }
    some(symptom) => if should_be_on { @suspect(symptom, current.at) } else { @wrong_since = none }
  }
}

// Remembers the times that the controller is sent, to judge its next report by.
pub fn Lamp.tell(edit self, take periods: List<Period>) { @told = periods }

fn Lamp.suspect(edit self, symptom: Symptom, now: Moment) {
  since = min(@wrong_since else now, now)
  series = Series { first: @series?.first else now, latest: now, size: (@series?.size else 0) + 1 }
  @wrong_since = since
  @series = series
  dark_since = if series.size >= series_size { min(series.first, since) } else { since }
  if edit @repair is some(repair) {
    repair.symptom = symptom
  } else if now - dark_since >= wrong_for {
    @repair = Repair { opened_at: now, dark_since, symptom }
  }
}
