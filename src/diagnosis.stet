// Compares a sensor's day with its neighbors', to tell what's wrong with it.
import ./reading { Lux, dark_lux }
import ./shade { Midday, Shade, least_daylight }

// Only the first three come from judging a day. A controller says itself that it has no reading.
pub type Symptom = dirty | dead | stuck | unreadable

// What a sensor saw in one solar day.
pub data Day {
  number: Int,
  darkest: Lux? = none,              // from midnight until two
  brightest: [Lux?; 4] = [none; 4],  // in each hour from ten until two
}

// A sensor's day can be judged from this long after solar midnight.
pub const day_complete = 14h

pub fn Day.record(edit self, since_midnight: Duration, lux: Lux) {
  hour = since_midnight / 1h
  if hour < 2 { @darkest = min(@darkest else lux, lux) }
  if 10 <= hour < 14 {
    @brightest[hour - 10] = max(@brightest[hour - 10] else lux, lux)
  }
}

// It's none if an hour is missing, since the weather may have been different then.
pub fn Day.midday_lux(self) -> Lux? {
  var total = 0
  for lux in @brightest { total += try lux }
  total / 4
}

pub fn Day.stayed_bright(self) -> Bool { @darkest is some(lux) and lux >= dark_lux }
pub fn Day.went_dark(self) -> Bool { @darkest is some(lux) and lux < dark_lux }

// Keeps only a dark night, since any other reading could make the day odd.
pub fn Day.forgiven(self) -> Day {
  Day { number: @number, darkest: if @went_dark() { @darkest } else { none } }
}

// A neighbor that saw enough daylight to be compared with.
pub data Witness { midday: Midday, went_dark: Bool }

pub fn Day.as_witness(self, neighbor: Str) -> Witness? {
  lux = try @midday_lux()
  if lux < least_daylight { return none }
  Witness { midday: Midday { neighbor, lux }, went_dark: @went_dark() }
}

// It takes more to accuse a sensor than to keep it accused, so that one near the line doesn't flip.
// When the witnesses are evenly split, it stays as it was.
pub table Standard | witnesses: Int | least_percent: Int | half_is_enough: Bool {
  accuse           | 2              | 50                 | false
  keep             | 1              | 70                 | true
}

// What enough of the witnesses show to be wrong with a sensor that read `lux` at midday.
pub fn symptom_of(
  day: Day,
  lux: Lux,
  shade: Shade,
  witnesses: [Witness],
  standard: Standard,
) -> Symptom? {
  dark = witnesses.count(witness => witness.went_dark)
  if day.stayed_bright() and standard.is_met(dark, witnesses.size) { return :stuck }

  // Deep shade can be dark on a dull day, but it still gets some of the light.
  far_brighter = witnesses.count(witness => witness.midday.lux > 100 * lux)
  if lux < dark_lux and standard.is_met(far_brighter, witnesses.size) { return :dead }

  percents = shade.percents_of_usual(lux, middays(witnesses))
  dim = percents.count(percent => percent < standard.least_percent)
  if standard.is_met(dim, percents.size) { :dirty } else { none }
}

fn Standard.is_met(self, agreeing: Int, asked: Int) -> Bool {
  agreeing >= @witnesses
    and if @half_is_enough { 2 * agreeing >= asked } else { 2 * agreeing > asked }
}

pub fn middays(witnesses: [Witness]) -> List<Midday> {
  witnesses.map(witness => copy witness.midday)
}
