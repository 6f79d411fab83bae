import ./samples { at, shelter_at }

const place = shelter_at(0).position
const tonight = sun.night_of(place, at("2027-03-01T18:00"))

// Each reading is at so many minutes after sunset.
fn after_readings(readings: [(Int, Lux)]) -> Sensor {
  var sensor = Sensor {}
  for (minutes, lux) in readings {
    sensor.observe(place, lux, [], sun.night(place, tonight).sunset + 1m * minutes)
  }

  sensor
}

test "dusk is timed between two readings, and its vote lasts for one more night" {
  sensor = after_readings([(5, 300), (10, 100), (15, 50), (20, 10)])
  expect sensor.vote(tonight) == 13 * 60 and sensor.vote(tonight + 1) == 13 * 60
  expect sensor.vote(tonight + 2) is none
}

test "a dark cloud is forgotten once real dusk comes, and headlights aren't dusk" {
  expect after_readings([(-200, 900), (-195, 20)]).vote(tonight) == dusk.earliest
  readings: [(Int, Lux)] = [(-200, 900), (-195, 20), (10, 70), (15, 9), (120, 400), (125, 0)]
  expect after_readings(readings).vote(tonight) == 10 * 60
}

test "dusk isn't timed across a long gap, or a clock that went back" {
  expect after_readings([(-20, 900), (each(20, -25), 5)]).vote(tonight) is none
}

test "dusk is a fall below 70 lux within 30 minutes, from two hours early to an hour late" {
  expect after_readings([(0, 140), (30, 0)]).vote(tonight) == 15 * 60
  expect after_readings([(0, 140), (31, 0)]).vote(tonight) is none
  expect after_readings([(0, 140), (10, 70)]).vote(tonight) is none
  expect after_readings([(-121, 70), (-120, 0)]).vote(tonight) == -120 * 60
  expect after_readings([(60, 70), (65, 0)]).vote(tonight) == 30 * 60
  expect after_readings([(61, 70), (65, 0)]).vote(tonight) is none
}

// Plays a day, counted from 1 March, with a reading after midnight and one in each hour from ten
// until two. The last of them has the sensor judged.
fn Sensor.play_day(edit self, day: Int, lux: Lux, trusted: [Neighbor] = [], at_night: Lux = 0) {
  midnight = sun.start_of(place, tonight + day)
  @observe(place, at_night, trusted, midnight + 1h)
  for hour in 10..=14 { @observe(place, lux, trusted, midnight + 1h * hour) }
}

// Neighbors whose last reports were on that day, one for each of these readings at midday.
fn neighbors_on(day: Int, middays: [Lux] = [10_000, 10_000]) -> List<Neighbor> {
  List.filled_by(middays.size, i => {
    var sensor = Sensor()
    sensor.play_day(day, middays[i])
    Neighbor { id: "n{i}", sensor }
  })
}

fn after_two_days(lux: Lux, middays: [Lux], at_night: Lux = 0) -> Symptom? {
  var sensor = Sensor()
  for day in 0..2 {
    sensor.play_day(day, lux, neighbors_on(day, middays), at_night)
  }

  sensor.repair?.symptom
}

// A sensor that has learned that it gets as much light as its two neighbors. Its next day is 7.
fn settled() -> Sensor {
  var sensor = Sensor()
  for day in 0..7 { sensor.play_day(day, 10_000, neighbors_on(day)) }
  sensor
}

test "neighbors that last reported on a sunny day don't accuse a sensor on the dull days after" {
  var sensor = settled()
  for day in 7..10 { sensor.play_day(day, 1_000, neighbors_on(6)) }
  expect not sensor.has_repair()
}

test "neighbors that last reported on a dull day don't clear a dirty sensor on a sunny one" {
  var sensor = settled()
  for day in 7..9 { sensor.play_day(day, 1_000, neighbors_on(day)) }
  sensor.play_day(9, 1_000, neighbors_on(8, [1_000, 1_000]))
  expect sensor.repair?.symptom == :dirty
}

test "it takes most of the neighbors that saw daylight, and at least two, to accuse a sensor" {
  expect after_two_days(0, [500, 500]) == :dead
  expect after_two_days(0, [500, 499]) is none
  expect after_two_days(10, [1_001, 1_001, 1_000]) == :dead
  expect after_two_days(10, [1_001, 1_001, 1_000, 1_000]) is none
}

test "a sensor is dead only if it's dark at midday, and stuck only if it's bright at night" {
  expect after_two_days(69, [50_000, 50_000]) == :dead
  expect after_two_days(70, [50_000, 50_000]) is none
  expect after_two_days(9_000, [9_000, 9_000], at_night: 70) == :stuck
  expect after_two_days(9_000, [9_000, 9_000], at_night: 69) is none
}

test "a sensor is dirty under half of its usual light, and one neighbor clears it at 70%" {
  var sensor = settled(), at_half = settled()
  for day in 7..9 {
    sensor.play_day(day, 4_999, neighbors_on(day))
    at_half.play_day(day, 5_000, neighbors_on(day))
  }

  expect not at_half.has_repair()
  opened_at = sun.start_of(place, tonight + 8) + 14h
  sensor.play_day(9, 6_999, neighbors_on(9, [10_000]))
  expect sensor.repair == Repair { opened_at, symptom: :dirty }
  sensor.play_day(10, 7_000, neighbors_on(10, [10_000]))
  expect not sensor.has_repair()
}

test "a day on which a sensor can't be judged counts neither for it nor against it" {
  var sensor = Sensor()
  sensor.play_day(0, 0, neighbors_on(0))
  sensor.play_day(1, 0, neighbors_on(1, [100, 100]))
  expect not sensor.has_repair()
  sensor.play_day(2, 0, neighbors_on(2))
  expect sensor.has_repair()
}

test "it takes two more odd days to accuse a sensor that's been cleared" {
  var sensor = settled()
  for (day, lux) in [(7, 0), (8, 0), (9, 10_000), (10, 0)] {
    sensor.play_day(day, lux, neighbors_on(day))
    expect sensor.has_repair() == (day == 8)
  }
}

test "an odd day from before the shade is learned again doesn't count" {
  var sensor = settled()
  sensor.play_day(7, 1_000, neighbors_on(7))
  sensor.relearn_shade()
  sensor.play_day(8, 0, neighbors_on(8))
  expect not sensor.has_repair()
}

test "the usual light is forgotten when the neighbors that it was learned from are gone" {
  var sensor = settled()
  others = neighbors_on(7).map(neighbor => Neighbor { ..neighbor, id: "new-{neighbor.id}" })
  sensor.play_day(7, 10_000, others)
  expect settled().shade.usual_percent() == 100 and sensor.shade.usual_percent() is none
}

type DarkLux = Int where 0 <= it < 70
type Sky = dark | dull | bright
type Skies = List<Sky> where it.size <= 20

table midday_under(sky: Sky) -> Lux {
  :dark   => 400
  :dull   => 600
  :bright => 20_000
}

test "in any weather, a sensor that sees nothing is listed as dead from its second bright day on" (
  lux: DarkLux,
  skies: Skies,
  has_learned_shade: Bool,
) {
  var sensor = if has_learned_shade { settled() } else { Sensor() }
  for day, sky in skies {
    midday = midday_under(sky)
    sensor.play_day(7 + day, lux, neighbors_on(7 + day, [midday, midday]), at_night: lux)
    if skies[..day + 1].count(past => past is :bright) >= 2 {
      expect sensor.repair?.symptom == :dead
    }
  }
}

type Percent = Int where 10 <= it <= 100
type Percents = List<Percent> where 1 <= it.size <= 8

test "a faulty sensor is cleared just when most of its neighbors find it clean" (
  own: Percent,
  others: Percents,
  was_dead: Bool,
) {
  var sensor = Sensor()
  for day in 0..9 {
    lux = if day < 7 { 10_000 } else if was_dead { 0 } else { 1_000 }
    sensor.play_day(day, lux, neighbors_on(day, [10_000; 8]))
  }

  expect sensor.has_repair()
  sensor.play_day(9, 100 * own, neighbors_on(9, others.map(percent => 100 * percent)))
  find_it_clean = others.count(other => 100 * own >= 70 * other)
  expect sensor.repair?.symptom == if 2 * find_it_clean > others.size { none } else { :dirty }
}

test "one neighbor is enough for a sensor that's been ticked off to be trusted again, at 70%" {
  var sensor = settled()
  for day in 7..9 { sensor.play_day(day, 1_000, neighbors_on(day)) }
  sensor.tick_off()
  sensor.play_day(9, 10_000)
  sensor.play_day(10, 6_999, neighbors_on(10, [10_000]))
  expect not sensor.has_repair() and not sensor.is_trusted()
  sensor.play_day(11, 7_000, neighbors_on(11, [10_000]))
  expect sensor.is_trusted()
}

test "a sensor that was only unreadable is trusted at its tick, unless it's already on probation" {
  was_dead = each(false, true)
  var sensor = settled()
  if was_dead {
    for day in 7..9 { sensor.play_day(day, 0, neighbors_on(day)) }
    sensor.tick_off()
  }

  for hour in 0..2 {
    sensor.miss_reading(sun.start_of(place, tonight + 9) + 1h * hour)
  }

  expect sensor.has_repair()
  sensor.tick_off()
  expect not sensor.has_repair() and sensor.is_trusted() == not was_dead
}

test "a sensor that's ticked off after a bright night learns no shade from the rest of that day" {
  var sensor = settled()
  for day in 7..9 {
    sensor.play_day(day, 30_000, neighbors_on(day), at_night: 30_000)
  }

  sensor.tick_off()
  for hour in 10..=14 {
    sensor.observe(place, 30_000, neighbors_on(9), sun.start_of(place, tonight + 9) + 1h * hour)
  }

  expect sensor.shade == settled().shade and not sensor.is_trusted()
}
