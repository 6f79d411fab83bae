import random
import ./samples { at, shelter_at }

// The lamp is told to be on from 17:00 to 23:00, and the sun sets at 17:39.
fn after_reports(reports: [(Str, Milliamps)]) -> Lamp {
  var lamp = Lamp()
  evening = Period { on: at("2027-03-01T17:00"), off: at("2027-03-01T23:00") }
  for (time, ma) in reports {
    lamp.observe(shelter_at(0), Current { at: at("2027-03-01T{time}"), ma })
    lamp.tell([evening])
  }

  lamp
}

test "a current that's wrong for ten minutes opens a repair" {
  (ma, symptom) = each(
    (39, Symptom.no_current),
    (40, Symptom.low_current),
    (279, Symptom.low_current),
    (521, Symptom.high_current),
  )

  expect after_reports([("16:55", 0), ("18:00", ma), ("18:09", ma)]).repair is none
  expect after_reports([("16:55", 0), ("18:00", ma), ("18:10", ma)]).repair
    == Repair { opened_at: at("2027-03-01T18:10"), dark_since: at("2027-03-01T18:00"), symptom }
}

test "a blip, a lamp that's meant to be off and a controller with no times yet need no repair" {
  expect after_reports([("16:55", 0), ("18:00", 0), ("18:05", 280), ("18:10", 0)]).repair is none
  expect after_reports([("16:00", 0), ("16:30", 0), ("22:55", 0), ("23:05", 0)]).repair is none
  expect after_reports([("18:00", 0), ("18:10", 0)]).repair is none
}

test "a normal current closes a repair after sunset, and not before" {
  failed: List<(Str, Milliamps)> = [("16:55", 0), ("17:00", 0), ("17:10", 0)]
  expect after_reports(failed + [("17:35", 400)]).repair is not none
  expect after_reports(failed + [("17:45", 200)]).repair?.symptom == :low_current
  expect after_reports(failed + [("17:45", 520)]).repair is none
}

test "after the clock is set back, ten more minutes of wrong current open a repair" {
  expect after_reports([("16:55", 0), ("22:00", 0), ("18:00", 0), ("18:10", 0)]).repair?.dark_since
    == at("2027-03-01T18:00")
}

// What a plain account needs of a report. It's dark if its current is wrong while it's told to be
// on.
data Seen { at: Moment, is_dark: Bool }

// When a repair that the last of these reports opens would count from, if it opens one.
fn plain_dark_since(reports: [Seen]) -> Moment? {
  latest = reports[reports.size - 1]
  if not latest.is_dark { return none }
  dark = reports.filter(report => report.is_dark).map(report => report.at)
  series_start = List
      .filled_by(dark.size, i => i)
      .last_where(i => i == 0 or dark[i] - dark[i - 1] > 30m)
    else panic("0 is one")
  series = dark[series_start..]
  if series.size >= 3 and latest.at - series[0] >= 10m { return series[0] }
  running = reports[(reports.find_last_where(report => not report.is_dark) else -1) + 1..]
  if latest.at - running[0].at >= 10m { running[0].at } else { none }
}

const gaps: [Duration; 8] = [1m, 4m, 5m, 10m, 10m, 15m, 30m, 31m]

// The lamp is told to be on from before sunset, and to be off for ten minutes in each hour.
test "a lamp's repairs agree with a plain account of all of its reports" (seed: u64) {
  var rng = random.new(seed), now = at("2027-03-01T16:00"), lamp = Lamp()
  periods = List.filled_by(14, i => Period { on: now + 1h * i, off: now + 1h * i + 50m })
  lamp.tell(periods)
  var since_closing = List<Seen>(), expected: Repair? = none
  for _ in 0..60 {
    now += gaps[rng.below(gaps.size)]
    is_normal = rng.below(2) == 0
    lamp.observe(shelter_at(0), Current { at: now, ma: if is_normal { 400 } else { 0 } })
    is_dark = not is_normal and periods.any(period => period.has(now))
    since_closing.push(Seen { at: now, is_dark })
    if expected is none {
      expected = plain_dark_since(since_closing)
        .map(dark_since => Repair { opened_at: now, dark_since, symptom: :no_current })
    } else if is_normal and sun.is_night(shelter_at(0).position, now) {
      expected = none
      since_closing.clear()
    }

    expect lamp.repair == expected
  }
}
