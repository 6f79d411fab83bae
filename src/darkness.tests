import tzdata
import ./samples { MinuteOfYear, at, london, shelter_at }

fn hours(from: Str, to: Str) -> Text {
  "{passenger_hours(shelter_at(0), london(), at(from), at(to))}"
}

test "only waiting after dark counts, while buses run" {
  expect hours("03-01T08:00", "03-01T17:00") == "0.00"
  expect hours("03-01T20:00", "03-01T21:30") == "1.50"
  expect hours("03-01T23:00", "03-02T06:00") == "1.50"
  expect hours("03-01T21:00", "03-01T20:00") == "0.00"
}

test "many short spells out of service lose nothing to rounding" {
  from = at("2027-03-01T20:00")
  closed = List.filled_by(360, i => Period { on: from + 10s * i, off: from + 10s * i + 5s })
  expect passenger_hours(shelter_at(0), london(), from, from + 1h, closed) == 0.5
}

type Minutes = Int where 0 <= it <= 3_000
type SmallCount = Int where 0 <= it <= 60

test "it matches a count made minute by minute" (
  start: MinuteOfYear,
  length: Minutes,
  counts: [SmallCount; 24],
  is_half_hour_zone: Bool,
) {
  local = if is_half_hour_zone {
    tzdata.load("America/St_Johns") else panic("no zone")
  } else {
    london()
  }

  var shelter = shelter_at(0)
  shelter.last_bus = shelter.first_bus
  for hour in 0..24 { shelter.boardings[hour] = counts[hour] }

  from = at("2027-01-01T00:00") + 1m * start
  var expected = 0.0
  for minute in 0..length {
    now = from + 1m * minute + 30s
    if sun.is_night(shelter.position, now) {
      expected += F64(counts[local.to_local(now).time.hour]) / 60.0 * 0.1
    }
  }

  // The count may be half a minute out at each of six sunsets and sunrises, with six people
  // waiting.
  found = F64(passenger_hours(shelter, local, from, from + 1m * length).units) / 100.0
  expect (found - expected).abs() <= 0.31
}
