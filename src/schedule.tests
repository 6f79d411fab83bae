import tzdata
import ./samples { MinuteOfDay, MinuteOfYear, at, clock, clock_at, london, shelter_at }
import ./shelter { Latitude, Longitude, Position }

fn shown(shelter: Shelter, now: Str, has_lamp_repair: Bool = false) -> Text {
  switching_times(shelter, london(), 0, at(now), has_lamp_repair)
    .map(period => "{zone.format("%d %H:%M", period.on)}-{zone.format("%H:%M", period.off)}")
    .join(", ")
}

fn with_buses(first: Str, last: Str) -> Shelter {
  Shelter { ..shelter_at(0), first_bus: clock(first), last_bus: clock(last) }
}

test "a lamp is off between the last bus and the first" {
  expect shown(shelter_at(0), "2027-03-01T13:00")
    == "01 17:39-23:45, 02 05:15-06:43, 02 17:41-23:45, 03 05:15-06:41"
  expect shown(shelter_at(0), "2027-03-02T01:00")
    == "02 05:15-06:43, 02 17:41-23:45, 03 05:15-06:41"
}

test "a period that has just ended isn't sent" {
  expect shown(shelter_at(0), "2027-03-01T23:45").starts_with("02 05:15-06:43")
}

test "a last bus may be after midnight, and buses may run all night or only by day" {
  expect shown(with_buses("08:00", "01:10"), "2027-03-01T13:00") == "01 17:39-01:25, 02 17:41-01:25"
  expect shown(with_buses("04:00", "04:00"), "2027-03-01T13:00") == "01 17:39-06:43, 02 17:41-06:41"
  expect shown(with_buses("09:00", "15:00"), "2027-03-01T13:00") == ""
}

// The sun sets at 17:39, and the next day at 17:41.
test "a lamp's trial joins the periods that it touches, and is sent until it's over" {
  (first, last, now, expected) = each(
    ("09:00", "15:00", "18:38", "01 18:09-18:39, 02 18:11-18:41"),
    ("09:00", "15:00", "18:40", "02 18:11-18:41"),
    ("09:00", "17:45", "13:00", "01 17:39-18:00, 01 18:09-18:39, 02 17:41-18:00, 02 18:11-18:41"),
    ("09:00", "18:00", "13:00", "01 17:39-18:39, 02 17:41-18:41"),
    ("09:00", "22:00", "13:00", "01 17:39-22:15, 02 17:41-22:15"),
    ("18:45", "22:00", "13:00", "01 18:09-22:15, 02 18:11-22:15"),
    ("18:45", "18:00", "13:00", "01 17:39-06:43, 02 17:41-06:41"),
    ("20:00", "22:00", "13:00", "01 18:09-18:39, 01 19:45-22:15, 02 18:11-18:41, 02 19:45-22:15"),
  )

  expect shown(with_buses(first, last), "2027-03-01T{now}", has_lamp_repair: true) == expected
}

test "as the nights shrink to nothing, a lamp's trial never goes past sunrise" {
  place = Position { latitude: 66.0, longitude: 0.0 }
  shelter = Shelter { ..with_buses("09:00", "15:00"), position: place }
  var cut_short = 0, left_out = 0
  for day in 0..20 {
    now = at("2027-06-01T13:00") + 24h * day
    nights = [0, 1].map(ahead => sun.night(place, sun.night_of(place, now) + ahead))
    trials = nights
      .filter(night => night.sunrise - night.sunset > 30m)
      .map(night => Period { on: night.sunset + 30m, off: min(night.sunset + 1h, night.sunrise) })
    expect switching_times(shelter, london(), 0, now, has_lamp_repair: true) == trials
    cut_short += trials.count(trial => trial.off - trial.on < 30m)
    left_out += 2 - trials.size
  }

  expect cut_short > 0 and left_out > 0
}

test "when the clocks go back, the lamp waits for the later last bus" {
  periods = switching_times(
    with_buses("08:00", "01:30"),
    london(),
    0,
    at("2027-10-30T13:00"),
    has_lamp_repair: false,
  )
  expect periods[0].off == at("2027-10-31T01:45")
}

test "a polar night with buses all day is one period" {
  place = Position { latitude: 78.2, longitude: 15.6 }
  shelter = Shelter { ..with_buses("04:00", "04:00"), position: place }
  expect switching_times(shelter, london(), 0, at("2027-12-21T13:00"), has_lamp_repair: false).size
    == 1
}

test "a lamp is on just when it's night and a bus is near by the wall clock, or it's being tried" (
  position: Position,
  first: MinuteOfDay,
  last: MinuteOfDay,
  minute: MinuteOfYear,
  delay: Delay,
  has_lamp_repair: Bool,
) {
  now = at("2027-01-01T00:00") + 1m * minute
  local = Zone.new_utc()
  shelter = Shelter {
    ..shelter_at(0),
    position,
    first_bus: clock_at(first),
    last_bus: clock_at(last),
  }

  running = if last > first { last - first } else { last - first + 1_440 }
  bus_is_near = (minute - first + 15).floor_mod(1_440) < running + 30
  tonight = sun.night_of(position, now)
  nights = [tonight - 1, tonight, tonight + 1].map(number => sun.night(position, number))
  is_dark = nights.any(night => night.sunset + 1s * delay <= now < night.sunrise)
  is_tried =
    has_lamp_repair and nights.any(night => 30m <= now - night.sunset < 1h and now < night.sunrise)

  periods = switching_times(shelter, local, delay, now, has_lamp_repair)
  expect periods.any(period => period.has(now)) == ((is_dark and bus_is_near) or is_tried)
}

// Some are far from UTC, and some change their clocks at midnight or by half an hour.
table City  | zone_name: Str        | latitude: Latitude | longitude: Longitude {
  london    | "Europe/London"       | 51.5               | -0.1
  tromso    | "Europe/Oslo"         | 69.6               | 18.9
  santiago  | "America/Santiago"    | -33.4              | -70.7
  st_johns  | "America/St_Johns"    | 47.6               | -52.7
  lord_howe | "Australia/Lord_Howe" | -31.6              | 159.1
  apia      | "Pacific/Apia"        | -13.8              | -171.8
}

fn City.zone(self) -> Zone { tzdata.load(@zone_name) else panic("no such zone") }

// Checks the times that are sent at `now` against a passenger who looks at the wall clock `later`.
fn check_lit(
  city: City,
  local: Zone,
  first: MinuteOfDay,
  last: MinuteOfDay,
  now: Moment,
  later: Moment,
) {
  position = Position { latitude: city.latitude, longitude: city.longitude }
  shelter = Shelter {
    ..shelter_at(0),
    position,
    first_bus: clock_at(first),
    last_bus: clock_at(last),
  }

  wall = local.to_local(later).time.ms_since_midnight() / 60_000
  buses_run = if first < last { first <= wall <= last } else { wall >= first or wall <= last }

  // In a polar night, the almanac's sunset is at noon.
  night = sun.night(position, sun.night_of(position, later))
  if buses_run and night.sunset + 30m <= later < night.sunrise {
    expect switching_times(shelter, local, dusk.latest, now, has_lamp_repair: false)
      .any(period => period.has(later))
  }
}

test "in any zone, nobody waits in the dark for a day after the last reply" (
  city: City,
  first: MinuteOfDay,
  last: MinuteOfDay,
  minute: MinuteOfYear,
) {
  (local, now) = (city.zone(), at("2027-01-01T00:00") + 1m * minute)
  for hours in 0..24 { check_lit(city, local, first, last, now, now + 1h * hours) }
}

test "whenever it's sent, a reply lasts until the second sunrise from then" (
  position: Position,
  minute: MinuteOfYear,
) {
  now = at("2027-01-01T00:00") + 1m * minute
  shelter = Shelter { ..with_buses("04:00", "04:00"), position }
  periods = switching_times(shelter, london(), 0, now, has_lamp_repair: false)
  today = sun.day_of(position, now)
  nights = List.filled_by(6, i => sun.night(position, today - 2 + i))
  for night in nights.filter(night => now < night.sunrise).first_items(2) {
    if night.sunset < night.sunrise {
      expect periods.any(
        period => period.on <= max(now, night.sunset) and night.sunrise <= period.off
      )
    }
  }
}

test "nobody waits in the dark as the clocks change" {
  city = each(City.london, :tromso, :santiago, :st_johns, :lord_howe)
  local = city.zone()
  change = local.next_change(at(each("2027-01-01T00:00", "2027-07-01T00:00"))) else panic("none")

  // A first or a last bus at each half hour from 23:00 until 03:00.
  for half_hours in -2..=6 {
    bus = (30 * half_hours).floor_mod(1_440)
    for step in -12..=12 {
      check_lit(city, local, bus, 720, change - 6h, change + 10m * step)
      check_lit(city, local, 720, bus, change - 6h, change + 10m * step)
    }
  }
}
