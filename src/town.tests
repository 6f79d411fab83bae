// A street of simulated controllers, which drive the stored data without a server, so that a test
// can play many days. Each one reports every ten minutes, and obeys the times that it's sent.
import ./network { Network }
import ./reading { Lux, Milliamps, Reading }
import ./repairs
import ./samples { at, london, shelter_at }
import ./schedule { Period }
import ./shelter { Shelter }
import ./state { State }
import ./sun
import ./watch

const first_moment = at("2027-03-01T00:00")

pub data Stop {
  light_percent: Int = 100,  // what gets through the shade and the dirt
  stuck_lux: Lux? = none,
  lamp_ma: Milliamps = 400,  // when it's switched on
  has_power: Bool = true,
  periods: List<Period> = [],
}

pub data Town {
  state: State = State {},
  network: Network,
  now: Moment,
  started: Moment = first_moment,  // when the server last started
  stops: List<Stop> = [],
  sky_percent: Int = 100,
}

// There's a stop on each of these circuits in turn, named s0, s1 and so on.
pub fn Town.new(circuits: [Str]) -> Town {
  var town = Town { network: Network { zone: london(), silent_after: 30m }, now: first_moment }
  for stop, circuit in circuits {
    town.describe(stop, shelter_at(stop, circuit))
    town.stops.push(Stop {})
  }

  town
}

pub fn Town.describe(edit self, stop: Int, shelter: Shelter) {
  watch.describe(edit @state, "s{stop}", shelter, @now)
}

// Under a clear sky it's 400 lux at sunset, and the light halves every five minutes around then.
pub fn clear_sky(now: Moment) -> Int {
  place = shelter_at(0).position
  night = sun.night(place, sun.night_of(place, now))
  minutes_of_day = max(night.sunset - now, now - night.sunrise).float_seconds() / 60.0
  min(400.0 * 2.0.pow(minutes_of_day / 5.0), 30_000.0).to_int() else panic("it's finite")
}

// Plays up to a time in March 2027, such as "02T18:00".
pub fn Town.run_to(edit self, time: Str) { @run_for(at("2027-03-{time}") - @now) }

pub fn Town.run_for(edit self, time: Duration) {
  end = @now + time
  while @now < end {
    @now += 10m
    sky = clear_sky(@now) * @sky_percent / 100
    for number, edit stop in @stops {
      if not stop.has_power { continue }
      lux = stop.stuck_lux else (sky * stop.light_percent / 100)
      lamp_ma = if stop.periods.any(period => period.has(@now)) { stop.lamp_ma } else { 0 }
      stop.periods =
        watch.report(edit @state, @network, "s{number}", Reading { lux, lamp_ma }, @now)
    }

    for (id, circuit) in @state.circuits.all().to_list() {
      if circuit.check_at is some(due) and due <= @now {
        watch.check_circuit(edit @state, @network, id, @started, @now)
      }
    }
  }
}

// How long after this evening's sunset a stop has been told to switch on.
pub fn Town.minutes_after_sunset(self, stop: Int) -> Int {
  place = shelter_at(stop).position
  (@stops[stop].periods[0].on - sun.night(place, sun.night_of(place, @now)).sunset) / 1m
}

// The crew's list in short, as in "lamp no_current s1".
pub fn Town.repairs(self) -> List<Text> {
  repairs.list(@state, @network.zone, @now).map(entry => {
    "{entry.kind.name} {entry.symptom} {entry.shelters.map(site => copy site.id).join(" ")}"
  })
}
