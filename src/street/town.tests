// A street of simulated controllers, which drive the stored data without a server, so that a test
// can play many days. Each one reports every ten minutes, and obeys the times that it's sent.
import zone
import ../entry { Entry, Site }
import ../fault { Kind }
import ../history { Record }
import ../network { Network }
import ../reading { Lux, Milliamps, Reading }
import ../repairs
import ../samples { at, evening_stop, london, shelter_at }
import ../schedule { Period }
import ../shelter { Position, Shelter }
import ../state { State }
import ../sun
import ../watch

const first_moment = at("2027-03-01T00:00")

pub data Stop {
  light_percent: Int = 100,  // what gets through the shade and the dirt
  stuck_lux: Lux? = none,
  has_reading: Bool = true,
  lamp_ma: Milliamps = 400,  // when it's switched on
  has_power: Bool = true,
  periods: List<Period> = [],
}

pub data Town {
  state: State = State {},
  network: Network,
  now: Moment,
  started: Moment,  // when the server last started
  stops: List<Stop> = [],
  sky_percent: Int = 100,
}

// There's a stop on each of these circuits in turn, named s0, s1 and so on.
pub fn Town.new(circuits: [Str], now: Moment = first_moment) -> Town {
  var town = Town { network: Network { zone: london(), silent_after: 30m }, now, started: now }
  for stop, circuit in circuits {
    town.describe(stop, shelter_at(stop, circuit))
    town.stops.push(Stop {})
  }

  town
}

// Three evening stops on one circuit.
pub fn january_street(from: Str = "01-04T00:00") -> Town {
  var town = Town(["main", "main", "main"], at(from))
  for stop in 0..3 { town.describe(stop, evening_stop(stop)) }
  town
}

// Five stops on one circuit, from 1 March.
pub fn march_street() -> Town { Town(["main", "main", "main", "main", "main"]) }

// A street that has learned its shades: s0 is under a tree, and s4 beside a wall.
pub fn settled_street() -> Town {
  var town = march_street()
  town.stops[0].light_percent = 20
  town.stops[4].light_percent = 60
  town.run_to("03-08T00:00")
  town
}

pub fn Town.describe(edit self, stop: Int, shelter: Shelter) {
  watch.describe(edit @state, "s{stop}", shelter, @now)
}

// Under a clear sky it's 400 lux at sunset, and the light halves every five minutes around then.
pub fn clear_sky(now: Moment) -> Int {
  place = shelter_at(0).position
  night = sun.night(place, sun.night_of(place, now))
  minutes_of_day = max(night.sunset - now, now - night.sunrise).float_seconds() / 60.0
  min(400.0 * 2.0.pow(minutes_of_day / 5.0), 30_000.0).to_int() else panic("it's finite")
}

pub fn Town.run_to(edit self, time: Str) {
  require @now <= at(time)

  @run_for(at(time) - @now)
}

pub fn Town.run_for(edit self, time: Duration) {
  end = @now + time
  while @now < end {
    @now += 10m
    for number in 0..@stops.size {
      is_retired = @state.shelters.get("s{number}")?.in_service == false
      if @stops[number].has_power and not is_retired { @report(number) }
    }

    for (id, circuit) in @state.circuits.all().to_list() {
      if circuit.check_at is some(due) and due <= @now {
        watch.check_circuit(edit @state, @network, id, @started, @now)
      }
    }
  }
}

pub fn Town.report(edit self, number: Int) {
  edit stop = @stops[number]
  sky = clear_sky(@now) * @sky_percent / 100
  light: Lux = stop.stuck_lux else (sky * stop.light_percent / 100)
  lux = if stop.has_reading { some(light) } else { none }
  lamp_ma = if stop.periods.any(period => period.has(@now)) { stop.lamp_ma } else { 0 }
  stop.periods = watch.report(edit @state, @network, "s{number}", Reading { lux, lamp_ma }, @now)
}

// These stops send no more reports.
pub fn Town.cut_power(edit self, stops: [Int]) {
  for stop in stops { @stops[stop].has_power = false }
}

// Plays up to a time, at which these stops report again.
pub fn Town.restore_power(edit self, stops: [Int], time: Str) {
  @run_for(at(time) - 10m - @now)
  for stop in stops { @stops[stop].has_power = true }
  @run_for(10m)
}

// These stops report at `from`, and not again until `to`.
pub fn Town.cut(edit self, stops: [Int], from: Str, to: Str) {
  @run_to(from)
  @cut_power(stops)
  @restore_power(stops, to)
}

// The same, from 20:00 on each of these days in January until 07:00.
pub fn Town.cut_nightly(edit self, stops: [Int], days: [Int]) {
  for day in days {
    @cut(stops, "01-{day.zero_pad(2)}T20:00", "01-{(day + 1).zero_pad(2)}T07:00")
  }
}

// s0's lamp draws this current at just one report.
pub fn Town.draw_at(edit self, time: Str, lamp_ma: Milliamps) {
  @run_for(at(time) - 10m - @now)
  @stops[0].lamp_ma = lamp_ma
  @run_for(10m)
  @stops[0].lamp_ma = 400
}

// On three evenings, s0's lamp draws this from 21:00 to 21:20. On the last, s1's fails at 18:00.
pub fn Town.fail_on_three_evenings(edit self, currents: [Milliamps; 3]) {
  for number, ma in currents {
    @run_to("01-0{4 + number}T17:50")
    if number == 2 { @stops[1].lamp_ma = 0 }
    @run_for(3h)
    @stops[0].lamp_ma = ma
    @run_for(30m)
    @stops[0].lamp_ma = 400
  }
}

// The crew ticks off an entry between two rounds of reports, five minutes after the last.
pub fn Town.tick_off(edit self, id: Str) { watch.tick_off(edit @state, @network, id, @now + 5m) }

// How long after this evening's sunset a stop has been told to switch on.
pub fn Town.minutes_after_sunset(self, stop: Int) -> Int {
  place = shelter_at(stop).position
  (@stops[stop].periods[0].on - sun.night(place, sun.night_of(place, @now)).sunset) / 1m
}

pub fn Town.entries(self) -> List<Entry> { repairs.list(@state, @network.zone, @now) }

pub fn Town.failures(self) -> List<Int> { @entries().map(entry => entry.failures) }

// The crew's list in short, as in "lamp no_current s1".
pub fn Town.repairs(self) -> List<Text> {
  @entries().map(entry => in_short(entry.kind, entry.symptom, entry.shelters))
}

// The same with each repair's opening time and hours, as in "lamp no_current s1 01-04T18:10 2.50".
pub fn Town.repairs_in_full(self) -> List<Text> {
  @entries().map(entry => {
    what = in_short(entry.kind, entry.symptom, entry.shelters)
    "{what} {short_time(entry.opened_at)} {entry.passenger_hours}"
  })
}

// The whole history, latest first.
pub fn Town.records(self) -> List<Record> { @state.history.all().reversed().values() }

// The same in short, as in "lamp no_current s1 01-04T18:10 01-06T18:00 20.00".
pub fn Town.history(self) -> List<Text> {
  @records().map(record => {
    what = in_short(record.kind, record.symptom, record.shelters)
    "{what} {short_time(record.opened_at)} {short_time(record.closed_at)} {record.passenger_hours}"
  })
}

fn in_short(kind: Kind, symptom: Str, shelters: [Site]) -> Text {
  "{kind.name} {symptom} {shelters.map(site => copy site.id).join(" ")}"
}

fn short_time(time: Moment) -> Text { zone.format("%m-%dT%H:%M", time) }
