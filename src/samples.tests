// Sample data that the tests share.
import time { TimeOfDay }
import tzdata
import zone { Zone }
import ./shelter { Position, Shelter }

pub fn london() -> Zone { tzdata.load("Europe/London") else panic("no such zone") }

// Reads a UTC time such as "03-01T18:00", which is in 2027, or "2028-03-01T18:00". Each helper that
// plays up to a time reads it like this.
pub fn at(text: Str) -> Moment {
  year = if text.count("-") == 1 { "2027-" } else { "" }
  time.parse("{year}{text}:00Z") else panic("not a time")
}

pub fn clock(text: Str) -> TimeOfDay { TimeOfDay.parse(text) else panic("not a time of day") }

// A shelter in Greenwich, on a street that runs north with a stop about every 110 m. Its passengers
// wait for one hour in all during each hour of the day.
pub fn shelter_at(stop: Int, circuit: Str = "main") -> Shelter {
  Shelter {
    name: "Stop {stop}",
    position: Position { latitude: 51.48 + F64(stop) * 0.001, longitude: 0.0 },
    circuit,
    rated_ma: 400,
    first_bus: clock("05:30"),
    last_bus: clock("23:30"),
    boardings: [10; 24],
    wait_minutes: 6,
  }
}

// The same stop, with passengers only from 21:00 to 22:00. A dark night costs 10 hours.
pub fn evening_stop(stop: Int) -> Shelter {
  var shelter = Shelter { ..shelter_at(stop), boardings: [0; 24], wait_minutes: 10 }
  shelter.boardings[21] = 60
  shelter
}

// These are for drawn inputs.
pub type StopNumber = Int where 0 <= it < 3
pub type Feed = main | spur
pub type MinuteOfDay = Int where 0 <= it < 1_440
pub type MinuteOfYear = Int where 0 <= it < 525_600

pub fn clock_at(minute: MinuteOfDay) -> TimeOfDay {
  TimeOfDay.from_ms_since_midnight(minute * 60_000)
}
