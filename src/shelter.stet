// What the office knows about a shelter. Nothing here comes from its controller.
import json { Json }
import time { TimeOfDay }

// The office's own name for a shelter or a circuit, such as an asset number.
pub type Id = Text where is_id(it), "must be 1 to 64 letters, digits, hyphens or underscores"

fn is_id(text: Str) -> Bool {
  1 <= text.size <= 64 and text.bytes.all(b => b.is_letter() or b.is_digit() or b is '-' | '_')
}

pub type Label = Text where 1 <= it.size <= 200
pub type Latitude = F64 where -90.0 <= it <= 90.0
pub type Longitude = F64 where -180.0 <= it <= 180.0
pub type RatedMilliamps = Int where 1 <= it <= 100_000
pub type Boardings = Int where 0 <= it <= 100_000
pub type WaitMinutes = Int where 0 <= it <= 1_440

pub data Position { latitude: Latitude, longitude: Longitude }

pub data Shelter is Json {
  name: Label,
  position: Position,
  circuit: Id,
  rated_ma: RatedMilliamps,  // what the lamp draws when it works
  lamp_part: Label = "lamp",
  sensor_part: Label = "daylight sensor",

  // These are local times. A last bus that's no later than the first is on the next day.
  first_bus: TimeOfDay,
  last_bus: TimeOfDay,

  boardings: [Boardings; 24],  // passengers in each local hour of a usual day, from midnight
  wait_minutes: WaitMinutes,   // how long each of them waits
  in_service: Bool = true,
}
