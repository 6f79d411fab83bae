// What a controller reports. It's taken to be measured at the moment that it arrives.
import json { Json }

// Direct sunlight is about 100,000 lux. These leave room for a broken sensor or a short circuit.
pub type Lux = Int where 0 <= it <= 1_000_000
pub type Milliamps = Int where 0 <= it <= 1_000_000

// Below this it's dark enough for a lamp.
pub const dark_lux = 70

pub data Reading is Json { lux: Lux, lamp_ma: Milliamps }
