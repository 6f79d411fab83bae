// What a controller reports. It's taken to be measured at the moment that it arrives.
import error
import json { Json }

// Direct sunlight is about 100,000 lux. These leave room for a broken sensor or a short circuit.
pub type Lux = Int where 0 <= it <= 1_000_000
pub type Milliamps = Int where 0 <= it <= 1_000_000

// Below this it's dark enough for a lamp.
pub const dark_lux = 70

// `lux` is none if the controller couldn't read its sensor.
pub data Reading { lux: Lux?, lamp_ma: Milliamps }

// A report as it's sent. `lux` has to be there, but may be null, or too far below zero for an Int.
pub data Report is Json { lux: json.RawJson, lamp_ma: Milliamps }

pub fn Report.reading(self) -> Reading {
  sent = @lux.text()
  if sent == "null" or is_negative_whole(sent) { return Reading { lux: none, lamp_ma: @lamp_ma } }
  lux = json.try_decode<Lux>(sent)
  Reading {
    lux: some(error.check_field("lux", lux, "must be null, or a whole number up to 1000000")),
    lamp_ma: @lamp_ma,
  }
}

// As in any other field, 3.0 is whole and an exponent isn't allowed.
fn is_negative_whole(json_text: Str) -> Bool {
  (whole, fraction) = json_text.cut('.')
  digits = whole.strip_prefix("-") else return false
  digits != "0"
    and digits.bytes.all(b => b.is_digit())
    and (fraction else "").bytes.all(b => b == '0')
}
