// The settings that apply to every shelter.
import settings
import tzdata
import zone { Zone }

pub data Network { zone: Zone, silent_after: Duration }

pub fn from_env() -> Network {
  // There's no default, since a wrong zone would switch lamps off before the last bus.
  local = settings.parsed("TIME_ZONE", name => tzdata.load(name), "a zone such as Europe/London")
    else fail settings.invalid("TIME_ZONE", "is required")

  silent_after = settings.duration("SILENT_AFTER") else 30m
  if silent_after <= 0s {
    fail settings.invalid("SILENT_AFTER", "must be more than zero")
  }

  Network { zone: local, silent_after }
}
