import ./entry { Entry }
import ./samples { at, london, shelter_at }
import ./sensor
import ./state { State }

const night = at("2027-03-01T20:00")
const fitted = Shelter { ..shelter_at(0), lamp_part: "LED tray", sensor_part: "photocell" }

fn lamp_parts(symptom: lamp.Symptom) -> Text {
  repair = lamp.Repair { opened_at: night, dark_since: night, symptom }
  Entry.of_lamp(State {}, "s0", fitted, repair, london(), night).parts.join(", ")
}

test lamp_parts {
  :no_current   => "LED tray, lamp driver, lamp fuse"
  :low_current  => "LED tray, lamp driver"
  :high_current => "lamp driver, LED tray"
}

fn sensor_parts(symptom: diagnosis.Symptom) -> Text {
  Entry.of_sensor(State {}, "s0", fitted, sensor.Repair { opened_at: night, symptom }).parts
    .join(", ")
}

test sensor_parts {
  :dirty      => "cleaning kit, sensor cover"
  :dead       => "photocell, sensor cable"
  :stuck      => "photocell"
  :unreadable => "photocell, sensor cable"
}
