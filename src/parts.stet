// What the crew should bring to a repair, the likeliest first.
import ./circuit { Outage }
import ./diagnosis
import ./lamp
import ./shelter { Shelter }

pub fn for_lamp(shelter: Shelter, symptom: lamp.Symptom) -> List<Text> {
  match symptom {
    :no_current => [shelter.lamp_part, "lamp driver", "lamp fuse"]
    :low_current => [shelter.lamp_part, "lamp driver"]
    :high_current => ["lamp driver", shelter.lamp_part]
  }
}

pub fn for_sensor(shelter: Shelter, symptom: diagnosis.Symptom) -> List<Text> {
  match symptom {
    :dirty => ["cleaning kit", "sensor cover"]
    :dead | :unreadable => [shelter.sensor_part, "sensor cable"]
    :stuck => [shelter.sensor_part]
  }
}

pub fn for_outage(outage: Outage) -> List<Text> {
  var parts = List<Text>()
  if outage.fault.kind is :circuit { parts.append(["circuit breaker", "cable joint"]) }

  // One shelter can't show whether the fault is in it or in its supply.
  if outage.shelters.size == 1 { parts.append(["shelter fuse", "power supply", "controller"]) }
  parts
}
