// The crew's list: each open repair, with where to go and what to bring.
import json { Json }
import ./lamp
import ./shelter { Position, Shelter }
import ./state { State }

pub type Kind = lamp

pub data Site { id: Text, name: Text, position: Position }

pub data Entry is Json {
  kind: Kind,
  symptom: Text,
  circuit: Text,
  shelters: List<Site>,
  parts: List<Text>,  // the likeliest first
  opened_at: Moment,
}

pub fn list(state: State) -> List<Entry> {
  var entries = List<Entry>()
  for (id, shelter) in state.shelters.all().to_list() {
    if not shelter.in_service { continue }
    if state.lamp(id).repair is some(repair) { entries.push(for_lamp(id, shelter, repair)) }
  }

  entries
}

fn site(id: Str, shelter: Shelter) -> Site {
  Site { id, name: shelter.name, position: shelter.position }
}

fn for_lamp(id: Str, shelter: Shelter, repair: lamp.Repair) -> Entry {
  Entry {
    kind: :lamp,
    symptom: repair.symptom.name,
    circuit: shelter.circuit,
    shelters: [site(id, shelter)],
    parts: match repair.symptom {
      :no_current => [shelter.lamp_part, "lamp driver", "lamp fuse"]
      :low_current => [shelter.lamp_part, "lamp driver"]
      :high_current => ["lamp driver", shelter.lamp_part]
    },
    opened_at: repair.opened_at,
  }
}
