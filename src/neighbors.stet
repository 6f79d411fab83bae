// Finds the shelters that are near enough to be under the same sky.
import server/store
import ./shelter { Position, Shelter }
import ./state { ShelterIndexes }

const max_neighbors = 8
const radius_meters = 1_000.0
const meters_per_degree = 111_195.0

pub type Shelters = store.Table<Text, Shelter, store.InMemory, ShelterIndexes>

// The nearest shelters in service, nearest first. Who they are depends only on where they stand.
pub fn of(shelters: Shelters, id: Str, place: Position) -> List<Text> {
  reach = radius_meters / meters_per_degree
  south = latitude_key(place.latitude - reach)
  north = latitude_key(place.latitude + reach)
  var near = List<(F64, Text)>()
  for row in shelters.all_by(it => it.latitude).from(south).through(north) {
    meters = meters_between(place, row.value().position)
    if meters <= radius_meters and row.key() != id { near.push((meters, row.key())) }
  }

  near.sort_by(((meters, other)) => (meters, other[..]))
  near.first_items(max_neighbors).map(((_, other)) => copy other)
}

// Millionths of a degree, since an index can't be keyed by a float.
pub fn latitude_key(degrees: F64) -> Int {
  (degrees * 1e6).floor().to_int() else panic("a latitude is finite")
}

// The Earth is taken to be flat, which is close enough over a kilometer.
fn meters_between(a: Position, b: Position) -> F64 {
  apart = (a.longitude - b.longitude).abs()
  east = min(apart, 360.0 - apart) * ((a.latitude + b.latitude) / 2.0).to_radians().cos()
  north = a.latitude - b.latitude
  (east * east + north * north).sqrt() * meters_per_degree
}
