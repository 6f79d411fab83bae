// The stored data, and the rules that every change to it has to pass.
import error
import server/saved_state { Tx }
import server/store
import ./access
import ./circuit { Circuit }
import ./closures { Closures }
import ./fault { Fault, Kind }
import ./history { History }
import ./lamp { Lamp }
import ./neighbors
import ./sensor { Sensor }
import ./shelter { Shelter }
import ./track { Track }

// Circuits are keyed by their own ids, and the rest by a shelter's.
pub type State {
  pub shelters: store.Table<Text, Shelter, store.InMemory, ShelterIndexes> = store.Table(),
  pub keys: store.Table<Text, ControllerKey, store.InMemory, KeyIndexes> = store.Table(),
  pub sensors: store.Table<Text, Sensor> = store.Table(),
  pub lamps: store.Table<Text, Lamp> = store.Table(),
  pub circuits: store.Table<Text, Circuit, store.InMemory, CircuitIndexes> = store.Table(),
  pub closures: store.Table<Text, Closures> = store.Table(),

  pub tracks: store.Table<(Text, Text), Track> = store.Table(),  // keyed by `Fault.key`

  pub history: History = store.Table(),
}

pub State is store.Tables

pub data ShelterIndexes { latitude: store.Index<Int> }

pub ShelterIndexes is store.Indexes<Text, Shelter> {
  fn add_keys(edit self, _id: Text, shelter: Shelter) {
    if shelter.in_service {
      @latitude.add(neighbors.latitude_key(shelter.position.latitude))
    }
  }
}

pub fn State.shelter(self, id: Str) -> Shelter {
  @shelters.get(id) else panic("a shelter is never removed")
}

pub fn State.sensor(self, id: Str) -> Sensor {
  @sensors.get(id) else panic("every shelter has a sensor")
}

pub fn State.lamp(self, id: Str) -> Lamp { @lamps.get(id) else panic("every shelter has a lamp") }

pub fn State.track(self, fault: Fault) -> Track { @tracks.get(fault.key()) else Track() }

pub fn State.change_track(edit self, fault: Fault, change: fn(edit Track)) {
  var track = @track(fault)
  change(edit track)
  @tracks.put(fault.key(), track)
}

pub data CircuitIndexes { checks: store.Due }

CircuitIndexes is store.Indexes<Text, Circuit> {
  fn add_keys(edit self, _id: Text, circuit: Circuit) { @checks.add(circuit.check_at) }
}

pub fn State.circuit(self, id: Str) -> Circuit {
  @circuits.get(id) else panic("every shelter in service is on a circuit")
}

// A circuit's members are exactly the shelters in service that the office has put on it.
pub spec fn State.is_wired_as_described(self) -> Bool {
  every id: Text {
    every name: Text {
      (@circuits.row(name) is some(circuit) and circuit.members.has(id))
        == (@shelters.row(id) is some(shelter) and shelter.in_service and shelter.circuit == name)
    }
  }
}

pub proof fn new_state_is_wired() { claim State {}.is_wired_as_described() }

// A power repair is kept, with its opening time and its silence, until its shelter reports or the
// office moves it or takes it out of service.
spec fn keeps_power_repairs(before: State, after: State, now: Moment) -> Bool {
  every name: Text {
    every id: Text {
      if before.circuits.row(name) is some(circuit)
          and circuit.members.get(id) is some(member)
          and member.repair_opened_at is not none {
        (after.circuits.row(name) is some(kept) and kept.members.get(id) == member)
          or after.lamps.row(id)?.last?.at == now
          or (after.shelters.row(id) is some(shelter)
            and (shelter.circuit != name or not shelter.in_service))
      }
    }
  }
}

pub data ControllerKey { hash: Text }
pub data KeyIndexes { hash: store.Index<Text> }

KeyIndexes is store.Indexes<Text, ControllerKey> {
  fn add_keys(edit self, _id: Text, key: ControllerKey) { @hash.add_unique(key.hash) }
}

// The id of the shelter whose controller has this key.
pub fn State.holder_of(self, hash: Str) -> Text? { (try @keys.find(it => it.hash, hash)).0 }

pub const database = saved_state.Database<State>.new()

pub State is saved_state.Stored {
  // A key may be replaced while a report that used it is on its way.
  fn check_caller(self, user: saved_state.AppUser, _now: Moment) {
    hash = user.key_hash else return
    if @holder_of(hash) is none { fail error.new(401, code: "key_replaced") }
  }

  fn rules(before: State, after: State, edit tx: Tx) {
    // A new table won't compile until it's listed here. Give it a rule, or write `name: _`.
    State { shelters, keys, sensors, lamps, circuits, closures, tracks, history } = after

    none_removed = shelters.all_changes(before.shelters, (_, _, shelter) => shelter is not none)
    tx.guard_rule("a shelter is never removed", none_removed)

    none_rewritten = history.all_old_rows(before.history, _ => false)
    kept_records = tx.keeps_rule("a record never changes or goes", none_rewritten)
    proved require kept_records

    if access.shelter_of(tx.user_id, tx.role) is some(own) {
      only_its_own = sensors.all_changes(before.sensors, (id, _, _) => id == own)
        and lamps.all_changes(before.lamps, (id, _, _) => id == own)
        and circuits.all_changes(before.circuits, (id, _, _) => shelters.get(own)?.circuit == id)
        and shelters.all_changes(before.shelters, (_, _, _) => false)
        and keys.all_changes(before.keys, (_, _, _) => false)
        and closures.all_changes(before.closures, (_, _, _) => false)
        and tracks.all_changes(before.tracks, ((kind, owner), _, _) => {
          if kind == Kind.circuit.name { shelters.get(own)?.circuit == owner } else { owner == own }
        })
        and history.all_changes(before.history, (_, _, record) => {
          record is some(added) and added.shelters.any(site => site.id == own)
        })

      tx.guard_rule("a controller speaks only for its own shelter", only_its_own)
    } else {
      only_added = lamps.all_changes(before.lamps, (_, was, _) => was is none)
      tx.guard_rule("only a controller says how a lamp is", only_added)
      only_closed_sensors = history.all_changes(before.history, (_, _, record) => {
        record is some(added) and added.kind is :sensor and added.shelters.any(site => {
          before.sensors.get(site.id)?.repair is not none and sensors.get(site.id)?.repair is none
        })
      })

      tx.guard_rule("staff leave a record only by closing a sensor's repair", only_closed_sensors)
    }

    closed_by_report = lamps.all_changes(before.lamps, (id, was, is_now) => {
      if was?.repair is none or is_now?.repair is not none { return true }
      shelter = shelters.get(id) else return false
      current = is_now?.last else return false
      current.at == tx.now and current.is_normal_at_night(shelter)
    })

    kept_lamp_repairs =
      tx.keeps_rule("a lamp repair closes only on normal current at night", closed_by_report)
    proved require kept_lamp_repairs

    // These aren't checked as the server runs, since each report would have to read its whole
    // circuit.
    if not tx.skips_proof {
      proved require if before.is_wired_as_described() { after.is_wired_as_described() }
      proved require if before.is_wired_as_described() {
        keeps_power_repairs(before, after, tx.now)
      }
    }
  }
}
