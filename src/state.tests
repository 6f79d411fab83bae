// These tests break each rule in `State.rules` on purpose. The routes never do, so nothing else
// would notice if a rule were weakened.
import ./closures { Closures }
import ./history { Record }
import ./lamp { Current }
import ./samples { at, shelter_at }
import ./street/town { Town }

const night = at("2027-03-01T20:00")

fn is_allowed(
  before: State,
  make_edit: fn(edit State),
  now: Moment = night,
  caller: Str = "shelter:s0",
) -> Bool {
  var after = copy before, tx = saved_state.fake_tx(caller, now)
  make_edit(edit after)
  saved_state.run_rules(before, after, edit tx)
  tx.broken_rule is none
}

test "a shelter is never removed" {
  var before = State {}
  before.shelters.insert("s0", shelter_at(0))
  expect is_allowed(before, state => state.shelters.put("s0", shelter_at(1)), caller: "olga")
  expect not is_allowed(before, state => state.shelters.remove("s0"), caller: "olga")
}

// A lamp with no repair, whose last report was this.
fn lamp_after(current: Current) -> Lamp {
  var fresh = Lamp()
  fresh.observe(shelter_at(0), current)
  fresh
}

test "a lamp repair closes only on normal current at night" {
  var town = Town(["main"])
  town.stops[0].lamp_ma = 0
  town.run_to("03-01T06:00")
  noon = at("2027-03-01T12:00")
  mended = lamp_after(Current { at: night, ma: 400 })
  expect is_allowed(town.state, state => state.lamps.put("s0", mended))
  expect not is_allowed(town.state, state => state.lamps.put("s0", mended), caller: "olga")

  (now, current) = each(
    (night, Current { at: night, ma: 100 }),
    (noon, Current { at: noon, ma: 400 }),
    (night, Current { at: night - 24h, ma: 400 }),
  )

  expect not is_allowed(town.state, state => state.lamps.put("s0", lamp_after(current)), now)
  expect not is_allowed(town.state, state => state.lamps.put("s0", Lamp()))
  expect not is_allowed(town.state, state => state.lamps.remove("s0"))
}

fn controller_may(make_edit: fn(edit State)) -> Bool {
  var town = Town(["east", "west"])
  town.run_to("03-01T00:10")
  is_allowed(town.state, make_edit)
}

test "a controller speaks only for its own shelter" {
  expect controller_may(state => state.lamps.put("s0", Lamp()))
  expect controller_may(state => state.circuits.put("east", Circuit()))
  expect not controller_may(state => state.lamps.put("s1", Lamp()))
  expect not controller_may(state => state.sensors.put("s1", Sensor()))
  expect not controller_may(state => state.circuits.put("west", Circuit()))
  expect not controller_may(state => state.shelters.put("s0", shelter_at(5)))
  expect not controller_may(state => state.keys.put("s0", ControllerKey { hash: "00" }))
  expect not controller_may(state => state.closures.put("s0", Closures()))
  expect controller_may(
    state => state.tracks.put(each(("lamp", "s0"), ("circuit", "east")), Track())
  )
  for key in [("power", "s1"), ("circuit", "west"), ("circuit", "s0"), ("lamp", "east")] {
    expect not controller_may(state => state.tracks.put(key, Track()))
  }
}

test "only a shelter's own report adds a record of its power, which never changes or goes" {
  var town = Town(["east", "west"])
  town.cut_power([0])
  town.run_to("03-01T01:00")
  town.report(0)
  record = town.records()[0]
  expect is_allowed(town.state, state => state.history.put(1, record))
  expect not is_allowed(
    town.state,
    state => state.history.put(1, record),
    caller: each("shelter:s1", "olga", ""),
  )

  caller = each("shelter:s0", "olga")
  changed = Record { ..record, passenger_hours: 1 }
  expect not is_allowed(town.state, state => state.history.put(0, changed), caller: caller)
  expect not is_allowed(town.state, state => state.history.remove(0), caller: caller)
}

test "staff add a record only of a sensor whose repair they close" {
  var town = Town(["main", "main"])
  town.stops[0].has_reading = false
  town.run_to("03-01T02:00")
  before = copy town.state
  town.tick_off(town.entries()[0].id)
  record = town.records()[0]
  expect not is_allowed(before, state => state.history.put(0, record), caller: "carl")
  expect not is_allowed(town.state, state => state.history.put(1, record), caller: "carl")
  for kind in Kind.all {
    expect (kind is :sensor) == is_allowed(before, state => {
      state.sensors.put("s0", Sensor())
      state.history.put(0, Record { ..record, kind })
    }, caller: "carl")
  }
}
