// Plays drawn histories against a slow, plain account of the history, runs and ticks, written from
// the rules in NOTES.md. It takes the server's word only for when reports open and close repairs.
import error
import random
import ./darkness { Hours }
import ./entry { Site }
import ./fault { Kind }
import ./network { Network }
import ./reading { Reading }
import ./repairs
import ./samples { Feed, at, clock, london, shelter_at }
import ./shelter { Position, Shelter }
import ./state { State }
import ./watch

// It's the polar night, and buses never stop. Each round costs a shelter that's dark one hour,
// except for the round from midnight, when nobody travels.
const round = 8h
const settings = Network { zone: london(), silent_after: round }
const began = at("2027-01-01T00:00")
const ids: List<Text> = ["a", "b", "c"]

fn polar_shelter(circuit: Str) -> Shelter {
  var shelter = Shelter {
    ..shelter_at(0, circuit),
    position: Position { latitude: 89.0, longitude: 0.0 },
    last_bus: clock("05:30"),
    boardings: [0; 24],
  }

  for hour in [9, 17] { shelter.boardings[hour] = 10 }
  shelter
}

// `owner` is a circuit for a circuit's repair, and otherwise a shelter. The model has its own Fault
// and its own test for being intermittent, so that it shares no slip with the code.
data Fault { kind: Kind, owner: Text }
data Open { fault: Fault, opened_at: Moment, dark_since: Moment? = none }
data Closed { fault: Fault, opened_at: Moment, closed_at: Moment, hours: Int }
data Tick { at: Moment, latest: Closed }  // with its run's latest record at the time

data Model {
  state: State = State {},
  now: Moment = began,
  closed: List<Closed> = [],              // oldest first
  in_service: List<(Text, Moment)> = [],  // each shelter's costly rounds in service
  unrecorded: Map<Text, Int> = Map(),     // its costly rounds of silence that no record has
  seen: Set<Text> = Set(),                // every id that has been on the list
  ticks: List<Tick> = [],
}

fn Model.on_circuit(self, name: Str) -> List<Text> {
  ids.filter(id => @state.shelter(id).in_service and @state.shelter(id).circuit == name)
}

// In the order lamp, sensor, power, circuit, with those that are hidden.
fn Model.open(self) -> List<Open> {
  var open = List<Open>()
  for owner in ids {
    if @state.lamp(owner).repair is some(repair) {
      open.push(Open {
        fault: Fault { kind: :lamp, owner },
        opened_at: repair.opened_at,
        dark_since: repair.dark_since,
      })
    }

    if @state.sensor(owner).repair?.opened_at is some(opened_at) {
      open.push(Open { fault: Fault { kind: :sensor, owner }, opened_at })
    }
  }

  for (name, circuit) in @state.circuits.all().to_list() {
    for owner, member in circuit.members {
      opened_at = member.repair_opened_at else continue
      open.push(Open { fault: Fault { kind: :power, owner }, opened_at })
    }

    opened_at = circuit.repair_opened_at else continue
    open.push(Open { fault: Fault { kind: :circuit, owner: name }, opened_at })
  }

  open
}

fn Model.hours_of(self, repair: Open) -> Int {
  owner = repair.fault.owner
  match repair.fault.kind {
    :lamp => @in_service.count(
      ((id, time)) => id == owner and time >= (repair.dark_since else panic("a lamp's has it"))
    )
    :sensor => 0
    :power => @unrecorded[owner]
    :circuit => @on_circuit(owner).sum(id => @unrecorded[id])
  }
}

fn Model.report(edit self, id: Str, reading: Reading) {
  before = @open()
  _ = watch.report(edit @state, settings, id, reading, @now)
  after = @open()
  for repair in reverse before {
    if after.has(repair) { continue }
    var hours = 0
    if repair.fault.kind is :circuit {
      for other in @on_circuit(repair.fault.owner) {
        if before.any(own => own.fault == Fault { kind: :power, owner: other }) { continue }
        hours += replace(edit @unrecorded[other], 0)
      }
    } else {
      hours = @hours_of(repair)
    }

    @closed.push(Closed {
      fault: repair.fault,
      opened_at: repair.opened_at,
      closed_at: @now,
      hours,
    })
  }

  @unrecorded[id] = 0
}

fn Model.let_a_round_pass(edit self) {
  for id in ids {
    if not @state.shelter(id).in_service or (@now - began) / round % 3 == 0 { continue }
    @in_service.push((id, @now))
    @unrecorded[id] += 1
  }

  @now += round
}

fn Model.check_circuits(edit self) {
  for name in @state.circuits.all().keys() {
    watch.check_circuit(edit @state, settings, name, began, @now)
  }
}

// The records of the run that a repair opening at this time would continue.
fn Model.run_before(self, fault: Fault, time: Moment) -> List<Closed> {
  var run = List<Closed>(), next_opening = time
  for record in reverse @closed {
    if record.fault != fault or record.hours == 0 { continue }
    if record.closed_at > min(next_opening, @now) or next_opening - record.closed_at >= 72h {
      break
    }

    run.insert(0, record)
    next_opening = record.opened_at
  }

  run
}

fn Model.is_hidden(self, fault: Fault) -> Bool {
  if fault.kind is :circuit { return @on_circuit(fault.owner).is_empty() }
  shelter = @state.shelter(fault.owner)
  is_cut = @open().any(repair => repair.fault == Fault { kind: :circuit, owner: shelter.circuit })
  not shelter.in_service or (fault.kind is :power and is_cut)
}

// Each record that the run has gained since is of silence that ended soon after the tick.
fn Tick.still_holds(self, run: [Closed]) -> Bool {
  position = run.find(@latest) else return false
  run[position + 1..].all(record => {
    record.fault.kind is :power | :circuit and record.closed_at - @at < settings.silent_after
  })
}

// A fault, whether it's intermittent, its opening time, its failures and its hours.
fn Model.listing(self, fault: Fault) -> (Fault, Bool, Moment, Int, Hours)? {
  if @is_hidden(fault) { return none }
  open = @open()
  repair = open.first_where(each_open => each_open.fault == fault)
  run = @run_before(fault, repair?.opened_at else @now)
  recorded = run.sum(record => record.hours)
  if repair is some(latest) {
    return (
      fault,
      false,
      latest.opened_at,
      run.size + 1,
      Hours.units(100 * (recorded + @hours_of(latest))),
    )
  }

  if run.size < 3 or @ticks.any(tick => tick.still_holds(run)) { return none }
  (fault, true, run[0].opened_at, run.size, Hours.units(100 * recorded))
}

fn fault_of(kind: Kind, circuit: Str, shelters: [Site]) -> Fault {
  Fault { kind, owner: if kind is :circuit { circuit } else { shelters[0].id } }
}

fn Model.expect_agreement(edit self) {
  records = @state.history.all().values()
  expect records.map(record => {
    (
      fault_of(record.kind, record.circuit, record.shelters),
      record.opened_at,
      record.closed_at,
      record.passenger_hours,
    )
  })
    == @closed.map(
      record => (record.fault, record.opened_at, record.closed_at, Hours.units(100 * record.hours))
    )

  entries = repairs.list(@state, settings.zone, @now)
  listed = entries.map(entry => {
    (
      fault_of(entry.kind, entry.circuit, entry.shelters),
      entry.symptom == "intermittent",
      entry.opened_at,
      entry.failures,
      entry.passenger_hours,
    )
  })

  expected = Kind.all.flat_map(kind => {
    owners = if kind is :circuit { Feed.all.map(feed => copy feed.name) } else { copy ids }
    owners.filter_map(owner => @listing(Fault { kind, owner }))
  })

  expect listed.size == expected.size and expected.all(entry => listed.has(entry))

  open_ids = entries.filter(entry => entry.symptom != "intermittent").map(entry => copy entry.id)
  expect Set.of(open_ids + records.map(record => copy record.id)).size
    == open_ids.size + records.size

  @seen.extend(entries.map(entry => copy entry.id))
  for id in @seen {
    expect repairs.find(@state, id, settings.zone, @now)
      == entries.first_where(entry => entry.id == id)
  }
}

type Sent = nothing | normal | no_current | no_reading

fn Model.take_reports(edit self, sent: [Sent; 3]) {
  for stop, id in ids {
    if sent[stop] is :nothing or not @state.shelter(id).in_service { continue }
    lux = if sent[stop] is :no_reading { none } else { some(0) }
    @report(id, Reading { lux, lamp_ma: if sent[stop] is :no_current { 0 } else { 400 } })
  }

  @check_circuits()
  @expect_agreement()
}

fn Model.describe(edit self, id: Str, shelter: Shelter) {
  watch.describe(edit @state, id, shelter, @now)
  if not shelter.in_service { @unrecorded[id] = 0 }
  @check_circuits()
  @expect_agreement()
}

fn Model.tick_off(edit self, id: Str) {
  before = repairs.list(@state, settings.zone, @now)
  var expected = 404
  if before.first_where(entry => entry.id == id) is some(entry) {
    fault = fault_of(entry.kind, entry.circuit, entry.shelters)
    expected = 204
    if entry.symptom == "intermittent" {
      latest = @run_before(fault, @now).last() else panic("it has records")
      @ticks.push(Tick { at: @now, latest })
    } else if fault.kind is :sensor {
      @closed.push(Closed { fault, opened_at: entry.opened_at, closed_at: @now, hours: 0 })
    } else {
      expected = 409
    }
  }

  var status = 204
  watch.tick_off(edit @state, settings, id, @now) catch error.Error(e) { status = e.status }
  expect status == expected
  expect repairs.list(@state, settings.zone, @now)
    == before.filter(entry => status != 204 or entry.id != id)
  @expect_agreement()
}

// Shelters mostly go on as they were, so that some faults are brief and others outlast 72 hours.
test "the history and the list agree with a plain account of every failure" (seed: u64) {
  var rng = random.new(seed), sent = [Sent.normal; 3]
  var model = Model { unrecorded: Map.of(ids, id => (copy id, 0)) }
  for id in ids {
    watch.describe(edit model.state, id, polar_shelter("main"), began)
  }

  for _ in 0..80 {
    stop = rng.below(3)
    shelter = model.state.shelter(ids[stop])
    match rng.below(20) {
      0..=4 => sent[stop] = Sent.all[rng.below(4)]
      5..=6 => sent[stop] = :normal
      7..=8 => sent = [:nothing; 3]
      9 => sent = [:normal; 3]
      10 => model.describe(ids[stop], Shelter { ..shelter, in_service: rng.below(3) > 0 })
      11..=12 =>
        model.describe(ids[stop], Shelter { ..shelter, circuit: Feed.all[rng.below(2)].name })
      13..=14 => for entry in repairs.list(model.state, settings.zone, model.now) {
        if rng.below(2) == 0 { model.tick_off(entry.id) }
      }
      15 => if rng.choice(model.seen.keys()) is some(id) { model.tick_off(id) }
      else => {}
    }

    model.let_a_round_pass()

    // The reports may come just too late, so that silence is listed and at once ends. The crew may
    // have ticked off some jobs just before that.
    if rng.below(4) == 0 {
      for entry in repairs.list(model.state, settings.zone, model.now) {
        if rng.below(2) == 0 { model.tick_off(entry.id) }
      }

      model.check_circuits()
    }

    model.take_reports(sent)
  }
}
