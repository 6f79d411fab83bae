// The order of the crew's list, and its entries' parts, ids and hours.
import ../darkness { Hours }
import ../samples { at, clock, shelter_at }
import ../shelter { Shelter }
import ./town { Town, march_street }

fn Town.ids(self) -> List<Text> { @entries().map(entry => copy entry.id) }

test "a busy shelter overtakes a quiet one that went dark first" {
  var town = march_street()
  town.describe(3, Shelter { ..shelter_at(3), boardings: [50; 24] })
  town.stops[1].lamp_ma = 0
  town.run_to("03-01T20:00")
  town.stops[3].lamp_ma = 0
  town.run_to("03-01T20:30")
  expect town.repairs() == ["lamp no_current s1", "lamp no_current s3"]
  town.run_to("03-01T22:00")
  expect town.repairs() == ["lamp no_current s3", "lamp no_current s1"]
}

test "before dark, the repair that will cost more tonight is first, and then the older" {
  var town = Town(["a", "b", "c"])
  town.describe(0, Shelter { ..shelter_at(0, "a"), boardings: [50; 24] })
  town.run_to("03-01T08:00")
  for (stop, end) in [(2, "03-01T09:00"), (1, "03-01T10:00"), (0, "03-01T11:00")] {
    town.cut_power([stop])
    town.run_to(end)
  }

  expect town.entries().all(entry => entry.passenger_hours == 0)
  expect town.repairs() == ["circuit silent s0", "circuit silent s2", "circuit silent s1"]
}

test "a circuit of one shelter lists the parts for both" {
  var town = Town(["spur"])
  town.cut_power([0])
  town.run_to("03-01T01:00")
  expect town.entries()[0].parts
    == ["circuit breaker", "cable joint", "shelter fuse", "power supply", "controller"]
}

// Lamps are needed from 21:00 to 23:45, 05:15 to 06:41 and 17:43 to 21:00, which is about 7.5
// hours.
test "each kind of repair shows its hours so far, and those of the next 24" {
  var town = Town(["east", "east", "west", "west", "west"])
  town.stops[4].stuck_lux = 0
  town.run_to("03-02T19:00")
  town.cut_power([0, 1])
  town.stops[2].lamp_ma = 0
  town.run_to("03-02T21:00")
  expect town.entries().map(entry => {
    "{entry.kind.name} {entry.circuit} {entry.passenger_hours} {entry.passenger_hours_per_night}"
  }) == ["circuit east 4.00 14.92", "lamp west 1.83 7.46", "sensor west 0.00 0.00"]
}

test "a repair keeps its id as its symptom changes, and while it's hidden" {
  var town = Town(["main", "main", "main"])
  town.stops[0].lamp_ma = 0
  town.cut_power([2])
  town.stops[0].has_reading = false
  town.run_to("03-02T19:00")
  before = town.ids().sorted()
  expect Set.of(before).size == 3

  town.stops[0].lamp_ma = 200
  town.describe(0, Shelter { ..shelter_at(0), in_service: false })
  town.cut_power([1])
  town.run_to("03-02T20:00")
  expect town.repairs().has("circuit silent s1 s2")
  town.describe(0, shelter_at(0))
  town.restore_power([1], "03-02T20:10")
  town.run_to("03-02T21:00")
  expect town.repairs().has("lamp low_current s0") and town.ids().sorted() == before
}

test "a repair that opens at the same moment as an earlier one has another id" {
  var town = Town(["main", "main"])
  town.cut_power([0, 1][..each(1, 2)])
  town.run_to("03-01T00:30")
  first = town.entries()[0]
  town.now = town.started  // The clock is set back.
  if each(true, false) {
    for stop in 0..2 {
      town.describe(stop, Shelter { ..shelter_at(stop), in_service: false })
    }

    for stop in 0..2 { town.describe(stop, shelter_at(stop)) }
  } else {
    town.report(0)
    town.report(1)
  }

  town.run_to("03-01T00:30")
  second = town.entries()[0]
  expect second.kind == first.kind and second.opened_at == first.opened_at and second.id != first.id
}

type EitherStop = Int where 0 <= it < 2
type Rounds = Int where 1 <= it <= 6

type Change =
  | in_service(EitherStop, Bool)
  | lamp_works(EitherStop, Bool)
  | has_power(EitherStop, Bool)
  | nothing

// Each change is followed by so many rounds of ten minutes.
type Changes = List<(Change, Rounds)> where it.size <= 14

// It's dark from 17:00 to 07:00, and buses run all night. Each round costs a shelter one hour.
test "every repair counts just the dark time in which its shelters were in service" (
  changes: Changes,
) {
  var town = Town(["main", "main"], at("2027-01-04T16:50"))
  var shelters = List.filled_by(2, stop => {
    Shelter { ..shelter_at(stop), last_bus: clock("05:30"), boardings: [60; 24] }
  })

  for stop in 0..2 { town.describe(stop, shelters[stop]) }
  town.stops[0].lamp_ma = 0
  town.run_for(10m)
  var rounds_in_service: [List<Moment>; 2] = [[], []], rounds_unheard = [0, 0]
  for (change, rounds) in changes {
    match change {
      :in_service(stop, in_service) => {
        shelters[stop].in_service = in_service
        town.describe(stop, shelters[stop])
        if not in_service { rounds_unheard[stop] = 0 }
      }
      :lamp_works(stop, works) => town.stops[stop].lamp_ma = if works { 400 } else { 0 }
      :has_power(stop, has_power) => town.stops[stop].has_power = has_power
      :nothing => {}
    }

    for _ in 0..rounds {
      feed = town.state.circuits.get("main")
      closes_circuit = feed?.repair_opened_at is not none
        and [0, 1].any(stop => shelters[stop].in_service and town.stops[stop].has_power)

      for stop in 0..2 {
        if not shelters[stop].in_service { continue }
        rounds_in_service[stop].push(town.now)
        has_own_repair =
          feed is some(circuit) and circuit.members["s{stop}"].repair_opened_at is not none
        starts_again = town.stops[stop].has_power or (closes_circuit and not has_own_repair)
        rounds_unheard[stop] = if starts_again { 0 } else { rounds_unheard[stop] + 1 }
      }

      town.run_for(10m)
    }

    for entry in town.entries() {
      expected = [0, 1]
        .filter(stop => entry.shelters.any(site => site.id == "s{stop}"))
        .sum(stop => {
          if entry.symptom == "intermittent" { return 0 }
          if entry.kind is not :lamp { return rounds_unheard[stop] }
          repair = town.state.lamp("s{stop}").repair else panic("it's listed")
          rounds_in_service[stop].count(began => began >= repair.dark_since)
        })

      // It's all one night, so each earlier record of the same fault is in its run.
      earlier = town.records().filter(record => {
        record.kind == entry.kind and (entry.kind is :circuit or record.shelters == entry.shelters)
      })

      recorded = earlier.sum(record => record.passenger_hours)
      expect entry.passenger_hours == recorded + Hours.units(100 * expected)
    }
  }
}
