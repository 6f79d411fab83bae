// Whose repair silence is, as circuits fail and the office moves shelters.
import error
import ../samples { Feed, StopNumber, at, shelter_at }
import ../shelter { Shelter }
import ./town { Town, january_street, march_street }

// s0 has been silent for a week when its circuit is cut, and the server restarts during the cut.
fn cut_beside_a_dead_shelter() -> Town {
  var town = january_street()
  town.run_to("01-04T12:00")
  town.cut_power([0])
  town.run_to("01-11T09:00")
  town.cut_power([0, 1, 2])
  town.run_to("01-11T10:00")
  town.started = town.now
  town.run_to("01-11T10:50")
  expect town.repairs_in_full() == ["circuit silent s0 s1 s2 01-11T09:30 70.00"]
  town
}

test "a dead circuit is one repair, with all of its passengers, beside a failed lamp on it" {
  var town = Town(["east", "east", "east", "west", "west"])
  town.stops[0].lamp_ma = 0
  town.run_to("03-01T20:00")
  town.cut_power([0, 1, 2, 3])
  town.run_to("03-01T23:00")
  expect town.repairs() == ["circuit silent s0 s1 s2", "lamp no_current s0", "power silent s3"]
  listed = town.entries()
  expect listed[0].passenger_hours == 9 and listed[2].passenger_hours == 3
  expect listed[0].parts == ["circuit breaker", "cable joint"]
  expect listed[2].parts == ["shelter fuse", "power supply", "controller"]

  town.restore_power([0, 1, 2, 3], "03-01T23:10")
  expect town.repairs() == ["lamp no_current s0"]
}

test "a shelter that never reports is listed until it's out of service" {
  var town = march_street()
  town.cut_power([2])
  town.run_to("03-01T01:00")
  expect town.repairs() == ["power silent s2"]
  town.describe(2, Shelter { ..shelter_at(2), in_service: false })
  expect town.repairs() == []
}

test "correcting a silent shelter's circuit leaves one repair" {
  var town = Town(["east", "west", "west"])
  town.cut_power([0, 1])
  town.run_to("03-01T01:00")
  expect town.repairs() == ["circuit silent s0", "power silent s1"]
  town.describe(1, shelter_at(1, "east"))
  expect town.repairs() == ["circuit silent s0 s1"]
}

test "a silent shelter takes its passenger hours with it to another circuit" {
  var town = Town(["east", "east", "west"])
  town.run_to("03-01T19:00")
  town.cut_power([0])
  town.run_to("03-01T21:00")
  town.describe(0, shelter_at(0, "west"))
  town.run_to("03-01T21:10")
  expect town.repairs() == ["power silent s0"]
  entry = town.entries()[0]
  expect entry.circuit == "west" and entry.passenger_hours == 2.16
}

test "describing a silent shelter again leaves its repair as it was" {
  var town = march_street()
  town.cut_power([0])
  town.run_to("03-01T21:00")
  before = town.entries()
  town.describe(0, shelter_at(0))
  expect before.size == 1 and town.entries() == before
}

test "a shelter that's back in service isn't blamed for the time that it was out" {
  var town = march_street()
  town.cut_power([0])
  town.describe(0, Shelter { ..shelter_at(0), in_service: false })
  town.run_to("03-01T21:00")
  town.describe(0, shelter_at(0))
  town.run_to("03-01T21:20")
  expect town.repairs() == []
  town.run_to("03-01T21:30")
  expect town.entries()[0].passenger_hours == 0.5
}

test "when a circuit comes back, its other shelters have half an hour to report" {
  var town = Town(["east", "east", "west"])
  town.cut_power([0, 1])
  town.restore_power([0], "03-01T02:10")
  town.describe(2, shelter_at(2, "east"))  // This has the circuit checked.
  town.run_to("03-01T02:30")
  expect town.repairs() == []
  town.run_to("03-01T02:40")
  expect town.repairs() == ["power silent s1"]
}

test "a shelter that's still dead has its repair back the moment that its circuit's closes" {
  var town = cut_beside_a_dead_shelter()
  dead = "power silent s0 01-04T12:30 70.00"
  town.restore_power([1], "01-11T11:00")
  for time in ["11:00", "11:20"] {
    town.run_to("01-11T{time}")
    expect town.repairs_in_full() == [dead]
  }

  town.run_to("01-11T11:30")
  expect town.repairs_in_full() == [dead, "power silent s2 01-11T11:30 0.00"]
}

test "a dead shelter that's the first to report after a cut has no repair left" {
  var town = cut_beside_a_dead_shelter()
  town.restore_power([0], "01-11T11:00")
  expect town.repairs() == []
}

test "a circuit has room for 250 shelters" {
  var town = Town(List.filled(250, "main"))
  expect town.describe(250, shelter_at(250)) fails error.Error { status: 409, .. }
}

test "shelters that are left alone and silent on a circuit get one repair, even after a restart" {
  var town = Town(["east", "east", "east"])
  town.cut_power([0, 1])
  town.run_to("03-01T01:00")
  expect town.repairs() == ["power silent s0", "power silent s1"]
  town.started = town.now
  town.describe(2, shelter_at(2, "west"))
  town.run_to("03-01T01:30")
  expect town.repairs() == ["circuit silent s0 s1"]
}

test "a shelter that's left alone gets its circuit's repair, though its own is from a fast clock" {
  var town = Town(["east", "east"], at("2028-03-01T00:00"))
  town.cut_power([0])
  town.run_for(1h)
  town.now = at("2027-03-01T00:00")
  town.started = town.now
  town.describe(1, shelter_at(1, "west"))
  town.run_for(20m)
  expect town.repairs() == ["power silent s0"]
  town.run_for(20m)
  expect town.repairs() == ["circuit silent s0"]
}

type Event =
  | cut(StopNumber)
  | mend(StopNumber)
  | move(StopNumber, Feed)
  | retire(StopNumber)
  | restart
  | wait

type Events = List<Event> where it.size <= 30

test "whatever came before, half an hour without power leaves one repair for each circuit" (
  events: Events,
) {
  var town = Town(["main", "main", "main"]), feeds: [Feed?; 3] = [:main, :main, :main]
  for event in events {
    match event {
      :cut(stop) => town.cut_power([stop])
      :mend(stop) => town.stops[stop].has_power = feeds[stop] is not none
      :move(stop, feed) => {
        town.describe(stop, shelter_at(stop, feed.name))
        feeds[stop] = feed
      }
      :retire(stop) => {
        town.describe(stop, Shelter { ..shelter_at(stop), in_service: false })
        town.cut_power([stop])
        feeds[stop] = none
      }
      :restart => town.started = town.now
      :wait => town.run_for(30m)
    }
  }

  town.cut_power([0, 1, 2])
  town.run_for(30m)
  expected = Feed.all.filter_map(feed => {
    ids = [0, 1, 2].filter(stop => feeds[stop] == feed).map(stop => "s{stop}")
    if ids.is_empty() { none } else { "circuit silent {ids.join(" ")}" }
  })

  expect town.repairs().sorted() == expected.sorted()
}
