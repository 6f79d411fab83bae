import ./samples { shelter_at }
import ./state { State }

fn street(stops: [Int]) -> State {
  var state = State {}
  for stop in stops { state.shelters.put("s{stop}", shelter_at(stop)) }
  state
}

fn of_first(state: State) -> Text { of(state.shelters, "s0", shelter_at(0).position).join(" ") }

test "neighbors are the nearest eight within a kilometer" {
  expect of_first(street([0, 10, 8, -3, 1, -10])) == "s1 s-3 s8"
  expect of_first(street([0, 1, 2, 3, 4, 5, 6, 7, 8, -1, -2])).split(' ').count() == 8
  expect not of_first(street([0, 1, 2, 3, 4, 5, 6, 7, 8, -1, -2])).contains("s7")
}

test "a shelter out of service is nobody's neighbor" {
  var state = street([0, 1])
  state.shelters.put("s2", Shelter { ..shelter_at(2), in_service: false })
  expect of_first(state) == "s1"
}

test "east and west count too, even across the date line" {
  var state = State {}
  for (id, longitude) in [("across", -179.995), ("near", 179.99), ("far", 179.98)] {
    state.shelters.put(id, Shelter {
      ..shelter_at(0),
      position: Position { latitude: 0.0, longitude },
    })
  }

  expect of(state.shelters, "s0", Position { latitude: 0.0, longitude: 179.998 })
    == ["across", "near"]
}
