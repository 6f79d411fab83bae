fn neighbors(sky: Int) -> List<Midday> {
  [Midday { neighbor: "open", lux: sky }, Midday { neighbor: "shaded", lux: sky / 2 }]
}

// A shelter that gets a quarter of the sky, through days of changing weather.
fn after_days(days: Int) -> Shade {
  var shade = Shade()
  for day in 1..=days { shade.learn(day * 1_000, neighbors(day * 4_000)) }
  shade
}

test "shade is learned in a week, whatever the weather" {
  expect after_days(6).percents_of_usual(500, neighbors(2_000)) == []
  expect after_days(6).usual_percent() is none
  expect after_days(7).percents_of_usual(500, neighbors(2_000)) == [100, 100]
  expect after_days(7).percents_of_usual(2_000, neighbors(20_000)) == [40, 40]
}

test "the first week is averaged, and after that one dark day hardly counts" {
  var shade = Shade()
  for lux in [2_000, 4_000, 3_000, 3_000, 3_000, 3_000, 10_000] {
    shade.learn(lux, [Midday { neighbor: "open", lux: 10_000 }])
  }

  expect shade.usual["open"].share == 4_000
  shade.learn(0, [Midday { neighbor: "open", lux: 10_000 }])
  expect shade.usual["open"].share == 3_992
  shade.learn(10_000, [Midday { neighbor: "open", lux: 10_000 }])
  expect shade.usual["open"].share == 4_032
}

test "dirt that builds up over three months isn't learned as shade" {
  var shade = after_days(7)
  for day in 1..=90 { shade.learn(5_000 - day * 35, neighbors(20_000)) }
  expect shade.percents_of_usual(1_850, neighbors(20_000)).all(percent => percent < 50)
}

test "shade that grows over a year is learned, and so is a felled tree" {
  var shade = after_days(7)
  for day in 1..=360 { shade.learn(5_000 - day * 5, neighbors(20_000)) }
  expect shade.percents_of_usual(3_200, neighbors(20_000)) == [100, 100]
  for _ in 0..200 { shade.learn(20_000, neighbors(20_000)) }
  shade.forget_all_but(["open"])
  expect shade.usual_percent() == 100
}
