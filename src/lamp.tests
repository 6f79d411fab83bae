import ./samples { at, shelter_at }

// The lamp is told to be on from 17:00 to 23:00, and the sun sets at 17:39.
fn after_reports(reports: [(Str, Milliamps)]) -> Lamp {
  var lamp = Lamp()
  evening = Period { on: at("2027-03-01T17:00"), off: at("2027-03-01T23:00") }
  for (time, ma) in reports {
    lamp.observe(shelter_at(0), Current { at: at("2027-03-01T{time}"), ma }, [evening])
  }

  lamp
}

test "a current that's wrong for ten minutes opens a repair" {
  (ma, symptom) = each(
    (39, Symptom.no_current),
    (40, Symptom.low_current),
    (279, Symptom.low_current),
    (521, Symptom.high_current),
  )

  expect after_reports([("16:55", 0), ("18:00", ma), ("18:09", ma)]).repair is none
  expect after_reports([("16:55", 0), ("18:00", ma), ("18:10", ma)]).repair
    == Repair { opened_at: at("2027-03-01T18:10"), dark_since: at("2027-03-01T18:00"), symptom }
}

test "a blip, a lamp that's meant to be off and a controller with no times yet need no repair" {
  expect after_reports([("16:55", 0), ("18:00", 0), ("18:05", 280), ("18:10", 0)]).repair is none
  expect after_reports([("16:00", 0), ("16:30", 0), ("22:55", 0), ("23:05", 0)]).repair is none
  expect after_reports([("18:00", 0), ("18:10", 0)]).repair is none
}

test "a normal current closes a repair after sunset, and not before" {
  failed: List<(Str, Milliamps)> = [("16:55", 0), ("17:00", 0), ("17:10", 0)]
  expect after_reports(failed + [("17:35", 400)]).repair is not none
  expect after_reports(failed + [("17:45", 200)]).repair?.symptom == :low_current
  expect after_reports(failed + [("17:45", 520)]).repair is none
}

test "after the clock is set back, ten more minutes of wrong current open a repair" {
  expect after_reports([("16:55", 0), ("22:00", 0), ("18:00", 0), ("18:10", 0)]).repair?.dark_since
    == at("2027-03-01T18:00")
}
