const start = Moment.from_seconds(1_800_000_000)

// Plays `minutes` of reports from the shelters a, b and c, and checks whenever that's due. Each
// report is a minute and a shelter. Returns each change to the open repairs, as in "35: a b".
fn play(reports: [(Int, Str)], minutes: Int, started: Int = 0) -> List<Text> {
  var circuit = Circuit(), changes = List<Text>(), open: Text = ""
  for id in ["a", "b", "c"] { circuit.join(id, Member { quiet_since: start }, start) }
  for minute in 0..=minutes {
    now = start + 1m * minute
    for (time, id) in reports {
      if time == minute { circuit.hear(id, 30m, now) }
    }

    if minute >= started and circuit.check_at is some(due) and due <= now {
      circuit.check(30m, start + 1m * started, now)
    }

    if repairs_of(circuit) != open {
      open = repairs_of(circuit)
      changes.push("{minute}: {open}")
    }
  }

  changes
}

fn repairs_of(circuit: Circuit) -> Text {
  circuit.outages("main")
    .map(outage => if outage.fault.kind is :circuit {
      "circuit"
    } else {
      outage.shelters.join(" ")
    })
    .join(" ")
}

test "shelters that go silent together get one repair, though their last reports are apart" {
  expect play([(1, "a"), (6, "b"), (16, "c")], 90) == ["31: circuit"]
}

test "shelters that go silent on a live circuit get their own repairs" {
  reports = [(5, "b"), (10, "c"), (20, "c"), (30, "c"), (40, "c"), (45, "a"), (50, "c")]
  expect play(reports, 60) == ["30: a", "35: a b", "45: b"]
}

test "a shelter's own repair is folded into its circuit's, and is back when that closes" {
  reports = [(20, "b"), (20, "c"), (100, "b"), (104, "c"), (120, "b"), (124, "c")]
  expect play(reports, 140) == ["30: a", "50: circuit", "100: a"]
}

// The shelter a never reports. The others do every five minutes, and for the last time at `last`.
test "beside a power repair, a circuit's opens 30 minutes after the rest go quiet" {
  last = each(30..120)
  var reports = List<(Int, Str)>()
  for minute in (last % 5)..=last by 5 { reports.append([(minute, "b"), (minute, "c")]) }
  expect play(reports, last + 60) == ["30: a", "{last + 30}: circuit"]
}

// Reports are ten minutes apart, and those after the lost one are a minute late.
test "beside a power repair, one lost report doesn't bring the circuit down" {
  lost = each(4..10)
  var reports = List<(Int, Str)>()
  for round in 0..lost { reports.push((10 * round, "c")) }
  for round in (lost + 1)..18 { reports.push((10 * round + 1, "c")) }
  expect play(reports, 180) == ["30: a b"]
}

test "shelters whose last reports are over 15 minutes apart become one repair after the later" {
  expect play([(1, "a"), (6, "b"), (17, "c")], 90) == ["31: a", "36: circuit"]
}

test "time that the server was down isn't silence" {
  expect play([], 200, started: 100) == ["130: circuit"]
}

type Minute = Int where 0 <= it <= 150
type Who = a | b | c

test "whatever is heard, a shelter that has been silent for an hour is on the list" (
  heard: List<(Minute, Who)>,
) {
  reports = heard.map(((minute, who)) => (Int(minute), who.name))
  open = play(reports, 150).last() else ""
  for who in Who.all {
    last = heard.filter(report => report.1 == who).map(report => report.0).max() else 0
    is_listed = open.contains("circuit") or open.words().has(who.name)
    is_restoring = heard.any(report => report.0 > 120)
    if last <= 90 and not is_restoring { expect is_listed }
    if last > 135 { expect not is_listed }
  }
}
