// The order of the crew's list.
import ./entry { Entry }

pub fn worst_first(entries: [Entry]) -> List<Entry> {
  claim is_permutation(result, entries)
  claim every i in 1..result.size { may_precede(result[i - 1], result[i]) }

  entries.sorted_by(
    entry => (-entry.passenger_hours, -entry.passenger_hours_per_night, entry.opened_at)
  )
}

// The repair that has cost more is first. Among those that have cost the same so far, it's the one
// that will cost more tonight, and then the older.
pub spec fn may_precede(a: Entry, b: Entry) -> Bool {
  if a.passenger_hours != b.passenger_hours { return a.passenger_hours > b.passenger_hours }
  if a.passenger_hours_per_night != b.passenger_hours_per_night {
    return a.passenger_hours_per_night > b.passenger_hours_per_night
  }

  a.opened_at <= b.opened_at
}
