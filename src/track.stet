// What's kept of the earlier repairs of one lamp, one sensor, one shelter's power or one circuit.
// It's a fixed size, so reports and the list cost the same however many there have been.
import server/store
import ./darkness { Hours }
import ./history { Record }

// A run is over once this long has passed without a failure.
const run_ends_after = 72h

// A run with this many records stays on the list between failures.
const intermittent_from = 3

// A series of recorded failures.
pub data Run {
  failures: Int,
  passenger_hours: Hours,
  opened_at: Moment,  // of its first record
  closed_at: Moment,  // of its latest record, as are the rest
  id: Text,
  parts: List<Text>,
}

pub type Track {
  pub readonly ended: Int = 0,  // by a report, a tick or the office
  run: Run? = none,             // the latest, which may be over
  is_ticked_off: Bool = false,  // since that run last failed
  ticked_at: Moment? = none,    // the latest tick, unless it's from before their times were saved
}

pub Track is store.Row

pub fn Track.new() -> Track { Track {} }

// The run that a repair continues if it opened at this time. If the clock has been set back, the
// run's latest record may have closed later than that, or later than now.
pub fn Track.run_at(self, opened_at: Moment, now: Moment) -> Run? {
  run = try @run
  if run.closed_at > min(opened_at, now) { return none }
  if opened_at - run.closed_at < run_ends_after { run } else { none }
}

// The run to list now, if no repair is open.
pub fn Track.intermittent(self, now: Moment) -> Run? {
  claim if result is some(run) { 0s <= now - run.closed_at < 72h }

  run = try @run_at(now, now)
  if run.failures >= intermittent_from and not @is_ticked_off { run } else { none }
}

// Takes the run off the list. It's kept, since the mend may not hold.
pub fn Track.tick_off(edit self, now: Moment) {
  claim @is_ticked_off and @ticked_at == now
  claim every time: Moment {
    @intermittent(time) is none and every opened_at: Moment {
      @run_at(opened_at, time) == (old self).run_at(opened_at, time)
    }
  }

  @is_ticked_off = true
  @ticked_at = now
}

// The office has ended a repair, which leaves no record.
pub fn Track.drop_repair(edit self) {
  claim every time: Moment { @intermittent(time) == (old self).intermittent(time) }

  @ended += 1
}

pub fn Track.close_repair(edit self, latest: Record, silent_after: Duration) {
  // Only a failure that cost something puts a run back on the list.
  claim if latest.passenger_hours == 0 {
    every time: Moment { @intermittent(time) == (old self).intermittent(time) }
  }

  // Nor does silence that ends within `silent_after` of the tick.
  claim if old @is_ticked_off
      and old @ticked_at is some(tick)
      and latest.kind is :power | :circuit
      and tick <= latest.closed_at < tick + silent_after {
    every time: Moment { @intermittent(time) is none }
  }

  @ended += 1
  if latest.passenger_hours == 0 { return }
  if not @is_part_of_mend(latest, silent_after) { @is_ticked_off = false }
  before = @run_at(latest.opened_at, latest.closed_at)
  @run = Run {
    failures: (before?.failures else 0) + 1,
    passenger_hours: (before?.passenger_hours else 0) + latest.passenger_hours,
    opened_at: before?.opened_at else latest.opened_at,
    closed_at: latest.closed_at,
    id: latest.id,
    parts: latest.parts,
  }
}

// The crew may have switched the power off to mend it, and ticked the job off before the next
// report. That can seem to come first, if the clock has been set back a little in between.
fn Track.is_part_of_mend(self, record: Record, silent_after: Duration) -> Bool {
  tick = @ticked_at else return false
  record.kind is :power | :circuit and (record.closed_at - tick).abs() < silent_after
}
