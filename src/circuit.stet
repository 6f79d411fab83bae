// Watches the shelters on one power circuit for silence, and decides whose repair that is.
part circuit_spec

import server/store
import ./fault { Fault }

pub data Member {
  quiet_since: Moment,  // its last report, or else when it was put in service
  repair_opened_at: Moment? = none,
  recorded_until: Moment? = none,  // a circuit's record has its silence up to here
}

// Where its next record would count from.
pub fn Member.dark_since(self) -> Moment { @recorded_until else @quiet_since }

pub type Circuit {
  pub readonly members: Map<Text, Member> = Map(),  // its shelters in service
  pub readonly repair_opened_at: Moment? = none,    // the repair for the whole circuit
  pub readonly restored_at: Moment = Moment.epoch(),
  pub readonly check_at: Moment? = none,  // when `check` is next needed
}

pub Circuit is store.Row

pub fn Circuit.new() -> Circuit { Circuit {} }

pub data Outage {
  fault: Fault,
  shelters: List<Text>,
  counted: List<Text>,  // the shelters whose passenger hours it has
  opened_at: Moment,
}

fn own_outage(id: Str, opened_at: Moment) -> Outage {
  Outage { fault: Fault(:power, id), shelters: [id], counted: [id], opened_at }
}

// The repairs that the crew gets for the power of this circuit, whose id is `name`. While the
// circuit has one, its shelters' own are kept but not shown.
pub fn Circuit.outages(self, name: Str) -> List<Outage> {
  claim if @repair_opened_at is not none {
    result.size == 1
      and result[0].fault == Fault(:circuit, name)
      and result[0].shelters == @members.keys()
  }

  claim every id, member in @members {
    if @repair_opened_at is none and member.repair_opened_at is some(opened_at) {
      any outage in result {
        outage.fault == Fault(:power, id)
          and outage.shelters == [id]
          and outage.opened_at == opened_at
      }
    }
  }

  // Otherwise there's nothing but those, once each.
  claim if @repair_opened_at is none {
    (every outage in result {
      outage.fault.kind is :power and outage.shelters == [outage.fault.owner]
    })
      and every id: Text {
        result.count(outage => outage.fault.owner == id)
          <= if @members.get(id)?.repair_opened_at is none { 0 } else { 1 }
      }
  }

  if @repair_opened_at is some(opened_at) {
    shelters = @members.keys()
    return [Outage { fault: Fault(:circuit, name), shelters, counted: shelters, opened_at }]
  }

  @members.filter_map((id, member) => own_outage(id, try member.repair_opened_at))
}

// The repairs that a report from this shelter closes: its own, and then the circuit's. That leaves
// out the hours of shelters with their own repairs, since those keep them.
pub fn Circuit.closed_by(self, name: Str, id: Str) -> List<Outage> {
  // No shelter's hours are in both.
  claim every other: Text { result.count(outage => outage.counted.has(other)) <= 1 }

  var closed = List<Outage>()
  if @members.get(id)?.repair_opened_at is some(opened_at) {
    closed.push(own_outage(id, opened_at))
  }

  if @repair_opened_at is some(opened_at) {
    shelters = @members.keys()
    counted = shelters.filter(other => @members[other].repair_opened_at is none)
    closed.push(Outage { fault: Fault(:circuit, name), shelters, counted, opened_at })
  }

  closed
}

// A shelter brings its silence with it, but not its repair.
pub fn Circuit.join(edit self, id: Str, member: Member, now: Moment) {
  claim @check_at == now

  @members[id] = Member { ..member, repair_opened_at: none }
  @check_at = now
}

pub fn Circuit.leave(edit self, id: Str, now: Moment) -> Member? {
  claim @check_at == now

  @check_at = now
  @members.swap_remove(id)
}

// Takes in a shelter's report, whatever the clock has read before.
pub fn Circuit.hear(edit self, id: Str, silent_after: Duration, now: Moment) {
  claim @is_watched(silent_after, now)

  @rewind(now)
  @close_repairs(id, silent_after, now)
}

// Looks for silence since the server `started`, whatever the clock has read before.
pub fn Circuit.check(edit self, silent_after: Duration, started: Moment, now: Moment) {
  claim @is_watched(silent_after, now)

  @rewind(now)
  @open_repairs(silent_after, min(started, now), now)
}

// Once the clock has been set back, silence that would count from a time still to come counts from
// now. A shelter's own repair stays as it is.
fn Circuit.rewind(edit self, now: Moment) {
  claim @restored_at == min(old @restored_at, now) and @counts_from_the_past(now)
  claim @repair_opened_at == old @repair_opened_at and @members.size == (old @members).size
  claim every id: Text { @members.has(id) == (old @members).has(id) }
  claim every id, was in old @members {
    @members.get(id) is some(member)
      and if was.repair_opened_at is none {
        member.repair_opened_at is none
          and member.quiet_since == min(was.quiet_since, now)
          and member.dark_since() == min(was.dark_since(), now)
      } else {
        member == was
      }
  }

  @restored_at = min(@restored_at, now)
  for _, edit member in @members {
    if member.repair_opened_at is not none { continue }
    member.quiet_since = min(member.quiet_since, now)
    member.recorded_until = member.recorded_until.map(until => min(until, now))
  }
}

// A report shows that the shelter has power, and so has its circuit.
fn Circuit.close_repairs(edit self, id: Str, silent_after: Duration, now: Moment) {
  claim @repair_opened_at is none and @members.get(id) == Member { quiet_since: now }

  // The others' silence is counted afresh only when the circuit comes back.
  claim @restored_at == if old @repair_opened_at is none { old @restored_at } else { now }

  // A check is due by the time that this shelter could be silent, and none is put off.
  claim @check_at is some(due) and due <= now + silent_after and due <= (old @check_at else due)
  claim if (old self).counts_from_the_past(now) { @is_watched(silent_after, now) }
  claim keeps_the_others(old self, self, id)
  claim counts_silence_once(old self, self, id, now)

  if @repair_opened_at is not none {
    @repair_opened_at = none
    @restored_at = now
    for _, edit member in @members {
      if member.repair_opened_at is none { member.recorded_until = max(member.dark_since(), now) }
    }
  }

  @members[id] = Member { quiet_since: now }
  deadline = now + silent_after
  @check_at = min(@check_at else deadline, deadline)
}

// Opens the repairs that silence calls for. A shelter isn't blamed for the time before the server
// `started`, or before its circuit came back. The terms of its claims are in circuit_spec.stet.
fn Circuit.open_repairs(edit self, silent_after: Duration, started: Moment, now: Moment) {
  require silent_after > 0s
  spec check = Check { before: old self, silent_after, started, now }
  claim if check.are_all_silent() { @repair_opened_at is not none }
  claim if old @repair_opened_at is none {
    (@repair_opened_at is not none) == check.finds_it_down()
  }

  claim if check.went_quiet_together() { check.opens_no_power_repair(self) }
  claim if check.are_at_worst_late() { check.changes_no_repair(self) }
  claim check.overlooks_nobody(self)
  claim check.keeps_power_repairs(self)
  claim check.spares_those_just_heard(self)
  claim check.is_due_again_in_time(self)
  claim check.is_not_due_at_once(self)
  claim if (old self).counts_from_the_past(now) and started <= now {
    @is_watched(silent_after, now)
  }

  @check_at = none
  if @repair_opened_at is not none { return }
  from = max(started, @restored_at)

  if is_down(@members, silent_after, from, now) {
    @repair_opened_at = now
    return
  }

  for _, edit member in @members {
    if member.repair_opened_at is none and member.quiet_for(from, now) >= silent_after {
      member.repair_opened_at = now
    }
  }

  @check_at = next_deadline(@members, silent_after, from)
}

// One with a repair is known to be silent, whatever the clock read when it was last heard from.
fn Member.counts_from(self, from: Moment) -> Moment {
  if @repair_opened_at is none { max(@quiet_since, from) } else { from }
}

fn Member.quiet_for(self, from: Moment, now: Moment) -> Duration { now - @counts_from(from) }

// The members whose silence would be news. If each has a repair of its own, they're all still
// watched, or they would never become one repair.
fn watched(members: Map<Text, Member>) -> List<Member> {
  unlisted = members.values().filter(member => member.repair_opened_at is none)
  if unlisted.is_empty() { members.values() } else { unlisted }
}

// Controllers report at different moments, so they don't all reach `silent_after` together. When
// the first does, it's enough that the others are half way there.
fn is_down(members: Map<Text, Member>, silent_after: Duration, from: Moment, now: Moment) -> Bool {
  watched(members).any(member => member.quiet_for(from, now) >= silent_after)
    and members.all((_, member) => {
      member.repair_opened_at is not none or member.quiet_for(from, now) >= silent_after / 2
    })
}

fn next_deadline(members: Map<Text, Member>, silent_after: Duration, from: Moment) -> Moment? {
  watched(members).map(member => member.counts_from(from) + silent_after).min()
}
