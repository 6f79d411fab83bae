// The terms that the claims about a circuit are stated in. None of this runs, and it works out
// silence for itself, apart from the code that it checks.
part of circuit

// No silence that has yet to be listed is counted from a time still to come.
spec fn Circuit.counts_from_the_past(self, now: Moment) -> Bool {
  @restored_at <= now and every _, member in @members {
    member.repair_opened_at is not none
      or (member.quiet_since <= now and member.dark_since() <= now)
  }
}

// That holds, and the next check is at most `silent_after` away.
pub spec fn Circuit.is_watched(self, silent_after: Duration, now: Moment) -> Bool {
  @counts_from_the_past(now)
    and (@repair_opened_at is not none
      or @members.size == 0
      or (@check_at is some(due) and due <= now + silent_after))
}

// After a report from `id`, no shelter has come or gone, and the others keep their silence and
// their own repairs.
spec fn keeps_the_others(before: Circuit, after: Circuit, id: Str) -> Bool {
  (every other: Text {
    after.members.has(other) == (before.members.has(other) or other == id)
  })
    and every other, was in before.members {
      other == id
        or (after.members.get(other) is some(member)
          and member.quiet_since == was.quiet_since
          and member.repair_opened_at == was.repair_opened_at
          and (member == was or was.repair_opened_at is none))
    }
}

// Silence that the closed repairs count is never counted again, and the rest isn't lost.
spec fn counts_silence_once(before: Circuit, after: Circuit, id: Str, now: Moment) -> Bool {
  every name: Text {
    every other, was in before.members {
      after.members.get(other) is some(member)
        and member.dark_since()
          == if other == id {
            now
          } else if before.closed_by(name, id).any(outage => outage.counted.has(other)) {
            max(was.dark_since(), now)
          } else {
            was.dark_since()
          }
    }
  }
}

// One check of a circuit, and what it was given.
spec data Check { before: Circuit, silent_after: Duration, started: Moment, now: Moment }

spec fn Member.has_repair(self) -> Bool { @repair_opened_at is not none }

// Silence is counted afresh when the server starts, and when the circuit comes back.
spec fn Check.counted_from(self) -> Moment { max(@started, @before.restored_at) }

spec fn Check.quiet_from(self, member: Member) -> Moment {
  max(member.quiet_since, @counted_from())
}

spec fn Check.is_silent(self, member: Member) -> Bool {
  @now - @quiet_from(member) >= @silent_after
}

spec fn Check.are_all_silent(self) -> Bool {
  @before.members.size > 0 and every _, member in @before.members { @is_silent(member) }
}

spec fn Check.all_have_repairs(self) -> Bool {
  every _, member in @before.members { member.has_repair() }
}

// A shelter has newly fallen silent, or each has its own repair already, and those that have none
// have been quiet for half as long.
spec fn Check.finds_it_down(self) -> Bool {
  has_news = if @all_have_repairs() {
    @before.members.size > 0 and @now - @counted_from() >= @silent_after
  } else {
    any _, member in @before.members { not member.has_repair() and @is_silent(member) }
  }

  has_news and every _, member in @before.members {
    member.has_repair() or @now - @quiet_from(member) >= @silent_after / 2
  }
}

// The shelters that have no repair went quiet at about the same time.
spec fn Check.went_quiet_together(self) -> Bool {
  every _, a in @before.members {
    every _, b in @before.members {
      a.has_repair() or b.has_repair() or a.quiet_since - b.quiet_since <= @silent_after / 2
    }
  }
}

spec fn Check.opens_no_power_repair(self, after: Circuit) -> Bool {
  every id, member in after.members {
    not member.has_repair() or @before.members.get(id)?.repair_opened_at is not none
  }
}

// Some shelters have no repair, and each of those has been heard from within `silent_after`.
spec fn Check.are_at_worst_late(self) -> Bool {
  not @all_have_repairs() and every _, was in @before.members {
    was.has_repair() or @now - was.quiet_since < @silent_after
  }
}

spec fn Check.changes_no_repair(self, after: Circuit) -> Bool {
  after.repair_opened_at == @before.repair_opened_at
    and every id, was in @before.members { after.members.get(id) == was }
}

// Each shelter keeps its silence, and a silent one has its own repair or its circuit's.
spec fn Check.overlooks_nobody(self, after: Circuit) -> Bool {
  every id, was in @before.members {
    after.members.get(id) is some(member)
      and member.quiet_since == was.quiet_since
      and if @is_silent(was) { after.repair_opened_at is not none or member.has_repair() }
  }
}

// A shelter's own repair is kept as it is, even if the circuit's opens.
spec fn Check.keeps_power_repairs(self, after: Circuit) -> Bool {
  every id, was in @before.members {
    if was.has_repair() { after.members.get(id) == was }
  }
}

// Nobody is sent to a shelter, or a circuit, that has just been heard from.
spec fn Check.spares_those_just_heard(self, after: Circuit) -> Bool {
  every id, was in @before.members {
    if not was.has_repair() and @now - was.quiet_since < @silent_after / 2 {
      after.members.get(id)?.repair_opened_at is none
        and after.repair_opened_at == @before.repair_opened_at
    }
  }
}

// Until the circuit has a repair, another check is due by the time that all of its shelters could
// be silent, and by the time that any could need a repair of its own.
spec fn Check.is_due_again_in_time(self, after: Circuit) -> Bool {
  if @before.members.size > 0 and after.repair_opened_at is none {
    after.check_at is some(due)
      and (any _, member in after.members { due <= @quiet_from(member) + @silent_after })
      and every _, member in after.members {
        member.has_repair() or due <= @quiet_from(member) + @silent_after
      }
  }
}

// The next check is later, unless the clock has reached the last moment that it can hold.
spec fn Check.is_not_due_at_once(self, after: Circuit) -> Bool {
  if after.check_at is some(due) and @now < @now + @silent_after { @now < due }
}
