// The steps of the proof of `Scheduler.dismiss`. Each takes the scheduler as it was `before` the
// dismissal, as it was just `earlier` than one branch's end, or as it is `now`.

part of scheduler

spec fn Scheduler.has_emptied_family(self, before: Scheduler, first: u32) -> Bool {
  every slot: u32 {
    @has_emptied(before, slot) == before.families.is_in_family(slot, first)
  }
}

// Restates what `end_family` claims, by slots.
proof fn a_family_has_ended(earlier: Scheduler, now: Scheduler, first: Pid) {
  require earlier.is_alive(first) and now.has_ended_family(earlier, first)
  require now.has_ended_watches(earlier, first) and now.has_added_notices(earlier)
  require every slot: u32 {
    now.families.owner(slot) is none
      or now.families.given_at(slot) == earlier.families.given_at(slot)
  }

  claim now.has_only_ended(earlier) and now.has_emptied_family(earlier, first.slot)

  prove every slot: u32 {
    if is_occupied(now.processes, slot) {
      earlier.is_alive(now.pid_in(slot))
        and not earlier.families.is_in_family(slot, first.slot)
        and now.families.owner(slot) == earlier.families.owner(slot)
    }
  }

  prove every slot: u32 {
    now.has_emptied(earlier, slot) == earlier.families.is_in_family(slot, first.slot)
  } by {
    prove if is_occupied(earlier.processes, slot) { earlier.is_alive(earlier.pid_in(slot)) }
  }
}

proof fn deaths_add_up(before: Scheduler, earlier: Scheduler, now: Scheduler) {
  require earlier.has_only_ended(before) and now.has_only_ended(earlier)
  claim now.has_only_ended(before)

  prove every pid: Pid {
    if now.is_alive(pid) { earlier.is_alive(pid) }
  }

  prove every watcher: Pid {
    every dead: Pid {
      if now.is_alive(watcher) {
        now.has_lost(before, watcher, dead)
          == (earlier.has_lost(before, watcher, dead) or now.has_lost(earlier, watcher, dead))
      }
    }
  }
}

proof fn one_more_branch(
  before: Scheduler,
  earlier: Scheduler,
  now: Scheduler,
  first: Pid,
  top: Pid,
) {
  require earlier.keeps_owners(before) and earlier.has_only_ended_below(before, top.slot)
  require now.keeps_owners(earlier) and now.has_emptied_family(earlier, first.slot)
  require earlier.families.is_helper(first.slot, top.slot)
  claim now.has_only_ended_below(before, top.slot)

  a_branch_is_below(earlier.families, before.families, first.slot, top.slot)
}

proof fn branches_are_heard_in_order(
  before: Scheduler,
  earlier: Scheduler,
  now: Scheduler,
  first: Pid,
  top: Pid,
) {
  require earlier.has_only_ended(before) and earlier.has_only_ended_below(before, top.slot)
  require now.has_only_ended(earlier) and now.has_only_ended_below(before, top.slot)
  require now.has_emptied_family(earlier, first.slot) and now.has_told_of_family(earlier, first)
  require earlier.families.is_helper(first.slot, top.slot)
  require every watcher: Pid {
    if earlier.is_alive(watcher) { earlier.has_heard_in_order(before, watcher, top) }
  }

  // Just the helpers that are newer than the first had ended.
  require every other: u32 {
    if before.families.is_helper(other, top.slot) and other != first.slot {
      is_occupied(earlier.processes, other)
        == (before.families.given_at(other) < before.families.given_at(first.slot))
    }
  }

  claim every watcher: Pid {
    if now.is_alive(top) and now.is_alive(watcher) { now.has_heard_in_order(before, watcher, top) }
  }

  a_branch_is_below(earlier.families, before.families, first.slot, top.slot)
  prove every dead: u32 {
    every next: u32 {
      if now.is_alive(top)
          and now.has_emptied(earlier, dead)
          and now.has_emptied(before, next)
          and before.families.ends_before(dead, next, top.slot) {
        now.has_emptied(earlier, next) and earlier.families.ends_before(dead, next, first.slot)
      }
    }
  }

  prove every pid: Pid {
    if now.is_alive(pid) { earlier.is_alive(pid) }
  }

  prove every pid: Pid {
    if earlier.is_alive(pid) { before.is_alive(pid) }
  }

  prove every watcher: Pid {
    every dead: Pid {
      if now.is_alive(watcher) {
        now.has_lost(before, watcher, dead)
          == (earlier.has_lost(before, watcher, dead) or now.has_lost(earlier, watcher, dead))
      }
    }
  }
}

proof fn all_below_have_ended(before: Scheduler, now: Scheduler, top: Pid) {
  require now.keeps_owners(before) and now.has_only_ended_below(before, top.slot)
  require every slot: u32 { not now.families.is_helper(slot, top.slot) }
  claim every pid: Pid {
    now.is_alive(pid) == (before.is_alive(pid) and not before.families.is_below(pid.slot, top.slot))
  }

  none_is_left_below(now.families, before.families, top.slot)
}
