// The steps of the proofs of `end_family` and `dismiss`. Each takes the scheduler as it was
// `before` the call, as it was just `earlier` than the latest process or branch ended, or as it is
// `now`.

part of scheduler

proof fn deaths_add_up(before: Scheduler, earlier: Scheduler, now: Scheduler) {
  require earlier.has_only_ended(before) and now.has_only_ended(earlier)
  claim now.has_only_ended(before)

  prove every pid: Pid {
    if now.is_alive(pid) { earlier.is_alive(pid) }
  }

  prove every watcher: Pid {
    every dead: Pid {
      if now.is_alive(watcher) {
        now.has_lost(before, watcher, dead)
          == (earlier.has_lost(before, watcher, dead) or now.has_lost(earlier, watcher, dead))
      }
    }
  }
}

proof fn one_more_in_order(
  before: Scheduler,
  earlier: Scheduler,
  now: Scheduler,
  slot: u32,
  first: Pid,
) {
  require earlier.keeps_live_watches(before) and earlier.has_added_notices(before)
  require earlier.has_told_in_order(before, first) and now.has_only_ended(earlier)
  require every pid: Pid {
    if earlier.is_alive(pid) { before.is_alive(pid) }
  }

  require every other: u32 { now.has_emptied(earlier, other) == (other == slot) }
  require every other: Pid {
    if before.is_alive(other) and not earlier.is_alive(other) {
      not before.families.ends_before(slot, other.slot, first.slot)
    }
  }

  claim now.has_told_in_order(before, first)

  prove every pid: Pid {
    now.is_alive(pid) == (earlier.is_alive(pid) and pid.slot != slot)
  }

  prove every watcher: Pid {
    every dead: Pid {
      if now.is_alive(watcher) {
        now.has_lost(before, watcher, dead)
          == (earlier.has_lost(before, watcher, dead) or now.has_lost(earlier, watcher, dead))
      }
    }
  }
}

proof fn one_more_branch(
  before: Scheduler,
  earlier: Scheduler,
  now: Scheduler,
  first: Pid,
  top: Pid,
) {
  require earlier.keeps_owners(before) and earlier.has_only_ended_below(before, top.slot)
  require now.keeps_owners(earlier) and now.has_emptied_family(earlier, first.slot)
  require earlier.families.is_helper(first.slot, top.slot)
  claim now.has_only_ended_below(before, top.slot)

  a_branch_is_below(earlier.families, before.families, first.slot, top.slot)
}

proof fn branches_are_heard_in_order(
  before: Scheduler,
  earlier: Scheduler,
  now: Scheduler,
  first: Pid,
  top: Pid,
) {
  require earlier.has_only_ended(before) and earlier.has_only_ended_below(before, top.slot)
  require now.has_ended_family(earlier, first) and now.has_only_ended_below(before, top.slot)
  require earlier.families.is_helper(first.slot, top.slot)
  require earlier.has_told_in_order(before, top)

  // Just the helpers that are newer than the first had ended.
  require every other: u32 {
    if before.families.is_helper(other, top.slot) and other != first.slot {
      is_occupied(earlier.processes, other)
        == (before.families.given_at(other) < before.families.given_at(first.slot))
    }
  }

  claim if now.is_alive(top) { now.has_told_in_order(before, top) }

  prove every dead: u32 {
    every next: u32 {
      if now.is_alive(top)
          and now.has_emptied(earlier, dead)
          and now.has_emptied(before, next)
          and before.families.ends_before(dead, next, top.slot) {
        now.has_emptied(earlier, next) and earlier.families.ends_before(dead, next, first.slot)
      }
    }
  }

  prove every pid: Pid {
    if now.is_alive(pid) { earlier.is_alive(pid) }
  }

  prove every watcher: Pid {
    every dead: Pid {
      if now.is_alive(watcher) {
        now.has_lost(before, watcher, dead)
          == (earlier.has_lost(before, watcher, dead) or now.has_lost(earlier, watcher, dead))
      }
    }
  }
}

proof fn all_below_have_ended(before: Scheduler, now: Scheduler, top: Pid) {
  require now.keeps_owners(before) and now.has_only_ended_below(before, top.slot)
  require every slot: u32 { not now.families.is_helper(slot, top.slot) }
  claim every pid: Pid {
    now.is_alive(pid) == (before.is_alive(pid) and not before.families.is_below(pid.slot, top.slot))
  }

  none_is_left_below(now.families, before.families, top.slot)
}
