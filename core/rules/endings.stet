// The terms for what an ending leaves. Each says one of three things: who died, what the survivors
// keep and are told, or the order that they're told in. A death and a dismissal only differ in the
// first.

part of scheduler

// Whether just a process and all that it owned have died, and their watchers were told in order.
spec fn Scheduler.has_ended_family(self, before: Scheduler, first: Pid) -> Bool {
  @has_emptied_family(before, first.slot)
    and @has_only_ended(before)
    and @has_told_in_order(before, first)
}

// Who died.

spec fn Scheduler.has_emptied_family(self, before: Scheduler, first: u32) -> Bool {
  every slot: u32 {
    @has_emptied(before, slot) == before.families.is_in_family(slot, first)
  }
}

// Whether each that has died was below a process, and was its helper or has lost its own owner.
spec fn Scheduler.has_only_ended_below(self, before: Scheduler, top: u32) -> Bool {
  every slot: u32 {
    if @has_emptied(before, slot) {
      before.families.is_below(slot, top)
        and before.families.owner(slot) is some(owner)
        and (owner == top or @has_emptied(before, owner))
    }
  }
}

// What the survivors keep, and are told.

// Whether some have died, and the survivors have been told, and have lost nothing else.
spec fn Scheduler.has_only_ended(self, before: Scheduler) -> Bool {
  @keeps_owners(before) and @keeps_live_watches(before) and @has_added_notices(before)
}

// Whether the survivors watch what they did, except for the processes that have died.
spec fn Scheduler.keeps_live_watches(self, before: Scheduler) -> Bool {
  every watcher: Pid {
    every target: u32 {
      if @is_alive(watcher) {
        @is_watching(watcher, target)
          == (before.is_watching(watcher, target) and not @has_emptied(before, target))
      }
    }
  }
}

// Whether each survivor has a notice of each death that it was watching for, behind the notices
// that it had. One that was watching for none has no new mail.
spec fn Scheduler.has_added_notices(self, before: Scheduler) -> Bool {
  every watcher: Pid {
    if @is_alive(watcher) {
      @keeps_notices(before, watcher.slot)
        and (every dead: Pid {
          if @has_lost(before, watcher, dead) { @has_newer_notice(before, watcher.slot, dead) }
        })
        and (@mail(watcher.slot) == before.mail(watcher.slot)
          or any dead: Pid { @has_lost(before, watcher, dead) })
    }
  }
}

// Whether a process that was watched has died.
spec fn Scheduler.has_lost(self, before: Scheduler, watcher: Pid, dead: Pid) -> Bool {
  before.is_alive(dead) and not @is_alive(dead) and before.is_watching(watcher, dead.slot)
}

// The order.

// Whether each survivor's new notices are in the order that the first's family has to end in.
spec fn Scheduler.has_told_in_order(self, before: Scheduler, first: Pid) -> Bool {
  every watcher: Pid {
    if @is_alive(watcher) { @has_heard_in_order(before, watcher, first) }
  }
}

// The same, for one watcher.
spec fn Scheduler.has_heard_in_order(self, before: Scheduler, watcher: Pid, first: Pid) -> Bool {
  every dead: Pid {
    every next: Pid {
      if @has_lost(before, watcher, dead)
          and @has_lost(before, watcher, next)
          and before.families.ends_before(dead.slot, next.slot, first.slot) {
        @notice_at(watcher.slot, dead) is some(at)
          and @notice_at(watcher.slot, next) is some(later)
          and at < later
      }
    }
  }
}
