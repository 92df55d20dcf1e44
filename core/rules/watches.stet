// The terms for who watches whom, and then for the records that say so.

part of scheduler

// A watch is recorded in one of two ways: as the target's lone watcher, or by a listing.
spec fn Scheduler.is_watching(self, watcher: Pid, target: u32) -> Bool {
  @lone_watcher(target) == watcher or @has_listing(watcher.slot, target)
}

spec fn Scheduler.keeps_watches(self, before: Scheduler) -> Bool {
  identical(@watches, before.watches)
    and @processes.size == before.processes.size
    and every slot, process in @processes {
      process.newest_listing == before.processes[slot].newest_listing
    }
}

// Whether every live process watches what it did, but for one watch.
spec fn Scheduler.keeps_other_watches(self, before: Scheduler, watcher: Pid, target: u32) -> Bool {
  every other: Pid {
    every each: u32 {
      if before.is_alive(other) and (other.slot != watcher.slot or each != target) {
        @is_watching(other, each) == before.is_watching(other, each)
      }
    }
  }
}

spec fn Scheduler.lone_watcher(self, target: u32) -> Pid? {
  if @watches.watchers.get(target) is some(:one(watcher)) { watcher } else { none }
}

spec fn Scheduler.keeps_lone_watchers(self, before: Scheduler) -> Bool {
  every target: u32 { @lone_watcher(target) == before.lone_watcher(target) }
}

spec fn Scheduler.has_listing(self, watcher: u32, target: u32) -> Bool {
  listing(@processes, @watches.older, watcher, target) is not none
}

// Whether nothing has changed in lives, mail or watches, but perhaps this one listing.
spec fn Scheduler.changes_one_listing(self, before: Scheduler, watcher: u32, target: u32) -> Bool {
  @keeps_lives(before)
    and @keeps_mail(before)
    and @keeps_lone_watchers(before)
    and every other: u32 {
      every each: u32 {
        (other, each) == (watcher, target)
          or @has_listing(other, each) == before.has_listing(other, each)
      }
    }
}

// Where a watcher's own record says that it is in a target's list.
spec fn listing(processes: [Process], older: OlderListings, watcher: u32, target: u32) -> u32? {
  newest = (try processes.get(watcher)).newest_listing
  if target == no_slot { return none }
  if newest.target == target {
    newest.position
  } else {
    (try older.get(watcher)).positions.get(target)
  }
}

// Whether they differ in nothing else that the claims speak of.
spec fn differ_in_listings(processes: [Process], before: [Process]) -> Bool {
  processes.size == before.size and every slot, process in processes {
    was = before[slot]
    process.generation == was.generation
      and process.state == was.state
      and process.letter == was.letter
      and process.mailbox == was.mailbox
  }
}

// Each process knows whether it has older listings, and its newest isn't among them.
spec fn records_are_sound(processes: [Process], older: OlderListings) -> Bool {
  every watcher: u32 {
    if older.get(watcher) is some(Listings { positions, .. }) {
      watcher < processes.size
        and processes[watcher].has_older_listings
        and not positions.is_empty()
        and not positions.has(no_slot)
        and not positions.has(processes[watcher].newest_listing.target)
    } else {
      watcher >= processes.size or not processes[watcher].has_older_listings
    }
  }
}

spec fn Watches.list_of(self, target: u32) -> [u32] {
  if @watchers.get(target) is some(:many(crowd)) { crowd.slots } else { [] }
}

// These two say that the targets' lists and the watchers' listings agree, each way.
spec fn lists_have_listings(watches: Watches, processes: [Process]) -> Bool {
  every target: u32 {
    every at, watcher in watches.list_of(target) {
      listing(processes, watches.older, watcher, target) is some(position) and position == at
    }
  }
}

spec fn listings_are_in_lists(watches: Watches, processes: [Process]) -> Bool {
  every watcher: u32 {
    every target: u32 {
      if listing(processes, watches.older, watcher, target) is some(at) {
        watches.list_of(target).get(at) == watcher
      }
    }
  }
}
