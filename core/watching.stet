// Who watches whom. ending.stet sends the notices when a process dies.
//
// A watch lasts until its notice is received, so that watching again meanwhile adds no second one.
// The two usual kinds need no hashing: a supervisor's, which is its child's only one, and a
// caller's, which is the newest that it has.

part of scheduler

// A process that's watched by `one` other is alone in knowing it. That watcher may have died since,
// and then counts as nobody. Each of `many` is alive, and knows its own position in the list.
type Watchers = nobody | one(Pid) | many(Box<Crowd>)

type Crowd { slots: List<u32> = [], room: Room = Room.new() }

// A watcher's position among the `many` of the process in a slot.
type Listing { target: u32 = no_slot, position: u32 = 0 }

// They're by watcher.
type OlderListings = Map<u32, Listings>

// The positions are by target.
type Listings { positions: Map<u32, u32> = Map(), room: Room = Room.new() }

type Watches {
  // There's one for each slot.
  watchers: List<Watchers> = [],

  // A process keeps its newest listing itself. The others are here.
  older: OlderListings = Map(),
}

internal fn Scheduler.add_watch(edit self, watcher: Pid, target: Pid) {
  spec had_notice = (old self).notice_at(watcher.slot, target) is not none

  // Unless its notice is waiting, a live target is then watched, and a dead one gives a notice.
  claim if had_notice or @is_alive(target) {
    @keeps_mail(old self)
  } else {
    @was_told(old self, watcher.slot, target)
  }

  claim if not had_notice and @is_alive(watcher) and @is_alive(target) {
    @is_watching(watcher, target.slot)
  }

  // A dead target is never taken for the process that now has its slot.
  claim @is_alive(target) or @keeps_watches(old self)
  claim @keeps_other_watches(old self, watcher, target.slot)
  claim @keeps_lives(old self) and @keeps_other_mail(old self, watcher.slot)

  if @notice_position(watcher.slot, target) is not none { return }
  if not @is_alive(target) {
    reason = @store.word_of(Value.of_text("no_process"))
    @notify(watcher, target, reason)
    return @store.release(reason)
  }

  if @watches.watchers[target.slot] is :many(_) {
    if not @is_listed(watcher.slot, target.slot) { @list(watcher.slot, target.slot) }
  } else if @watches.watchers[target.slot] is :one(first) and @is_alive(first) {
    if first.slot == watcher.slot { return }
    @watches.watchers[target.slot] = :many(Box.of(Crowd {}))
    @list(first.slot, target.slot)
    @list(watcher.slot, target.slot)
  } else {
    @watches.watchers[target.slot] = :one(watcher)
  }
}

// This may remove a letter, so the watcher mustn't be in the middle of a receive.
internal fn Scheduler.remove_watch(edit self, watcher: Pid, target: Pid) {
  spec had_notice = (old self).notice_at(watcher.slot, target) is not none

  claim if not had_notice and @is_alive(target) { not @is_watching(watcher, target.slot) }

  // The target's notice goes, and no other mail does.
  claim if had_notice {
    @mail(watcher.slot) == (old self).mail_without_notice(watcher.slot, target)
  } else {
    @keeps_mail(old self)
  }

  claim @is_alive(target) or @keeps_watches(old self)
  claim @keeps_other_watches(old self, watcher, target.slot)
  claim @keeps_lives(old self) and @keeps_other_mail(old self, watcher.slot)

  if @notice_position(watcher.slot, target) is some(position) {
    @store.release(@mailboxes[@processes[watcher.slot].mailbox].remove(position, @store))
  } else if @is_alive(target) {
    if @watches.watchers[target.slot] is :one(only) and only == watcher {
      @watches.watchers[target.slot] = :nobody
    } else {
      @unlist(watcher.slot, target.slot)
    }
  }
}

// A process that watches itself stays in its own list, so the others keep their order.
inline fn Scheduler.leave_lists(edit self, watcher: u32) {
  claim @keeps_lives(old self) and @keeps_mail(old self) and @keeps_lone_watchers(old self)
  claim every slot: u32 { @keeps_notices(old self, slot) }
  claim every other: u32 {
    every target: u32 {
      @has_listing(other, target)
        == ((old self).has_listing(other, target) and (other != watcher or target == watcher))
    }
  }

  newest = @processes[watcher].newest_listing.target
  if newest != no_slot and newest != watcher { @unlist(watcher, newest) }
  if not @processes[watcher].has_older_listings { return }
  targets = @watches.older[watcher].positions.keys()
  for done, target in targets {
    invariant @keeps_lives(old self) and @keeps_mail(old self) and @keeps_lone_watchers(old self)
    invariant every slot: u32 { @keeps_notices(old self, slot) }
    invariant every other: u32 {
      every each: u32 {
        if other != watcher or each == watcher {
          @has_listing(other, each) == (old self).has_listing(other, each)
        }
      }
    }

    invariant every each: u32 {
      if each != watcher and @has_listing(watcher, each) {
        any at in done..targets.size { targets[at] == each }
      }
    }

    if target != watcher { @unlist(watcher, target) }
  }
}

inline fn Scheduler.take_watchers(edit self, target: u32) -> Watchers {
  claim @keeps_lives(old self) and @keeps_mail(old self)
  claim every slot: u32 { @keeps_notices(old self, slot) }
  claim target < @processes.size and result == (old @watches.watchers)[target]
  claim @watches.watchers == (old @watches.watchers).with_item_at(target, :nobody)
  claim every watcher: u32 {
    every each: u32 {
      @has_listing(watcher, each) == ((old self).has_listing(watcher, each) and each != target)
    }
  }

  watchers = replace(edit @watches.watchers[target], :nobody)
  if watchers is :many(crowd) {
    for done, slot in crowd.slots {
      invariant differ_in_listings(@processes, old @processes)
        and records_are_sound(@processes, @watches.older)
      invariant every watcher: u32 {
        every each: u32 {
          was = listing(old @processes, old @watches.older, watcher, each)
          listing(@processes, @watches.older, watcher, each)
            == if each == target and was is some(at) and at < done { none } else { was }
        }
      }

      forget_listing(edit @processes, edit @watches.older, slot, target)
    }
  }

  watchers
}

fn Scheduler.is_listed(self, watcher: u32, target: u32) -> Bool {
  process = @processes[watcher]
  process.newest_listing.target == target
    or (process.has_older_listings and @watches.older[watcher].positions.has(target))
}

inline fn Scheduler.list(edit self, watcher: u32, target: u32) {
  proved require not @has_listing(watcher, target)
  claim @has_listing(watcher, target) and @changes_one_listing(old self, watcher, target)

  edit process = @processes[watcher]
  edit slots = @watches.many(target).slots
  displaced = replace(edit process.newest_listing, Listing { target, position: u32(slots.size) })
  slots.push(watcher)
  if displaced.target != no_slot {
    @watches.older.get_or_insert(watcher, Listings {}).positions[displaced.target] =
      displaced.position
    process.has_older_listings = true
  }
}

// Takes a watcher out of its target's list, if it's there, and moves the last one into the gap.
inline fn Scheduler.unlist(edit self, watcher: u32, target: u32) {
  proved require target != no_slot
  claim not @has_listing(watcher, target) and @changes_one_listing(old self, watcher, target)
  claim every slot: u32 { @keeps_notices(old self, slot) }

  position = forget_listing(edit @processes, edit @watches.older, watcher, target) else return
  edit crowd = @watches.many(target)
  had = crowd.slots.size
  crowd.slots.swap_remove(position)
  if crowd.room.note_removal(had, crowd.slots.size) { crowd.slots.shrink_to_fit() }
  moved = copy crowd.slots.get(position) else return
  move_listing(edit @processes, edit @watches.older, moved, Listing { target, position })
}

// These two change only a watcher's own record of a listing.
inline fn move_listing(
  edit processes: [Process],
  edit older: OlderListings,
  watcher: u32,
  to: Listing,
) {
  proved require records_are_sound(processes, older)
    and listing(processes, older, watcher, to.target) is not none
  claim records_are_sound(processes, older) and differ_in_listings(processes, old processes)
  claim listing(processes, older, watcher, to.target) == to.position
  claim every other: u32 {
    every each: u32 {
      (other, each) == (watcher, to.target)
        or listing(processes, older, other, each) == listing(old processes, old older, other, each)
    }
  }

  edit newest = processes[watcher].newest_listing
  if newest.target == to.target {
    newest = to
  } else {
    older[watcher].positions[to.target] = to.position
  }
}

// Returns the position that it had.
inline fn forget_listing(
  edit processes: [Process],
  edit older: OlderListings,
  watcher: u32,
  target: u32,
) -> ignorable u32? {
  proved require records_are_sound(processes, older) and target != no_slot
  claim records_are_sound(processes, older) and differ_in_listings(processes, old processes)
  claim result == listing(old processes, old older, watcher, target)
    and listing(processes, older, watcher, target) is none
  claim every other: u32 {
    every each: u32 {
      (other, each) == (watcher, target)
        or listing(processes, older, other, each) == listing(old processes, old older, other, each)
    }
  }

  edit process = processes[watcher]
  if process.newest_listing.target == target {
    return replace(edit process.newest_listing, Listing {}).position
  }

  if not process.has_older_listings { return none }
  edit listings = older[watcher]
  had = listings.positions.size
  position = try listings.positions.swap_remove(target)
  if listings.positions.is_empty() {
    older.swap_remove(watcher)
    process.has_older_listings = false
  } else if listings.room.note_removal(had, listings.positions.size) {
    listings.positions.shrink_to_fit()
  }

  position
}

inline fn Watches.many(self, target: u32) -> edit Crowd {
  if edit @watchers[target] is :many(crowd) { return crowd.value }
  panic("a listing's target has a list")
}
