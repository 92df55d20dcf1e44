// Who watches whom, and what happens when a process dies.
//
// A watch lasts until its notice is received, so that watching again meanwhile adds no second one.
// The two usual kinds need no hashing: a supervisor's, which is its child's only one, and a
// caller's, which is the newest that it has.

part of scheduler

// A process that's watched by `one` other is alone in knowing it. That watcher may have died since,
// and then counts as nobody. Each of `many` is alive, and knows its own position in the list.
type Watchers = nobody | one(Pid) | many(Box<List<u32>>)

// A watcher's position among the `many` of the process in a slot.
type Listing { target: u32 = no_slot, position: u32 = 0 }

type Watches {
  // There's one for each slot.
  watchers: List<Watchers> = [],

  // A process keeps its newest listing itself. The others are here, by watcher and then by target.
  older: Map<u32, Map<u32, u32>> = Map(),
}

internal fn Scheduler.add_watch(edit self, watcher: Pid, target: Pid) {
  claim @keeps_lives(old self) and @keeps_other_mail(old self, watcher.slot)

  if @notice_position(watcher.slot, target) is not none { return }
  if not @is_alive(target) {
    reason = @store.word_of(Value.of_text("no_process"))
    @notify(watcher, target, reason)
    return @store.release(reason)
  }

  if @watches.watchers[target.slot] is :many(_) {
    if not @is_listed(watcher.slot, target.slot) { @list(watcher.slot, target.slot) }
  } else if @watches.watchers[target.slot] is :one(first) and @is_alive(first) {
    if first == watcher { return }
    @watches.watchers[target.slot] = :many(Box.of([]))
    @list(first.slot, target.slot)
    @list(watcher.slot, target.slot)
  } else {
    @watches.watchers[target.slot] = :one(watcher)
  }
}

// This may remove a letter, so the watcher mustn't be in the middle of a receive.
internal fn Scheduler.remove_watch(edit self, watcher: Pid, target: Pid) {
  claim @keeps_lives(old self) and @keeps_other_mail(old self, watcher.slot)

  if @notice_position(watcher.slot, target) is some(position) {
    @store.release(@mailboxes[@processes[watcher.slot].mailbox].remove(position, @store))
  } else if @is_alive(target) {
    if @watches.watchers[target.slot] is :one(only) and only == watcher {
      @watches.watchers[target.slot] = :nobody
    } else if @forget_listing(watcher.slot, target.slot) is some(position) {
      @unlist(Listing { target: target.slot, position })
    }
  }
}

// Every send is delivered at once, so the notices come after all that the process has sent.
fn Scheduler.end(edit self, edit frames: Frames, pid: Pid, reason: Word) {
  claim @spares_mail(old self, no_slot)

  // A process that watches itself stays in its own list, so the others keep their order.
  newest = copy @processes[pid.slot].newest_listing
  if newest.target != no_slot and newest.target != pid.slot { @unlist(newest) }
  if @processes[pid.slot].has_older_listings
      and @watches.older.swap_remove(pid.slot) is some(older) {
    for target, position in older {
      invariant @keeps_lives(old self) and @keeps_mail(old self)

      if target != pid.slot { @unlist(Listing { target, position }) }
    }
  }

  @vacate_slot(edit frames, pid)
  match replace(edit @watches.watchers[pid.slot], :nobody) {
    :nobody => {}
    :one(watcher) => if @is_alive(watcher) { @notify(watcher, pid, reason) }
    :many(slots) => for slot in slots {
      invariant @spares_mail(old self, no_slot)

      if slot == pid.slot { continue }
      @forget_listing(slot, pid.slot)
      @notify(@pid_in(slot), pid, reason)
    }
  }

  @store.release(reason)
}

fn Scheduler.is_listed(self, watcher: u32, target: u32) -> Bool {
  process = @processes[watcher]
  process.newest_listing.target == target
    or (process.has_older_listings and @watches.older[watcher].has(target))
}

fn Scheduler.list(edit self, watcher: u32, target: u32) {
  edit process = @processes[watcher]
  displaced = replace(edit process.newest_listing, @watches.append(watcher, target))
  if displaced.target != no_slot {
    @watches.older.get_or_insert(watcher, Map())[displaced.target] = displaced.position
    process.has_older_listings = true
  }
}

inline fn Watches.append(edit self, watcher: u32, target: u32) -> Listing {
  edit slots = @many(target)
  slots.push(watcher)
  Listing { target, position: u32(slots.size - 1) }
}

// Takes a watcher out of its target's list, and moves the last one into the gap.
inline fn Scheduler.unlist(edit self, listing: Listing) {
  edit slots = @watches.many(listing.target)
  slots.swap_remove(listing.position)
  moved = copy slots.get(listing.position) else return
  if @processes[moved].newest_listing.target == listing.target {
    @processes[moved].newest_listing.position = listing.position
  } else {
    @watches.older[moved][listing.target] = listing.position
  }
}

// Removes the watcher's own record of a listing, and returns the position that it had.
fn Scheduler.forget_listing(edit self, watcher: u32, target: u32) -> ignorable u32? {
  edit process = @processes[watcher]
  if process.newest_listing.target == target {
    return replace(edit process.newest_listing, Listing {}).position
  }

  if not process.has_older_listings { return none }
  edit older = @watches.older[watcher]
  position = older.swap_remove(target)
  if older.is_empty() {
    @watches.older.swap_remove(watcher)
    process.has_older_listings = false
  }

  position
}

inline fn Watches.many(self, target: u32) -> edit List<u32> {
  if edit @watchers[target] is :many(slots) { return slots.value }
  panic("a listing's target has a list")
}
