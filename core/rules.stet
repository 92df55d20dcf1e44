// The terms that the scheduler's claims are written in. Nothing here is compiled.

part of scheduler

// The mail of the process in a slot, oldest first.
internal spec fn Scheduler.mail(self, slot: u32) -> [Word] {
  process = @processes.get(slot) else return []
  if @mailboxes.get(process.mailbox) is some(mailbox) { return letters(mailbox.slots) }
  if process.letter == nothing { [] } else { [process.letter] }
}

// Its mail, and then the host's messages that are on their way to it.
internal spec fn Scheduler.all_mail(self, pid: Pid) -> [Word] {
  @mail(pid.slot) + messages_for(pid, @outbox)
}

spec fn messages_for(pid: Pid, parcels: [Parcel]) -> [Word] {
  parcels.filter(parcel => parcel.to == pid).map(parcel => parcel.message)
}

spec fn Scheduler.keeps_mail(self, before: Scheduler) -> Bool {
  every slot: u32 { @mail(slot) == before.mail(slot) }
}

spec fn Scheduler.keeps_other_mail(self, before: Scheduler, changed: u32) -> Bool {
  every slot: u32 { slot == changed or @mail(slot) == before.mail(slot) }
}

spec fn Scheduler.keeps_lives(self, before: Scheduler) -> Bool {
  @processes.size == before.processes.size and every slot, process in @processes {
    was = before.processes[slot]
    process.generation == was.generation and (process.state == :vacant) == (was.state == :vacant)
  }
}

spec fn loans_are_sound(processes: [Process], mailbox_count: Int) -> Bool {
  every slot, process in processes {
    if process.mailbox != no_mailbox {
      process.mailbox < mailbox_count
        and process.letter == nothing
        and every other in 0..slot { processes[other].mailbox != process.mailbox }
    }
  }
}

spec fn pool_is_sound(pool: [u32], processes: [Process]) -> Bool {
  are_distinct(pool) and every process in processes {
    every vacant in pool { vacant != process.mailbox }
  }
}

spec fn are_distinct(numbers: [u32]) -> Bool {
  every later, number in numbers {
    every at in 0..later { numbers[at] != number }
  }
}

// Whether the mail of all but one process has only been added to, at its end.
spec fn Scheduler.only_adds_mail(self, before: Scheduler, running: u32) -> Bool {
  every slot: u32 {
    slot == running or before.mail(slot).is_prefix_of(@mail(slot))
  }
}

// The same, except for the processes that have died. No slot goes back to an earlier generation.
spec fn Scheduler.spares_mail(self, before: Scheduler, running: u32) -> Bool {
  every slot: u32 {
    @generation(slot) > before.generation(slot)
      or (@generation(slot) == before.generation(slot)
        and (slot == running or before.mail(slot).is_prefix_of(@mail(slot))))
  }
}

spec fn Scheduler.generation(self, slot: u32) -> Int { @processes.get(slot)?.generation else 0 }

// Where a watcher's own record says that it is in a target's list.
spec fn listing(processes: [Process], older: OlderListings, watcher: u32, target: u32) -> u32? {
  newest = (try processes.get(watcher)).newest_listing
  if target == no_slot { return none }
  if newest.target == target {
    newest.position
  } else {
    (try older.get(watcher)).positions.get(target)
  }
}

spec fn Scheduler.has_listing(self, watcher: u32, target: u32) -> Bool {
  listing(@processes, @watches.older, watcher, target) is not none
}

// Each process knows whether it has older listings, and its newest isn't among them.
spec fn records_are_sound(processes: [Process], older: OlderListings) -> Bool {
  every watcher: u32 {
    if older.get(watcher) is some(Listings { positions, .. }) {
      watcher < processes.size
        and processes[watcher].has_older_listings
        and not positions.is_empty()
        and not positions.has(no_slot)
        and not positions.has(processes[watcher].newest_listing.target)
    } else {
      watcher >= processes.size or not processes[watcher].has_older_listings
    }
  }
}

spec fn Watches.list_of(self, target: u32) -> [u32] {
  if @watchers.get(target) is some(:many(crowd)) { crowd.slots } else { [] }
}

spec fn lists_have_listings(watches: Watches, processes: [Process]) -> Bool {
  every target: u32 {
    every at, watcher in watches.list_of(target) {
      listing(processes, watches.older, watcher, target) is some(position) and position == at
    }
  }
}

spec fn listings_are_in_lists(watches: Watches, processes: [Process]) -> Bool {
  every watcher: u32 {
    every target: u32 {
      if listing(processes, watches.older, watcher, target) is some(at) {
        watches.list_of(target).get(at) == watcher
      }
    }
  }
}

// Whether they differ in nothing else that the claims speak of.
spec fn differ_in_listings(processes: [Process], before: [Process]) -> Bool {
  processes.size == before.size and every slot, process in processes {
    was = before[slot]
    process.generation == was.generation
      and process.state == was.state
      and process.letter == was.letter
      and process.mailbox == was.mailbox
  }
}

spec fn Scheduler.lone_watcher(self, target: u32) -> Pid? {
  if @watches.watchers.get(target) is some(:one(watcher)) { watcher } else { none }
}

spec fn Scheduler.keeps_lone_watchers(self, before: Scheduler) -> Bool {
  every target: u32 { @lone_watcher(target) == before.lone_watcher(target) }
}

spec fn Scheduler.changes_one_listing(self, before: Scheduler, watcher: u32, target: u32) -> Bool {
  @keeps_lives(before)
    and @keeps_mail(before)
    and @keeps_lone_watchers(before)
    and every other: u32 {
      every each: u32 {
        (other, each) == (watcher, target)
          or @has_listing(other, each) == before.has_listing(other, each)
      }
    }
}

spec fn Scheduler.is_watching(self, watcher: Pid, target: u32) -> Bool {
  @lone_watcher(target) == watcher or @has_listing(watcher.slot, target)
}

spec fn Scheduler.keeps_watches(self, before: Scheduler) -> Bool {
  identical(@watches, before.watches)
    and @processes.size == before.processes.size
    and every slot, process in @processes {
      process.newest_listing == before.processes[slot].newest_listing
    }
}

// Whether every live process watches what it did, but for one watch.
spec fn Scheduler.keeps_other_watches(self, before: Scheduler, watcher: Pid, target: u32) -> Bool {
  every other: Pid {
    every each: u32 {
      if before.is_alive(other) and (other.slot != watcher.slot or each != target) {
        @is_watching(other, each) == before.is_watching(other, each)
      }
    }
  }
}

// Where the notice of a death is in a process's mailbox.
spec fn Scheduler.notice_at(self, slot: u32, dead: Pid) -> Size? {
  (try @mailboxes.get((try @processes.get(slot)).mailbox)).notices.get(dead)
}

// Whether each notice that a process had is still where it was.
spec fn Scheduler.keeps_notices(self, before: Scheduler, slot: u32) -> Bool {
  every dead: Pid {
    if before.notice_at(slot, dead) is some(at) { @notice_at(slot, dead) == at }
  }
}

// Whether a process has a notice of this death, behind all the notices that it had.
spec fn Scheduler.has_newer_notice(self, before: Scheduler, slot: u32, dead: Pid) -> Bool {
  @notice_at(slot, dead) is some(newer) and every other: Pid {
    if before.notice_at(slot, other) is some(at) { at < newer }
  }
}

spec fn Scheduler.mail_without_notice(self, slot: u32, dead: Pid) -> [Word] {
  process = @processes.get(slot) else return []
  mailbox = @mailboxes.get(process.mailbox) else return @mail(slot)
  at = mailbox.notices.get(dead) else return @mail(slot)
  letters(mailbox.slots[..at]) + letters(mailbox.slots[at + 1..])
}

// If a process's mailbox ends with a notice, this is who it's about.
spec fn Scheduler.last_notice(self, slot: u32) -> Pid? {
  mailbox = try @mailboxes.get((try @processes.get(slot)).mailbox)
  if (try mailbox.slots.last()).is_notice() { subject(try mailbox.values.last()) } else { none }
}

// Whether a process has all the mail that it had, and then one notice of this death.
spec fn Scheduler.was_told(self, before: Scheduler, slot: u32, dead: Pid) -> Bool {
  before.mail(slot).is_prefix_of(@mail(slot))
    and @mail(slot).size == before.mail(slot).size + 1
    and @last_notice(slot) == dead
}

// Whether just the first `count` of the watchers have been told.
spec fn Scheduler.has_told(
  self,
  before: Scheduler,
  watchers: [u32],
  count: Int,
  dead: Pid,
) -> Bool {
  every slot: u32 {
    if slot != dead.slot and (any at, watcher in watchers { at < count and watcher == slot }) {
      @was_told(before, slot, dead)
    } else {
      @mail(slot) == before.mail(slot)
    }
  }
}

spec fn is_occupied(processes: [Process], slot: u32) -> Bool {
  processes.get(slot) is some(process) and process.state != :vacant
}

spec fn Scheduler.changes_one_owner(self, before: Scheduler, slot: u32) -> Bool {
  identical(self, Scheduler { ..before, families: @families })
    and @families.keeps_others(before.families, slot)
}

// Whether each survivor has a notice of each death that it was watching for, behind the notices
// that it had. One that was watching for none has no new mail.
spec fn Scheduler.has_added_notices(self, before: Scheduler) -> Bool {
  every watcher: Pid {
    if @is_alive(watcher) {
      @keeps_notices(before, watcher.slot)
        and (every dead: Pid {
          if @has_lost(before, watcher, dead) { @has_newer_notice(before, watcher.slot, dead) }
        })
        and (@mail(watcher.slot) == before.mail(watcher.slot)
          or any dead: Pid { @has_lost(before, watcher, dead) })
    }
  }
}

// Whether some have died, and the survivors have been told, and have lost nothing else.
spec fn Scheduler.has_only_ended(self, before: Scheduler) -> Bool {
  @keeps_owners(before) and @keeps_live_watches(before) and @has_added_notices(before)
}

// Whether none has started, and each survivor has the owner that it had, from the same time.
spec fn Scheduler.keeps_owners(self, before: Scheduler) -> Bool {
  every slot: u32 {
    if is_occupied(@processes, slot) {
      is_occupied(before.processes, slot)
        and @generation(slot) == before.generation(slot)
        and @families.owner(slot) == before.families.owner(slot)
        and (@families.owner(slot) is none
          or @families.given_at(slot) == before.families.given_at(slot))
    }
  }
}

// Whether each that has died was below a process, and was its helper or has lost its own owner.
spec fn Scheduler.has_only_ended_below(self, before: Scheduler, top: u32) -> Bool {
  every slot: u32 {
    if @has_emptied(before, slot) {
      before.families.is_below(slot, top)
        and before.families.owner(slot) is some(owner)
        and (owner == top or @has_emptied(before, owner))
    }
  }
}

// Whether the survivors watch what they did, except for the processes that have died.
spec fn Scheduler.keeps_live_watches(self, before: Scheduler) -> Bool {
  every watcher: Pid {
    every target: u32 {
      if @is_alive(watcher) {
        @is_watching(watcher, target)
          == (before.is_watching(watcher, target) and not @has_emptied(before, target))
      }
    }
  }
}

spec fn Scheduler.has_emptied(self, before: Scheduler, slot: u32) -> Bool {
  is_occupied(before.processes, slot) and not is_occupied(@processes, slot)
}

// Whether just a process and all that it owned have died, and their watchers were told in order.
spec fn Scheduler.has_ended_family(self, before: Scheduler, first: Pid) -> Bool {
  @has_emptied_family(before, first.slot)
    and @has_only_ended(before)
    and @has_told_in_order(before, first)
}

spec fn Scheduler.has_emptied_family(self, before: Scheduler, first: u32) -> Bool {
  every slot: u32 {
    @has_emptied(before, slot) == before.families.is_in_family(slot, first)
  }
}

// Whether each survivor's new notices are in the order that the first's family has to end in.
spec fn Scheduler.has_told_in_order(self, before: Scheduler, first: Pid) -> Bool {
  every watcher: Pid {
    if @is_alive(watcher) { @has_heard_in_order(before, watcher, first) }
  }
}

spec fn Scheduler.has_heard_in_order(self, before: Scheduler, watcher: Pid, first: Pid) -> Bool {
  every dead: Pid {
    every next: Pid {
      if @has_lost(before, watcher, dead)
          and @has_lost(before, watcher, next)
          and before.families.ends_before(dead.slot, next.slot, first.slot) {
        @notice_at(watcher.slot, dead) is some(at)
          and @notice_at(watcher.slot, next) is some(later)
          and at < later
      }
    }
  }
}

// Whether a process that was watched has died.
spec fn Scheduler.has_lost(self, before: Scheduler, watcher: Pid, dead: Pid) -> Bool {
  before.is_alive(dead) and not @is_alive(dead) and before.is_watching(watcher, dead.slot)
}

// What a receive takes for granted. A process that has no mailbox has no search to remember.
spec fn Scheduler.can_receive(self, slot: u32, frame: [Word], code: Code, cases: [Case]) -> Bool {
  process = @processes.get(slot) else return false
  if @mailboxes.get(process.mailbox) is some(mailbox) {
    return can_search(mailbox, @chooser, slot, frame, code, cases, @store)
  }

  (process.letter == nothing or @store.is_sound(process.letter))
    and @store.is_sound_frame(frame)
    and have_own_numbers(cases)
    and not @chooser.is_paused(slot)
    and every case in cases { is_well_formed(case, code) }
}

spec fn Scheduler.is_out_of_time(self, slot: u32, limit: Duration?) -> Bool {
  process = @processes.get(slot) else return false
  process.alarm == :rang or (limit is some(time) and time <= 0s)
}

// Whether this is the target of the first case that the letter matches.
spec fn leads_to(
  target: Address,
  cases: [Case],
  letter: Word,
  frame: [Word],
  store: Store,
) -> Bool {
  any index, case in cases {
    case.target == target and Choice.case(index).is_right(cases, letter, frame, store)
  }
}
