// Ends processes, from a kill or a dismissal down to the notices and the vacant slot.
//
// A kill, an exit or a crash comes to `end`. If the process owns others, that calls `end_family`,
// as does a give to a dead owner, and a dismissal does for each helper. Every death then goes
// through `end_alone`, one process at a time.

part of scheduler

internal fn Scheduler.kill(edit self, edit frames: Frames, pid: Pid, reason: Value) {
  proved require @outbox.is_empty() and @is_alive(pid)
  claim @has_ended_family(old self, pid)

  @end(edit frames, pid, @store.word_of(reason))
}

// Ends all that a process owns. That may include the one that's running.
internal fn Scheduler.dismiss(edit self, edit frames: Frames, pid: Pid, reason: Value) {
  spec before = old self

  // It ends all that's below the process, and no others.
  claim every other: Pid {
    @is_alive(other)
      == (before.is_alive(other)
        and not (before.is_alive(pid) and before.families.is_below(other.slot, pid.slot)))
  }

  // No helper is left, and the process itself only ends if its owner does.
  claim every other: Pid {
    if other != pid and before.owner_of(other) == pid { not @is_alive(other) }
  }

  claim if before.is_alive(pid) and not @is_alive(pid) {
    before.owner_of(pid) is some(owner) and owner != pid and not @is_alive(owner)
  }

  claim before.is_alive(pid) or identical(self, before)
  claim @has_only_ended(before)
  claim if @is_alive(pid) { @has_told_in_order(before, pid) }

  if not @is_alive(pid) { return }
  (helpers, others_reason) = (@families.helpers(pid.slot), owner_died(reason))
  for at, slot in helpers {
    invariant @is_alive(pid) and @spares_mail(before, no_slot)
    invariant @has_only_ended(before) and @has_only_ended_below(before, pid.slot)
    invariant every index, helper in helpers { is_occupied(@processes, helper) == (index >= at) }

    // The order holds within each branch by `end_family`, and between them by that of the helpers.
    invariant @has_told_in_order(before, pid)

    spec (earlier, first) = (self, @pid_in(slot))
    prove every other: u32 {
      if before.families.is_helper(other, pid.slot) and other != slot {
        is_occupied(@processes, other)
          == (before.families.given_at(other) < before.families.given_at(slot))
      }
    }

    word = @store.item_of(reason)
    @end_family(edit frames, @pid_in(slot), word, others_reason, older_helpers: helpers[at + 1..])
    proof deaths_add_up(before, earlier, self)
    proof one_more_branch(before, earlier, self, first, pid)
    proof branches_are_heard_in_order(before, earlier, self, first, pid)

    // In a ring, that family included the process and its older helpers, so none is left.
    if not @is_alive(pid) { break }
  }

  proof all_below_have_ended(before, self, pid)
}

// Ends a process and all that it owns. That may include the one that's running.
fn Scheduler.end(edit self, edit frames: Frames, pid: Pid, reason: Word) {
  proved require @is_alive(pid)
  claim @has_ended_family(old self, pid)

  if @families.newest(pid.slot) is not none {
    return @end_family(edit frames, pid, reason, owner_died(@store.value_of(reason)))
  }

  // Most processes own nothing, and then there's no second reason to make.
  proof a_family_of_one(@families, pid.slot)
  @families.free(pid.slot)
  @end_alone(edit frames, pid, reason)
}

// Ends the others one at a time, and then the first.
//
// `older_helpers` only matters to a dismissal that goes round a ring. There the first is a helper
// whose family includes the process that's dismissing, and so also the helpers that the dismissal
// has yet to reach. Those are owed the dismissal's own reason, as the first is. They're listed from
// the newest, which is the order that they end in, so only the next one has to be looked for.
fn Scheduler.end_family(
  edit self,
  edit frames: Frames,
  first: Pid,
  reason: Word,
  others_reason: Value,
  older_helpers: [u32] = [],
) {
  spec before = old self

  proved require @is_alive(first)
  claim @has_ended_family(before, first)

  members = @families.break_up(first.slot)
  spec parted = self
  var helpers_ended = 0
  for done, slot in members {
    invariant identical(@families, parted.families) and @spares_mail(before, no_slot)
    invariant every other: u32 { @has_emptied(before, other) == members[..done].has(other) }
    invariant @has_only_ended(parted) and @has_told_in_order(before, first)

    spec earlier = self
    prove not members[..done].has(slot) and before.is_alive(before.pid_in(slot))
    prove @is_alive(before.pid_in(slot))

    prove every other: Pid {
      if before.is_alive(other) and not @is_alive(other) {
        not before.families.ends_before(slot, other.slot, first.slot)
      }
    }

    // As an item, the reason is shared by all the notices, and not built again for each.
    is_helper = older_helpers.get(helpers_ended) == slot
    word = if is_helper { @store.duplicate(reason) } else { @store.item_of(others_reason) }
    @end_alone(edit frames, @pid_in(slot), word)
    if is_helper { helpers_ended += 1 }
    proof deaths_add_up(parted, earlier, self)
    proof one_more_in_order(before, earlier, self, slot, first)
  }

  prove members[..members.size] == members and not members.has(first.slot)
  spec last_but_one = self
  @end_alone(edit frames, first, reason)
  proof deaths_add_up(parted, last_but_one, self)
  proof one_more_in_order(before, last_but_one, self, first.slot, first)
}

fn owner_died(take reason: Value) -> Value { Value.of_items([Value.of_text("owner_died"), reason]) }

// Ends a process that has no owner and owns nothing. Every send is delivered at once, so the
// notices come after all that it has sent.
fn Scheduler.end_alone(edit self, edit frames: Frames, pid: Pid, reason: Word) {
  // A dead process's pid would end the one that now has its slot.
  proved require @is_alive(pid) and @families.is_alone(pid.slot)

  // Each watcher gets exactly one notice, behind all its other mail, and nobody else gets any.
  claim every other: Pid {
    if @is_alive(other) {
      if (old self).is_watching(other, pid.slot) {
        @was_told(old self, other.slot, pid)
      } else {
        @mail(other.slot) == (old self).mail(other.slot)
      }
    }
  }

  // No other process dies, and the notices that each had stay ahead of that one.
  claim every slot: u32 { @has_emptied(old self, slot) == (slot == pid.slot) }
  claim @has_only_ended(old self)

  // Those watches end, so the next process in the slot doesn't inherit them. The others go on.
  claim every other: Pid {
    every target: u32 {
      if other.slot != pid.slot {
        @is_watching(other, target)
          == ((old self).is_watching(other, target) and target != pid.slot)
      }
    }
  }

  claim @spares_mail(old self, no_slot)

  @leave_lists(pid.slot)
  watchers = @take_watchers(pid.slot)
  @vacate_slot(edit frames, pid)
  match watchers {
    :nobody => {}
    :one(watcher) => if @is_alive(watcher) { @notify(watcher, pid, reason) }
    :many(crowd) => @notify_all(crowd.slots, pid, reason)
  }

  @store.release(reason)
  prove every slot: u32 {
    is_occupied(@processes, slot) == (is_occupied(old @processes, slot) and slot != pid.slot)
      and (slot == pid.slot or @generation(slot) == (old self).generation(slot))
  }

  prove every other: Pid {
    @is_alive(other) == ((old self).is_alive(other) and other != pid)
  }

  prove every other: Pid {
    if @is_alive(other) {
      @keeps_notices(old self, other.slot)
        and @has_lost(old self, other, pid) == (old self).is_watching(other, pid.slot)
        and if (old self).is_watching(other, pid.slot) {
          @has_newer_notice(old self, other.slot, pid)
        }
    }
  }
}

inline fn Scheduler.notify_all(edit self, watchers: [u32], dead: Pid, reason: Word) {
  proved require are_distinct(watchers)
  claim @keeps_lives(old self) and @keeps_watches(old self)
  claim @has_told(old self, watchers, watchers.size, dead)
  claim every slot: u32 { @keeps_notices(old self, slot) }
  claim every slot in watchers { slot == dead.slot or @has_newer_notice(old self, slot, dead) }

  for done, slot in watchers {
    invariant @has_told(old self, watchers, done, dead)
    invariant every each: u32 { @keeps_notices(old self, each) }
    invariant every at in 0..done {
      watchers[at] == dead.slot or @has_newer_notice(old self, watchers[at], dead)
    }

    if slot != dead.slot { @notify(@pid_in(slot), dead, reason) }
  }
}

fn Scheduler.vacate_slot(edit self, edit frames: Frames, pid: Pid) {
  claim every slot: u32 {
    is_occupied(@processes, slot) == (is_occupied(old @processes, slot) and slot != pid.slot)
  }

  claim every other: Pid {
    every target: u32 {
      @is_watching(other, target) == (old self).is_watching(other, target)
    }
  }

  proved require every target: u32 { not @has_listing(pid.slot, target) }
  proved require @families.is_alone(pid.slot)
  claim every slot: u32 {
    @generation(slot) == (old self).generation(slot) + Int(slot == pid.slot)
  }

  claim @mail(pid.slot).is_empty() and @keeps_other_mail(old self, pid.slot)
  claim every slot: u32 { slot == pid.slot or @keeps_notices(old self, slot) }

  generation = @processes[pid.slot].generation + 1
  if generation < last_generation { @vacant_slots.push(pid.slot) }
  @process_count -= 1
  @chooser.forget(pid.slot)
  @discard_mail(pid.slot)
  edit process = @processes[pid.slot]
  frames.remove(
    process.frame,
    process.program?.code.register_count else 0,
    word => @store.release(word),
  )
  process = Process { generation, is_unfiled: process.is_unfiled }
}
