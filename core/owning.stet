// Gives processes to owners, and ends them with their owners.

part of scheduler

// If the owner is dead, the process ends.
internal fn Scheduler.give(edit self, edit frames: Frames, pid: Pid, owner: Pid) {
  spec before = old self

  // A dead process's pid is never taken for that of the one that now has its slot.
  claim if not before.is_alive(pid) or before.owner_of(pid) == owner {
    identical(self, before)
  } else if before.is_alive(owner) {
    @owner_of(pid) == owner
      and @families.is_newest(pid.slot, owner.slot)
      and @changes_one_owner(before, pid.slot)
  } else {
    @has_ended_family(before, pid)
      and @has_ended_watches(before, pid)
      and @has_told_of_family(before, pid)
  }

  if not @is_alive(pid) { return }
  if @is_alive(owner) { return @families.give(pid.slot, owner.slot) }
  reason = owner_died(Value.of_text("no_process"))
  @end_family(edit frames, pid, @store.word_of(reason), reason)
}

internal fn Scheduler.free(edit self, pid: Pid) {
  claim @owner_of(pid) is none
  claim if @is_alive(pid) {
    @changes_one_owner(old self, pid.slot)
  } else {
    identical(self, old self)
  }

  if @is_alive(pid) { @families.free(pid.slot) }
}

internal fn Scheduler.owner_of(self, pid: Pid) -> Pid? {
  // No process outlives its owner.
  claim if result is some(owner) { @is_alive(pid) and @is_alive(owner) }

  if @is_alive(pid) { @pid_in(try @families.owner(pid.slot)) } else { none }
}

// Ends all that a process owns. That may include the one that's running.
internal fn Scheduler.dismiss(edit self, edit frames: Frames, pid: Pid, reason: Value) {
  spec before = old self

  // It ends all that's below the process, and no others.
  claim every other: Pid {
    @is_alive(other)
      == (before.is_alive(other)
        and not (before.is_alive(pid) and before.families.is_below(other.slot, pid.slot)))
  }

  // No helper is left, and the process itself only ends if its owner does.
  claim every other: Pid {
    if other != pid and before.owner_of(other) == pid { not @is_alive(other) }
  }

  claim if before.is_alive(pid) and not @is_alive(pid) {
    before.owner_of(pid) is some(owner) and owner != pid and not @is_alive(owner)
  }

  claim before.is_alive(pid) or identical(self, before)
  claim @has_only_ended(before)
  claim every watcher: Pid {
    if @is_alive(pid) and @is_alive(watcher) { @has_heard_in_order(before, watcher, pid) }
  }

  if not @is_alive(pid) { return }
  (helpers, others_reason) = (@families.helpers(pid.slot), owner_died(reason))
  for at, slot in helpers {
    invariant @is_alive(pid) and @spares_mail(before, no_slot)
    invariant @has_only_ended(before) and @has_only_ended_below(before, pid.slot)
    invariant every index, helper in helpers { is_occupied(@processes, helper) == (index >= at) }

    // The order holds within each branch by `end_family`, and between them by that of the helpers.
    invariant every watcher: Pid {
      if @is_alive(watcher) { @has_heard_in_order(before, watcher, pid) }
    }

    spec (earlier, first) = (self, @pid_in(slot))
    prove every other: u32 {
      if before.families.is_helper(other, pid.slot) and other != slot {
        is_occupied(@processes, other)
          == (before.families.given_at(other) < before.families.given_at(slot))
      }
    }

    word = @store.item_of(reason)
    @end_family(edit frames, @pid_in(slot), word, others_reason, peers: helpers[at + 1..])
    proof a_family_has_ended(earlier, self, first)
    proof deaths_add_up(before, earlier, self)
    proof one_more_branch(before, earlier, self, first, pid)
    proof branches_are_heard_in_order(before, earlier, self, first, pid)

    // In a ring, that family included the process, which can't outlive its owner, and the peers.
    if not @is_alive(pid) { break }
  }

  proof all_below_have_ended(before, self, pid)
}

// Ends a process and all that it owns. That may include the one that's running.
fn Scheduler.end(edit self, edit frames: Frames, pid: Pid, reason: Word) {
  proved require @is_alive(pid)
  claim @has_ended_family(old self, pid) and @has_ended_watches(old self, pid)
  claim @has_told_of_family(old self, pid)

  if @families.newest(pid.slot) is not none {
    return @end_family(edit frames, pid, reason, owner_died(@store.value_of(reason)))
  }

  // Most processes own nothing, and then there's no second reason to make.
  proof a_family_of_one(@families, pid.slot)
  @families.free(pid.slot)
  @end_alone(edit frames, pid, reason)
}

// Ends the others one at a time, and then the first. If the `peers` are among the others, they have
// the first's reason. They're listed in the order that they would end.
fn Scheduler.end_family(
  edit self,
  edit frames: Frames,
  first: Pid,
  reason: Word,
  others_reason: Value,
  peers: [u32] = [],
) {
  spec before = old self

  proved require @is_alive(first)
  claim @has_ended_family(before, first) and @has_ended_watches(before, first)
  claim @has_told_of_family(before, first) and @has_added_notices(before)
  claim every slot: u32 {
    @families.owner(slot) is none or @families.given_at(slot) == before.families.given_at(slot)
  }

  members = @families.break_up(first.slot)
  spec parted = @families
  var peers_ended = 0
  for done, slot in members {
    invariant identical(@families, parted) and @spares_mail(before, no_slot)
    invariant every other: Pid {
      @is_alive(other) == (before.is_alive(other) and not members[..done].has(other.slot))
    }

    invariant every other: Pid {
      every target: u32 {
        if @is_alive(other) {
          @is_watching(other, target)
            == (before.is_watching(other, target) and not members[..done].has(target))
        }
      }
    }

    invariant @has_told_of_family(before, first) and @has_added_notices(before)

    prove not members[..done].has(slot) and before.is_alive(before.pid_in(slot))
    prove @is_alive(before.pid_in(slot))

    prove every other: Pid {
      if before.is_alive(other) and not @is_alive(other) {
        not before.families.ends_before(slot, other.slot, first.slot)
      }
    }

    // As an item, the reason is shared by all the notices, and not built again for each.
    is_peer = peers.get(peers_ended) == slot
    word = if is_peer { @store.duplicate(reason) } else { @store.item_of(others_reason) }
    @end_alone(edit frames, @pid_in(slot), word)
    if is_peer { peers_ended += 1 }
  }

  prove members[..members.size] == members and not members.has(first.slot)
  @end_alone(edit frames, first, reason)
}

fn owner_died(take reason: Value) -> Value { Value.of_items([Value.of_text("owner_died"), reason]) }
