// Gives processes to owners, and frees them. ending.stet ends them with their owners.

part of scheduler

// If the owner is dead, the process ends.
internal fn Scheduler.give(edit self, edit frames: Frames, pid: Pid, owner: Pid) {
  spec before = old self

  // A dead process's pid is never taken for that of the one that now has its slot.
  claim if not before.is_alive(pid) or before.owner_of(pid) == owner {
    identical(self, before)
  } else if before.is_alive(owner) {
    @owner_of(pid) == owner
      and @families.is_newest(pid.slot, owner.slot)
      and @changes_one_owner(before, pid.slot)
  } else {
    @has_ended_family(before, pid)
  }

  if not @is_alive(pid) { return }
  if @is_alive(owner) { return @families.give(pid.slot, owner.slot) }
  reason = owner_died(Value.of_text("no_process"))
  @end_family(edit frames, pid, @store.word_of(reason), reason)
}

internal fn Scheduler.free(edit self, pid: Pid) {
  claim @owner_of(pid) is none
  claim if @is_alive(pid) {
    @changes_one_owner(old self, pid.slot)
  } else {
    identical(self, old self)
  }

  if @is_alive(pid) { @families.free(pid.slot) }
}

internal fn Scheduler.owner_of(self, pid: Pid) -> Pid? {
  // No process outlives its owner.
  claim if result is some(owner) { @is_alive(pid) and @is_alive(owner) }

  if @is_alive(pid) { @pid_in(try @families.owner(pid.slot)) } else { none }
}
