// Gives processes to owners, and ends them with their owners.

part of scheduler

// If the owner is dead, the process ends.
internal fn Scheduler.give(edit self, edit frames: Frames, pid: Pid, owner: Pid) {
  if not @is_alive(pid) { return }
  if @is_alive(owner) { return @families.give(pid.slot, owner.slot) }
  reason = owner_died(Value.of_text("no_process"))
  @end_owned(edit frames, pid.slot, reason)
  @end_alone(edit frames, pid, @store.word_of(reason))
}

internal fn Scheduler.free(edit self, pid: Pid) {
  if @is_alive(pid) { @families.free(pid.slot) }
}

internal fn Scheduler.owner_of(self, pid: Pid) -> Pid? {
  if @is_alive(pid) { @pid_in(try @families.owner(pid.slot)) } else { none }
}

// Ends a process and all that it owns. That may include the one that's running.
fn Scheduler.end(edit self, edit frames: Frames, pid: Pid, reason: Word) {
  proved require @is_alive(pid)

  // Most processes own nothing, and then there's no second reason to make.
  if @families.newest(pid.slot) is none {
    @families.free(pid.slot)
  } else {
    @end_owned(edit frames, pid.slot, owner_died(@store.value_of(reason)))
  }

  @end_alone(edit frames, pid, reason)
}

// Ends the rest of a process's family, and leaves it with no owner.
fn Scheduler.end_owned(edit self, edit frames: Frames, first: u32, reason: Value) {
  for slot in @families.break_up(first) {
    // As an item, the reason is shared by all the notices, and not built again for each.
    @end_alone(edit frames, @pid_in(slot), @store.item_of(reason))
  }
}

fn owner_died(take reason: Value) -> Value { Value.of_items([Value.of_text("owner_died"), reason]) }
