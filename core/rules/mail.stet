// The terms for the mail that processes hold, and the mailboxes that they borrow.

part of scheduler

// The mail of the process in a slot, oldest first.
internal spec fn Scheduler.mail(self, slot: u32) -> [Word] {
  process = @processes.get(slot) else return []
  if @mailboxes.get(process.mailbox) is some(mailbox) { return letters(mailbox.slots) }
  if process.letter == nothing { [] } else { [process.letter] }
}

// Its mail, and then the host's messages that are on their way to it.
internal spec fn Scheduler.all_mail(self, pid: Pid) -> [Word] {
  @mail(pid.slot) + messages_for(pid, @outbox)
}

spec fn messages_for(pid: Pid, parcels: [Parcel]) -> [Word] {
  parcels.filter(parcel => parcel.to == pid).map(parcel => parcel.message)
}

spec fn Scheduler.keeps_mail(self, before: Scheduler) -> Bool {
  every slot: u32 { @mail(slot) == before.mail(slot) }
}

spec fn Scheduler.keeps_other_mail(self, before: Scheduler, changed: u32) -> Bool {
  every slot: u32 { slot == changed or @mail(slot) == before.mail(slot) }
}

// Whether the mail of all but one process has only been added to, at its end.
spec fn Scheduler.only_adds_mail(self, before: Scheduler, running: u32) -> Bool {
  every slot: u32 {
    slot == running or before.mail(slot).is_prefix_of(@mail(slot))
  }
}

// The same, except for the processes that have died. No slot goes back to an earlier generation.
spec fn Scheduler.spares_mail(self, before: Scheduler, running: u32) -> Bool {
  every slot: u32 {
    @generation(slot) > before.generation(slot)
      or (@generation(slot) == before.generation(slot)
        and (slot == running or before.mail(slot).is_prefix_of(@mail(slot))))
  }
}

// Whether each mailbox is lent to one process at most, which then has no letter outside it.
spec fn loans_are_sound(processes: [Process], mailbox_count: Int) -> Bool {
  every slot, process in processes {
    if process.mailbox != no_mailbox {
      process.mailbox < mailbox_count
        and process.letter == nothing
        and every other in 0..slot { processes[other].mailbox != process.mailbox }
    }
  }
}

// Whether the pool has no mailbox twice, and none that's on loan.
spec fn pool_is_sound(pool: [u32], processes: [Process]) -> Bool {
  are_distinct(pool) and every process in processes {
    every vacant in pool { vacant != process.mailbox }
  }
}

spec fn are_distinct(numbers: [u32]) -> Bool {
  every later, number in numbers {
    every at in 0..later { numbers[at] != number }
  }
}
