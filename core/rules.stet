// The terms that the scheduler's claims are written in. None of them is compiled.
//
// This file has those on lives and owners, and the rest are in rules/:
// - mail.stet has what mail a process holds. Start with `mail` and `spares_mail`.
// - notices.stet has where its notices are. Start with `notice_at` and `was_told`.
// - watches.stet has who watches whom. Start with `is_watching`.
// - endings.stet has what a death or a dismissal leaves. Start with `has_ended_family`.
// - receives.stet has what a receive takes for granted, and where it goes next.
//
// A term that takes `before` compares the scheduler with that earlier one. A pid names one process
// for good, but a slot is the place that several have in turn, each with a later generation.

part of scheduler

spec fn is_occupied(processes: [Process], slot: u32) -> Bool {
  processes.get(slot) is some(process) and process.state != :vacant
}

spec fn Scheduler.generation(self, slot: u32) -> Int { @processes.get(slot)?.generation else 0 }

// Whether no process has started or died.
spec fn Scheduler.keeps_lives(self, before: Scheduler) -> Bool {
  @processes.size == before.processes.size and every slot, process in @processes {
    was = before.processes[slot]
    process.generation == was.generation and (process.state == :vacant) == (was.state == :vacant)
  }
}

// Whether the process that was in a slot has died.
spec fn Scheduler.has_emptied(self, before: Scheduler, slot: u32) -> Bool {
  is_occupied(before.processes, slot) and not is_occupied(@processes, slot)
}

// Whether none has started, and each survivor has the owner that it had, from the same time.
spec fn Scheduler.keeps_owners(self, before: Scheduler) -> Bool {
  every slot: u32 {
    if is_occupied(@processes, slot) {
      is_occupied(before.processes, slot)
        and @generation(slot) == before.generation(slot)
        and @families.owner(slot) == before.families.owner(slot)
        and (@families.owner(slot) is none
          or @families.given_at(slot) == before.families.given_at(slot))
    }
  }
}

spec fn Scheduler.changes_one_owner(self, before: Scheduler, slot: u32) -> Bool {
  identical(self, Scheduler { ..before, families: @families })
    and @families.keeps_others(before.families, slot)
}
