// The terms for the notices in a process's mail, and for telling it of one death.

part of scheduler

// Where the notice of a death is in a process's mailbox.
spec fn Scheduler.notice_at(self, slot: u32, dead: Pid) -> Size? {
  (try @mailboxes.get((try @processes.get(slot)).mailbox)).notices.get(dead)
}

// Whether each notice that a process had is still where it was.
spec fn Scheduler.keeps_notices(self, before: Scheduler, slot: u32) -> Bool {
  every dead: Pid {
    if before.notice_at(slot, dead) is some(at) { @notice_at(slot, dead) == at }
  }
}

// Whether a process has a notice of this death, behind all the notices that it had.
spec fn Scheduler.has_newer_notice(self, before: Scheduler, slot: u32, dead: Pid) -> Bool {
  @notice_at(slot, dead) is some(newer) and every other: Pid {
    if before.notice_at(slot, other) is some(at) { at < newer }
  }
}

spec fn Scheduler.mail_without_notice(self, slot: u32, dead: Pid) -> [Word] {
  process = @processes.get(slot) else return []
  mailbox = @mailboxes.get(process.mailbox) else return @mail(slot)
  at = mailbox.notices.get(dead) else return @mail(slot)
  letters(mailbox.slots[..at]) + letters(mailbox.slots[at + 1..])
}

// If a process's mailbox ends with a notice, this is who it's about.
spec fn Scheduler.last_notice(self, slot: u32) -> Pid? {
  mailbox = try @mailboxes.get((try @processes.get(slot)).mailbox)
  if (try mailbox.slots.last()).is_notice() { subject(try mailbox.values.last()) } else { none }
}

// Whether a process has all the mail that it had, and then one notice of this death.
spec fn Scheduler.was_told(self, before: Scheduler, slot: u32, dead: Pid) -> Bool {
  before.mail(slot).is_prefix_of(@mail(slot))
    and @mail(slot).size == before.mail(slot).size + 1
    and @last_notice(slot) == dead
}

// Whether just the first `count` of the watchers have been told.
spec fn Scheduler.has_told(
  self,
  before: Scheduler,
  watchers: [u32],
  count: Int,
  dead: Pid,
) -> Bool {
  every slot: u32 {
    if slot != dead.slot and (any at, watcher in watchers { at < count and watcher == slot }) {
      @was_told(before, slot, dead)
    } else {
      @mail(slot) == before.mail(slot)
    }
  }
}
