// The terms for a receive, as the scheduler sees it. search.stet has those for its search.

part of scheduler

// What a receive takes for granted. A process that has no mailbox has no search to remember.
spec fn Scheduler.can_receive(self, slot: u32, frame: [Word], code: Code, cases: [Case]) -> Bool {
  process = @processes.get(slot) else return false
  if @mailboxes.get(process.mailbox) is some(mailbox) {
    return can_search(mailbox, @chooser, slot, frame, code, cases, @store)
  }

  (process.letter == nothing or @store.is_sound(process.letter))
    and @store.is_sound_frame(frame)
    and have_own_numbers(cases)
    and not @chooser.is_paused(slot)
    and every case in cases { is_well_formed(case, code) }
}

spec fn Scheduler.is_out_of_time(self, slot: u32, limit: Duration?) -> Bool {
  process = @processes.get(slot) else return false
  process.alarm == :rang or (limit is some(time) and time <= 0s)
}

// Whether this is the target of the first case that the letter matches.
spec fn leads_to(
  target: Address,
  cases: [Case],
  letter: Word,
  frame: [Word],
  store: Store,
) -> Bool {
  any index, case in cases {
    case.target == target and Choice.case(index).is_right(cases, letter, frame, store)
  }
}
