// Searches a process's mailbox for the oldest letter that it wants.

part of scheduler

// Searching this many letters again is cheaper than keeping bookmarks.
const short_mailbox = 4

// Each letter that's looked at costs a step, and the caller has paid for the first. If the search
// doesn't finish, the next call carries on from the same place.
fn Scheduler.receive(
  edit self,
  slot: u32,
  edit frame: [Word],
  code: Code,
  here: Address,
  cases: [Case],
  limit: Duration?,
  edit fuel: Int,
) -> Next {
  if @processes[slot].alarm == :off and limit is some(time) and time <= 0s { @ring(slot) }
  edit mailbox = @mailboxes[@need_mailbox(slot)]
  edit process = @processes[slot]
  end = if process.alarm == :rang { mailbox.end_in_time } else { mailbox.end() }
  var at = mailbox.seek(first_candidate(mailbox, frame, code, cases, @store))
  var found: Size? = none
  while at < end {
    match @chooser.choose(slot, frame, cases, mailbox.slots[at], @store, edit fuel) {
      :case(index) => {
        found = index
        break
      }
      :no_match => at = mailbox.seek(at + 1)
      :out_of_steps => break
    }

    if fuel == 0 { break }
    if at < end { fuel -= 1 }
  }

  mailbox.was_passed_over = at != mailbox.first
  var next = Next.go_to(here + 1)
  if found is not none or (at >= end and process.alarm == :rang) {
    process.alarm = :off
    finish_search(edit mailbox, frame, cases, at, edit @store)
    if found is some(index) {
      next = :go_to(enter(cases[index], mailbox.remove(at, @store), edit frame, edit @store))
    }
  } else {
    // No time passes during a turn, so a receive that ends in its first needs no alarm.
    if process.alarm == :off and limit is some(time) { @timers.set_alarm(edit process, slot, time) }
    mailbox.searched_to = at
    next = if at < end { :go_to(here) } else { :wait }
  }

  if mailbox.size == 0 and not mailbox.is_busy { @return_mailbox(slot) }
  next
}

// Nothing before `at` matched any of the cases.
inline fn finish_search(
  edit mailbox: Mailbox,
  frame: [Word],
  cases: [Case],
  at: Size,
  edit store: Store,
) {
  mailbox.searched_to = 0
  mailbox.end_in_time = 0
  if mailbox.size <= short_mailbox or mailbox.first == at { return }
  mailbox.set_bookmarks(cases, frame, edit store, at)
}

// Returns a position before which no letter matches, without looking at any letter.
inline fn first_candidate(
  mailbox: Mailbox,
  frame: [Word],
  code: Code,
  cases: [Case],
  store: Store,
) -> Size {
  least = max(mailbox.searched_to, mailbox.first)
  var first = mailbox.end()
  for case in cases {
    if first <= least { break }
    first = min(first, earliest_match(mailbox, frame, code, case, store) else first)
  }

  max(first, least)
}

// Returns none if no letter can match.
inline fn earliest_match(
  mailbox: Mailbox,
  frame: [Word],
  code: Code,
  case: Case,
  store: Store,
) -> Size? {
  if case.kind == :notice and case.pattern is :tuple([:same(_) | :value(_), _]) {
    if mailbox.notices.is_empty() { return none }
    return mailbox.notices.get(try pid_of(case.pinned[0], frame, code, store))
  }

  var newest_ref = 0
  for operand in case.pinned {
    newest_ref = max(newest_ref, match operand {
      :register(register) | :spent(register) => store.newest_ref(frame[register.index])
      :constant(index) => code.constants[index].newest_ref()
    })
  }

  by_ref = try mailbox.earliest_with_ref(newest_ref)
  max(by_ref, mailbox.bookmark(case, frame, store))
}
