// Searches a process's mailbox for the oldest letter that it wants.

part of scheduler

// Searching this many letters again is cheaper than keeping bookmarks.
const short_mailbox = 4

// Each letter that's looked at costs a step, and the caller has paid for the first. If the search
// doesn't finish, the next call carries on from the same place.
fn Scheduler.receive(
  edit self,
  slot: u32,
  edit frame: [Word],
  code: Code,
  here: Address,
  cases: [Case],
  limit: Duration?,
  edit fuel: Int,
) -> Next {
  if @processes[slot].alarm == :off and limit is some(time) and time <= 0s { @ring(slot) }
  has_rung = @processes[slot].alarm == :rang
  end = if has_rung { @processes[slot].end_in_time } else { @processes[slot].mailbox.end() }
  var at = @processes[slot].mailbox.seek(@first_candidate(slot, frame, code, cases))
  while at < end {
    match @choose(slot, frame, cases, @processes[slot].mailbox.letter(at), edit fuel) {
      :case(index) => {
        @finish_search(slot, frame, cases, at)
        return :go_to(@enter(edit frame, cases[index], @accept(slot, at)))
      }
      :no_match => at = @processes[slot].mailbox.seek(at + 1)
      :out_of_steps => break
    }

    if fuel == 0 { break }
    if at < end { fuel -= 1 }
  }

  if at >= end and has_rung {
    @finish_search(slot, frame, cases, at)
    return :go_to(here + 1)
  }

  // No time passes during a turn, so a receive that ends in its first needs no alarm.
  edit process = @processes[slot]
  if process.alarm == :off and limit is some(time) { @timers.set_alarm(edit process, slot, time) }
  process.searched_to = at
  if at < end { :go_to(here) } else { :wait }
}

// Nothing before `at` matched any of the cases.
fn Scheduler.finish_search(edit self, slot: u32, frame: [Word], cases: [Case], at: Size) {
  edit process = @processes[slot]
  process.searched_to = 0
  process.alarm = :off
  if process.mailbox.size <= short_mailbox or process.mailbox.seek(0) == at { return }
  for case in cases {
    process.bookmarks.set(case, frame, edit @store, process.mailbox.arrival_at(at))
  }
}

// Returns a position before which no letter matches, without looking at any letter.
fn Scheduler.first_candidate(
  edit self,
  slot: u32,
  frame: [Word],
  code: Code,
  cases: [Case],
) -> Size {
  searched_to = @processes[slot].searched_to
  var first = @processes[slot].mailbox.end()
  for case in cases {
    if first <= searched_to { break }
    first = min(first, @earliest_match(slot, frame, code, case))
  }

  max(first, searched_to)
}

fn Scheduler.earliest_match(edit self, slot: u32, frame: [Word], code: Code, case: Case) -> Size {
  process = @processes[slot]
  if case.kind == :notice and case.pattern is :tuple([:same(_) | :value(_), _]) {
    dead = @pid_if_any(frame, code, case.pinned[0]) else return process.mailbox.end()
    return process.notice_position(dead) else process.mailbox.end()
  }

  var newest_ref = 0
  for operand in case.pinned {
    newest_ref = max(newest_ref, match operand {
      :register(register) | :spent(register) => @store.newest_ref(frame[register.index])
      :constant(index) => code.constants[index].newest_ref()
    })
  }

  by_ref = if newest_ref == 0 { 0 } else { process.mailbox.earliest_with_ref(newest_ref) }
  if by_ref == process.mailbox.end() { return by_ref }
  max(by_ref, process.mailbox.position_of(process.bookmarks.get(case, frame, edit @store)))
}
