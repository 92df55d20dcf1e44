// Searches a process's mailbox for the oldest letter that it wants.

part of scheduler

// Searching this many letters again is cheaper than keeping bookmarks.
const short_mailbox = 4

// A search finishes when it takes a letter or runs out of time.
type Search = finished | nothing_yet | out_of_steps

// Each letter that's looked at costs a step, and the caller has paid for the first. If the search
// doesn't finish, the next call carries on from the same place.
fn Process.receive(
  edit self,
  code: Code,
  cases: [Case],
  edit frame: Frame,
  edit fuel: Int,
) -> Search {
  end = if @alarm == :rang { @end_in_time } else { @mailbox.end() }
  var at = @mailbox.seek(@first_candidate(code, cases, frame))
  while at < end {
    match frame.choose(cases, @mailbox.letter(at), edit fuel) {
      :case(index) => {
        @finish_search(code, cases, frame, at)
        frame.enter(cases[index], @accept(at).value)
        return :finished
      }
      :no_match => at = @mailbox.seek(at + 1)
      :out_of_steps => break
    }

    if fuel == 0 { break }
    if at < end { fuel -= 1 }
  }

  if at >= end and @alarm == :rang {
    @finish_search(code, cases, frame, at)
    return :finished
  }

  @searched_to = at
  if at < end { :out_of_steps } else { :nothing_yet }
}

// Nothing before `at` matched any of the cases.
fn Process.finish_search(edit self, code: Code, cases: [Case], frame: Frame, at: Size) {
  @searched_to = none
  @alarm = :off
  if @mailbox.size <= short_mailbox or @mailbox.seek(0) == at { return }
  if @bookmarks is none { @bookmarks = Box.of(Bookmarks.new()) }
  if edit @bookmarks is some(bookmarks) {
    for case in cases { bookmarks.set(code, case, frame, @mailbox.arrival_at(at)) }
  }
}

// Returns a position before which no letter matches, without looking at any letter.
fn Process.first_candidate(self, code: Code, cases: [Case], frame: Frame) -> Size {
  searched_to = @searched_to else 0
  var first = @mailbox.end()
  for case in cases {
    if first <= searched_to { break }
    first = min(first, @earliest_match(code, case, frame))
  }

  max(first, searched_to)
}

fn Process.earliest_match(self, code: Code, case: Case, frame: Frame) -> Size {
  // The watch on a process says where its notice is.
  if case.kind == :notice and case.pattern is :tuple([:same(_) | :value(_), _]) {
    :pid(dead) = frame.peek(code, case.pinned[0]) else return @mailbox.end()
    return @notice_position(dead) else @mailbox.end()
  }

  var newest_ref = 0
  for operand in case.pinned {
    newest_ref = max(newest_ref, frame.peek(code, operand).newest_ref())
  }

  by_ref = if newest_ref == 0 { 0 } else { @mailbox.earliest_with_ref(newest_ref) }
  if by_ref < @mailbox.end() and @bookmarks is some(bookmarks) {
    return max(by_ref, @mailbox.position_of(bookmarks.get(code, case, frame)))
  }

  by_ref
}
