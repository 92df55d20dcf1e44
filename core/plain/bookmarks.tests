// How far each of a process's clauses has searched, from one receive to the next.
//
// A loop that leaves some mail unread would otherwise look at all of it again on every pass.

import ../bytecode { Case, Code }
import ../comparison { is_quickly_equal }
import ./frame { Frame }
import ../values { Value }

// While its case pins these values, no letter with a lower arrival number matches that case.
type Bookmark { pinned: List<Value> = [], arrival: Int = 0 }

// They're indexed by the case's number.
pub type Bookmarks { marks: List<Bookmark> }

pub fn Bookmarks.new() -> Bookmarks { Bookmarks { marks: [] } }

// Returns an arrival number below which no letter matches the case.
pub fn Bookmarks.get(self, code: Code, case: Case, frame: Frame) -> Int {
  mark = @marks.get(case.number) else return 0
  if mark.applies(code, case, frame) { mark.arrival } else { 0 }
}

// Records that no letter with a lower arrival number matches the case, as the frame now is.
pub fn Bookmarks.set(edit self, code: Code, case: Case, frame: Frame, arrival: Int) {
  if case.number >= @marks.size { @marks.grow_to(case.number + 1, Bookmark {}) }
  edit mark = @marks[case.number]
  if mark.applies(code, case, frame) {
    mark.arrival = max(mark.arrival, arrival)
  } else {
    mark.pinned.clear()
    for operand in case.pinned { mark.pinned.push(frame.peek(code, operand)) }
    mark.arrival = arrival
  }
}

// A register whose value is too large to compare quickly counts as changed.
fn Bookmark.applies(self, code: Code, case: Case, frame: Frame) -> Bool {
  if @pinned.size != case.pinned.size { return false }
  for index, operand in case.pinned {
    if operand is :constant(_) { continue }
    if not is_quickly_equal(@pinned[index], frame.peek(code, operand)) { return false }
  }

  true
}
