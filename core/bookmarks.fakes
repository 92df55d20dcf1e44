// What the audit in scheduler.fakes needs to see of bookmarks.

pub fn held_words(bookmarks: Bookmarks) -> List<Word> {
  bookmarks.marks.flat_map(mark => mark.pinned)
}

// Returns a case's bookmark, and puts its copies back in the registers that they came from.
pub fn recall(bookmarks: Bookmarks, case: Case, edit registers: [Word]) -> Size {
  mark = bookmarks.find(case.number) else return 0
  expect mark.position == 0 or mark.pinned.size == case.pinned.size
  for index, word in mark.pinned {
    if case.pinned[index] is :register(register) { registers[register.index] = word }
  }

  mark.position
}
