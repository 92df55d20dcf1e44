// Lemmas about lists that have holes.

part of mailbox

proof fn links_do_not_matter(a: [Word], b: [Word]) {
  require same_letters(a, b)
  claim letters(a) == letters(b)

  if a.size > 0 { links_do_not_matter(a[..a.size - 1], b[..b.size - 1]) }
}

proof fn one_more_hole(before: [Word], after: [Word], position: Int) {
  require 0 <= position < before.size and after.size == before.size and after[position].is_link()
  require every at in 0..after.size { at == position or after[at] == before[at] }
  claim letters(after) == letters(before[..position]) + letters(before[position + 1..])

  prove after == before[..position] + [after[position]] + before[position + 1..]
}

proof fn holes_are_at_the_front(slots: [Word], first: Int) {
  require 0 <= first and only_holes(slots, 0, first) and first + letters(slots).size == slots.size
  claim letters(slots) == slots[first..]

  prove slots == slots[..first] + slots[first..]
  prove letters(slots[..first]).size == 0
  prove letters(slots) == letters(slots[first..])
}
