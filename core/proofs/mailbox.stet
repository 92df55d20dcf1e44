// Lemmas about lists that have holes.

part of mailbox

internal proof fn links_do_not_matter(a: [Word], b: [Word]) {
  require same_letters(a, b)
  claim letters(a) == letters(b)

  if a.size > 0 { links_do_not_matter(a[..a.size - 1], b[..b.size - 1]) }
}

proof fn one_more_hole(before: [Word], after: [Word], position: Int) {
  require 0 <= position < before.size and after.size == before.size and after[position].is_link()
  require every at in 0..after.size { at == position or after[at] == before[at] }
  claim letters(after) == letters(before[..position]) + letters(before[position + 1..])
}

proof fn holes_are_at_the_front(slots: [Word], first: Int) {
  require 0 <= first and only_holes(slots, 0, first) and first + letters(slots).size == slots.size
  claim letters(slots) == slots[first..]
  claim every at in 0..=slots.size { rank(slots, at) == max(at - first, 0) }

  prove letters(slots[..first]).size == 0
}

// The position of the letter that has this many before it.
spec fn origin(slots: [Word], index: Int) -> Int { origin_before(slots, index, slots.size) }

spec fn origin_before(slots: [Word], index: Int, end: Int) -> Int {
  decreases end
  claim if 0 <= index < rank(slots, end) and end <= slots.size {
    0 <= result < end and not slots[result].is_link() and rank(slots, result) == index
  }

  if end <= 0 or rank(slots, end - 1) <= index {
    end - 1
  } else {
    origin_before(slots, index, end - 1)
  }
}

proof fn where_letters_go(slots: [Word]) {
  claim rank(slots, slots.size) == letters(slots).size
  claim every at, slot in slots {
    if not slot.is_link() { letters(slots).get(rank(slots, at)) == slot }
  } by {
    rank_counts_letters(slots, at)
    prove slots == slots[..at] + [slot] + slots[at + 1..]
  }

  claim every index, letter in letters(slots) {
    at = origin(slots, index)
    0 <= at < slots.size and slots[at] == letter and rank(slots, at) == index
  }

  claim every later in 0..=slots.size {
    every at in 0..=later { rank(slots, at) <= rank(slots, later) }
  }

  claim every at, slot in slots {
    if not slot.is_link() { origin(slots, rank(slots, at)) == at }
  }

  prove every later in 0..=slots.size {
    every at in 0..later {
      rank(slots, at) + Int(not slots[at].is_link()) <= rank(slots, later)
    }
  }
}

proof fn rank_counts_letters(slots: [Word], at: Int) {
  require 0 <= at <= slots.size
  claim rank(slots, at) == letters(slots[..at]).size

  if at > 0 { rank_counts_letters(slots, at - 1) }
}
