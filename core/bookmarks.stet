// How far each of a process's clauses has searched, from one receive to the next.
//
// A loop that leaves some mail unread would otherwise look at all of it again on every pass.

import ./bytecode { Case }
import ./comparison { is_quickly_equal }
import ./matching { compare_words }
import ./renumbering { Renumbering }
import ./store { Store }
import ./words { Word }

// While the registers that its case pins hold these values, no letter before the position matches
// that case.
type Bookmark { pinned: List<Word> = [], position: Size = 0 }

// They're indexed by the case's number, and none is further on than `furthest`.
internal type Bookmarks { marks: List<Bookmark>, furthest: Size }

internal fn Bookmarks.new() -> Bookmarks { Bookmarks { marks: [], furthest: 0 } }

// Returns a position before which no letter matches the case.
internal inline fn Bookmarks.get(self, case: Case, registers: [Word], store: Store) -> Size {
  mark = @marks.get(case.number) else return 0
  for index, word in mark.pinned {
    :register(register) = case.pinned[index] else continue
    if not is_unchanged(word, registers[register.index], store) { return 0 }
  }

  mark.position
}

// Records that no letter before the position matches the case, as the registers now are.
internal inline fn Bookmarks.set(
  edit self,
  case: Case,
  registers: [Word],
  edit store: Store,
  position: Size,
) {
  if case.number >= @marks.size { @marks.grow_to(case.number + 1, Bookmark {}) }
  edit mark = @marks[case.number]
  if mark.pinned.size < case.pinned.size { mark.pinned = List.filled(case.pinned.size, Word(0)) }
  @furthest = max(@furthest, position)
  mark.position = max(mark.position, position)
  for index, operand in case.pinned {
    :register(register) = operand else continue
    if is_unchanged(mark.pinned[index], registers[register.index], store) { continue }
    store.assign(edit mark.pinned[index], store.duplicate(registers[register.index]))
    mark.position = position
  }
}

// Notes that the mailbox now ends here, so that no bookmark passes over the next letter to come.
internal inline fn Bookmarks.limit_to(edit self, end: Size) {
  if @furthest > end { @pull_back_to(end) }
}

fn Bookmarks.pull_back_to(edit self, end: Size) {
  @furthest = end
  for edit mark in @marks { mark.position = min(mark.position, end) }
}

internal fn Bookmarks.move_positions(edit self, renumbering: Renumbering) {
  if @furthest == 0 { return }
  @furthest = renumbering.apply(@furthest)
  for edit mark in @marks { mark.position = renumbering.apply(mark.position) }
}

// Starts to fetch the first few into the cache.
internal fn Bookmarks.prefetch(self) {
  for index in 0..min(@marks.size, 8) by 2 { @marks.prefetch(index) }
}

internal fn Bookmarks.clear(edit self, edit store: Store) {
  for mark in @marks.take() {
    for word in mark.pinned { store.release(word) }
  }
}

// A value that's too large to compare quickly counts as changed.
inline fn is_unchanged(before: Word, now: Word, store: Store) -> Bool {
  if now.is_owner() { is_owner_unchanged(before, now, store) } else { before == now }
}

fn is_owner_unchanged(before: Word, now: Word, store: Store) -> Bool {
  at_a_glance = compare_words(before, now, store)
  if at_a_glance != :unsure { return at_a_glance == :same }
  if before.is_block() and now.is_block() and store.items(before) == store.items(now) {
    return true
  }

  is_quickly_equal(store.value_of(before), store.value_of(now))
}
