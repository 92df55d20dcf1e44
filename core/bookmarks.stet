// How far each of a process's clauses has searched, from one receive to the next.
//
// A loop that leaves some mail unread would otherwise look at all of it again on every pass.

import ./bytecode { Case }
import ./comparison { is_quickly_equal }
import ./matching { compare_words }
import ./renumbering { Renumbering }
import ./store { Store, a_block_is_a_tuple }
import ./values { Value }
import ./wishes { Wish }
import ./words { Word }

// While the registers that its case pins hold these values, no letter before the position matches
// that case.
type Bookmark { number: Size, pinned: List<Word> = [], position: Size = 0 }

// Only a case that has passed over some mail has one. They're in order of the cases' numbers, since
// a Map makes calls behind other mail a tenth slower.
internal type Bookmarks {
  marks: List<Bookmark> = [],
  internal readonly furthest: Size = 0,

  // What was being looked for when each was set.
  internal readonly wishes: ProofOnly<SpecMap<Int, Wish>> = proof_only(SpecMap<Int, Wish>()),
}
  claim every mark in @marks { mark.position <= @furthest }
  claim every later, mark in @marks {
    every at in 0..later { @marks[at].number < mark.number }
  }

internal fn Bookmarks.new() -> Bookmarks { Bookmarks {} }

// Where a case's bookmark is, or would go. The cases of one receive are numbered in a row, so that
// seldom takes a search.
inline fn Bookmarks.place_of(self, number: Size) -> Size {
  guess = number - (@marks.first()?.number else return 0)
  if @marks.get(guess)?.number == number { guess } else { @search(number) }
}

fn Bookmarks.search(self, number: Size) -> Size {
  @marks.partition_point(mark => mark.number < number)
}

inline fn Bookmarks.find(self, number: Size) -> read Bookmark? {
  mark = try @marks.get(@place_of(number))
  if mark.number == number { mark } else { none }
}

// Returns a position before which no letter matches the case.
internal inline fn Bookmarks.get(self, case: Case, registers: [Word], store: Store) -> Size {
  claim result == 0 or result == @position(case.number)

  // A bookmark is only used by a search for just what it was set for.
  claim if result > 0 and @is_intact(case, store) and store.is_sound_frame(registers) {
    @wishes.get(case.number) is some(wish) and wish.is_for(case, registers, store)
  }

  mark = @find(case.number) else return 0
  for index, word in mark.pinned {
    invariant if mark.position > 0 and @is_intact(case, store) and store.is_sound_frame(registers) {
      every at in 0..index {
        if case.pinned[at] is :register(register) {
          store.value_in(registers, register.index) == store.meaning(mark.pinned[at])
        }
      }
    }

    :register(register) = case.pinned[index] else continue
    if not is_unchanged(word, registers[register.index], store) { return 0 }
  }

  mark.position
}

// Records that no letter before the position matches the case, as the registers now are. The caller
// then has to `pin` them.
//
// They're two calls for the sake of the proof. `pin` changes the store, and it isn't proved that
// other words mean the same after that. So a receive sets the bookmarks of all its cases while the
// store is as its search saw it, and only then pins them.
internal inline fn Bookmarks.set(
  edit self,
  case: Case,
  registers: [Word],
  store: Store,
  position: Size,
) {
  claim @position(case.number) == position
  claim every other: Size {
    other == case.number
      or (@position(other) == (old self).position(other)
        and @pinned(other) == (old self).pinned(other))
  }

  claim identical(@wishes, (old @wishes).with_entry(case.number, Wish { case, registers, store }))

  at = @place_of(case.number)
  if @marks.get(at)?.number != case.number { @marks.insert(at, Bookmark { number: case.number }) }
  @furthest = max(@furthest, position)
  @marks[at].position = position
  @wishes = proof_only(@wishes.with_entry(case.number, Wish { case, registers, store }))
}

// Keeps a copy of each register that the case pins. If one is so large that it would count as
// changed, the bookmark could never be used, so it goes back to the start and keeps no such copy.
internal inline fn Bookmarks.pin(edit self, case: Case, registers: [Word], edit store: Store) {
  claim every number: Size {
    @position(number) == (old self).position(number)
      or (number == case.number and @position(number) == 0)
  }

  claim identical(@wishes, old @wishes)

  if case.pinned.is_empty() { return }
  edit mark = @marks[@place_of(case.number)]
  if mark.number != case.number { panic("a bookmark is set before it's pinned") }
  if not copy_pinned(edit mark.pinned, case, registers, edit store) { mark.position = 0 }
}

// Returns false if it left one out.
inline fn copy_pinned(
  edit copies: List<Word>,
  case: Case,
  registers: [Word],
  edit store: Store,
) -> Bool {
  if copies.size < case.pinned.size { copies = List.filled(case.pinned.size, Word(0)) }
  for index, operand in case.pinned {
    :register(register) = operand else continue
    key = registers[register.index]
    if is_unchanged(copies[index], key, store) { continue }
    if key.is_owner() and not is_quick_to_compare(key, store) { return false }
    store.assign(edit copies[index], store.duplicate(key))
  }

  true
}

fn is_quick_to_compare(key: Word, store: Store) -> Bool {
  if key.is_block() and not store.items(key).any(item => item.is_owner()) { return true }
  value = store.value_of(key)
  is_quickly_equal(value, value)
}

// Notes that the mailbox now ends here, so that no bookmark passes over the next letter to come.
internal inline fn Bookmarks.limit_to(edit self, end: Size) {
  claim every number: Size { @position(number) == min((old self).position(number), end) }
  claim identical(@wishes, old @wishes)

  if @furthest > end { @pull_back_to(end) }
}

fn Bookmarks.pull_back_to(edit self, end: Size) {
  claim every number: Size { @position(number) == min((old self).position(number), end) }

  @furthest = end
  for edit mark in @marks { mark.position = min(mark.position, end) }
}

internal fn Bookmarks.move_positions(edit self, renumbering: Renumbering) {
  claim every number: Size {
    @position(number) <= renumbering.moved((old self).position(number))
  }

  if @furthest == 0 { return }
  @furthest = renumbering.apply(@furthest)
  for edit mark in @marks { mark.position = renumbering.apply(mark.position) }
}

// Starts to fetch the first few into the cache.
internal fn Bookmarks.prefetch(self) {
  for index in 0..min(@marks.size, 8) by 2 { @marks.prefetch(index) }
}

internal fn Bookmarks.clear(edit self, edit store: Store) {
  claim identical(self, Bookmarks.new())

  for mark in replace(edit self, Bookmarks.new()).marks {
    for word in mark.pinned { store.release(word) }
  }
}

// A value that's too large to compare quickly counts as changed.
inline fn is_unchanged(before: Word, now: Word, store: Store) -> Bool {
  claim if result and store.is_sound(before) and (now.is_link() or store.is_sound(now)) {
    not now.is_link() and store.meaning(before) == store.meaning(now)
  }

  if now.is_owner() { is_owner_unchanged(before, now, store) } else { before == now }
}

fn is_owner_unchanged(before: Word, now: Word, store: Store) -> Bool {
  claim if result and store.is_sound(before) and store.is_sound(now) {
    store.meaning(before) == store.meaning(now)
  }

  at_a_glance = compare_words(before, now, store)
  if at_a_glance != :unsure { return at_a_glance == :same }
  if before.is_block() and now.is_block() and store.items(before) == store.items(now) {
    // Each block stands for the tuple of its items, and those are the same words.
    proof {
      a_block_is_a_tuple(before, store)
      a_block_is_a_tuple(now, store)
    }

    return true
  }

  is_quickly_equal(store.value_of(before), store.value_of(now))
}

// The claims are written in terms of these, which are never compiled.

internal spec fn Bookmarks.position(self, number: Int) -> Int { @find(number)?.position else 0 }

spec fn Bookmarks.pinned(self, number: Int) -> [Word] {
  if @find(number) is some(mark) { mark.pinned } else { [] }
}

// Whether each bookmark that's past this letter was set for something else.
internal spec fn Bookmarks.may_pass(self, at: Int, letter: Word, value: Value) -> Bool {
  letter.is_link() or every number: Size {
    if at < @position(number) {
      @wishes.get(number) is some(wish) and not wish.accepts(letter, value)
    }
  }
}

// If the case's number has a bookmark, this case set it, and its copies of the registers still
// stand for what those held.
internal spec fn Bookmarks.is_intact(self, case: Case, store: Store) -> Bool {
  if @position(case.number) == 0 { return true }
  wish = @wishes.get(case.number) else return false
  copies = @pinned(case.number)
  wish.case.kind == case.kind
    and wish.case.pattern == case.pattern
    and copies.size == case.pinned.size
    and every at, word in copies {
      if case.pinned[at] is :register(register) {
        store.is_sound(word)
          and wish.store.value_in(wish.registers, register.index) == store.meaning(word)
      }
    }
}
