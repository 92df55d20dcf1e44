// A queue that a letter can be taken from the middle of, with what's known about where to look.
//
// The letters are in one list, oldest first. Taking one leaves a hole, and the holes are closed up
// once they outnumber the letters. So a position stays good until the next `remove`, except that
// those of refs, notices and bookmarks are kept up to date here.

part proofs/mailbox

import ./bookmarks { Bookmarks }
import ./bytecode { Case }
import ./mail_index { MailIndex }
import ./matching { matches }
import ./notices { Notices }
import ./outlines { Outline }
import ./ref_marks { RefMarks }
import ./renumbering { Renumbering, never_falls }
import ./room { Room }
import ./store { Store, subject }
import ./values { Pid, Ref, Value, newest_ref_covers_all }
import ./wishes { only_pins_matter, pins_are_listed }
import ./words { Word }

// A mailbox that has had more slots than this is likely to fill again.
const busy_slots = 8

internal type Mailbox {
  // A hole is a link to a later position, and there are only holes between the two.
  internal readonly slots: List<Word> = [],
  internal readonly size: Size = 0,

  // What the letter in each slot stood for when it came.
  internal readonly values: ProofOnly<List<Value>> = proof_only([]),

  // The position of the oldest letter.
  internal readonly first: Size = 0,
  internal readonly is_busy: Bool = false,
  room: Room = Room.new(),

  // Whether the last search went past the oldest letter.
  internal was_passed_over: Bool = false,

  // During a receive, the position before which nothing matches.
  internal searched_to: Size = 0,

  // Where the mailbox ended when the receive's time ran out. The search goes no further, so that a
  // flood of other mail can't put off a timeout for ever.
  internal end_in_time: Size = 0,

  // They're only kept for an owner that might ask.
  marks_refs: Bool = true,
  refs: RefMarks = RefMarks.new(),
  internal readonly index: MailIndex = MailIndex.new(),
  internal readonly bookmarks: Bookmarks = Bookmarks.new(),
  internal readonly notices: Notices = Notices.new(),
}
  // Following a hole never skips a letter, and nor does starting from `first`.
  claim links_are_sound(@slots)
  claim @first <= @slots.size and only_holes(@slots, 0, @first)
  claim @first == @slots.size or not @slots[@first].is_link()
  claim @size == letters(@slots).size and @values.size == @slots.size

  // The marks allow for every ref in every letter.
  claim @refs.are_before(@slots.size)
  claim every at, slot in @slots {
    if @marks_refs and not slot.is_link() { @refs.covers(at, @values[at].newest_ref()) }
  }

  // Each notice's position is recorded, and no other is. So no two are about the same death.
  claim every at, slot in @slots {
    if slot.is_notice() {
      subject(@values[at]) is some(dead) and @notices.get(dead) == at
    }
  }

  claim every dead: Pid {
    if @notices.get(dead) is some(at) {
      at < @slots.size and @slots[at].is_notice() and subject(@values[at]) == dead
    }
  }

  // Bookmarks that pass no match still pass none, however letters come, go and move.
  claim every number: Size { @bookmarks.position(number) <= @slots.size }
  claim every method except [set_bookmarks] {
    if pass_no_match(old @bookmarks, old @slots, old @values) {
      pass_no_match(@bookmarks, @slots, @values)
    }
  }

  // An index that lists every letter before its end still does. Only a miss adds to it.
  claim @index.end <= @slots.size
  claim every method except [count_miss, extend_index] {
    if lists_all(old @index, old @slots, old @values) { lists_all(@index, @slots, @values) }
  }

internal fn Mailbox.new() -> Mailbox { Mailbox {} }

// The position that the next letter will get.
internal inline fn Mailbox.end(self) -> Size { @slots.size }

internal inline fn Mailbox.push(edit self, letter: Word, store: Store) {
  require not letter.is_link()
  claim letters(@slots) == letters(old @slots) + [letter]
  claim @slots == old @slots + [letter] and @values == old @values + [store.meaning(letter)]

  position = @end()
  if letter.is_notice() { @notices.add(store.subject_of(letter), position) }
  if @marks_refs { @refs.add(position, store.newest_ref(letter)) }
  @slots.push(letter)
  @values = proof_only(@values + [store.meaning(letter)])
  @size += 1
}

internal inline fn Mailbox.set_marks_refs(edit self, marks_refs: Bool) {
  require @slots.is_empty()

  @marks_refs = marks_refs
}

// Returns a position before which no letter holds this ref or a newer one, or none if no letter
// does.
internal inline fn Mailbox.earliest_with_ref(self, serial: Int) -> Size? {
  claim if serial <= 0 { result == 0 }
  claim every at, slot in @slots {
    if not slot.is_link() and @values[at].newest_ref() >= serial {
      result is some(from) and from <= at
    }
  }

  claim every at, slot in @slots {
    if not slot.is_link() and @values[at].holds(Ref { serial }) {
      result is some(from) and from <= at
    }
  } by {
    newest_ref_covers_all(@values[at], Ref { serial })
  }

  if serial > 0 and @marks_refs { @refs.earliest(serial) } else { 0 }
}

// Notes that a search for a ref has turned down a letter that isn't in the index.
internal inline fn Mailbox.count_miss(edit self, store: Store) {
  claim if (old self).is_intact(store) { @is_intact(store) }
  claim same_letters(@slots, old @slots) and letters(@slots) == letters(old @slots)

  if @index.count_miss(@end()) { @extend_index(store) }
}

fn Mailbox.extend_index(edit self, store: Store) {
  claim if (old self).is_intact(store) { @is_intact(store) }
  claim same_letters(@slots, old @slots) and letters(@slots) == letters(old @slots)

  at = next_letter(edit @slots, @index.end)
  @index.add(at, store.value_of(@slots[at]), @slots[at].is_notice())
}

// Notes that a search for a ref has turned down a letter that's in the index. Returns true if it's
// time to index by the search's outlines.
internal inline fn Mailbox.count_false_lead(edit self) -> Bool { @index.count_false_lead(@end()) }

internal fn Mailbox.index_by(edit self, take outline: Outline) { @index.learn(outline) }

// Returns a position before which no letter matches the case.
internal inline fn Mailbox.bookmark(self, case: Case, frame: [Word], store: Store) -> Size {
  claim result <= @slots.size
  claim if @is_intact(store) and can_look_up(@bookmarks, case, frame, store) {
    no_match_before(result, @slots, case, frame, store)
  }

  look_up(@bookmarks, case, frame, store, @slots, @values)
}

// Records that no letter before the position matches any of the cases.
internal inline fn Mailbox.set_bookmarks(
  edit self,
  cases: [Case],
  frame: [Word],
  edit store: Store,
  position: Size,
) {
  spec is_true = (old self).is_intact(old store)
    and have_own_numbers(cases)
    and every case in cases {
      can_look_up(old @bookmarks, case, frame, old store)
        and no_match_before(position, old @slots, case, frame, old store)
    }

  require position <= @slots.size
  claim if is_true { pass_no_match(@bookmarks, @slots, @values) }
  claim identical(self, Mailbox { ..old self, bookmarks: @bookmarks })

  for done, case in cases {
    invariant if is_true { pass_no_match(@bookmarks, @slots, @values) }
    invariant if is_true {
      every at in done..cases.size { @bookmarks.is_intact(cases[at], store) }
    }

    // It may have got further before, while another case ended this search.
    known = if @bookmarks.furthest > position {
      look_up(@bookmarks, case, frame, store, @slots, @values)
    } else {
      0
    }

    @bookmarks.set(case, frame, store, max(position, known))
  }

  // This changes the store, so it has to wait until every bookmark is set.
  for case in cases { @bookmarks.pin(case, frame, edit store) }
}

inline fn look_up(
  bookmarks: Bookmarks,
  case: Case,
  frame: [Word],
  store: Store,
  slots: [Word],
  values: ProofOnly<List<Value>>,
) -> Size {
  spec is_sound = stand_for(slots, values, store)
    and pass_no_match(bookmarks, slots, values)
    and can_look_up(bookmarks, case, frame, store)

  claim result <= bookmarks.position(case.number)
  claim if is_sound { no_match_before(result, slots, case, frame, store) }

  position = bookmarks.get(case, frame, store)
  proof if is_sound and position > 0 and bookmarks.wishes.get(case.number) is some(wish) {
    prove every at, slot in slots { at >= position or not matches(case, slot, frame, store) } by {
      only_pins_matter(wish, case.pattern, case.pinned, values[at], frame, store)
    }
  }

  position
}

// Returns the position of the first letter at or after `from`, or the end if there is none.
internal inline fn Mailbox.seek(edit self, from: Size) -> Size {
  require from <= @slots.size
  claim from <= result <= @slots.size and only_holes(@slots, from, result)
  claim result == @slots.size or not @slots[result].is_link()
  claim same_letters(@slots, old @slots) and letters(@slots) == letters(old @slots)

  next_letter(edit @slots, from)
}

inline fn next_letter(edit slots: [Word], from: Size) -> Size {
  if from < slots.size and slots[from].is_link() { cross_holes(edit slots, from) } else { from }
}

fn cross_holes(edit slots: [Word], from: Size) -> Size {
  proved require from <= slots.size and links_are_sound(slots)
  claim from <= result <= slots.size and only_holes(slots, from, result)
  claim result == slots.size or not slots[result].is_link()
  claim same_letters(slots, old slots) and links_are_sound(slots)
  claim letters(slots) == letters(old slots)

  var found = from
  while found < slots.size and slots[found].is_link() {
    invariant from <= found <= slots.size and only_holes(slots, from, found)

    found = slots[found].index()
  }

  // Point these holes straight at the answer, so that no run of holes is walked twice.
  var at = from
  while at < found {
    invariant from <= at and same_letters(slots, old slots) and links_are_sound(slots)

    at = replace(edit slots[at], Word.of_link(found)).index()
  }

  found
}

// Taking a notice ends its watch.
internal inline fn Mailbox.remove(edit self, position: Size, store: Store) -> Word {
  require not @slots[position].is_link()
  claim (old @slots)[position] == result
  claim if stand_for(old @slots, old @values, store) { stand_for(@slots, @values, store) }
  claim letters(@slots) == letters((old @slots)[..position]) + letters((old @slots)[position + 1..])

  had = @slots.size
  if @slots[position].is_notice() {
    @notices.remove(store.subject_of(@slots[position]), position)
  }

  letter = replace(edit @slots[position], Word.of_link(position + 1))
  if position < @index.end {
    @index.remove(position, store.value_of(letter), letter.is_notice())
  }

  proof one_more_hole(old @slots, @slots, position)
  @size -= 1
  if position + 1 == @slots.size {
    @slots.pop()
    @values = proof_only(@values[..position])
    @refs.remove_last(position)
    @index.limit_to(position)
    @bookmarks.limit_to(position)
  } else if position == @first {
    @first = next_letter(edit @slots, position + 1)
  }

  @tidy(had)
  letter
}

// It had this many slots before a letter was removed.
inline fn Mailbox.tidy(edit self, had: Size) {
  claim letters(@slots) == letters(old @slots)
  claim every store: Store {
    if stand_for(old @slots, old @values, store) { stand_for(@slots, @values, store) }
  }

  if @slots.size > 2 * @size { @close_holes() }
  if @room.note_removal(had, @slots.size) { @shrink_to_fit() }
}

// Starts to fetch into the cache what a search reads first.
internal fn Mailbox.prefetch(self) {
  @slots.prefetch(@first)
  @bookmarks.prefetch()
}

// Forgets its owner's searches, and the keys that they kept.
internal fn Mailbox.clean(edit self, edit store: Store) {
  require @slots.is_empty()
  claim @is_clean()

  (@searched_to, @end_in_time, @was_passed_over) = (0, 0, false)
  @bookmarks.clear(edit store)
}

// Releases all that it holds.
internal fn Mailbox.discard(take self, edit store: Store) {
  for slot in @slots { store.release(slot) }
  @bookmarks.clear(edit store)
}

fn Mailbox.close_holes(edit self) {
  claim @slots == letters(old @slots) and letters(@slots) == @slots
  claim every at, slot in @slots {
    was = origin(old @slots, at)
    0 <= was < old @slots.size and slot == (old @slots)[was] and @values[at] == (old @values)[was]
  }

  if @end() > busy_slots { @is_busy = true }
  renumbering = squeeze(edit @slots, @first, @size)
  proof where_letters_go(old @slots)
  @values = proof_only(
    range_list(0, @size).map(at => @values.get(origin(old @slots, at)) else Value.int(0))
  )
  @refs.move_positions(renumbering, @size)
  @bookmarks.move_positions(renumbering)
  @notices.move_positions(renumbering)
  @first = 0

  // Renumbering it would make this step far longer. Making it again is spread over turns, and is
  // paid for by the letters that were taken, which outnumber those that are left.
  @index.clear()
}

fn Mailbox.shrink_to_fit(edit self) {
  claim identical(self, Mailbox { ..old self, notices: @notices })

  @slots.shrink_to_fit()
  @refs.shrink_to_fit()
  @notices.shrink_to_fit()
}

// Takes the holes out of a list that has `size` letters, the oldest of them at `first`.
inline fn squeeze(edit slots: List<Word>, first: Size, size: Size) -> Renumbering {
  proved require only_holes(slots, 0, first) and size == letters(slots).size
  claim slots == letters(old slots)
  claim every at in 0..=old slots.size { result.moved(at) == rank(old slots, at) }

  if first + size == slots.size {
    proof holes_are_at_the_front(slots, first)
    slots.remove_range(0, first)
    return Renumbering.by_shift(first)
  }

  renumbering = Renumbering.by_table(count_letters(slots))
  slots.retain(slot => not slot.is_link())
  renumbering
}

// Returns how many letters are before each position, and before the end.
fn count_letters(slots: [Word]) -> List<Size> {
  claim result.size == slots.size + 1 and never_falls(result)
  claim every at, count in result { count == rank(slots, at) }

  var counts: List<Size> = List.filled(slots.size + 1, 0)
  for at, slot in slots { counts[at + 1] = counts[at] + Int(not slot.is_link()) }

  counts
}

// The claims above are written in terms of these, which are never compiled.

spec fn links_are_sound(slots: [Word]) -> Bool {
  every at, slot in slots {
    if slot.is_link() {
      at < slot.index() <= slots.size and only_holes(slots, at, slot.index())
    }
  }
}

internal spec fn letters(slots: [Word]) -> [Word] { slots.filter(slot => not slot.is_link()) }

// How many letters are before a position.
spec fn rank(slots: [Word], position: Int) -> Int {
  decreases position
  claim result >= 0

  if position <= 0 { return 0 }
  rank(slots, position - 1) + Int(slots.get(position - 1) is some(slot) and not slot.is_link())
}

// Whether they differ only in where their holes lead.
internal spec fn same_letters(a: [Word], b: [Word]) -> Bool {
  a.size == b.size
    and every at in 0..a.size { a[at] == b[at] or (a[at].is_link() and b[at].is_link()) }
}

spec fn only_holes(slots: [Word], from: Int, to: Int) -> Bool {
  every at in from..to { 0 <= at < slots.size and slots[at].is_link() }
}

// Whether the letters stand for what they did when they came, and the bookmarks and index are
// right.
internal spec fn Mailbox.is_intact(self, store: Store) -> Bool {
  stand_for(@slots, @values, store)
    and pass_no_match(@bookmarks, @slots, @values)
    and lists_all(@index, @slots, @values)
}

internal spec fn lists_all(index: MailIndex, slots: [Word], values: [Value]) -> Bool {
  slots.size == values.size and every at, slot in slots {
    at >= index.end or slot.is_link() or index.lists(at, values[at], slot.is_notice())
  }
}

spec fn stand_for(slots: [Word], values: [Value], store: Store) -> Bool {
  slots.size == values.size and every at, slot in slots {
    slot.is_link() or (store.is_sound(slot) and store.meaning(slot) == values[at])
  }
}

internal spec fn pass_no_match(bookmarks: Bookmarks, slots: [Word], values: [Value]) -> Bool {
  slots.size == values.size and every at, slot in slots { bookmarks.may_pass(at, slot, values[at]) }
}

internal spec fn can_look_up(
  bookmarks: Bookmarks,
  case: Case,
  frame: [Word],
  store: Store,
) -> Bool {
  bookmarks.is_intact(case, store)
    and store.is_sound_frame(frame)
    and pins_are_listed(case.pattern, case.pinned)
}

internal spec fn have_own_numbers(cases: [Case]) -> Bool {
  every later, case in cases {
    every at in 0..later { cases[at].number != case.number }
  }
}

internal spec fn no_match_before(
  end: Int,
  slots: [Word],
  case: Case,
  frame: [Word],
  store: Store,
) -> Bool {
  every at, slot in slots { at >= end or not matches(case, slot, frame, store) }
}

// Whether nothing is left of its last owner's mail or searches.
internal spec fn Mailbox.is_clean(self) -> Bool {
  @slots.is_empty()
    and @searched_to == 0
    and @end_in_time == 0
    and identical(@bookmarks, Bookmarks.new())
}
