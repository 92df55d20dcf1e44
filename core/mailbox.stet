// A queue that a letter can be taken from the middle of, with what's known about where to look.
//
// The letters are in one list, oldest first. Taking one leaves a hole, and the holes are closed up
// once they outnumber the letters. So a position stays good until the next `remove`, except that
// those of refs, notices and bookmarks are kept up to date here.

import ./bookmarks { Bookmarks }
import ./ref_marks { RefMarks }
import ./store { Store }
import ./values { Pid }
import ./words { Word }

// A mailbox with more slots than this gives memory back as it empties.
const kept_slots = 2048

// One that has had more than this is likely to fill again.
const busy_slots = 8

internal type Mailbox {
  // A hole is a link to a later position, and there are only holes between the two.
  internal readonly slots: List<Word> = [],
  internal readonly size: Size = 0,

  // The position of the oldest letter.
  internal readonly first: Size = 0,
  internal readonly is_busy: Bool = false,

  // Whether the last search went past the oldest letter.
  internal was_passed_over: Bool = false,

  // During a receive, the position before which nothing matches.
  internal searched_to: Size = 0,

  // Where the mailbox ended when the receive's time ran out. The search goes no further, so that a
  // flood of other mail can't put off a timeout for ever.
  internal end_in_time: Size = 0,

  // They're only kept for an owner that might ask.
  internal marks_refs: Bool = true,
  internal readonly refs: RefMarks = RefMarks.new(),
  internal bookmarks: Bookmarks = Bookmarks.new(),

  // The position of each notice, by the pid that it's about.
  notices: Box<Map<Pid, Size>>? = none,
}

internal fn Mailbox.new() -> Mailbox { Mailbox {} }

// The position that the next letter will get.
internal inline fn Mailbox.end(self) -> Size { @slots.size }

internal inline fn Mailbox.push(edit self, letter: Word, store: Store) {
  if @marks_refs { @refs.add(@end(), store.newest_ref(letter)) }
  @append(letter)
}

inline fn Mailbox.append(edit self, letter: Word) {
  require not letter.is_link()
  claim letters(@slots) == letters(old @slots) + [letter]
  tested claim if (old self).is_valid() { @is_valid() }

  @slots.push(letter)
  @size += 1
}

internal fn Mailbox.push_notice(edit self, notice: Word, store: Store) {
  if @notices is none { @notices = Box.of(Map()) }
  if edit @notices is some(notices) { notices[store.subject_of(notice)] = @slots.size }
  @push(notice, store)
}

internal inline fn Mailbox.has_notices(self) -> Bool {
  @notices is some(notices) and notices.size > 0
}

internal fn Mailbox.notice_position(self, dead: Pid) -> Size? { (try @notices).get(dead) }

// Returns the position of the first letter at or after `from`, or the end if there is none.
internal inline fn Mailbox.seek(edit self, from: Size) -> Size {
  require from <= @slots.size
  claim if (old self).is_valid() {
    from <= result <= @slots.size and only_holes(@slots, from, result)
  }

  claim result >= @slots.size or not @slots[result].is_link()
  claim @slots.size == old @slots.size
  tested claim every at, slot in @slots { letter_in(slot) == letter_in((old @slots)[at]) }

  if from < @slots.size and @slots[from].is_link() { cross_holes(edit @slots, from) } else { from }
}

fn cross_holes(edit slots: [Word], from: Size) -> Size {
  var found = from
  while found < slots.size and slots[found].is_link() { found = slots[found].index() }

  // Point these holes straight at the answer, so that no run of holes is walked twice.
  var at = from
  while at < found { at = replace(edit slots[at], Word.of_link(found)).index() }
  found
}

// Taking a notice ends its watch.
internal inline fn Mailbox.remove(edit self, position: Size, store: Store) -> Word {
  if @slots[position].is_notice() { @forget_notice(@slots[position], store) }
  @cut_out(position)
}

inline fn Mailbox.cut_out(edit self, position: Size) -> Word {
  require not @slots[position].is_link()
  claim (old @slots)[position] == result
  tested claim if (old self).is_valid() {
    @is_valid()
      and letters(@slots)
        == letters((old @slots)[..position]) + letters((old @slots)[position + 1..])
  }

  letter = replace(edit @slots[position], Word.of_link(position + 1))
  @size -= 1
  if position + 1 == @slots.size {
    @slots.pop()
    @refs.remove_last(position)
    @bookmarks.limit_to(position)
  } else if position == @first {
    @first = @seek(position + 1)
  }

  if @slots.size > 2 * @size { @close_holes() }
  letter
}

// Starts to fetch into the cache what a search reads first.
internal fn Mailbox.prefetch(self) {
  @slots.prefetch(@first)
  @bookmarks.prefetch()
}

// Releases all that it holds.
internal fn Mailbox.discard(take self, edit store: Store) {
  for slot in @slots { store.release(slot) }
  @bookmarks.clear(edit store)
}

fn Mailbox.forget_notice(edit self, notice: Word, store: Store) {
  if edit @notices is some(notices) { notices.swap_remove(store.subject_of(notice)) }
}

fn Mailbox.close_holes(edit self) {
  tested claim if (old self).is_valid() { letters(@slots) == letters(old @slots) }

  (first, end) = (replace(edit @first, 0), @end())
  if first + @size == end {
    @move_positions(position => max(position - first, 0))
    @slots.remove_range(0, first)
  } else {
    var letters_before: List<Size> = List.filled(end + 1, 0)
    for at, slot in @slots {
      letters_before[at + 1] = letters_before[at] + Int(not slot.is_link())
    }

    @move_positions(position => letters_before[position])
    @slots.retain(slot => not slot.is_link())
  }

  if end > busy_slots { @is_busy = true }
  if end > kept_slots { @slots.shrink_to_fit() }
}

inline fn Mailbox.move_positions(edit self, moved: fn(Size) -> Size) {
  @refs.move_positions(moved, @size)
  @bookmarks.move_positions(moved)
  if edit @notices is some(notices) {
    for _, edit position in notices { position = moved(position) }
  }
}

// The claims above are written in terms of these, which are never compiled.

// Following a hole never skips a letter, and nor does starting from `first`.
spec fn Mailbox.is_valid(self) -> Bool {
  links_are_sound = every at, slot in @slots {
    if slot.is_link() {
      at < slot.index() <= @slots.size and only_holes(@slots, at, slot.index())
    }
  }

  links_are_sound and only_holes(@slots, 0, @first) and @size == letters(@slots).size
}

spec fn letter_in(slot: Word) -> Word? {
  if slot.is_link() { none } else { slot }
}

spec fn letters(slots: [Word]) -> [Word] { slots.filter_map(slot => letter_in(slot)) }

spec fn only_holes(slots: [Word], from: Int, to: Int) -> Bool {
  every at in from..to { 0 <= at < slots.size and slots[at].is_link() }
}
