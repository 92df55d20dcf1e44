// Says which of a mailbox's letters hold each ref, so that a search can skip the others.
//
// Most mailboxes never need one. It's only begun once searches have turned down more letters than
// the mailbox has, and then the oldest letter that it lacks is added for each one more. So a letter
// costs about two steps, and no step does much work.

import sorted { SortedMap }
import ./values { Ref, Value }

// A letter is listed under the serial number of each of its refs, and may be under these too.
const too_many_refs = 0
const notice = -1

// Each key is a heading and a position.
type Entries = SortedMap<(Int, Int), ()>

internal type RefIndex {
  entries: Box<Entries>? = none,

  // It has the letters before this position.
  internal readonly end: Size = 0,

  // How many letters were turned down without adding one.
  misses: Size = 0,
}
  claim if @entries is some(entries) { entries.is_valid() }

internal fn RefIndex.new() -> RefIndex { RefIndex {} }

// Notes that a letter that it lacks was turned down, and returns true if it's time to add one.
internal inline fn RefIndex.count_miss(edit self, mailbox_end: Size) -> Bool {
  if @misses >= mailbox_end { return true }
  @misses += 1
  false
}

// Adds the oldest letter that it lacks.
internal fn RefIndex.add(edit self, position: Size, value: Value, is_notice: Bool) {
  if @entries is none { @entries = Box.of(SortedMap.new()) }
  edit entries = @entries else panic("it has just been set")
  for heading in headings(value, is_notice) { _ = entries.put((heading, position), ()) }
  @end = position + 1
}

internal fn RefIndex.remove(edit self, position: Size, value: Value, is_notice: Bool) {
  edit entries = @entries else panic("the letter was added")
  for heading in headings(value, is_notice) { _ = entries.remove((heading, position)) }
}

fn headings(value: Value, is_notice: Bool) -> List<Int> {
  var found = value.refs() else [too_many_refs]
  if is_notice { found.push(notice) }
  found
}

// Notes that the mailbox now ends here. If it has shrunk a lot, the index gives its memory back.
internal inline fn RefIndex.limit_to(edit self, end: Size) {
  @end = min(@end, end)
  if @misses > 4 * end { @clear() }
}

internal inline fn RefIndex.clear(edit self) { self = RefIndex.new() }

// These two return the first position, from `from` on, that may have such a letter.
internal fn RefIndex.next_with_ref(self, serial: Int, from: Size) -> Size {
  min(@next_under(serial, from), @next_under(too_many_refs, from))
}

internal fn RefIndex.next_notice(self, from: Size) -> Size { @next_under(notice, from) }

fn RefIndex.next_under(self, heading: Int, from: Size) -> Size {
  if from >= @end { return from }
  entries = @entries else return @end
  next = entries.iter().at_least((heading, from)).first()
  if next is some(entry) and entry.key.0 == heading { entry.key.1 } else { @end }
}
