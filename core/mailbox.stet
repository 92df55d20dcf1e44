// A queue that a letter can be taken from the middle of.
//
// The letters are in one list, oldest first. Taking one leaves a hole, and the holes are closed up
// once they outnumber the letters. So a position stays good until the next `remove`.

import ./words { Word }

// A mailbox with more slots than this gives memory back as it empties.
const kept_slots = 256

// A hole has a later position to try, and there are only holes between the two.
type Content = letter(Word) | hole(Size)

type Slot {
  content: Content,

  // Words are numbered as they arrive. Unlike its position, a letter's number never changes.
  arrival: Int,

  // No letter up to and including this one holds a newer ref.
  newest_ref: Int,
}

internal type Mailbox {
  slots: List<Slot>,
  internal readonly size: Size,
  internal readonly next_arrival: Int,
}
  // Following a hole never skips a letter.
  claim every at, slot in @slots {
    if slot.content is :hole(next) { at < next <= @slots.size and only_holes(@slots, at, next) }
  }

  // This lets a binary search say where a ref can first appear.
  claim every later in 0..@slots.size {
    every at in 0..later { @slots[at].newest_ref <= @slots[later].newest_ref }
  }

internal fn Mailbox.new() -> Mailbox { Mailbox { slots: [], size: 0, next_arrival: 0 } }

// The position that the next letter will get.
internal fn Mailbox.end(self) -> Size { @slots.size }

internal fn Mailbox.push(edit self, letter: Word, own_newest_ref: Int) {
  claim letters(@slots) == letters(old @slots) + [letter]

  newest_ref = max(@newest_ref(), own_newest_ref)
  @slots.push(Slot { content: :letter(letter), arrival: @next_arrival, newest_ref })
  @size += 1
  @next_arrival += 1
}

// The position that divides the letters with lower arrival numbers from the rest.
internal fn Mailbox.position_of(self, arrival: Int) -> Size {
  @boundary(slot => slot.arrival < arrival)
}

// The arrival number that divides the letters before a position from the rest.
internal fn Mailbox.arrival_at(self, position: Size) -> Int {
  if position == @end() { @next_arrival } else { @slots[position].arrival }
}

// Returns a position before which no letter holds this ref, or a newer one.
internal fn Mailbox.earliest_with_ref(self, serial: Int) -> Size {
  claim result <= @slots.size
  claim every slot in @slots[..result] { slot.newest_ref < serial }

  @boundary(slot => slot.newest_ref < serial)
}

// A binary search that works back from the end in doubling strides, since the answer is usually
// near there. Its time depends on how much mail came later, and not on how much came before.
fn Mailbox.boundary(self, is_before: fn(Slot) -> Bool) -> Size {
  if @slots.is_empty() or not is_before(@slots[0]) { return 0 }
  var high = @slots.size, low = high - 1, stride = 1
  while not is_before(@slots[low]) {
    (low, high) = (max(low - stride, 0), low)
    stride *= 2
  }

  low + 1 + @slots[low + 1..high].partition_point(is_before)
}

fn Mailbox.newest_ref(self) -> Int { @slots.last()?.newest_ref else 0 }

// Returns the position of the first letter at or after `from`, or the end if there is none.
internal fn Mailbox.seek(edit self, from: Size) -> Size {
  require from <= @slots.size
  claim from <= result <= @slots.size and only_holes(@slots, from, result)
  claim result == @slots.size or @slots[result].content is :letter(_)
  claim @slots.size == old @slots.size
  claim every at, slot in @slots { slot.letter() == (old @slots)[at].letter() }

  var found = from
  while found < @slots.size and @slots[found].content is :hole(next) { found = next }

  // Point these holes straight at the answer, so that no run of holes is walked twice.
  var at = from
  while at < found and @slots[at].content is :hole(next) {
    @slots[at].content = :hole(found)
    at = next
  }

  found
}

internal fn Mailbox.letter(self, position: Size) -> Word {
  :letter(letter) = @slots[position].content else panic("a position comes from seek")
  letter
}

internal fn Mailbox.remove(edit self, position: Size) -> Word {
  claim (old @slots)[position].letter() == some(result)
  claim letters(@slots) == letters((old @slots)[..position]) + letters((old @slots)[position + 1..])

  content = replace(edit @slots[position].content, :hole(position + 1))
  :letter(letter) = take content else panic("a position comes from seek")
  @size -= 1
  if position == @slots.size - 1 { @slots.pop() }
  if @slots.size > 2 * @size { @close_holes() }
  letter
}

fn Mailbox.close_holes(edit self) {
  claim letters(@slots) == letters(old @slots)

  proof holes_hold_nothing(@slots)
  was_large = @slots.size > kept_slots
  @slots.retain(slot => slot.content is :letter(_))
  if was_large { @slots.shrink_to_fit() }
}

// The claims above are written in terms of these, which are never compiled.

spec fn Slot.letter(self) -> Word? {
  if @content is :letter(letter) { letter } else { none }
}

spec fn letters(slots: [Slot]) -> [Word] { slots.filter_map(slot => slot.letter()) }

spec fn only_holes(slots: [Slot], from: Int, to: Int) -> Bool {
  every at in from..to { 0 <= at < slots.size and slots[at].content is :hole(_) }
}

proof fn holes_hold_nothing(slots: [Slot]) {
  claim letters(slots.filter(slot => slot.content is :letter(_))) == letters(slots)

  if slots.size > 0 { holes_hold_nothing(slots[..slots.size - 1]) }
}
