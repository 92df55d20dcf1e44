// A queue that a letter can be taken from the middle of.
//
// The letters are in one list, oldest first. Taking one leaves a hole, and the holes are closed up
// once they outnumber the letters. So a position stays good until the next `remove`.

import ./letters { Letter }
import ../outlines { Outline }

// A mailbox with more slots than this gives memory back as it empties.
const kept_slots = 256

// A hole has a later position to try, and there are only holes between the two.
type Content = letter(Letter) | hole(Size)

type Slot {
  content: Content,

  // Letters are numbered as they arrive. Unlike its position, a letter's number never changes.
  arrival: Int,

  // No letter up to and including this one holds a newer ref.
  newest_ref: Int,
}

pub type Mailbox {
  slots: List<Slot> = [],
  pub readonly size: Size = 0,
  pub readonly next_arrival: Int = 0,

  // There's no index here, but the letters before this are skipped as if there were.
  pub readonly indexed_to: Size = 0,
  pub readonly outlines: List<Outline> = [],
  misses: Size = 0,
  false_leads: Size = 0,
}

pub fn Mailbox.new() -> Mailbox { Mailbox {} }

// The position that the next letter will get.
pub fn Mailbox.end(self) -> Size { @slots.size }

pub fn Mailbox.push(edit self, take letter: Letter) {
  newest_ref = max(@newest_ref(), letter.value.newest_ref())
  @slots.push(Slot { content: :letter(letter), arrival: @next_arrival, newest_ref })
  @size += 1
  @next_arrival += 1
}

// The position that divides the letters with lower arrival numbers from the rest.
pub fn Mailbox.position_of(self, arrival: Int) -> Size { @boundary(slot => slot.arrival < arrival) }

// The arrival number that divides the letters before a position from the rest.
pub fn Mailbox.arrival_at(self, position: Size) -> Int {
  if position == @end() { @next_arrival } else { @slots[position].arrival }
}

// Returns a position before which no letter holds this ref, or a newer one.
pub fn Mailbox.earliest_with_ref(self, serial: Int) -> Size {
  @boundary(slot => slot.newest_ref < serial)
}

// Once there have been as many misses as there are slots, each indexes one more letter.
pub fn Mailbox.count_miss(edit self) {
  if @misses < @end() { @misses += 1 } else { @indexed_to = @seek(@indexed_to) + 1 }
}

// Once there have been more of these than there are slots, the index starts over if any of the
// outlines is new to it.
pub fn Mailbox.count_false_lead(edit self, wanted: [Outline]) {
  @false_leads += 1
  if @false_leads <= @end() { return }
  @false_leads = 0
  for outline in wanted {
    if @outlines.has(outline) { continue }
    @outlines.push(outline)
    @indexed_to = 0
  }
}

// Skips the indexed letters that aren't wanted.
pub fn Mailbox.skip(self, from: Size, is_wanted: fn(Letter) -> Bool) -> Size {
  var at = from
  while at < @indexed_to and not (@slots[at].content is :letter(letter) and is_wanted(letter)) {
    at += 1
  }

  at
}

// A binary search that works back from the end in doubling strides, since the answer is usually
// near there. Its time depends on how much mail came later, and not on how much came before.
fn Mailbox.boundary(self, is_before: fn(Slot) -> Bool) -> Size {
  if @slots.is_empty() or not is_before(@slots[0]) { return 0 }
  var high = @slots.size, low = high - 1, stride = 1
  while not is_before(@slots[low]) {
    (low, high) = (max(low - stride, 0), low)
    stride *= 2
  }

  low + 1 + @slots[low + 1..high].partition_point(is_before)
}

fn Mailbox.newest_ref(self) -> Int { @slots.last()?.newest_ref else 0 }

// Returns the position of the first letter at or after `from`, or the end if there is none.
pub fn Mailbox.seek(edit self, from: Size) -> Size {
  require from <= @slots.size

  var found = from
  while found < @slots.size and @slots[found].content is :hole(next) { found = next }

  // Point these holes straight at the answer, so that no run of holes is walked twice.
  var at = from
  while at < found and @slots[at].content is :hole(next) {
    @slots[at].content = :hole(found)
    at = next
  }

  found
}

pub fn Mailbox.letter(self, position: Size) -> read Letter {
  :letter(letter) = @slots[position].content else panic("a position comes from seek")
  letter
}

pub fn Mailbox.remove(edit self, position: Size) -> Letter {
  content = replace(edit @slots[position].content, :hole(position + 1))
  :letter(letter) = take content else panic("a position comes from seek")
  @size -= 1
  if position == @slots.size - 1 { @slots.pop() }
  @indexed_to = min(@indexed_to, @end())
  if @misses > 4 * @end() or @slots.size > 2 * @size {
    (@indexed_to, @misses, @false_leads) = (0, 0, 0)
    @outlines.clear()
  }

  if @slots.size > 2 * @size { @close_holes() }
  letter
}

fn Mailbox.close_holes(edit self) {
  was_large = @slots.size > kept_slots
  @slots.retain(slot => slot.content is :letter(_))
  if was_large { @slots.shrink_to_fit() }
}
