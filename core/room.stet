// Decides when a list or a map that's emptying gives memory back.

// One that has had no more items than this keeps its room.
const kept_room = 16

// A larger one may keep room for this many times the items that it has.
const slack = 4

// The most items that it has had, since it last gave memory back.
internal type Room { most: Size = 0 }

internal inline fn Room.new() -> Room { Room {} }

// Notes how many items there were before a removal, and how many are left. Returns true if the
// caller should now give memory back. The removals since the last time pay for that.
internal inline fn Room.note_removal(edit self, had: Size, left: Size) -> Bool {
  if had > @most { @most = had }
  if @most <= kept_room or @most <= slack * left { return false }
  @most = left
  true
}

test "memory goes back each time that under a quarter is left, until 16 items would fit" {
  var room = Room.new(), shrunk_at = List<Int>()
  for left in reverse 0..1000 {
    if room.note_removal(had: left + 1, left: left) { shrunk_at.push(left) }
  }

  expect shrunk_at == [249, 62, 15]
}
