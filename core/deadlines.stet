// Finds the processes whose time may have run out, without hearing of every change.
//
// It has a bound for each group of slots, and no deadline in a group is earlier than its bound. A
// deadline that's dropped or put off leaves that true, so a receive that ends in time costs nothing
// here. Times are in microseconds.

// A larger group would take less memory, and longer to search.
const group_size = 8

internal const no_deadline = Int.max_value()

// A binary tree, whose root is at 1 and whose second half has the groups' bounds. Each other node
// has the earlier of its children's.
internal type Deadlines { bounds: List<Int> }

internal fn Deadlines.new() -> Deadlines { Deadlines { bounds: [no_deadline, no_deadline] } }

// No deadline is earlier than this.
internal fn Deadlines.bound(self) -> Int { @bounds[1] }

internal inline fn Deadlines.add(edit self, slot: u32, deadline: Int) {
  group = slot / group_size
  while group >= @group_count() { @double() }
  var node = @group_count() + group
  while node > 0 and @bounds[node] > deadline {
    @bounds[node] = deadline
    node /= 2
  }
}

// Asks for the deadline of each slot in the group that has the earliest bound. The earliest of them
// becomes the group's bound, and is returned.
internal fn Deadlines.revise_first(edit self, deadline_of: fn(Int) -> Int) -> ignorable Int {
  var node = 1
  while node < @group_count() { node = 2 * node + Int(@bounds[2 * node] > @bounds[node]) }
  first_slot = (node - @group_count()) * group_size
  var earliest = no_deadline
  for slot in first_slot..first_slot + group_size { earliest = min(earliest, deadline_of(slot)) }
  @bounds[node] = earliest
  while node > 1 {
    node /= 2
    @update(node)
  }

  earliest
}

fn Deadlines.group_count(self) -> Size { @bounds.size / 2 }

fn Deadlines.update(edit self, node: Int) {
  @bounds[node] = min(@bounds[2 * node], @bounds[2 * node + 1])
}

fn Deadlines.double(edit self) {
  count = @group_count()
  @bounds.grow_to(4 * count, no_deadline)
  @bounds.copy_items(count, 2 * count, count)
  for node in reverse 1..2 * count { @update(node) }
}
