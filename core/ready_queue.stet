// The processes that are waiting for a turn, in order. It's quicker than a Deque, since it's nearly
// always filled and then emptied.

import ./values { Pid }

// The front isn't cut off a queue that never empties until this many have left it.
const least_cut = 4096

internal type ReadyQueue { pids: List<Pid>, front: Size }

internal fn ReadyQueue.new() -> ReadyQueue { ReadyQueue { pids: [], front: 0 } }

internal inline fn ReadyQueue.push(edit self, pid: Pid) { @pids.push(pid) }

internal inline fn ReadyQueue.pop(edit self) -> Pid? {
  if @front >= least_cut and 2 * @front >= @pids.size { @cut() }
  pid = copy @pids.get(@front) else {
    @pids.clear()
    @front = 0
    return none
  }

  @front += 1
  pid
}

// The slot of the process that has this many ahead of it.
internal inline fn ReadyQueue.upcoming(self, distance: Size) -> u32? {
  @pids.get(@front + distance)?.slot
}

fn ReadyQueue.cut(edit self) { @pids.remove_range(0, replace(edit @front, 0)) }

test "a queue that never empties keeps its order, and doesn't grow" {
  var queue = ReadyQueue.new()
  for slot in 0..20_000 {
    queue.push(Pid { slot: u32(slot), generation: 0 })
    if slot >= 3 { expect queue.pop()?.slot == u32(slot - 3) }
    expect queue.pids.size <= least_cut + 4
  }
}
