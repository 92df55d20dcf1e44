// The position of each notice in a mailbox, by the pid that it's about.

import ./renumbering { Renumbering }
import ./values { Pid }

// Most mailboxes never have a notice, and then this takes two words. `start` is where the first one
// went after there were last none.
internal type Notices { positions: Box<Map<Pid, Size>>?, start: Size }
  claim every dead: Pid {
    if @get(dead) is some(at) { @start <= at }
  }

internal fn Notices.new() -> Notices { Notices { positions: none, start: 0 } }

internal inline fn Notices.is_empty(self) -> Bool {
  claim if result {
    every dead: Pid { @get(dead) is none }
  }

  not (@positions is some(positions) and positions.size > 0)
}

internal fn Notices.get(self, dead: Pid) -> Size? { (try @positions).get(dead) }

// Returns a position before which there's no notice, or none if there are none at all.
internal inline fn Notices.earliest(self) -> Size? {
  claim every dead: Pid {
    if @get(dead) is some(at) { result is some(from) and from <= at }
  }

  if @is_empty() { none } else { @start }
}

internal fn Notices.add(edit self, dead: Pid, position: Size) {
  claim (old self).get(dead) is none and @get(dead) == position
  claim every other: Pid { other == dead or @get(other) == (old self).get(other) }

  @start = min(@earliest() else position, position)
  if @positions is none { @positions = Box.of(Map()) }
  if edit @positions is some(positions) and positions.put(dead, position) is not none {
    panic("a mailbox never gets two notices of one death")
  }
}

internal fn Notices.remove(edit self, dead: Pid, position: Size) {
  claim (old self).get(dead) == position and @get(dead) is none
  claim every other: Pid { other == dead or @get(other) == (old self).get(other) }

  if edit @positions is some(positions) and positions.swap_remove(dead) == position { return }
  panic("a notice doesn't change while it's in a mailbox")
}

internal fn Notices.move_positions(edit self, renumbering: Renumbering) {
  claim every dead: Pid {
    if (old self).get(dead) is some(was) {
      @get(dead) is some(now) and now == renumbering.moved(was)
    } else {
      @get(dead) is none
    }
  }

  @start = renumbering.apply(@earliest() else 0)
  if edit @positions is some(positions) {
    for _, edit position in positions { position = renumbering.apply(position) }
  }
}

internal fn Notices.shrink_to_fit(edit self) {
  claim every dead: Pid { @get(dead) == (old self).get(dead) }

  if edit @positions is some(positions) { positions.shrink_to_fit() }
}
