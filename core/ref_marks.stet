// Says where in a mailbox a ref can first appear. It marks each position at which a letter brought
// a newer ref than any before it.

import ./renumbering { Renumbering }

type Mark { position: Size = 0, serial: Int = 0 }

// Positions and serial numbers both rise. The last mark is kept apart, since most mailboxes have no
// other. Its serial number is 0 if there are none at all.
internal type RefMarks { last: Mark, earlier: List<Mark> }
  claim @last.serial >= 0 and all_rise(@earlier)
  claim every mark in @earlier {
    mark.position < @last.position and 0 < mark.serial < @last.serial
  }

internal fn RefMarks.new() -> RefMarks { RefMarks { last: Mark {}, earlier: [] } }

// Notes the newest ref of a letter that's going at the end.
internal inline fn RefMarks.add(edit self, position: Size, serial: Int) {
  proved require @are_before(position)
  claim @are_before(position + 1) and @covers(position, serial)
  claim every at: Size {
    every older: Int {
      if (old self).covers(at, older) { @covers(at, older) }
    }
  }

  if serial <= @last.serial { return }
  if @last.serial > 0 { @earlier.push(@last) }
  @last = Mark { position, serial }
}

// Notes that the letter at the end has been taken.
internal inline fn RefMarks.remove_last(edit self, position: Size) {
  proved require @are_before(position + 1)
  claim @are_before(position)
  claim every at in 0..position {
    every serial: Int {
      if (old self).covers(at, serial) { @covers(at, serial) }
    }
  }

  if @last.position == position { @last = @earlier.pop() else Mark {} }
}

// Returns a position before which no letter holds this ref or a newer one, or none if no letter
// does.
internal inline fn RefMarks.earliest(self, serial: Int) -> Size? {
  claim every at: Size {
    if serial > 0 and @covers(at, serial) { result is some(from) and from <= at }
  }

  if @last.serial < serial { return none }
  if @earlier.last() is some(mark) and mark.serial >= serial {
    @search(serial)
  } else {
    @last.position
  }
}

fn RefMarks.search(self, serial: Int) -> Size {
  @earlier[@earlier.partition_point(mark => mark.serial < serial)].position
}

// Of the marks that come to share a position, only the newest is kept.
internal fn RefMarks.move_positions(edit self, renumbering: Renumbering, end: Size) {
  claim @are_before(end)
  claim every at: Size {
    to = renumbering.moved(at)
    every serial: Int {
      if (old self).covers(at, serial) and to < end { @covers(to, serial) }
    }
  }

  if @last.serial == 0 { return }
  @earlier.push(@last)
  var kept = 0
  spec marks = @earlier
  for index in 0..@earlier.size {
    invariant every at in index..marks.size { @earlier[at] == marks[at] }
    invariant all_rise(@earlier[..kept])
    invariant kept == 0
      or (@earlier[kept - 1].serial == marks[index - 1].serial
        and @earlier[kept - 1].position == renumbering.moved(marks[index - 1].position))
    invariant every at in 0..index {
      any to in 0..kept {
        @earlier[to].covers(renumbering.moved(marks[at].position), marks[at].serial)
      }
    }

    mark = Mark { ..@earlier[index], position: renumbering.apply(@earlier[index].position) }
    if mark.position >= end { break }
    if kept == 0 or @earlier[kept - 1].position < mark.position { kept += 1 }
    @earlier[kept - 1] = mark
  }

  @earlier.truncate(kept)
  @last = @earlier.pop() else Mark {}
}

internal fn RefMarks.shrink_to_fit(edit self) {
  claim identical(self, old self)

  @earlier.shrink_to_fit()
}

// The claims above are written in terms of these, which are never compiled.

// Whether the marks allow for a ref this new at this position.
internal spec fn RefMarks.covers(self, position: Int, serial: Int) -> Bool {
  serial <= 0
    or @last.covers(position, serial)
    or any mark in @earlier { mark.covers(position, serial) }
}

spec fn Mark.covers(self, position: Int, serial: Int) -> Bool {
  @position <= position and serial <= @serial
}

internal spec fn RefMarks.are_before(self, end: Int) -> Bool {
  @last.serial == 0 or @last.position < end
}

spec fn all_rise(marks: [Mark]) -> Bool {
  every later in 0..marks.size {
    every at in 0..later {
      marks[at].position < marks[later].position and marks[at].serial < marks[later].serial
    }
  }
}
