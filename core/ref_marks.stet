// Says where in a mailbox a ref can first appear. It marks each position at which a letter brought
// a newer ref than any before it.

type Mark { position: Size = 0, serial: Int = 0 }

// Positions and serial numbers both rise. The last mark is kept apart, since most mailboxes have no
// other. Its serial number is 0 if there are none at all.
internal type RefMarks { last: Mark, earlier: List<Mark> }

internal fn RefMarks.new() -> RefMarks { RefMarks { last: Mark {}, earlier: [] } }

// Notes the newest ref of a letter that's going at the end.
internal inline fn RefMarks.add(edit self, position: Size, serial: Int) {
  if serial <= @last.serial { return }
  if @last.serial > 0 { @earlier.push(@last) }
  @last = Mark { position, serial }
}

// Notes that the letter at the end has been taken.
internal inline fn RefMarks.remove_last(edit self, position: Size) {
  if @last.position == position { @last = @earlier.pop() else Mark {} }
}

// Returns a position before which no letter holds this ref or a newer one, or none if no letter
// does.
internal inline fn RefMarks.earliest(self, serial: Int) -> Size? {
  if @last.serial < serial { return none }
  if @earlier.last() is some(mark) and mark.serial >= serial {
    @search(serial)
  } else {
    @last.position
  }
}

fn RefMarks.search(self, serial: Int) -> Size {
  @earlier[@earlier.partition_point(mark => mark.serial < serial)].position
}

// Of the marks that come to share a position, only the newest is kept.
internal fn RefMarks.move_positions(edit self, moved: fn(Size) -> Size, end: Size) {
  if @last.serial == 0 { return }
  @earlier.push(@last)
  var kept = 0
  for index in 0..@earlier.size {
    mark = Mark { ..@earlier[index], position: moved(@earlier[index].position) }
    if mark.position == end { break }
    if kept == 0 or @earlier[kept - 1].position < mark.position { kept += 1 }
    @earlier[kept - 1] = mark
  }

  @earlier.truncate(kept)
  @last = @earlier.pop() else Mark {}
}
