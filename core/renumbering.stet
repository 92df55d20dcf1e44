// Where each position in a mailbox goes when its holes are closed.

// It needs no table if all the holes are at the front.
internal type Renumbering { shift: Size, table: List<Size> }
  claim never_falls(@table)

internal inline fn Renumbering.by_shift(shift: Size) -> Renumbering {
  Renumbering { shift, table: [] }
}

internal inline fn Renumbering.by_table(take table: List<Size>) -> Renumbering {
  proved require never_falls(table)

  Renumbering { shift: 0, table }
}

internal inline fn Renumbering.apply(self, position: Size) -> Size {
  claim result == @moved(position)

  if @table.is_empty() { max(position - @shift, 0) } else { @table[position] }
}

// It's `apply` for claims, and has an answer for any number.
internal spec fn Renumbering.moved(self, position: Int) -> Int {
  if @table.is_empty() {
    max(position - @shift, 0)
  } else {
    @table[max(0, min(position, @table.size - 1))]
  }
}

internal spec fn never_falls(table: [Size]) -> Bool {
  every later in 0..table.size {
    every at in 0..later { table[at] <= table[later] }
  }
}
