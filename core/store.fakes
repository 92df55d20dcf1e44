// The store's part of the audit in scheduler.fakes.

// Checks that each word is well laid out, and that every cell and box is either vacant or owned by
// just one of them. So no word can change while it's held.
pub fn audit_store(store: Store, held: [Word]) {
  var cell_uses = List.filled(store.cells.size, 0), box_uses = List.filled(store.boxes.size, 0)
  var items = held.filter(word => not word.is_block())
  for block in held.filter(word => word.is_block()) {
    expect 1 <= block.size() <= max_block_size
    for at in 0..block.size() { cell_uses[block.index() + at] += 1 }
    items.extend(store.items(block))
  }

  for item in items {
    value = store.value_of_item(item)
    expect item == (Word.of_value(value) else Word.of_box(item.index(), value is :tuple(_)))
    if item.is_box() { box_uses[item.index()] += 1 }
  }

  for size, first in store.vacant_blocks {
    var block = first
    while block != 0 {
      expect cell_uses[block] == 0
      for at in 0..size { cell_uses[block + at] += 1 }
      block = store.cells[block].index()
    }
  }

  var box = store.vacant_box
  while box != 0 and store.boxes[box] is :int(next) {
    expect box_uses[box] == 0
    box_uses[box] += 1
    box = next
  }

  expect cell_uses[1..].all(count => count == 1) and box_uses[1..].all(count => count == 1)
}
