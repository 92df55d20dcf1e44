// Holds the values that don't fit in a word.
//
// A small tuple is a block of words, so that making one and taking it apart allocate nothing. A
// block's items are never blocks themselves: a tuple inside another is boxed as a Value. So nothing
// here takes longer for a larger value, and a large one is still shared and not copied.

import ./values { Pid, Value }
import ./words { Word, fits_in_word, nothing }

internal const max_block_size = 8

const recent_text_bits = 6

type RecentText { word: Word = nothing, value: Value = :int(0) }
  claim @word == nothing or (@value is :text(text) and @word.decoded() == text.value)

// The vacant blocks of each size are linked by their first words, and the vacant boxes by integers.
// Index 0 ends a chain, and is never used.
internal type Store {
  internal cells: List<Word> = [nothing],
  vacant_blocks: [Size; 16] = [0; 16],
  boxes: List<Value> = [:int(0)],
  vacant_box: Size = 0,

  // Short texts that have lately been made into Values, by their hashes.
  recent_texts: List<RecentText> = [],
}

internal fn Store.new() -> Store { Store {} }

internal inline fn Store.word_of(edit self, value: Value) -> Word {
  items = value.items()
  if not (1 <= items.size <= max_block_size) { return @item_of(value) }
  block = @new_block(items.size)
  for index, item in items { @cells[block + index] = @item_of(item) }
  Word.of_tuple(block, items.size)
}

// Like `word_of`, but the word isn't a block.
internal inline fn Store.item_of(edit self, value: Value) -> Word {
  claim @is_sound(result) and @meaning(result) == value

  Word.of_value(value) else @box(value)
}

// Uses up a word, and returns one for the same value that isn't a block.
internal inline fn Store.into_item(edit self, word: Word) -> Word {
  if word.is_block() { @box(@into_tuple(word)) } else { word }
}

// Uses up a word.
internal inline fn Store.into_value(edit self, word: Word) -> Value {
  if word.is_block() { @into_tuple(word) } else { @item_into_value(word) }
}

internal fn Store.value_of(self, word: Word) -> Value {
  claim if @is_sound(word) { result == @meaning(word) }

  if not word.is_block() { return @value_of_item(word) }
  Value.of_items(@items(word).map(item => @value_of_item(item)))
}

inline fn Store.value_of_item(self, item: Word) -> Value {
  claim if @is_sound_item(item) { result == @item_meaning(item) }

  if item.is_int() { return :int(item.int()) }
  if item.is_box() { return @boxed(item) }
  if item.is_text() { return Value.of_text(item.short_text()) }
  if item.is_pid() { :pid(item.pid()) } else { :ref(item.ref()) }
}

internal fn Store.new_notice(edit self, dead: Value, reason: Word) -> Word {
  claim result.is_notice()
  claim if dead is :pid(pid) { subject(@meaning(result)) == pid }

  item = @into_item(@duplicate(reason))
  block = @new_block(2)
  @cells[block + 1] = item
  @cells[block] = @item_of(dead)
  Word.of_notice(block)
}

internal inline fn Store.items(self, block: Word) -> [Word] {
  @cells[block.index()..block.index() + block.size()]
}

internal inline fn Store.boxed(self, box: Word) -> read Value { @boxes[box.index()] }

internal inline fn Store.pid_of(self, word: Word) -> Pid? {
  claim if result is some(pid) {
    @meaning(word) == :pid(pid)
  } else {
    @meaning(word) is not :pid(_)
  }

  if word.is_pid() { return word.pid() }
  if word.is_box() and @boxed(word) is :pid(pid) { pid } else { none }
}

// Who a notice is about.
internal fn Store.subject_of(self, notice: Word) -> Pid {
  claim if notice.is_notice() { subject(@meaning(notice)) == result }

  @pid_of(@items(notice)[0]) else panic("a notice starts with a pid")
}

// As `Value.newest_ref`.
internal inline fn Store.newest_ref(self, word: Word) -> Int {
  claim result == @meaning(word).newest_ref()

  if not word.is_block() { return @newest_ref_in_item(word) }
  var newest = 0
  for item in @items(word) { newest = max(newest, @newest_ref_in_item(item)) }
  newest
}

inline fn Store.newest_ref_in_item(self, item: Word) -> Int {
  claim result == @item_meaning(item).newest_ref()

  if item.is_ref() { return item.ref().serial }
  if item.is_box() { @boxed(item).newest_ref() } else { 0 }
}

internal inline fn Store.duplicate(edit self, word: Word) -> Word {
  if word.is_owner() { @duplicate_owner(word) } else { word }
}

fn Store.duplicate_owner(edit self, word: Word) -> Word {
  if word.is_box() { return @box(@boxed(word)) }
  block = @new_block(word.size())
  for index in 0..word.size() {
    item = @cells[word.index() + index]
    @cells[block + index] = if item.is_owner() { @box(@boxed(item)) } else { item }
  }

  Word.of_tuple(block, word.size())
}

internal inline fn Store.release(edit self, word: Word) {
  if word.is_owner() { @release_owner(word) }
}

fn Store.release_owner(edit self, word: Word) {
  if word.is_box() {
    _ = @unbox(word)
    return
  }

  for index in 0..word.size() {
    item = @cells[word.index() + index]
    if item.is_owner() { _ = @unbox(item) }
  }

  @free_block(word)
}

// Stores a word, and releases the one that was there.
internal inline fn Store.assign(edit self, edit place: Word, word: Word) {
  @release(replace(edit place, word))
}

// Returns the index of a block, which the caller has to fill.
internal inline fn Store.new_block(edit self, size: Size) -> Size {
  block = @vacant_blocks[size]
  if block == 0 { return @add_block(size) }
  @vacant_blocks[size] = @cells[block].index()
  @cells.prefetch(@vacant_blocks[size])
  block
}

fn Store.add_block(edit self, size: Size) -> Size {
  @cells.grow_by(size, nothing)
  @cells.size - size
}

// The caller has to have moved or released the items.
internal inline fn Store.free_block(edit self, block: Word) {
  @cells[block.index()] = Word.of_link(replace(edit @vacant_blocks[block.size()], block.index()))
}

inline fn Store.box(edit self, take value: Value) -> Word {
  if @vacant_box == 0 { @add_box() }
  word = Word.of_box(@vacant_box, value is :tuple(_))
  :int(next) = replace(edit @boxes[@vacant_box], value) else panic("a vacant box has a link")
  @vacant_box = next
  word
}

fn Store.add_box(edit self) {
  @vacant_box = @boxes.size
  @boxes.push(:int(0))
}

inline fn Store.unbox(edit self, box: Word) -> Value {
  replace(edit @boxes[box.index()], :int(replace(edit @vacant_box, box.index())))
}

fn Store.into_tuple(edit self, block: Word) -> Value {
  items = List.filled_by(block.size(), index => @item_into_value(@cells[block.index() + index]))
  @free_block(block)
  Value.of_items(items)
}

inline fn Store.item_into_value(edit self, item: Word) -> Value {
  claim if (old self).is_sound_item(item) { result == (old self).meaning(item) }

  if item.is_int() { return :int(item.int()) }
  if item.is_owner() { return @unbox(item) }
  if item.is_text() { return @text_of(item) }
  if item.is_pid() { :pid(item.pid()) } else { :ref(item.ref()) }
}

fn Store.text_of(edit self, word: Word) -> Value {
  if @recent_texts.is_empty() { @recent_texts.grow_to(1 << recent_text_bits, RecentText {}) }
  edit recent =
    @recent_texts[Int((u64.wrap(word) *% 0x9e37_79b9_7f4a_7c15) >> (64 - recent_text_bits))]
  if recent.word != word {
    recent = RecentText { word, value: Value.of_text(word.short_text()) }
  }

  recent.value
}

// Whether everything that was stored has been released. It's for tests.
internal fn Store.is_empty(self) -> Bool {
  var vacant_cells = 1, vacant_boxes = 1, box = @vacant_box
  for size, first in @vacant_blocks {
    var block = first
    while block != 0 and vacant_cells <= @cells.size {
      (block, vacant_cells) = (@cells[block].index(), vacant_cells + size)
    }
  }

  while box != 0 and vacant_boxes <= @boxes.size and @boxes[box] is :int(next) {
    (box, vacant_boxes) = (next, vacant_boxes + 1)
  }

  vacant_cells == @cells.size and vacant_boxes == @boxes.size
}

// The claims are written in terms of these, which are never compiled.

// The value that a word stands for. It's 0 for one that stands for none, such as a link.
internal spec fn Store.meaning(self, word: Word) -> Value {
  if not word.is_block() { return @item_meaning(word) }
  Value.of_items(range_list(0, word.size()).map(at => @item_meaning(@item(word, at))))
}

internal spec fn Store.item_meaning(self, item: Word) -> Value {
  if item.is_int() { return :int(item.int()) }
  if item.is_box() { return @boxes.get(item.index()) else Value.int(0) }
  if item.is_text() { return Value.of_text(item.decoded() else "") }
  if item.is_pid() { return :pid(item.pid()) }
  if item.is_ref() { :ref(item.ref()) } else { :int(0) }
}

// Who a notice's value is about.
internal spec fn subject(notice: Value) -> Pid? {
  if notice.items() is [:pid(dead), ..] { dead } else { none }
}

internal spec fn Store.item(self, block: Word, at: Int) -> Word {
  @cells.get(block.index() + at) else nothing
}

// Whether a word is laid out as `word_of` and `item_of` lay them out.
internal spec fn Store.is_sound(self, word: Word) -> Bool {
  if not word.is_block() { return @is_sound_item(word) }
  word.size() >= 1 and every at in 0..word.size() { @is_sound_item(@item(word, at)) }
}

internal spec fn Store.is_sound_item(self, item: Word) -> Bool {
  value = @item_meaning(item)
  if not item.is_box() { return item.stands_for(value) }
  item.size() == 0 and not fits_in_word(value) and item.is_boxed_tuple() == (value is :tuple(_))
}

// A frame's slice runs on into other frames, and a vacant one of those starts with a link.
internal spec fn Store.is_sound_frame(self, frame: [Word]) -> Bool {
  every word in frame { word.is_link() or @is_sound(word) }
}

internal spec fn Store.value_in(self, frame: [Word], register: Int) -> Value? {
  if frame.get(register) is some(word) and not word.is_link() { @meaning(word) } else { none }
}

internal proof fn a_block_is_a_tuple(block: Word, store: Store) {
  spec items = store.meaning(block).items()

  claim if block.is_block() and store.is_sound(block) {
    store.meaning(block) is :tuple(_) and items.size == block.size() and every at in 0..items.size {
      item = store.item(block, at)
      store.is_sound(item) and not item.is_block() and store.meaning(item) == items[at]
    }
  }
}

// A value that fits in a word has no other.
internal proof fn a_small_value_has_one_word(small: Word, value: Value, other: Word, store: Store) {
  claim if small.stands_for(value) and store.is_sound(other) {
    (other == small) == (store.meaning(other) == value)
  }
}
