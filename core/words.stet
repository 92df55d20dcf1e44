// A value as the runtime holds it, in 64 bits.
//
// An even word is twice an integer. An odd one has a tag in its low four bits. A value that fits is
// always held in the word itself, so it's equal only to the same word. Any other is kept in a
// Store, and its word owns it: that word has to be released just once, and copied only by
// `duplicate`.

import ./values { Pid, Ref, Value }

internal type Word = distinct Int

// These tags own nothing.
const pid_tag = 0b0001
const ref_tag = 0b0101
const text_tag = 0b1001
const link_tag = 0b1101

// These own a box, which holds a Value, or a block of words. A notice's has a pid and a reason.
const box_tag = 0b0011
const boxed_tuple_tag = 0b1011
const tuple_tag = 0b0111
const notice_tag = 0b1111

const max_text_size = 7

// It's what stands where there's no value.
internal const nothing = Word(link_tag)

// These select a word's tag, its tag and size, or all of it.
const tag_bits = Word(0xf)
internal const shape_bits = Word(0xff)
internal const all_bits = Word(-1)

internal inline fn Word.is_int(self) -> Bool { self & 1 == 0 }
internal inline fn Word.is_owner(self) -> Bool { self & 0b11 == 0b11 }
internal inline fn Word.is_pid(self) -> Bool { @tag() == pid_tag }
internal inline fn Word.is_ref(self) -> Bool { @tag() == ref_tag }
internal inline fn Word.is_text(self) -> Bool { @tag() == text_tag }
internal inline fn Word.is_link(self) -> Bool { @tag() == link_tag }
internal inline fn Word.is_box(self) -> Bool { self & 0b111 == 0b011 }
internal inline fn Word.is_boxed_tuple(self) -> Bool { @tag() == boxed_tuple_tag }
internal inline fn Word.is_block(self) -> Bool { self & 0b111 == 0b111 }
internal inline fn Word.is_notice(self) -> Bool { @tag() == notice_tag }
internal inline fn Word.is_notice_or_boxed_tuple(self) -> Bool { self & 0b1011 == 0b1011 }

inline fn Word.tag(self) -> Int { Int(self & tag_bits) }

// Returns none if the value doesn't fit.
internal inline fn Word.of_value(value: Value) -> Word? {
  claim (result is not none) == fits_in_word(value)
  claim if result is some(word) {
    word.stands_for(value) and not word.is_owner() and not word.is_link()
  }

  match value {
    :int(number) => Word.of_int(number)
    :text(text) => Word.of_text(text.value)
    :pid(pid) => Word.of_pid(pid)
    :ref(ref) => Word.of_ref(ref)
    :bytes(_) | :tuple(_) => none
  }
}

internal inline fn Word.of_int(number: Int) -> Word? {
  claim is_word_for(result, number)

  Word(try number.checked_add(number))
}

internal inline fn Word.of_pid(pid: Pid) -> Word? {
  claim (result is none) == (pid.generation >= 1 << 28)
  claim if result is some(word) { word.is_pid() and word.pid() == pid }

  if pid.generation >= 1 << 28 { return none }
  Word((Int(pid.slot) <<% 32) | (Int(pid.generation) << 4) | pid_tag)
}

// Every ref fits, since making 2^60 of them would take a century.
internal inline fn Word.of_ref(ref: Ref) -> Word {
  claim result.is_ref() and result.ref() == ref

  Word.wrap((u64(ref.serial) << 4) | ref_tag)
}

internal inline fn Word.of_text(text: Str) -> Word? {
  claim (result is none) == (text.size > 7)
  claim if result is some(word) { word.is_text() and word.spells(text) }

  if text.size > max_text_size { return none }
  Word((Int.wrap(text.bytes.load_le64_padded()) <<% 8) | (text.size << 4) | text_tag)
}

internal inline fn Word.of_box(index: Size, is_tuple: Bool) -> Word {
  claim result.is_box() and result.is_boxed_tuple() == is_tuple
  claim if index < 1 << 56 { result.index() == index }

  pointer(index, if is_tuple { boxed_tuple_tag } else { box_tag })
}

internal inline fn Word.of_tuple(index: Size, size: Size) -> Word {
  claim if size < 16 {
    result.is_block() and not result.is_notice() and result.size() == size
  }

  claim if size < 16 and index < 1 << 56 { result.index() == index }

  pointer(index, (size << 4) | tuple_tag)
}

internal inline fn Word.of_notice(index: Size) -> Word {
  claim result.is_notice() and result.is_block() and result.size() == 2
  claim if index < 1 << 56 { result.index() == index }

  pointer(index, (2 << 4) | notice_tag)
}

// A link isn't a value. It fills a vacant place in a list, and has the index of another.
internal inline fn Word.of_link(index: Size) -> Word {
  claim result.is_link()
  claim if index < 1 << 56 { result.index() == index }

  pointer(index, link_tag)
}

inline fn pointer(index: Size, shape: Int) -> Word { Word((index <<% 8) | shape) }

internal inline fn Word.int(self) -> Int { Int(self) >> 1 }

internal inline fn Word.pid(self) -> Pid {
  Pid { slot: u32(u64.wrap(self) >> 32), generation: u32.wrap(self) >> 4 }
}

internal inline fn Word.ref(self) -> Ref { Ref { serial: Int(u64.wrap(self) >> 4) } }

internal fn Word.short_text(self) -> Text { @decoded() else panic("the word was made from a text") }

internal inline fn Word.decoded(self) -> Text? {
  claim every text: Text {
    if @spells(text) { result == text }
  }

  bytes = (u64.wrap(self) >> 8).le_bytes()
  (try bytes.slice(0, @size())).utf8()
}

// Where a box, a block or a link's target is.
internal inline fn Word.index(self) -> Size { Int(u64.wrap(self) >> 8) }

// A block's count of items, or a text's of bytes.
internal inline fn Word.size(self) -> Size { (Int(self) >> 4) & 0xf }

// This arithmetic returns none unless its operands and its result are all integers that fit.

// A positive integer's word.
internal type Divisor = Int where it >= 2 and it % 2 == 0

internal inline fn Word.divisor(self) -> Divisor? {
  claim (result is not none) == (@is_int() and @int() > 0)
  claim if result is some(divisor) { divisor == 2 * @int() }

  Divisor.of(try @doubled())
}

internal inline fn Word.plus(self, other: Word) -> Word? {
  claim if @is_int() and other.is_int() {
    is_word_for(result, @int() + other.int())
  } else {
    result is none
  }

  if (self | other).is_int() { Word(try Int(self).checked_add(Int(other))) } else { none }
}

internal inline fn Word.minus(self, other: Word) -> Word? {
  claim if @is_int() and other.is_int() {
    is_word_for(result, @int() - other.int())
  } else {
    result is none
  }

  if (self | other).is_int() { Word(try Int(self).checked_sub(Int(other))) } else { none }
}

internal inline fn Word.times(self, factor: Int) -> Word? {
  claim if @is_int() { is_word_for(result, @int() * factor) } else { result is none }

  Word(try (try @doubled()).checked_mul(factor))
}

internal inline fn Word.over(self, divisor: Divisor) -> Word? {
  claim if @is_int() { is_word_for(result, @int() / (divisor / 2)) } else { result is none }

  Word.of_int((try @doubled()) / divisor)
}

internal inline fn Word.remainder(self, divisor: Divisor) -> Word? {
  claim if @is_int() { is_word_for(result, @int() % (divisor / 2)) } else { result is none }

  Word((try @doubled()) % divisor)
}

// In these two, the caller knows that `addend` is an integer.
internal inline fn Word.plus_int(self, addend: Word) -> Word? {
  claim if addend.is_int() { result == @plus(addend) }

  Word(try (try @doubled()).checked_add(Int(addend)))
}

internal inline fn Word.linear(self, factor: Int, addend: Word) -> Word? {
  claim if addend.is_int() {
    if @times(factor) is some(product) { result == product.plus(addend) } else { result is none }
  }

  Word(try Int(try @times(factor)).checked_add(Int(addend)))
}

inline fn Word.doubled(self) -> Int? {
  if @is_int() { Int(self) } else { none }
}

// The claims above are written in terms of these, which are never compiled.

internal spec fn fits_in_word(value: Value) -> Bool {
  match value {
    :int(number) => -(1 << 62) <= number < 1 << 62
    :text(text) => text.size <= 7
    :pid(pid) => pid.generation < 1 << 28
    :ref(_) => true
    :bytes(_) | :tuple(_) => false
  }
}

// Whether the word holds this value in itself.
internal spec fn Word.stands_for(self, value: Value) -> Bool {
  match value {
    :int(number) => @is_int() and @int() == number
    :text(text) => @is_text() and @spells(text.value)
    :pid(pid) => @is_pid() and @pid() == pid
    :ref(ref) => @is_ref() and @ref() == ref
    :bytes(_) | :tuple(_) => false
  }
}

internal spec fn Word.spells(self, text: [u8]) -> Bool {
  text.size == @size() and text.size <= 7 and every at in 0..8 {
    u8.wrap((u64.wrap(self) >> 8) >> (8 * at)) == (text.get(at) else 0)
  }
}

// An integer of up to 63 bits has a word, and no other does.
spec fn is_word_for(answer: Word?, number: Int) -> Bool {
  if answer is some(word) {
    word.is_int() and word.int() == number
  } else {
    not (-(1 << 62) <= number < 1 << 62)
  }
}

// So comparing two words that own nothing compares their values.
internal proof fn words_are_equal_as_values_are(a: Word, b: Word, left: Value, right: Value) {
  require a.stands_for(left), b.stands_for(right)
  claim (a == b) == (left == right)
}
