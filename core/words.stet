// A value as the runtime holds it, in 64 bits.
//
// An even word is twice an integer. An odd one has a tag in its low four bits. A value that fits is
// always held in the word itself, so it's equal only to the same word. Any other is kept in a
// Store, and its word owns it: that word has to be released just once, and copied only by
// `duplicate`.

import ./values { Pid, Ref, Value }

internal type Word = distinct Int

// These tags own nothing.
const pid_tag = 0b0001
const ref_tag = 0b0101
const text_tag = 0b1001
const link_tag = 0b1101

// These own a box, which holds a Value, or a block of words. A notice's has a pid and a reason.
const box_tag = 0b0011
const boxed_tuple_tag = 0b1011
const tuple_tag = 0b0111
const notice_tag = 0b1111

const max_text_size = 7

// It's what stands where there's no value.
internal const nothing = Word(link_tag)

// These select a word's tag, its tag and size, or all of it.
const tag_bits = Word(0xf)
internal const shape_bits = Word(0xff)
internal const all_bits = Word(-1)

internal inline fn Word.is_int(self) -> Bool { self & 1 == 0 }
internal inline fn Word.is_owner(self) -> Bool { self & 0b11 == 0b11 }
internal inline fn Word.is_pid(self) -> Bool { @tag() == pid_tag }
internal inline fn Word.is_ref(self) -> Bool { @tag() == ref_tag }
internal inline fn Word.is_text(self) -> Bool { @tag() == text_tag }
internal inline fn Word.is_link(self) -> Bool { @tag() == link_tag }
internal inline fn Word.is_box(self) -> Bool { self & 0b111 == 0b011 }
internal inline fn Word.is_boxed_tuple(self) -> Bool { @tag() == boxed_tuple_tag }
internal inline fn Word.is_block(self) -> Bool { self & 0b111 == 0b111 }
internal inline fn Word.is_notice(self) -> Bool { @tag() == notice_tag }
internal inline fn Word.is_notice_or_boxed_tuple(self) -> Bool { self & 0b1011 == 0b1011 }

inline fn Word.tag(self) -> Int { Int(self & tag_bits) }

// Returns none if the value doesn't fit.
internal inline fn Word.of_value(value: Value) -> Word? {
  match value {
    :int(number) => Word.of_int(number)
    :text(text) => Word.of_text(text.value)
    :pid(pid) => Word.of_pid(pid)
    :ref(ref) => Word.of_ref(ref)
    :bytes(_) | :tuple(_) => none
  }
}

internal inline fn Word.of_int(number: Int) -> Word? { Word(try number.checked_add(number)) }

internal inline fn Word.of_pid(pid: Pid) -> Word? {
  if pid.generation >= 1 << 28 { return none }
  Word((Int(pid.slot) <<% 32) | (Int(pid.generation) << 4) | pid_tag)
}

// Every ref fits, since making 2^60 of them would take a century.
internal inline fn Word.of_ref(ref: Ref) -> Word { Word.wrap((u64(ref.serial) << 4) | ref_tag) }

internal inline fn Word.of_text(text: Str) -> Word? {
  if text.size > max_text_size { return none }
  Word((Int.wrap(text.bytes.load_le64_padded()) <<% 8) | (text.size << 4) | text_tag)
}

internal inline fn Word.of_box(index: Size, is_tuple: Bool) -> Word {
  pointer(index, if is_tuple { boxed_tuple_tag } else { box_tag })
}

internal inline fn Word.of_tuple(index: Size, size: Size) -> Word {
  pointer(index, (size << 4) | tuple_tag)
}

internal inline fn Word.of_notice(index: Size) -> Word { pointer(index, (2 << 4) | notice_tag) }

// A link isn't a value. It fills a vacant place in a list, and has the index of another.
internal inline fn Word.of_link(index: Size) -> Word { pointer(index, link_tag) }

inline fn pointer(index: Size, shape: Int) -> Word { Word((index <<% 8) | shape) }

internal inline fn Word.int(self) -> Int { Int(self) >> 1 }

internal inline fn Word.pid(self) -> Pid {
  Pid { slot: u32(u64.wrap(self) >> 32), generation: u32.wrap(self) >> 4 }
}

internal inline fn Word.ref(self) -> Ref { Ref { serial: Int(u64.wrap(self) >> 4) } }

internal fn Word.short_text(self) -> Text {
  bytes = (u64.wrap(self) >> 8).le_bytes()
  bytes[..@size()].utf8() else panic("the word was made from a text")
}

// Where a box, a block or a link's target is.
internal inline fn Word.index(self) -> Size { Int(u64.wrap(self) >> 8) }

// A block's count of items, or a text's of bytes.
internal inline fn Word.size(self) -> Size { (Int(self) >> 4) & 0xf }

// This arithmetic returns none unless its operands and its result are all integers that fit.

// A positive integer's word.
internal type Divisor = Int where it >= 2

internal inline fn Word.divisor(self) -> Divisor? { Divisor.of(try @doubled()) }

internal inline fn Word.plus(self, other: Word) -> Word? {
  if (self | other).is_int() { Word(try Int(self).checked_add(Int(other))) } else { none }
}

internal inline fn Word.minus(self, other: Word) -> Word? {
  if (self | other).is_int() { Word(try Int(self).checked_sub(Int(other))) } else { none }
}

internal inline fn Word.times(self, factor: Int) -> Word? {
  Word(try (try @doubled()).checked_mul(factor))
}

internal inline fn Word.over(self, divisor: Divisor) -> Word? {
  Word.of_int((try @doubled()) / divisor)
}

internal inline fn Word.remainder(self, divisor: Divisor) -> Word? {
  Word((try @doubled()) % divisor)
}

// In these two, the caller knows that `addend` is an integer.
internal inline fn Word.plus_int(self, addend: Word) -> Word? {
  Word(try (try @doubled()).checked_add(Int(addend)))
}

internal inline fn Word.linear(self, factor: Int, addend: Word) -> Word? {
  Word(try Int(try @times(factor)).checked_add(Int(addend)))
}

inline fn Word.doubled(self) -> Int? {
  if @is_int() { Int(self) } else { none }
}
