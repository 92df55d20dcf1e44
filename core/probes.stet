// A quick form of a case's pattern. It settles the usual kinds, such as a flat tuple, in a few of
// the processor's instructions, and leaves the rest to ./matching.

part proofs/probes

import ./bytecode { Address, Case, Kind, Pattern }
import ./comparison { Verdict, bytes_per_step }
import ./matching { bind_word, fits, glance_at_word, matches }
import ./shortcuts { Near, near }
import ./store { Store, a_block_is_a_tuple, a_small_value_has_one_word, max_block_size }
import ./words { Word, all_bits, shape_bits }

// What an item of a tuple has to be.
type Expected = word(Word) | register(Near) | long_text(Frozen<Text>)

type Check { item: u8, expected: Expected }

// What's done with a word that has the right bits.
type Method =
  // Each item has a register to go to, unless it's dropped.
  | items(List<Check>, List<Near?>)
  | whole(Near?)
  | general

// Unless it's a notice or a boxed tuple, a letter can only match if its masked bits are `bits`.
internal type Probe { mask: Word = Word(0), bits: Word = Word(0), method: Method = :general }

internal fn Probe.general() -> Probe { Probe {} }

internal fn Probe.of(kind: Kind, pattern: Pattern) -> Probe {
  claim result.describes(kind, pattern)

  if kind == :notice { return Probe { bits: all_bits } }
  if word_in(pattern) is some(word) {
    return Probe { mask: all_bits, bits: word, method: :whole(none) }
  }

  match pattern {
    :any => Probe { method: :whole(none) }
    :bind(register) if near(register) is some(place) => Probe { method: :whole(place) }
    :text(_) => Probe { mask: shape_bits, bits: Word.of_box(0, is_tuple: false) }
    :tuple(parts) if 1 <= parts.size <= max_block_size => {
      Probe {
        mask: shape_bits,
        bits: Word.of_tuple(0, parts.size),
        method: method_for(parts) else :general,
      }
    }
    else => Probe {}
  }
}

fn word_in(pattern: Pattern) -> Word? {
  claim if result is some(word) { is_literal(pattern, word) }
  claim if result is none and pattern is :text(text) { text.size > 7 }

  match pattern {
    :int(number) => Word.of_int(number)
    :text(text) => Word.of_text(text)
    :value(value) => Word.of_value(value)
    else => none
  }
}

fn method_for(parts: [Pattern]) -> Method? {
  claim if result is some(method) { method is :items(checks, _) and checks_cover(checks, parts) }

  var checks = List<Check>(), places = List<Near?>()
  for item, part in parts {
    places.push(if part is :bind(register) { try near(register) } else { none })
    expected: Expected = match part {
      :any | :bind(_) => continue
      :same(register) => :register(try near(register))
      :text(text) if Word.of_text(text) is none and text.size <= bytes_per_step =>
        :long_text(Frozen.of(text))
      else => :word(try word_in(part))
    }

    checks.push(Check { item: u8(item), expected })
  }

  :items(checks, places)
}

// Whether the probes can be used on a letter.
internal inline fn can_probe(letter: Word) -> Bool { not letter.is_notice_or_boxed_tuple() }

// Gives the verdict that `glance_at_word` would, if the letter can be probed.
internal inline fn probe(case: Case, letter: Word, frame: [Word], store: Store) -> Verdict {
  spec is_sound = case.probe.describes(case.kind, case.pattern)
    and can_probe(letter)
    and store.is_sound(letter)
    and store.is_sound_frame(frame)

  claim if is_sound { result.allows(matches(case, letter, frame, store)) }

  proof if is_sound { what_a_probe_tells(case, letter, frame, store) }
  if letter & case.probe.mask != case.probe.bits { return :different }
  if case.probe.method is :items(checks, _) {
    verdict = check_items(checks, letter, frame, store)
    if verdict != :unsure { return verdict }
  } else if case.probe.method is :whole(_) {
    return :same
  }

  if case.kind == :notice { return :different }
  glance_at_word(case.pattern, letter, frame, store)
}

inline fn check_items(checks: [Check], tuple: Word, frame: [Word], store: Store) -> Verdict {
  spec is_sound = store.is_sound_frame(frame)
    and every check in checks { store.is_sound_item(store.item(tuple, check.item)) }

  claim if is_sound {
    result.allows(every check in checks { check.passes(tuple, frame, store) })
  }

  for done, check in checks {
    invariant if is_sound {
      every at in 0..done { checks[at].passes(tuple, frame, store) }
    }

    item = store.cells[tuple.index() + check.item]
    match check.expected {
      :word(word) => if item != word { return :different }
      :register(register) => if item != frame[register] {
        return if frame[register].is_owner() { :unsure } else { :different }
      }
      :long_text(text) => {
        if not item.is_box() { return :different }
        :text(found) = store.boxed(item) else return :different
        if found.value != text.value { return :different }
      }
    }
  }

  :same
}

// Uses up a letter that matched a case, stores its parts in the registers, and returns where to go
// on.
internal inline fn enter(
  case: Case,
  letter: Word,
  edit frame: [Word],
  edit store: Store,
) -> Address {
  claim result == case.target

  if case.probe.method is :items(_, places) and letter.is_block() {
    for index, place in places {
      keep(store.cells[letter.index() + index], place, edit frame, edit store)
    }

    store.free_block(letter)
  } else if case.probe.method is :whole(place) {
    keep(letter, place, edit frame, edit store)
  } else {
    bind_word(case.pattern, letter, edit frame, edit store)
  }

  case.target
}

inline fn keep(word: Word, place: Near?, edit frame: [Word], edit store: Store) {
  store.release(if place is some(register) { replace(edit frame[register], word) } else { word })
}

// The claims above are written in terms of these, which are never compiled.

// Whether it's a quick form of this pattern.
internal spec fn Probe.describes(self, kind: Kind, pattern: Pattern) -> Bool {
  if kind == :notice { return @method is :general }
  lets_all_by = @mask == 0 and @bits == 0
  tests_shape = @mask == shape_bits and match pattern {
    :text(text) => text.size > 7 and @bits == Word.of_box(0, is_tuple: false)
    :tuple(parts) => 1 <= parts.size <= max_block_size and @bits == Word.of_tuple(0, parts.size)
    else => false
  }

  match @method {
    :general => lets_all_by or tests_shape
    :items(checks, _) => tests_shape and pattern is :tuple(parts) and checks_cover(checks, parts)
    :whole(_) if pattern is :any | :bind(_) => lets_all_by
    :whole(_) => @mask == all_bits and is_literal(pattern, @bits)
  }
}

spec fn is_literal(pattern: Pattern, word: Word) -> Bool {
  match pattern {
    :int(number) => word.is_int() and word.int() == number
    :text(text) => word.is_text() and word.spells(text)
    :value(value) => word.stands_for(value)
    else => false
  }
}

// Each check is for one of the parts, and each part that could fail to match has one.
spec fn checks_cover(checks: [Check], parts: [Pattern]) -> Bool {
  are_right = every check in checks {
    check.item < parts.size and check.expected.describes(parts[check.item])
  }

  are_right and every at, part in parts {
    part is :any | :bind(_) or any check in checks { check.item == at }
  }
}

spec fn Expected.describes(self, part: Pattern) -> Bool {
  match self {
    :word(word) => is_literal(part, word)
    :register(place) => part is :same(register) and register.index == place
    :long_text(text) => text.size > 7 and part is :text(wanted) and wanted == text.value
  }
}

spec fn Check.passes(self, tuple: Word, frame: [Word], store: Store) -> Bool {
  item = store.item(tuple, @item)
  match @expected {
    :word(word) => item == word
    :register(register) => store.value_in(frame, register) == store.meaning(item)
    :long_text(text) =>
      item.is_box() and store.meaning(item) is :text(found) and found.value == text.value
  }
}
