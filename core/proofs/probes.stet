// Why a probe's tests of bits settle a pattern.

part of probes

proof fn what_a_probe_tells(case: Case, letter: Word, frame: [Word], store: Store) {
  spec has_bits = letter & case.probe.mask == case.probe.bits
  spec is_match = matches(case, letter, frame, store)

  require case.probe.describes(case.kind, case.pattern), can_probe(letter), store.is_sound(letter)

  claim if is_match { has_bits }
  claim if has_bits and case.probe.method is :whole(_) { is_match }
  claim if has_bits and case.probe.method is :items(checks, _) {
    every check in checks { store.is_sound_item(store.item(letter, check.item)) }
  }

  claim if has_bits and case.probe.method is :items(checks, _) {
    is_match == every check in checks { check.passes(letter, frame, store) }
  }

  prove if store.meaning(letter) is :tuple(_) { letter.is_block() }

  if is_literal(case.pattern, case.probe.bits) {
    a_literal_fits_one_word(case.pattern, case.probe.bits, letter, frame, store)
  }

  if case.pattern is :tuple(parts) and 1 <= parts.size <= max_block_size {
    if has_bits and case.probe.method is :items(checks, _) {
      prove every check in checks {
        check.passes(letter, frame, store)
          == fits(parts[check.item], store.meaning(letter).items()[check.item], frame, store)
      } by {
        a_check_settles_its_part(check, parts[check.item], letter, frame, store)
      }
    }
  }
}

proof fn a_check_settles_its_part(
  check: Check,
  part: Pattern,
  tuple: Word,
  frame: [Word],
  store: Store,
) {
  spec item = store.item(tuple, check.item)

  require check.expected.describes(part), store.is_sound_item(item)

  claim check.passes(tuple, frame, store) == fits(part, store.meaning(item), frame, store)

  if check.expected is :word(word) { a_literal_fits_one_word(part, word, item, frame, store) }
}

proof fn a_literal_fits_one_word(
  pattern: Pattern,
  literal: Word,
  word: Word,
  frame: [Word],
  store: Store,
) {
  require is_literal(pattern, literal), store.is_sound(word)
  claim fits(pattern, store.meaning(word), frame, store) == (word == literal)

  if pattern is :value(value) { a_small_value_has_one_word(literal, value, word, store) }
}
