// Matches words against patterns. A tuple may be a block of words or a boxed Value, so each job
// here has a function for words, which hands over to one for Values.

import ./bytecode { Case, Pattern }
import ./comparison { Comparison, Verdict, glance, verdict }
import ./store { Store, a_block_is_a_tuple }
import ./values { Value }
import ./words { Word }

// Says what can be told in one step. Its work is bounded by the pattern's size, however large the
// value is.
internal fn glance_at_word(
  pattern: Pattern,
  word: Word,
  registers: [Word],
  store: Store,
) -> Verdict {
  claim if store.is_sound(word) and store.is_sound_frame(registers) {
    result.allows(fits(pattern, store.meaning(word), registers, store))
      and (result == :different or seems_to_fit(pattern, store.meaning(word), registers, store))
  }

  if word.is_box() {
    return glance_at_value(pattern, store.boxed(word), registers, store)
  }

  match pattern {
    :any | :bind(_) => :same
    :same(register) => compare_words(registers[register.index], word, store)
    :int(number) => verdict(Word.of_int(number) == word)
    :text(text) => verdict(Word.of_text(text) == word)
    :value(expected) => compare(word, expected, store)
    :tuple(parts) => {
      if not word.is_block() or word.size() != parts.size { return :different }
      items = store.items(word)
      proof a_block_is_a_tuple(word, store)
      prove every at, item in items { item == store.item(word, at) }
      all_of(parts.size, index => glance_at_word(parts[index], items[index], registers, store))
    }
  }
}

fn glance_at_value(pattern: Pattern, value: Value, registers: [Word], store: Store) -> Verdict {
  claim if store.is_sound_frame(registers) {
    result.allows(fits(pattern, value, registers, store))
      and (result == :different or seems_to_fit(pattern, value, registers, store))
  }

  match pattern {
    :any | :bind(_) => :same
    :same(register) => compare(registers[register.index], value, store)
    :int(number) => verdict(value is :int(found) and found == number)
    :text(text) => verdict(value is :text(found) and found.value == text)
    :value(expected) => glance(expected, value)
    :tuple(parts) => {
      items = value.items()
      if value is not :tuple(_) or items.size != parts.size { return :different }
      all_of(parts.size, index => glance_at_value(parts[index], items[index], registers, store))
    }
  }
}

inline fn all_of(count: Size, glance_at: fn(Int) -> Verdict) -> Verdict {
  var overall = Verdict.same
  for index in 0..count {
    match glance_at(index) {
      :same => {}
      :different => return :different
      :unsure => overall = :unsure
    }
  }

  overall
}

// These two give the verdict that `glance` would.
internal inline fn compare_words(left: Word, right: Word, store: Store) -> Verdict {
  claim if store.is_sound(left) and store.is_sound(right) {
    result == glance(store.meaning(left), store.meaning(right))
  }

  if not right.is_owner() { return verdict(left == right) }
  if right.is_box() { return compare(left, store.boxed(right), store) }
  if left.is_box() { return compare(right, store.boxed(left), store) }
  if left.is_block() and left.size() == right.size() { :unsure } else { :different }
}

fn compare(word: Word, value: Value, store: Store) -> Verdict {
  claim if store.is_sound(word) { result == glance(store.meaning(word), value) }

  if word.is_box() { return glance(store.boxed(word), value) }
  if not word.is_block() { return verdict(Word.of_value(value) == word) }
  if word.size() == value.items().size { :unsure } else { :different }
}

// Returns the work that's left after a glance was unsure.
internal fn unsure_parts(
  pattern: Pattern,
  word: Word,
  registers: [Word],
  store: Store,
) -> Comparison {
  spec value = store.meaning(word)

  claim if store.is_sound(word)
      and store.is_sound_frame(registers)
      and seems_to_fit(pattern, value, registers, store) {
    result.is_equal() == fits(pattern, value, registers, store)
  }

  var comparison = Comparison.new()
  add_unsure_parts(edit comparison, pattern, store.value_of(word), registers, store)
  comparison
}

fn add_unsure_parts(
  edit to: Comparison,
  pattern: Pattern,
  value: Value,
  registers: [Word],
  store: Store,
) {
  spec is_unsure =
    store.is_sound_frame(registers) and seems_to_fit(pattern, value, registers, store)

  claim if is_unsure {
    to.is_equal() == ((old to).is_equal() and fits(pattern, value, registers, store))
  }

  match pattern {
    :any | :bind(_) | :int(_) | :text(_) => {}
    :same(register) => to.add_if_unsure(store.value_of(registers[register.index]), value)
    :value(expected) => to.add_if_unsure(expected, value)
    :tuple(parts) => for index, part in parts {
      invariant if is_unsure {
        to.is_equal()
          == ((old to).is_equal()
            and every at in 0..index { fits(parts[at], value.items()[at], registers, store) })
      }

      add_unsure_parts(edit to, part, value.items()[index], registers, store)
    }
  }
}

// Uses up a word that matched the pattern, and stores its parts in the registers.
internal fn bind_word(pattern: Pattern, word: Word, edit registers: [Word], edit store: Store) {
  if pattern is :bind(register) { return store.assign(edit registers[register.index], word) }
  :tuple(parts) = pattern else return store.release(word)
  if word.is_box() {
    return bind_value(pattern, store.into_value(word), edit registers, edit store)
  }

  for index, part in parts {
    bind_word(part, store.items(word)[index], edit registers, edit store)
  }

  store.free_block(word)
}

fn bind_value(pattern: Pattern, value: Value, edit registers: [Word], edit store: Store) {
  if pattern is :bind(register) {
    store.assign(edit registers[register.index], store.item_of(value))
  }

  :tuple(parts) = pattern else return
  for index, part in parts {
    if part is :bind(_) | :tuple(_) {
      bind_value(part, value.items()[index], edit registers, edit store)
    }
  }
}

// What it means for a value to match a pattern.
internal spec fn fits(pattern: Pattern, value: Value, registers: [Word], store: Store) -> Bool {
  match pattern {
    :any | :bind(_) => true
    :same(register) => store.value_in(registers, register.index) == value
    :int(number) => value is :int(found) and found == number
    :text(text) => value is :text(found) and found.value == text
    :value(expected) => value == expected
    :tuple(parts) => {
      items = value.items()
      value is :tuple(_)
        and items.size == parts.size
        and every at in 0..parts.size { fits(parts[at], items[at], registers, store) }
    }
  }
}

internal spec fn matches(case: Case, letter: Word, registers: [Word], store: Store) -> Bool {
  not letter.is_link()
    and (case.kind == :notice) == letter.is_notice()
    and fits(case.pattern, store.meaning(letter), registers, store)
}

// Whether a glance finds nothing wrong.
internal spec fn seems_to_fit(
  pattern: Pattern,
  value: Value,
  registers: [Word],
  store: Store,
) -> Bool {
  match pattern {
    :same(register) => store.value_in(registers, register.index) is some(pinned)
      and glance(pinned, value) != :different
    :value(expected) => glance(expected, value) != :different
    :tuple(parts) => {
      items = value.items()
      value is :tuple(_)
        and items.size == parts.size
        and every at in 0..parts.size { seems_to_fit(parts[at], items[at], registers, store) }
    }
    else => fits(pattern, value, registers, store)
  }
}
