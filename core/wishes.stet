// What a receive's clause is looking for. It's only for claims, and nothing here is compiled.

import ./bytecode { Case, Operand, Pattern }
import ./matching { fits }
import ./store { Store }
import ./values { Value }
import ./words { Word }

// A case, with the registers and the store as they were at one time.
internal spec data Wish { case: Case, registers: List<Word>, store: Store }

// Whether a letter that stands for this value would do.
internal spec fn Wish.accepts(self, letter: Word, value: Value) -> Bool {
  not letter.is_link()
    and (@case.kind == :notice) == letter.is_notice()
    and fits(@case.pattern, value, @registers, @store)
}

// Whether it has this case, and the registers that the case pins still hold the same values.
internal spec fn Wish.is_for(self, case: Case, registers: [Word], store: Store) -> Bool {
  @case.kind == case.kind
    and @case.pattern == case.pattern
    and @has_same_pins(case.pinned, registers, store)
}

spec fn Wish.has_same_pins(self, pinned: [Operand], registers: [Word], store: Store) -> Bool {
  every operand in pinned {
    if operand is :register(register) {
      @store.value_in(@registers, register.index) == store.value_in(registers, register.index)
    }
  }
}

// Whether each register that the pattern compares with is in the list.
internal spec fn pins_are_listed(pattern: Pattern, pinned: [Operand]) -> Bool {
  match pattern {
    :same(register) => any operand in pinned { operand == :register(register) }
    :tuple(parts) => every part in parts { pins_are_listed(part, pinned) }
    else => true
  }
}

internal proof fn only_pins_matter(
  wish: Wish,
  pattern: Pattern,
  pinned: [Operand],
  value: Value,
  registers: [Word],
  store: Store,
) {
  claim if pins_are_listed(pattern, pinned) and wish.has_same_pins(pinned, registers, store) {
    fits(pattern, value, registers, store) == fits(pattern, value, wish.registers, wish.store)
  }

  if pattern is :tuple(parts)
      and parts.size == value.items().size
      and pins_are_listed(pattern, pinned)
      and wish.has_same_pins(pinned, registers, store) {
    prove every at, item in value.items() {
      fits(parts[at], item, registers, store) == fits(parts[at], item, wish.registers, wish.store)
    } by {
      only_pins_matter(wish, parts[at], pinned, item, registers, store)
    }
  }
}
