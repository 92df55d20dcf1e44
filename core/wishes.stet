// What a receive's clause is looking for. It's only for claims, and nothing here is compiled.

import ./bytecode { Case, Code, Operand, Pattern }
import ./matching { fits }
import ./store { Store }
import ./values { Value }
import ./words { Word }

// A case, with the registers and the store as they were at one time.
internal spec data Wish { case: Case, registers: List<Word>, store: Store }

// Whether a letter that stands for this value would do.
internal spec fn Wish.accepts(self, letter: Word, value: Value) -> Bool {
  not letter.is_link()
    and (@case.kind == :notice) == letter.is_notice()
    and fits(@case.pattern, value, @registers, @store)
}

// Whether it has this case, and the registers that the case pins still hold the same values.
internal spec fn Wish.is_for(self, case: Case, registers: [Word], store: Store) -> Bool {
  @case.kind == case.kind
    and @case.pattern == case.pattern
    and @has_same_pins(case.pinned, registers, store)
}

spec fn Wish.has_same_pins(self, pinned: [Operand], registers: [Word], store: Store) -> Bool {
  every operand in pinned {
    if operand is :register(register) {
      @store.value_in(@registers, register.index) == store.value_in(registers, register.index)
    }
  }
}

// Whether each register that the pattern compares with is in the list.
internal spec fn pins_are_listed(pattern: Pattern, pinned: [Operand]) -> Bool {
  match pattern {
    :same(register) => any operand in pinned { operand == :register(register) }
    :tuple(parts) => every part in parts { pins_are_listed(part, pinned) }
    else => true
  }
}

internal proof fn only_pins_matter(
  wish: Wish,
  pattern: Pattern,
  pinned: [Operand],
  value: Value,
  registers: [Word],
  store: Store,
) {
  claim if pins_are_listed(pattern, pinned) and wish.has_same_pins(pinned, registers, store) {
    fits(pattern, value, registers, store) == fits(pattern, value, wish.registers, wish.store)
  }

  if pattern is :tuple(parts)
      and parts.size == value.items().size
      and pins_are_listed(pattern, pinned)
      and wish.has_same_pins(pinned, registers, store) {
    prove every at, item in value.items() {
      fits(parts[at], item, registers, store) == fits(parts[at], item, wish.registers, wish.store)
    } by {
      only_pins_matter(wish, parts[at], pinned, item, registers, store)
    }
  }
}

// Whether a case's probe and its list of pinned values are those of its pattern.
internal spec fn is_well_formed(case: Case, code: Code) -> Bool {
  // `Case.awaited_pid` counts on this.
  if case.pattern is :tuple([first, _]) and first is :same(_) | :value(_) {
    if case.pinned.is_empty() or not pins(first, case.pinned[0], code) { return false }
  }

  case.probe.describes(case.kind, case.pattern)
    and pins_are_listed(case.pattern, case.pinned)
    and every operand in case.pinned { pins(case.pattern, operand, code) }
}

// Whether some part of the pattern compares with the operand.
spec fn pins(pattern: Pattern, operand: Operand, code: Code) -> Bool {
  match pattern {
    :same(register) => operand == :register(register)
    :value(value) => operand is :constant(index) and code.constants.get(index) == value
    :tuple(parts) => any part in parts { pins(part, operand, code) }
    else => false
  }
}

internal spec fn pinned_value(operand: Operand, frame: [Word], code: Code, store: Store) -> Value? {
  match operand {
    :register(register) | :spent(register) => store.value_in(frame, register.index)
    :constant(index) => code.constants.get(index)
  }
}

internal spec fn newest_ref_in(operand: Operand, frame: [Word], code: Code, store: Store) -> Int {
  pinned_value(operand, frame, code, store)?.newest_ref() else 0
}

internal proof fn a_match_holds_each_pin(
  pattern: Pattern,
  operand: Operand,
  value: Value,
  frame: [Word],
  code: Code,
  store: Store,
) {
  spec newest = newest_ref_in(operand, frame, code, store)

  claim if pins(pattern, operand, code) and fits(pattern, value, frame, store) {
    newest <= value.newest_ref()
  }

  if pattern is :tuple(parts) and fits(pattern, value, frame, store) {
    prove every at, item in value.items() {
      if pins(parts[at], operand, code) { newest <= item.newest_ref() }
    } by {
      a_match_holds_each_pin(parts[at], operand, item, frame, code, store)
    }
  }
}

internal proof fn a_match_holds_each_pinned_ref(
  pattern: Pattern,
  operand: Operand,
  serial: Int,
  value: Value,
  frame: [Word],
  code: Code,
  store: Store,
) {
  spec is_pinned = pinned_value(operand, frame, code, store)?.holds_serial(serial) else true

  claim if is_pinned and pins(pattern, operand, code) and fits(pattern, value, frame, store) {
    value.holds_serial(serial)
  }

  if is_pinned and pattern is :tuple(parts) and fits(pattern, value, frame, store) {
    prove every at, item in value.items() {
      if pins(parts[at], operand, code) { item.holds_serial(serial) }
    } by {
      a_match_holds_each_pinned_ref(parts[at], operand, serial, item, frame, code, store)
    }
  }
}
