// Quick forms of a program's instructions, for their usual values.
//
// Each address has a shortcut, which does the work of its instruction, and sometimes of the next
// one or two. It takes a step for each. If it meets anything unusual, such as an overflow, it
// changes nothing, and the interpreter runs the instruction instead.

import ./bytecode { Address, Case, Code, Op, Operand, Register, Relation }
import ./frames { window_size }
import ./liveness { spent_by }
import ./store { max_block_size }
import ./words { Divisor, Word, all_bits }

// No shortcut stands for more instructions than this.
internal const max_steps = 3

// Shortcuts only name a frame's first 256 registers, so that they need no bounds checks.
internal type Near = u8

// The words from `low` to `span` above it, wrapping around. Any relation to a constant is one.
internal data Range { low: Int, span: u64 }

internal inline fn Range.has(self, word: Word) -> Bool { u64.wrap(Int(word) -% @low) <= @span }

// An operand that can be read with no branch. For a constant, the mask is 0. One that doesn't fit
// in a word is given as a box, whose index is the constant's.
internal data Source { register: Near = 0, is_spent: Bool = false, mask: Word, bits: Word }

internal inline fn Source.peek(self, frame: [Word]) -> Word { (frame[@register] & @mask) | @bits }

internal data Receive { cases: List<Case>, limit: Source?, leftovers: List<Near> }

// The tuple is never stored in `made`, but that register still ends up empty.
internal data SendTuple { to: Source, items: List<Source>, made: Near }

// A shortcut that has a result names its register first.
internal type Shortcut =
  | interpret
  | move(Near, Source)
  | add(Near, Near, Near)
  | subtract(Near, Near, Near)
  | multiply(Near, Near, Near)
  | divide(Near, Near, Near)
  | remainder(Near, Near, Near)
  | add_constant(Near, Near, Word)
  | divide_by(Near, Near, Divisor)
  | divide_into(Near, Word, Near)
  | remainder_by(Near, Near, Divisor)
  // a * factor + addend, and how many steps that is.
  | linear(Near, Near, Int, Word, u8)
  | linear_remainder(Near, Near, Int, Word, Divisor, u8)
  // a * factor + b
  | scaled_sum(Near, Near, Int, Near)
  | scaled_sum_remainder(Near, Near, Int, Near, Divisor, u8)
  | jump(Address)
  // The first of these is for any word, and the second is for integers.
  | jump_if_is(Near, Range, Address)
  | jump_if_in(Near, Range, Address)
  // These jump if the answer is the Bool.
  | jump_if_equal(Near, Near, Bool, Address)
  | jump_if_less(Near, Near, Bool, Address)
  | jump_if_remainder(Near, Divisor, Range, Address)
  // Adds a constant to a register, and then tests it.
  | count(Near, Word, Range, Address)
  // The Bool says whether the register is spent.
  | branch(Near, Bool, List<Case>)
  | tuple(Near, List<Source>)
  | own_pid(Near)
  | new_ref(Near)
  | send(Box<(Source, Source)>)
  | send_tuple(Box<SendTuple>)
  | receive(Box<Receive>)
  | watch(Source)
  | unwatch(Source)

internal fn shortcuts_of(code: Code) -> List<Shortcut> {
  singles = List.filled_by(
    code.ops.size,
    at => single(code.ops[at], code, code.leftovers[at]) else Shortcut.interpret,
  )
  List.filled_by(singles.size, at => {
    var shortcut = singles[at]
    for next in at + 1..min(at + max_steps, singles.size) {
      shortcut =
        joined(shortcut, singles[next], spent_by(code.ops[next]).filter_map(near)) else break
    }

    shortcut
  })
}

fn single(op: Op, code: Code, leftovers: [Register]) -> Shortcut? {
  // A pattern might name any register.
  if code.register_count > window_size and not op.cases().is_empty() { return none }
  match op {
    :move(to, from) => :move(try near(to), try source_of(from, code))
    :add(to, a, b)
        | :subtract(to, a, b)
        | :multiply(to, a, b)
        | :divide(to, a, b)
        | :remainder(to, a, b) => {
      arithmetic(op, try near(to), try input_of(a, code), try input_of(b, code))
    }
    :jump(target) => :jump(target)
    :jump_if(a, relation, b, target) =>
      test(try input_of(a, code), relation, try input_of(b, code), target)
    :branch(subject, cases) => :branch(try near(try subject.source()), subject is :spent(_), cases)
    :tuple(to, items) => {
      sources = items.filter_map(item => source_of(item, code))
      if sources.size != items.size or not (1 <= items.size <= max_block_size) { return none }
      :tuple(try near(to), sources)
    }
    :own_pid(to) => :own_pid(try near(to))
    :new_ref(to) => :new_ref(try near(to))
    :send(to, message) => :send(Box.of((try source_of(to, code), try source_of(message, code))))
    :receive(cases) => receive(cases, none, leftovers)
    :receive_within(cases, limit) => receive(cases, try source_of(limit, code), leftovers)
    :watch(target) => :watch(try source_of(target, code))
    :unwatch(target) => :unwatch(try source_of(target, code))
    :spawn(..) | :give(..) | :free(_) | :dismiss(..) | :kill(..) | :exit(_) => none
  }
}

fn receive(cases: [Case], limit: Source?, leftovers: [Register]) -> Shortcut? {
  places = leftovers.filter_map(near)
  if places.size != leftovers.size { return none }
  :receive(Box.of(Receive { cases, limit, leftovers: places }))
}

fn source_of(operand: Operand, code: Code) -> Source? {
  if operand is :constant(index) {
    bits = Word.of_value(code.constants[index]) else Word.of_box(index, is_tuple: false)
    return Source { mask: Word(0), bits }
  }

  register = try near(try operand.source())
  Source { register, is_spent: operand is :spent(_), mask: all_bits, bits: Word(0) }
}

type Input = near(Near) | int(Word) | other(Word)

internal fn near(register: Register) -> Near? { u8.of(register.index) }

fn input_of(operand: Operand, code: Code) -> Input? {
  :constant(index) = operand else return :near(try near(try operand.source()))
  word = try Word.of_value(code.constants[index])
  if word.is_int() { :int(word) } else { :other(word) }
}

fn arithmetic(op: Op, to: Near, left: Input, right: Input) -> Shortcut? {
  match (op, left, right) {
    (:add(..), :near(a), :near(b)) => :add(to, a, b)
    (:subtract(..), :near(a), :near(b)) => :subtract(to, a, b)
    (:multiply(..), :near(a), :near(b)) => :multiply(to, a, b)
    (:divide(..), :near(a), :near(b)) => :divide(to, a, b)
    (:remainder(..), :near(a), :near(b)) => :remainder(to, a, b)
    (:add(..), :near(a), :int(c)) | (:add(..), :int(c), :near(a)) => :add_constant(to, a, c)
    (:subtract(..), :near(a), :int(c)) => :add_constant(to, a, try Word.of_int(-c.int()))
    (:subtract(..), :int(c), :near(a)) => :linear(to, a, -1, c, 1)
    (:multiply(..), :near(a), :int(c)) | (:multiply(..), :int(c), :near(a)) =>
      :linear(to, a, c.int(), Word(0), 1)
    (:divide(..), :near(a), :int(c)) => :divide_by(to, a, try Divisor.of(Int(c)))
    (:divide(..), :int(c), :near(b)) => :divide_into(to, c, b)
    (:remainder(..), :near(a), :int(c)) => :remainder_by(to, a, try Divisor.of(Int(c)))
    else => none
  }
}

fn test(left: Input, relation: Relation, right: Input, target: Address) -> Shortcut? {
  match (left, right) {
    (:near(a), :near(b)) => match relation {
      :equal | :unequal => :jump_if_equal(a, b, relation == :equal, target)
      :less | :at_least => :jump_if_less(a, b, relation == :less, target)
      :greater | :at_most => :jump_if_less(b, a, relation == :greater, target)
    }
    (:near(a), :int(c) | :other(c)) if relation is :equal | :unequal =>
      :jump_if_is(a, try range_of(relation, Int(c)), target)
    (:near(a), :int(c)) => :jump_if_in(a, try range_of(relation, Int(c)), target)
    else => none
  }
}

fn range_of(relation: Relation, constant: Int) -> Range? {
  claim if result is some(range) {
    every word: Word {
      range.has(word) == match relation {
        :equal => Int(word) == constant
        :unequal => Int(word) != constant
        :less => Int(word) < constant
        :at_most => Int(word) <= constant
        :greater => Int(word) > constant
        :at_least => Int(word) >= constant
      }
    }
  }

  (low, high) = match relation {
    :equal => (constant, constant)
    :unequal => (constant +% 1, constant -% 1)
    :less => (Int.min_value(), try constant.checked_sub(1))
    :at_most => (Int.min_value(), constant)
    :greater => (try constant.checked_add(1), Int.max_value())
    :at_least => (constant, Int.max_value())
  }

  Range { low, span: u64.wrap(high -% low) }
}

// Returns one shortcut that does the work of two. The first one's result needn't be stored if it's
// among those that the second spends.
fn joined(first: Shortcut, second: Shortcut, spent: [Near]) -> Shortcut? {
  if first is :tuple(made, items) and second is :send((to, message)) {
    if not message.is_spent or message.register != made { return none }
    if to.mask != 0 and to.register == made { return none }
    return :send_tuple(Box.of(SendTuple { to, items, made }))
  }

  if second is :jump_if_in(tested, range, target) | :jump_if_is(tested, range, target) {
    return match first {
      :add_constant(to, a, c) if to == tested and a == tested => :count(a, c, range, target)
      :remainder_by(to, a, m) if to == tested and spent.has(to) =>
        :jump_if_remainder(a, m, range, target)
      else => none
    }
  }

  if second is :remainder_by(to, t, m) and spent.has(t) {
    return match first {
      :add(sum, a, b) if sum == t => :scaled_sum_remainder(to, a, 1, b, m, 2)
      :add_constant(sum, a, c) if sum == t => :linear_remainder(to, a, 1, c, m, 2)
      :linear(sum, a, factor, c, steps) if sum == t =>
        :linear_remainder(to, a, factor, c, m, steps + 1)
      :scaled_sum(sum, a, factor, b) if sum == t => :scaled_sum_remainder(to, a, factor, b, m, 3)
      else => none
    }
  }

  :linear(product, a, factor, addend, 1) = first else return none
  if addend != 0 or not spent.has(product) { return none }
  match second {
    :add_constant(to, t, c) if t == product => :linear(to, a, factor, c, 2)
    :add(to, t, b) if t == product and b != product => :scaled_sum(to, a, factor, b)
    :add(to, b, t) if t == product and b != product => :scaled_sum(to, a, factor, b)
    else => none
  }
}
