// A process's registers and its place in its program.

import ../bytecode { Address, Case, Code, Operand, Pattern, Register, Relation }
import ../comparison { Comparison, Verdict, glance, verdict }
import ./letters { Letter }
import ../values { Pid, Value }

// What a program can do wrong. It ends that process, with the case's name as the reason.
pub type Crash = not_an_int | not_a_pid | overflow | division_by_zero

pub data Frame {
  registers: List<Value> = [],
  next: Address = 0,

  // Set if the next instruction was paused in the middle of a comparison.
  paused: Box<Paused>? = none,
}

// If the comparison is for a pattern, the cases before `case` have already failed to match.
pub type Paused { comparison: Comparison, case: Size = 0 }

pub fn Frame.new(code: Code, take arguments: List<Value>) -> Frame {
  require arguments.size == code.parameters.size

  var frame = Frame { registers: List.filled(code.register_count, Value.int(0)) }
  for index, argument in take arguments { frame.store(code.parameters[index], argument) }
  frame
}

pub inline fn Frame.store(edit self, register: Register, take value: Value) {
  @registers[register.index] = value
}

pub inline fn Frame.peek(self, code: Code, operand: Operand) -> read Value {
  match operand {
    :register(register) | :spent(register) => @registers[register.index]
    :constant(index) => code.constants[index]
  }
}

// Returns an operand's value to keep.
pub inline fn Frame.fetch(edit self, code: Code, operand: Operand) -> Value {
  match operand {
    :register(register) => @registers[register.index]
    :spent(register) => replace(edit @registers[register.index], :int(0))
    :constant(index) => code.constants[index]
  }
}

pub inline fn Frame.int(self, code: Code, operand: Operand) -> Int {
  :int(number) = @peek(code, operand) else fail Crash.not_an_int
  number
}

pub inline fn Frame.pid(self, code: Code, operand: Operand) -> Pid {
  :pid(pid) = @peek(code, operand) else fail Crash.not_a_pid
  pid
}

pub inline fn Frame.calculate(
  edit self,
  code: Code,
  to: Register,
  left: Operand,
  right: Operand,
  operation: fn(Int, Int) -> Int? fails Crash,
) {
  result = operation(@int(code, left), @int(code, right)) else fail Crash.overflow
  @store(to, :int(result))
}

// Returns whether a relation holds, or none if the fuel ran out first.
pub inline fn Frame.test(
  edit self,
  code: Code,
  left: Operand,
  relation: Relation,
  right: Operand,
  edit fuel: Int,
) -> Bool? {
  match relation {
    :equal => @is_equal(code, left, right, edit fuel)
    :unequal => not try @is_equal(code, left, right, edit fuel)
    :less => @int(code, left) < @int(code, right)
    :at_most => @int(code, left) <= @int(code, right)
    :greater => @int(code, left) > @int(code, right)
    :at_least => @int(code, left) >= @int(code, right)
  }
}

fn Frame.is_equal(edit self, code: Code, left: Operand, right: Operand, edit fuel: Int) -> Bool? {
  at_a_glance = glance(@peek(code, left), @peek(code, right))
  if at_a_glance != :unsure { return at_a_glance == :same }
  if @paused is none {
    var comparison = Comparison.new()
    comparison.add_if_unsure(@peek(code, left), @peek(code, right))
    @paused = Box.of(Paused { comparison })
  }

  @resume(edit fuel)
}

// Goes on with the paused comparison, and forgets it once it has an answer.
fn Frame.resume(edit self, edit fuel: Int) -> Bool? {
  edit paused = @paused else panic("the caller has started a comparison")
  answer = try paused.comparison.advance(edit fuel)
  @paused = none
  answer
}

pub fn quotient(dividend: Int, divisor: Int) -> Int? {
  if divisor == 0 { fail Crash.division_by_zero }
  dividend.checked_div(divisor)
}

pub fn remainder(dividend: Int, divisor: Int) -> Int? {
  if divisor == 0 { fail Crash.division_by_zero }

  // The least Int over -1 overflows, though its remainder doesn't.
  if divisor == -1 { 0 } else { dividend % divisor }
}

// Matches values against patterns.

// Which case a letter matched, by its index.
pub type Choice = case(Size) | no_match | out_of_steps

// Finds the first case that a letter matches. It sets no register. After `:out_of_steps`, it has to
// be called again with the same arguments.
pub inline fn Frame.choose(edit self, cases: [Case], letter: Letter, edit fuel: Int) -> Choice {
  for index in (@paused?.case else 0)..cases.size {
    case = cases[index]
    if case.kind != letter.kind { continue }
    match glance_at_pattern(case.pattern, letter.value, @registers) {
      :same => return :case(index)
      :different => {}
      :unsure => {
        if @paused is none { @start_comparing(case.pattern, letter.value, index) }
        is_match = @resume(edit fuel) else return :out_of_steps
        if is_match { return :case(index) }
      }
    }
  }

  :no_match
}

// Stores the parts of a value in the registers of the case that it matched, and jumps to that case.
pub fn Frame.enter(edit self, case: Case, value: Value) {
  @bind(case.pattern, value)
  @next = case.target
}

fn Frame.bind(edit self, pattern: Pattern, value: Value) {
  if pattern is :bind(register) { @store(register, value) }
  if pattern is :tuple(parts) {
    for index, part in parts {
      if part is :bind(_) | :tuple(_) { @bind(part, value.items()[index]) }
    }
  }
}

// Its work is bounded by the pattern's size, however large the value is.
inline fn glance_at_pattern(pattern: Pattern, value: Value, registers: [Value]) -> Verdict {
  match pattern {
    :any | :bind(_) => :same
    :same(register) => glance(registers[register.index], value)
    :int(number) => verdict(value is :int(found) and found == number)
    :text(text) => verdict(value is :text(found) and found.value == text)
    :value(expected) => glance(expected, value)
    :tuple(parts) => glance_at_parts(parts, value, registers)
  }
}

fn glance_at_parts(parts: [Pattern], value: Value, registers: [Value]) -> Verdict {
  items = value.items()
  if value is not :tuple(_) or items.size != parts.size { return :different }
  var overall = Verdict.same
  for index, part in parts {
    match glance_at_pattern(part, items[index], registers) {
      :same => {}
      :different => return :different
      :unsure => overall = :unsure
    }
  }

  overall
}

fn Frame.start_comparing(edit self, pattern: Pattern, value: Value, case: Size) {
  var comparison = Comparison.new()
  add_unsure_parts(edit comparison, pattern, value, @registers)
  @paused = Box.of(Paused { comparison, case })
}

// The value has the pattern's shape.
fn add_unsure_parts(edit to: Comparison, pattern: Pattern, value: Value, registers: [Value]) {
  match pattern {
    :any | :bind(_) | :int(_) | :text(_) => {}
    :same(register) => to.add_if_unsure(registers[register.index], value)
    :value(expected) => to.add_if_unsure(expected, value)
    :tuple(parts) => for index, part in parts {
      add_unsure_parts(edit to, part, value.items()[index], registers)
    }
  }
}
