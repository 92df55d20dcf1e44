// A process's registers and its place in its program.

part matching

import ./bytecode { Address, Case, Code, Operand, Pattern, Register, Relation }
import ./comparison { Comparison, Verdict, glance, verdict }
import ./letters { Letter }
import ./values { Pid, Value }

// What a program can do wrong. It ends that process, with the case's name as the reason.
internal type Crash = not_an_int | not_a_pid | overflow | division_by_zero

internal data Frame {
  registers: List<Value> = [],
  next: Address = 0,

  // Set if the next instruction was paused in the middle of a comparison.
  paused: Box<Paused>? = none,
}

// If the comparison is for a pattern, the cases before `case` have already failed to match.
internal type Paused { comparison: Comparison, case: Size = 0 }

internal fn Frame.new(code: Code, take arguments: List<Value>) -> Frame {
  require arguments.size == code.parameters.size

  var frame = Frame { registers: List.filled(code.register_count, Value.int(0)) }
  for index, argument in take arguments { frame.store(code.parameters[index], argument) }
  frame
}

internal inline fn Frame.store(edit self, register: Register, take value: Value) {
  @registers[register.index] = value
}

internal inline fn Frame.peek(self, code: Code, operand: Operand) -> read Value {
  match operand {
    :register(register) | :spent(register) => @registers[register.index]
    :constant(index) => code.constants[index]
  }
}

// Returns an operand's value to keep.
internal inline fn Frame.fetch(edit self, code: Code, operand: Operand) -> Value {
  match operand {
    :register(register) => @registers[register.index]
    :spent(register) => replace(edit @registers[register.index], :int(0))
    :constant(index) => code.constants[index]
  }
}

internal inline fn Frame.int(self, code: Code, operand: Operand) -> Int {
  :int(number) = @peek(code, operand) else fail Crash.not_an_int
  number
}

internal inline fn Frame.pid(self, code: Code, operand: Operand) -> Pid {
  :pid(pid) = @peek(code, operand) else fail Crash.not_a_pid
  pid
}

internal inline fn Frame.calculate(
  edit self,
  code: Code,
  to: Register,
  left: Operand,
  right: Operand,
  operation: fn(Int, Int) -> Int? fails Crash,
) {
  result = operation(@int(code, left), @int(code, right)) else fail Crash.overflow
  @store(to, :int(result))
}

// Returns whether a relation holds, or none if the fuel ran out first.
internal inline fn Frame.test(
  edit self,
  code: Code,
  left: Operand,
  relation: Relation,
  right: Operand,
  edit fuel: Int,
) -> Bool? {
  match relation {
    :equal => @is_equal(code, left, right, edit fuel)
    :unequal => not try @is_equal(code, left, right, edit fuel)
    :less => @int(code, left) < @int(code, right)
    :at_most => @int(code, left) <= @int(code, right)
    :greater => @int(code, left) > @int(code, right)
    :at_least => @int(code, left) >= @int(code, right)
  }
}

fn Frame.is_equal(edit self, code: Code, left: Operand, right: Operand, edit fuel: Int) -> Bool? {
  at_a_glance = glance(@peek(code, left), @peek(code, right))
  if at_a_glance != :unsure { return at_a_glance == :same }
  if @paused is none {
    var comparison = Comparison.new()
    comparison.add_if_unsure(@peek(code, left), @peek(code, right))
    @paused = Box.of(Paused { comparison })
  }

  @resume(edit fuel)
}

// Goes on with the paused comparison, and forgets it once it has an answer.
fn Frame.resume(edit self, edit fuel: Int) -> Bool? {
  edit paused = @paused else panic("the caller has started a comparison")
  answer = try paused.comparison.advance(edit fuel)
  @paused = none
  answer
}

internal fn quotient(dividend: Int, divisor: Int) -> Int? {
  if divisor == 0 { fail Crash.division_by_zero }
  dividend.checked_div(divisor)
}

internal fn remainder(dividend: Int, divisor: Int) -> Int? {
  if divisor == 0 { fail Crash.division_by_zero }

  // The least Int over -1 overflows, though its remainder doesn't.
  if divisor == -1 { 0 } else { dividend % divisor }
}
