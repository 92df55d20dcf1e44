// Works out which registers are live at each instruction, meaning that their values may yet be
// read.

import ./bytecode { Address, Code, Op, Pattern, Register }

// A set has a bit for each of a program's first registers. Any later ones count as always live.
internal const tracked_count = 64
internal type RegisterSet = u64

internal fn bit_of(register: Register) -> RegisterSet {
  if register.index < tracked_count { u64(1) << register.index } else { 0 }
}

internal fn is_live(register: Register, live: RegisterSet) -> Bool { bit_of(register) & ~live == 0 }

// A way out of an instruction, and the registers that are set on that way.
internal data Edge { to: Address, written: RegisterSet = 0 }

internal fn edges(op: Op, at: Size) -> List<Edge> {
  var found = op.cases().map(case => Edge { to: case.target, written: bound_by(case.pattern) })
  if op is :jump(to) | :jump_if(_, _, _, to) { found.push(Edge { to }) }
  if op is not :jump(_) | :receive(_) | :exit(_) {
    found.push(Edge { to: u32(at + 1), written: op.result().map(bit_of) else 0 })
  }

  found
}

// Returns the registers that are live before each instruction.
internal fn live_registers(ops: [Op]) -> List<RegisterSet> {
  // These edges point backward.
  var sources = List.filled(ops.size, List<Edge>())
  for at, op in ops {
    for edge in edges(op, at) { sources[edge.to].push(Edge { ..edge, to: u32(at) }) }
  }

  var live = ops.map(op => read_by(op)), changed = List.filled_by(ops.size, at => u32(at))
  while changed.pop() is some(at) {
    for source in sources[at] {
      added = live[at] & ~source.written & ~live[source.to]
      live[source.to] |= added
      if added != 0 { changed.push(source.to) }
    }
  }

  live
}

// Returns the registers that may hold a value from outside or a tuple before each instruction,
// though they aren't live.
internal fn leftovers(code: Code) -> List<RegisterSet> {
  var held = List.filled(code.ops.size, u64(0))
  var changed = List.filled_by(code.ops.size, at => u32(at))
  for parameter in code.parameters { held[0] |= bit_of(parameter) }
  changed.reverse()
  while changed.pop() is some(at) {
    op = code.ops[at]
    moves_values = op is :move(..) | :tuple(..) | :send(..) | :spawn(..)
    kept = held[at] & ~(if moves_values { spent_by(op) } else { 0 })
    for edge in edges(op, at) {
      stores_values = op is :move(..) | :tuple(..) or not op.cases().is_empty()
      after = if stores_values { kept | edge.written } else { kept & ~edge.written }
      if after & ~held[edge.to] != 0 { changed.push(edge.to) }
      held[edge.to] |= after
    }
  }

  for at, live in live_registers(code.ops) { held[at] &= ~live }
  held
}

internal fn members(registers: RegisterSet) -> List<Register> {
  List
    .filled_by(tracked_count, index => Register { index: u32(index) })
    .filter(register => bit_of(register) & registers != 0)
}

fn spent_by(take op: Op) -> RegisterSet {
  var registers: RegisterSet = 0
  op.edit_operands((edit operand) => if operand is :spent(register) {
    registers |= bit_of(register)
  })

  registers
}

fn read_by(take op: Op) -> RegisterSet {
  var registers: RegisterSet = 0
  op.edit_operands((edit operand) => registers |= operand.source().map(bit_of) else 0)
  for case in op.cases() {
    for operand in case.pinned { registers |= operand.source().map(bit_of) else 0 }
  }

  registers
}

fn bound_by(pattern: Pattern) -> RegisterSet {
  if pattern is :bind(register) { return bit_of(register) }
  var registers: RegisterSet = 0
  if pattern is :tuple(parts) {
    for part in parts { registers |= bound_by(part) }
  }

  registers
}
