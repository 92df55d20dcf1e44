// Works out which registers are live at each instruction, meaning that their values may yet be
// read.

import ./bytecode { Address, Op, Pattern, Register }

// A set has a bit for each of a program's first registers. Any later ones count as always live.
internal const tracked_count = 64
internal type RegisterSet = u64

internal fn bit_of(register: Register) -> RegisterSet {
  if register.index < tracked_count { u64(1) << register.index } else { 0 }
}

internal fn set_of(registers: [Register]) -> RegisterSet {
  var set: RegisterSet = 0
  for register in registers { set |= bit_of(register) }
  set
}

internal fn is_live(register: Register, live: RegisterSet) -> Bool { bit_of(register) & ~live == 0 }

// A way out of an instruction, and the registers that are set on that way.
internal data Edge { to: Address, written: List<Register> = [] }

internal fn edges(op: Op, at: Size) -> List<Edge> {
  var found = op.cases().map(case => Edge { to: case.target, written: bound_by(case.pattern) })
  if op is :jump(to) | :jump_if(_, _, _, to) { found.push(Edge { to }) }
  if op is not :jump(_) | :receive(_) | :exit(_) {
    found.push(Edge { to: u32(at + 1), written: if op.result() is some(to) { [to] } else { [] } })
  }

  found
}

// Returns the ways into each instruction. These edges point backward.
internal fn edges_into(ops: [Op]) -> List<List<Edge>> {
  var sources = List.filled(ops.size, List<Edge>())
  for at, op in ops {
    for edge in edges(op, at) { sources[edge.to].push(Edge { ..edge, to: u32(at) }) }
  }

  sources
}

// Returns the registers that are live before each instruction.
internal fn live_registers(ops: [Op]) -> List<RegisterSet> {
  sources = edges_into(ops)
  var live = ops.map(op => set_of(read_by(op))), changed = List.filled_by(ops.size, at => u32(at))
  while changed.pop() is some(at) {
    for source in sources[at] {
      added = live[at] & ~set_of(source.written) & ~live[source.to]
      live[source.to] |= added
      if added != 0 { changed.push(source.to) }
    }
  }

  live
}

internal fn read_by(take op: Op) -> List<Register> {
  var operands = op.cases().flat_map(case => case.pinned)
  op.edit_operands((edit operand) => operands.push(operand))
  operands.filter_map(operand => operand.source())
}

internal fn spent_by(take op: Op) -> List<Register> {
  var spent = List<Register>()
  op.edit_operands((edit operand) => if operand is :spent(register) { spent.push(register) })
  spent
}

fn bound_by(pattern: Pattern) -> List<Register> {
  match pattern {
    :bind(register) => [register]
    :tuple(parts) => parts.flat_map(part => bound_by(part))
    else => []
  }
}
