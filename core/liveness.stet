// Works out which registers are live at each instruction, meaning that their values may yet be
// read.

import ./bytecode { Address, Code, Op, Pattern, Register }
import ./register_sets { Flood, Group, Mentions, RegisterSet }

// A way out of an instruction, and the registers that are set on that way.
internal data Edge { to: Address, written: List<Register> = [] }

fn edges(op: Op, at: Size) -> List<Edge> {
  var found = op.cases().map(case => Edge { to: case.target, written: bound_by(case.pattern) })
  if op is :jump(to) | :jump_if(_, _, _, to) { found.push(Edge { to }) }
  if op is not :jump(_) | :receive(_) | :exit(_) {
    found.push(Edge { to: u32(at + 1), written: if op.result() is some(to) { [to] } else { [] } })
  }

  found
}

// It answers for one group of registers at a time.
internal type Liveness {
  // The ways out of each instruction, and into it. The edges in point backward.
  internal readonly ways_out: List<List<Edge>>,
  ways_in: List<List<Edge>>,
  reads: Mentions,
  live: Flood,
}

internal fn Liveness.of(code: Code) -> Liveness {
  ways_out = List.filled_by(code.ops.size, at => edges(code.ops[at], at))
  var ways_in = List.filled(code.ops.size, List<Edge>()), reads = Mentions.new(code.register_count)
  for at, op in code.ops {
    for edge in ways_out[at] { ways_in[edge.to].push(Edge { ..edge, to: u32(at) }) }
    for register in read_by(op) { reads.add(u32(at), register) }
  }

  Liveness { ways_out, ways_in, reads, live: Flood.new(code.ops.size) }
}

// Works back from each read of a group's registers, and stops where that register is set.
internal fn Liveness.follow(edit self, group: Group) {
  @live.clear()
  for (at, register) in @reads.of_group(group) { @live.add(at, group.bit_of(register)) }
  while @live.next() is some(at) {
    for edge in @ways_in[at] {
      @live.add(edge.to, @live.sets[at] & ~group.set_of(edge.written))
    }
  }
}

// Those of the group that was last followed that are live before each instruction.
internal inline fn Liveness.sets(self) -> [RegisterSet] { @live.sets }

fn read_by(take op: Op) -> List<Register> {
  var operands = op.cases().flat_map(case => case.pinned)
  op.edit_operands((edit operand) => operands.push(operand))
  operands.filter_map(operand => operand.source())
}

internal fn spent_by(take op: Op) -> List<Register> {
  var spent = List<Register>()
  op.edit_operands((edit operand) => if operand is :spent(register) { spent.push(register) })
  spent
}

fn bound_by(pattern: Pattern) -> List<Register> {
  match pattern {
    :bind(register) => [register]
    :tuple(parts) => parts.flat_map(part => bound_by(part))
    else => []
  }
}
