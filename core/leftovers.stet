// Works out what each receive lets go of as it begins, so that a process never waits with a value
// that it has finished with.
//
// It follows 64 registers at a time, and only as far as they may hold values. So it covers any
// number of registers, and those that are used briefly cost little.

import ./bytecode { Address, Code, Op, Register }
import ./liveness { RegisterSet, edges, edges_into, read_by, spent_by, tracked_count }

// The registers that are followed together.
type Group {
  first: Size,
  reads: List<(Address, Register)> = [],

  // Each has the address that a process goes on to, after it stores a value in that register.
  stores: List<(Address, Register)> = [],
}

// Spreads sets of a group's registers from one instruction to others.
type Flood { sets: List<RegisterSet>, reached: List<Address> = [], pending: List<Address> = [] }

// For each receive, returns the registers that aren't live there, but may have been given a text,
// bytes or a tuple that no other receive has let go of.
internal fn leftovers_of(code: Code) -> List<List<Register>> {
  ways_out = List.filled_by(code.ops.size, at => edges(code.ops[at], at))
  (ways_in, moved) = (edges_into(code.ops), code.ops.map(op => moved_by(op)))
  var live = Flood { sets: List.filled(code.ops.size, 0) }, held = copy live
  var found = List.filled(code.ops.size, List<Register>())
  for group in groups_of(code) {
    for (at, register) in group.reads { live.add(at, group.set_of([register])) }
    while live.pending.pop() is some(at) {
      for edge in ways_in[at] {
        live.add(edge.to, live.sets[at] & ~group.set_of(edge.written))
      }
    }

    // A later write doesn't count, since a shortcut may skip storing what's only read once.
    for (at, register) in reverse group.stores { held.add(at, group.set_of([register])) }
    while held.pending.pop() is some(at) {
      kept = if is_receive(code.ops[at]) { live.sets[at] } else { ~group.set_of(moved[at]) }
      if held.sets[at] & kept == 0 { continue }
      for edge in ways_out[at] { held.add(edge.to, held.sets[at] & kept) }
    }

    for at in held.reached {
      if is_receive(code.ops[at]) { group.list(held.sets[at] & ~live.sets[at], edit found[at]) }
    }

    live.clear()
    held.clear()
  }

  found
}

fn groups_of(code: Code) -> List<Group> {
  count = Int(code.register_count).ceil_div(tracked_count)
  var groups = List.filled_by(count, index => Group { first: index * tracked_count })
  for register in code.parameters {
    groups[register.index / tracked_count].stores.push((0, register))
  }

  for at, op in code.ops {
    for register in read_by(op) {
      groups[register.index / tracked_count].reads.push((u32(at), register))
    }

    if op is not :move(..) | :tuple(..) and op.cases().is_empty() { continue }
    for edge in edges(op, at) {
      for register in edge.written {
        groups[register.index / tracked_count].stores.push((edge.to, register))
      }
    }
  }

  groups.filter(group => not group.stores.is_empty())
}

fn is_receive(op: Op) -> Bool { op is :receive(_) | :receive_within(..) }

// The registers whose values an instruction takes away.
fn moved_by(op: Op) -> List<Register> {
  if op is :move(..) | :tuple(..) | :send(..) | :spawn(..) { spent_by(op) } else { [] }
}

// It leaves out the registers of other groups.
fn Group.set_of(self, registers: [Register]) -> RegisterSet {
  var set: RegisterSet = 0
  for register in registers {
    bit = Int(register.index) - @first
    if 0 <= bit < tracked_count { set |= u64(1) << bit }
  }

  set
}

fn Group.list(self, set: RegisterSet, edit registers: List<Register>) {
  var rest = set
  while rest != 0 {
    registers.push(Register { index: u32(@first + rest.trailing_zeros()) })
    rest &= rest - 1
  }
}

fn Flood.add(edit self, at: Address, set: RegisterSet) {
  if set & ~@sets[at] == 0 { return }
  if @sets[at] == 0 { @reached.push(at) }
  @sets[at] |= set
  @pending.push(at)
}

fn Flood.clear(edit self) {
  while @reached.pop() is some(at) { @sets[at] = 0 }
}
