// Works out what each receive lets go of as it begins, so that a process never waits with a value
// that it has finished with.

import ./bytecode { Address, Code, Op, Register }
import ./liveness { Edge, Liveness, spent_by }
import ./register_sets { Flood, Group, Mentions }

// For each receive, returns the registers that may hold a text, bytes or a tuple, but aren't live.
internal fn leftovers_of(code: Code) -> List<List<Register>> {
  var liveness = Liveness.of(code), holdings = Holdings.of(code, liveness.ways_out)
  var found = List.filled(code.ops.size, List<Register>())
  for group in holdings.stores.groups() {
    liveness.follow(group)
    holdings.follow(group, code.ops, liveness)
    live = liveness.sets()
    held = holdings.held
    for at in held.reached {
      if is_receive(code.ops[at]) { group.list(held.sets[at] & ~live[at], edit found[at]) }
    }
  }

  found
}

// Works out which registers may hold a text, bytes or a tuple, for one group at a time.
type Holdings {
  // There's an item for each instruction.
  moved: List<List<Register>>,

  // Each has the address that a process goes on to, after it stores such a value in that register.
  stores: Mentions,

  // Those of the group that was last followed that may hold one before each instruction.
  held: Flood,
}

fn Holdings.of(code: Code, ways_out: [List<Edge>]) -> Holdings {
  var stores = Mentions.new(code.register_count)
  for register in code.parameters { stores.add(0, register) }
  for at, op in code.ops {
    if not may_store_any_value(op) { continue }
    for edge in ways_out[at] {
      for register in edge.written { stores.add(edge.to, register) }
    }
  }

  Holdings { moved: code.ops.map(op => moved_by(op)), stores, held: Flood.new(code.ops.size) }
}

// Works forward from each store in a group's registers, and stops where the value is moved away, or
// where a receive lets go of it. A later write doesn't stop it, since a shortcut may skip storing
// what's only read once.
fn Holdings.follow(edit self, group: Group, ops: [Op], liveness: Liveness) {
  live = liveness.sets()
  @held.clear()
  for (at, register) in reverse @stores.of_group(group) { @held.add(at, group.bit_of(register)) }
  while @held.next() is some(at) {
    kept = @held.sets[at] & if is_receive(ops[at]) { live[at] } else { ~group.set_of(@moved[at]) }
    if kept == 0 { continue }
    for edge in liveness.ways_out[at] { @held.add(edge.to, kept) }
  }
}

fn is_receive(op: Op) -> Bool { op is :receive(_) | :receive_within(..) }

// The other instructions store nothing, or just a number, a pid or a ref. Those take 16 bytes at
// most, which isn't worth a receive's time to clear.
fn may_store_any_value(op: Op) -> Bool {
  match op {
    :move(..) | :tuple(..) | :branch(..) | :receive(_) | :receive_within(..) => true
    :add(..) | :subtract(..) | :multiply(..) | :divide(..) | :remainder(..) => false
    :own_pid(_) | :new_ref(_) | :spawn(..) | :jump(_) | :jump_if(..) | :send(..) => false
    :watch(_) | :unwatch(_) | :give(..) | :free(_) | :dismiss(..) | :kill(..) | :exit(_) => false
  }
}

// The registers that can't hold a text, bytes or a tuple once an instruction has read them.
//
// This has to agree with what really happens. `Scheduler.interpret` and the shortcuts must both
// move every spent operand of these instructions, unless it has to be a pid. If one were only
// copied, a process would wait with that value, which the audit in scheduler.fakes looks for.
// Leaving an instruction out is safe, since a receive then just clears an empty register.
fn moved_by(op: Op) -> List<Register> {
  if op is :move(..) | :tuple(..) | :send(..) | :spawn(..) { spent_by(op) } else { [] }
}
