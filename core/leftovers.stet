// Works out what each receive lets go of as it begins, so that a process never waits with a value
// that it has finished with.
//
// It follows one register at a time, and only as far as it may hold a value. So it covers any
// number of registers, and those that are used briefly cost little.

import ./bytecode { Address, Code, Op, Register }
import ./liveness { Edge, edges, edges_into, read_by, spent_by }

// For each receive, returns the registers that aren't live there, but may have been given a text,
// bytes or a tuple that no other receive has let go of.
internal fn leftovers_of(code: Code) -> List<List<Register>> {
  (ways_out, ways_in) =
    (List.filled_by(code.ops.size, at => edges(code.ops[at], at)), edges_into(code.ops))

  // Where each register is read, and where a process goes on after storing a value in it.
  var reads = List.filled(code.register_count, List<Address>()), stores = copy reads
  for parameter in code.parameters { stores[parameter.index].push(0) }
  for at, op in code.ops {
    for register in read_by(op) { reads[register.index].push(u32(at)) }
    if op is not :move(..) | :tuple(..) and op.cases().is_empty() { continue }
    for edge in ways_out[at] {
      for register in edge.written { stores[register.index].push(edge.to) }
    }
  }

  moved = code.ops.map(op => moved_by(op))
  var found = List.filled(code.ops.size, List<Register>())
  var live: List<Register?> = List.filled(code.ops.size, none), held = copy live
  for index, starts in stores {
    if starts.is_empty() { continue }
    register = Register { index: u32(index) }
    mark_from(reads[index], edit live, register, (at, edit ahead) => {
      for edge in ways_in[at] {
        if not edge.written.has(register) { ahead.push(edge.to) }
      }
    })

    // A later write doesn't count, since a shortcut may skip storing what's only read once.
    mark_from(starts, edit held, register, (at, edit ahead) => {
      if code.ops[at] is :receive(_) | :receive_within(..) and live[at] != register {
        found[at].push(register)
      } else if not moved[at].has(register) {
        for edge in ways_out[at] { ahead.push(edge.to) }
      }
    })
  }

  found
}

// The registers whose values an instruction takes away.
fn moved_by(op: Op) -> List<Register> {
  if op is :move(..) | :tuple(..) | :send(..) | :spawn(..) { spent_by(op) } else { [] }
}

// Marks each address that can be reached with the register, and visits it once for where to go
// next.
fn mark_from(
  starts: [Address],
  edit marks: [Register?],
  register: Register,
  visit: fn(Address, edit List<Address>),
) {
  var ahead = copy starts
  while ahead.pop() is some(at) {
    if replace(edit marks[at], register) != register { visit(at, edit ahead) }
  }
}
