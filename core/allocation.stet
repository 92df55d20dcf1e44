// Makes a program's processes smaller, and saves them copying, without changing what they do.
//
// - Registers that are never live together share a place.
// - The last read of a value moves it.
// - A pattern doesn't store what's never read.

import ./bytecode { Code, Op, Pattern, Register }
import ./liveness { Edge, Liveness }
import ./register_sets { Group, RegisterSet, group_size }

// Only the first group of registers is tuned. Any later ones count as always live.
const tuned = Group { number: 0 }

fn is_live(register: Register, live: RegisterSet) -> Bool { tuned.bit_of(register) & ~live == 0 }

internal fn allocate_registers(edit code: Code) {
  var liveness = Liveness.of(code)
  liveness.follow(tuned)
  live = liveness.sets()
  places = choose_places(code, liveness.ways_out, live)
  for at in 0..code.ops.size {
    edit op = code.ops[at]
    mark_last_reads(edit op, liveness.ways_out[at], live)
    rename(edit op, places, live)
  }

  for edit parameter in code.parameters { parameter = places[parameter.index] }
  code.register_count = places.map(place => place.index + 1).max() else 0
}

// Returns each register's new name.
fn choose_places(code: Code, ways_out: [List<Edge>], live: [RegisterSet]) -> List<Register> {
  var clashes = [u64(0); group_size]
  note_clashes(edit clashes, live[0] | tuned.set_of(code.parameters))
  for edges in ways_out {
    for edge in edges {
      note_clashes(edit clashes, live[edge.to] | tuned.set_of(edge.written))
    }
  }

  var sharers = [u64(0); group_size]
  List.filled_by(code.register_count, index => {
    if index >= group_size { return Register { index: u32(index) } }
    place = sharers.find_where(others => others & clashes[index] == 0)
      else panic("there's a place for each register")
    sharers[place] |= u64(1) << index
    Register { index: u32(place) }
  })
}

fn note_clashes(edit clashes: [RegisterSet], together: RegisterSet) {
  var rest = together
  while rest != 0 {
    clashes[rest.trailing_zeros()] |= together
    rest &= rest - 1
  }
}

fn mark_last_reads(edit op: Op, edges: [Edge], live: [RegisterSet]) {
  var needed: RegisterSet = 0
  for edge in edges { needed |= live[edge.to] & ~tuned.set_of(edge.written) }
  for case in op.cases() {
    for operand in case.pinned {
      needed |= operand.source().map(source => tuned.bit_of(source)) else 0
    }
  }

  op.edit_operands((edit operand) => {
    register = operand.source() else return
    if not is_live(register, needed) { operand = :spent(register) }
    needed |= tuned.bit_of(register)
  })
}

fn rename(edit op: Op, places: [Register], live: [RegisterSet]) {
  if edit op.result() is some(result) { result = places[result.index] }
  op.edit_operands((edit operand) => {
    if edit operand.source() is some(register) { register = places[register.index] }
  })

  if edit op is :branch(_, cases) | :receive(cases) | :receive_within(cases, _) {
    for edit case in cases {
      rename_in_pattern(edit case.pattern, places, live[case.target])
      for edit operand in case.pinned {
        if edit operand.source() is some(register) { register = places[register.index] }
      }
    }
  }
}

fn rename_in_pattern(edit pattern: Pattern, places: [Register], live_after: RegisterSet) {
  if pattern is :bind(register) and not is_live(register, live_after) { pattern = :any }
  if edit pattern is :bind(register) | :same(register) { register = places[register.index] }
  if edit pattern is :tuple(parts) {
    // allow(may-not-terminate): each call is on a part of the pattern, which the host wrote.
    for edit part in parts { rename_in_pattern(edit part, places, live_after) }
  }
}
