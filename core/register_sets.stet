// Follows a program's registers from one instruction to others, in groups of 64.
//
// A set of one group's registers is a single word, and a flood only visits the instructions that
// it reaches. So there can be any number of groups, and those that are used briefly cost little.

import ./bytecode { Address, Register }

internal const group_size = 64

// It has a bit for each register of one group.
internal type RegisterSet = u64

internal data Group { number: Size }

// Returns the empty set if the register is in another group.
internal inline fn Group.bit_of(self, register: Register) -> RegisterSet {
  if register.index / group_size == @number { u64(1) << (register.index % group_size) } else { 0 }
}

internal inline fn Group.set_of(self, registers: [Register]) -> RegisterSet {
  var set: RegisterSet = 0
  for register in registers { set |= @bit_of(register) }
  set
}

// Adds a set's registers to a list.
internal fn Group.list(self, set: RegisterSet, edit registers: List<Register>) {
  var rest = set
  while rest != 0 {
    registers.push(Register { index: u32(@number * group_size + rest.trailing_zeros()) })
    rest &= rest - 1
  }
}

// The addresses at which something happens to registers, such as being read, sorted by group.
internal type Mentions { by_group: List<List<(Address, Register)>> }

// There's always a first group, even in a program that has no registers.
internal fn Mentions.new(register_count: u32) -> Mentions {
  Mentions { by_group: List.filled(register_count / group_size + 1, []) }
}

internal inline fn Mentions.add(edit self, at: Address, register: Register) {
  @by_group[register.index / group_size].push((at, register))
}

internal inline fn Mentions.of_group(self, group: Group) -> [(Address, Register)] {
  @by_group[group.number]
}

// The groups that are mentioned at all.
internal fn Mentions.groups(self) -> List<Group> {
  var groups = List<Group>()
  for number, mentions in @by_group {
    if not mentions.is_empty() { groups.push(Group { number }) }
  }

  groups
}

// A set for each instruction, which grows as its user spreads registers along the program's edges.
internal type Flood {
  internal readonly sets: List<RegisterSet>,

  // The instructions whose sets aren't empty.
  internal readonly reached: List<Address> = [],
  pending: List<Address> = [],
}

internal fn Flood.new(op_count: Size) -> Flood { Flood { sets: List.filled(op_count, 0) } }

internal inline fn Flood.add(edit self, at: Address, set: RegisterSet) {
  if set & ~@sets[at] == 0 { return }
  if @sets[at] == 0 { @reached.push(at) }
  @sets[at] |= set
  @pending.push(at)
}

// Returns an instruction whose set has grown and has yet to be spread, or none if it has settled.
internal inline fn Flood.next(edit self) -> Address? { @pending.pop() }

internal fn Flood.clear(edit self) {
  while @reached.pop() is some(at) { @sets[at] = 0 }
}
