// The instructions that processes run. Only a Builder makes them, and it sees to it that every
// number here is in range for its program.

import ./values { Value }

// One of a process's variables. It belongs to the builder that made it.
pub type Register { internal index: u32 }

// A temporary is a register that the builder uses for part of an expression. It's read just once,
// so its value can be moved out.
internal type Operand = register(Register) | temporary(Register) | constant(u32)

// A position in a program's instructions.
internal type Address = u32

// Any two values are equal or unequal, but only integers have an order.
pub type Relation = equal | unequal | less | at_most | greater | at_least

// The shape of a value. Registers are set only once the whole pattern has matched.
pub type Pattern =
  | any
  // Matches anything, and stores it in the register.
  | bind(Register)
  // Matches what the register held before the match.
  | same(Register)
  | int(Int)
  | text(Text)
  | value(Value)
  | tuple(List<Pattern>)

// Only the runtime makes notices, so no process can forge one.
internal type Kind = message | notice

// A case matches only letters of its own kind. A branch treats its value as a message.
internal data Case {
  kind: Kind,
  pattern: Pattern,
  target: Address,

  // Each case in a program has its own.
  number: Size,

  // What the pattern's `:same` and `:value` parts compare with. A letter that matches holds them
  // all.
  pinned: List<Operand>,
}

// With no program, the child runs its parent's.
internal data Spawn { program: Program?, arguments: List<Operand>, watch: Bool }

// An instruction that has a result names its register first.
internal type Op =
  | move(Register, Operand)
  | add(Register, Operand, Operand)
  | subtract(Register, Operand, Operand)
  | multiply(Register, Operand, Operand)
  | divide(Register, Operand, Operand)
  | remainder(Register, Operand, Operand)
  | tuple(Register, List<Operand>)
  | own_pid(Register)
  | new_ref(Register)
  | jump(Address)
  | jump_if(Operand, Relation, Operand, Address)
  | branch(Operand, List<Case>)
  | send(Operand, Operand)
  | receive(List<Case>)
  | receive_within(List<Case>, Operand)
  | spawn(Register, Box<Spawn>)
  | watch(Operand)
  | unwatch(Operand)
  | kill(Operand, Operand)
  | exit(Operand)

internal data Code {
  // The last of these is an exit, so a process can't run off the end.
  ops: List<Op> = [],
  constants: List<Value> = [],
  parameters: List<Register> = [],
  register_count: u32 = 0,
}

// Finished bytecode. It's cheap to copy, and any number of processes and runtimes can share it.
pub type Program { internal code: Frozen<Code> }
