// The instructions that processes run. Only a Builder makes them, and it sees to it that every
// number here is in range for its program.

import ./probes { Probe }
import ./shortcuts { Shortcut }
import ./values { Value }

// One of a process's variables. It belongs to the builder that made it.
pub type Register { internal index: u32 }

// An instruction that keeps the value of a `spent` register moves it out, and leaves 0.
internal type Operand = register(Register) | spent(Register) | constant(u32)

internal fn Operand.source(self) -> edit Register? {
  if edit self is :register(register) | :spent(register) { register } else { none }
}

// A position in a program's instructions.
internal type Address = u32

// Any two values are equal or unequal, but only integers have an order.
pub type Relation = equal | unequal | less | at_most | greater | at_least

// The shape of a value. Registers are set only once the whole pattern has matched.
pub type Pattern =
  | any
  // Matches anything, and stores it in the register.
  | bind(Register)
  // Matches what the register held before the match.
  | same(Register)
  | int(Int)
  | text(Text)
  | value(Value)
  | tuple(List<Pattern>)

// Only the runtime makes notices, so no process can forge one.
internal type Kind = message | notice

// A case matches only letters of its own kind. A branch treats its value as a message.
internal data Case {
  kind: Kind,
  pattern: Pattern,
  target: Address,

  // Each case in a program has its own.
  number: Size,

  // What the pattern's `:same` and `:value` parts compare with, from left to right. A letter that
  // matches holds them all.
  pinned: List<Operand>,
  probe: Probe = Probe.general(),
}

// If the case only takes the notice of one process, returns what holds that one's pid. A notice's
// pattern is a pid and then a reason, so a pid that's pinned is the first to be. `is_well_formed`
// requires that of every case.
internal inline fn Case.awaited_pid(self) -> Operand? {
  if @kind == :notice and @pattern is :tuple([:same(_) | :value(_), _]) { @pinned[0] } else { none }
}

// With no program, the child runs its parent's.
internal data Spawn { program: Program?, arguments: List<Operand>, watch: Bool, owned: Bool }

// An instruction that has a result names its register first.
internal type Op =
  | move(Register, Operand)
  | add(Register, Operand, Operand)
  | subtract(Register, Operand, Operand)
  | multiply(Register, Operand, Operand)
  | divide(Register, Operand, Operand)
  | remainder(Register, Operand, Operand)
  | tuple(Register, List<Operand>)
  | own_pid(Register)
  | new_ref(Register)
  | jump(Address)
  | jump_if(Operand, Relation, Operand, Address)
  | branch(Operand, List<Case>)
  | send(Operand, Operand)
  | receive(List<Case>)
  | receive_within(List<Case>, Operand)
  | spawn(Register, Box<Spawn>)
  | watch(Operand)
  | unwatch(Operand)
  | give(Operand, Operand)
  | free(Operand)
  | dismiss(Operand, Operand)
  | kill(Operand, Operand)
  | exit(Operand)

internal fn Op.result(self) -> edit Register? {
  match edit self {
    :add(to, _, _) | :subtract(to, _, _) | :multiply(to, _, _) => to
    :divide(to, _, _) | :remainder(to, _, _) => to
    :move(to, _) | :tuple(to, _) | :own_pid(to) | :new_ref(to) | :spawn(to, _) => to
    :jump(_) | :jump_if(..) | :branch(..) | :send(..) | :receive(_) | :receive_within(..) => none
    :watch(_) | :unwatch(_) | :give(..) | :free(_) | :dismiss(..) | :kill(..) | :exit(_) => none
  }
}

internal fn Op.cases(self) -> [Case] {
  :branch(_, cases) | :receive(cases) | :receive_within(cases, _) = self else return []
  cases
}

// Visits the operands, from the last that the instruction reads to the first.
internal fn Op.edit_operands(edit self, visit: fn(edit Operand)) {
  match edit self {
    :add(_, a, b)
        | :subtract(_, a, b)
        | :multiply(_, a, b)
        | :divide(_, a, b)
        | :remainder(_, a, b)
        | :jump_if(a, _, b, _)
        | :send(a, b)
        | :give(a, b)
        | :dismiss(a, b)
        | :kill(a, b) => {
      visit(edit b)
      visit(edit a)
    }
    :move(_, a)
      | :branch(a, _)
      | :receive_within(_, a)
      | :watch(a)
      | :unwatch(a)
      | :free(a)
      | :exit(a) => visit(edit a)
    :tuple(_, items) => for edit item in reverse items { visit(edit item) }
    :spawn(_, spawn) => for edit argument in reverse spawn.arguments { visit(edit argument) }
    :own_pid(_) | :new_ref(_) | :jump(_) | :receive(_) => {}
  }
}

internal data Code {
  // The last of these is an exit, so a process can't run off the end.
  ops: List<Op> = [],
  constants: List<Value> = [],
  parameters: List<Register> = [],
  register_count: u32 = 0,

  // Whether any case pins a value, which might hold a ref.
  pins_values: Bool = false,

  // These have an item for each instruction. A receive begins by clearing its leftovers.
  shortcuts: List<Shortcut> = [],
  leftovers: List<List<Register>> = [],
}

// Finished bytecode. It's cheap to copy, and any number of processes and runtimes can share it.
pub type Program { internal code: Frozen<Code> }
