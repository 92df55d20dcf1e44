// Builds a program, by one call for each statement.

import ./allocation { allocate_registers }
import ./bytecode {
  Address, Case, Code, Kind, Op, Operand, Pattern, Program, Register, Relation, Spawn,
}
import ./leftovers { leftovers_of }
import ./probes { Probe }
import ./shortcuts { Shortcut, shortcuts_of }
import ./values { Value }

// A place in a program to jump to. It belongs to the builder that made it.
pub type Label { index: u32 }

// Something for a process to work out. Arithmetic is on integers, and rounds toward zero.
pub type Expr =
  | get(Register)
  | int(Int)
  | text(Text)
  // Any value that the host already has, such as the pid of an inbox.
  | value(Value)
  | own_pid
  // A tag that no message yet holds. A receive that needs it passes over older mail in one step.
  | new_ref
  | tuple(List<Expr>)
  | add(Expr, Expr)
  | subtract(Expr, Expr)
  | multiply(Expr, Expr)
  | divide(Expr, Expr)
  | remainder(Expr, Expr)

// One kind of mail that a `select` takes, and where it then jumps to.
pub type Clause =
  | message(Pattern, Label)
  // The notice of a watched process's death, with patterns for its pid and its reason.
  | notice(Pattern, Pattern, Label)

pub type BuildError =
  | label_not_placed
  | label_placed_twice
  | unknown_label
  | unknown_register
  | wrong_argument_count

pub BuildError is Shown {
  fn text(self) -> Text {
    match self {
      :label_not_placed => "the program jumps to a label that was never placed"
      :label_placed_twice => "a label was placed twice"
      :unknown_label => "a label came from another builder"
      :unknown_register => "a register came from another builder"
      :wrong_argument_count => "a spawn doesn't give one argument for each parameter"
    }
  }
}

pub type Builder {
  // Until `finish`, each address in here is a label's index.
  code: Code,
  labels: List<Address?>,

  // A temporary is a register for part of an expression. Tuning counts on its being read just once,
  // which isn't so if a stray register from another builder names it.
  temporaries: Set<u32>,
  spare_temporaries: List<Register>,
  names_temporary: Bool,
  case_count: Size,
  first_mistake: BuildError?,
}

pub fn Builder.new() -> Builder {
  Builder {
    code: Code {},
    labels: [],
    temporaries: Set(),
    spare_temporaries: [],
    names_temporary: false,
    case_count: 0,
    first_mistake: none,
  }
}

// Adds a variable, which starts as the integer 0.
pub fn Builder.register(edit self) -> Register {
  @code.register_count += 1
  Register { index: @code.register_count - 1 }
}

// Adds a variable that starts as the next of the arguments that the process is spawned with.
pub fn Builder.parameter(edit self) -> Register {
  register = @register()
  @code.parameters.push(register)
  register
}

// Makes a label to `place` later.
pub fn Builder.label(edit self) -> Label {
  @labels.push(none)
  Label { index: u32(@labels.size - 1) }
}

// Puts a label before the next statement.
pub fn Builder.place(edit self, label: Label) {
  if label.index >= @labels.size { return @note(:unknown_label) }
  if @labels[label.index] is not none { @note(:label_placed_twice) }
  @labels[label.index] = u32(@code.ops.size)
}

// Makes a label and places it, as for the top of a loop.
pub fn Builder.here(edit self) -> Label {
  label = @label()
  @place(label)
  label
}

pub fn Builder.set(edit self, register: Register, value: Expr) {
  @compute(@checked(register), value)
}

pub fn Builder.jump(edit self, label: Label) { @emit(:jump(@target(label))) }

pub fn Builder.jump_if(edit self, left: Expr, relation: Relation, right: Expr, label: Label) {
  (a, b) = @two_operands(left, right)
  @emit(:jump_if(a, relation, b, @target(label)))
}

// Jumps to the label of the first pattern that the value matches. If none does, it goes on to the
// next statement.
pub fn Builder.branch(edit self, value: Expr, cases: [(Pattern, Label)]) {
  operand = @one_operand(value)
  @emit(:branch(operand, cases.map(((pattern, label)) => @case(:message, pattern, label))))
}

// A send never waits. If the receiver is dead, the message is dropped.
pub fn Builder.send(edit self, to: Expr, message: Expr) {
  (a, b) = @two_operands(to, message)
  @emit(:send(a, b))
}

// Waits for a message that matches, and takes the oldest. The others stay, in their order.
pub fn Builder.receive(edit self, take pattern: Pattern) {
  next = @label()
  @select([:message(pattern, next)])
  @place(next)
}

// Waits for mail that matches any clause, takes the oldest, and jumps to the label of the first
// clause that it matches.
pub fn Builder.select(edit self, clauses: [Clause]) {
  @emit(:receive(clauses.map(clause => @clause(clause))))
}

// Like `select`, but if nothing that matches arrives in time, it goes on to the next statement.
// With a limit of 0 or less, it only looks at what has already arrived.
pub fn Builder.select_within(edit self, clauses: [Clause], milliseconds: Expr) {
  limit = @one_operand(milliseconds)
  @emit(:receive_within(clauses.map(clause => @clause(clause)), limit))
}

// Starts a process, and stores its pid in `child`. With `watch`, it's watched before it can run, so
// its reason for dying can't be missed. With `owned`, this process is its owner from its start.
pub fn Builder.spawn(
  edit self,
  child: Register,
  take program: Program,
  arguments: [Expr] = [],
  watch: Bool = false,
  owned: Bool = false,
) {
  @emit_spawn(child, program, arguments, watch, owned)
}

// Like `spawn`, but the child runs the program that's being built, from its start.
pub fn Builder.spawn_copy(
  edit self,
  child: Register,
  arguments: [Expr] = [],
  watch: Bool = false,
  owned: Bool = false,
) {
  @emit_spawn(child, none, arguments, watch, owned)
}

// Asks for one notice when a process dies. If it's already dead, the notice comes at once, with the
// reason "no_process". Until that notice is received, watching it again changes nothing.
pub fn Builder.watch(edit self, pid: Expr) { @emit(:watch(@one_operand(pid))) }

// Ends a watch, if there is one. If its notice is in the mailbox, that's removed.
pub fn Builder.unwatch(edit self, pid: Expr) { @emit(:unwatch(@one_operand(pid))) }

// Gives a process to a new owner, with all that it owns. If the owner is dead, they end at once,
// with the reason ("owner_died", "no_process").
pub fn Builder.give(edit self, pid: Expr, owner: Expr) {
  (a, b) = @two_operands(pid, owner)
  @emit(:give(a, b))
}

// Frees a process from its owner, if it has one. It keeps all that it owns.
pub fn Builder.free(edit self, pid: Expr) { @emit(:free(@one_operand(pid))) }

// Ends all that a process owns, at once, and lets it carry on. Those that it owns directly have
// this reason, and the rest have ("owner_died", reason). In a ring its own owner is among them, so
// it ends too.
pub fn Builder.dismiss(edit self, pid: Expr, reason: Expr) {
  (a, b) = @two_operands(pid, reason)
  @emit(:dismiss(a, b))
}

// Ends a process at once, with all that it owns, unless it's already dead.
pub fn Builder.kill(edit self, pid: Expr, reason: Expr) {
  (a, b) = @two_operands(pid, reason)
  @emit(:kill(a, b))
}

// Ends the process. One that reaches the end of its program exits with the reason "normal".
pub fn Builder.exit(edit self, reason: Expr) { @emit(:exit(@one_operand(reason))) }

// Returns the program, or fails with the first mistake that was made in building it.
pub fn Builder.finish(take self) -> Program fails BuildError {
  can_tune = not @names_temporary
  var code = @assemble()

  // Every program needs its leftovers, or its processes would wait with values that they don't
  // need.
  if can_tune { tune(edit code) } else { code.leftovers = leftovers_of(code) }
  Program { code: Frozen.of(code) }
}

// The order matters. Allocation renames the registers and marks their last reads, the leftovers
// depend on both, and each receive's shortcut has a copy of its leftovers.
fn tune(edit code: Code) {
  allocate_registers(edit code)
  code.leftovers = leftovers_of(code)
  add_quick_forms(edit code)
}

fn add_quick_forms(edit code: Code) {
  for edit op in code.ops {
    if edit op is :branch(_, cases) | :receive(cases) | :receive_within(cases, _) {
      for edit case in cases { case.probe = Probe.of(case.kind, case.pattern) }
    }
  }

  code.shortcuts = shortcuts_of(code)
}

// Returns the instructions just as they were written.
internal fn Builder.assemble(take self) -> Code fails BuildError {
  @exit(:text("normal"))
  if @first_mistake is some(mistake) { fail mistake }

  for edit op in @code.ops {
    if edit op is :jump(target) | :jump_if(_, _, _, target) { resolve(edit target, @labels) }
    if edit op is :branch(_, cases) | :receive(cases) | :receive_within(cases, _) {
      for edit case in cases { resolve(edit case.target, @labels) }
    }

    if op is :spawn(_, spawn) {
      expected = spawn.program?.code.parameters.size else @code.parameters.size
      if spawn.arguments.size != expected { fail :wrong_argument_count }
    }
  }

  @code.shortcuts = @code.ops.map(_ => Shortcut.interpret)
  take @code
}

fn resolve(edit target: Address, labels: [Address?]) {
  target = labels[target] else fail BuildError.label_not_placed
}

fn Builder.emit(edit self, take op: Op) { @code.ops.push(op) }

fn Builder.emit_spawn(
  edit self,
  child: Register,
  take program: Program?,
  arguments: [Expr],
  watch: Bool,
  owned: Bool,
) {
  spawn = Spawn { program, arguments: @operands(arguments), watch, owned }
  @emit(:spawn(@checked(child), Box.of(spawn)))
}

fn Builder.note(edit self, mistake: BuildError) {
  if @first_mistake is none { @first_mistake = mistake }
}

fn Builder.checked(edit self, register: Register) -> Register {
  if register.index >= @code.register_count { @note(:unknown_register) }
  if @temporaries.has(register.index) { @names_temporary = true }
  register
}

fn Builder.target(edit self, label: Label) -> Address {
  if label.index >= @labels.size { @note(:unknown_label) }
  label.index
}

fn Builder.clause(edit self, clause: Clause) -> Case {
  match clause {
    :message(pattern, label) => @case(:message, pattern, label)
    :notice(pid, reason, label) => @case(:notice, :tuple([pid, reason]), label)
  }
}

fn Builder.case(edit self, kind: Kind, take pattern: Pattern, label: Label) -> Case {
  var pinned = List<Operand>()
  @gather_pinned(pattern, edit pinned)
  if not pinned.is_empty() { @code.pins_values = true }
  @case_count += 1
  Case { kind, pattern, target: @target(label), number: @case_count - 1, pinned }
}

// It goes from left to right, which `Case.awaited_pid` counts on. It checks the registers too.
fn Builder.gather_pinned(edit self, pattern: Pattern, edit pinned: List<Operand>) {
  match pattern {
    :any | :int(_) | :text(_) => {}
    :bind(register) => _ = @checked(register)
    :same(register) => pinned.push(:register(@checked(register)))
    :value(value) => pinned.push(@constant(value))
    :tuple(parts) => for part in parts { @gather_pinned(part, edit pinned) }
  }
}

// Emits the instructions that leave an expression's value in a register. Only the last of them
// writes to it, so the expression may read it.
fn Builder.compute(edit self, to: Register, expr: Expr) {
  // allow(may-not-terminate): each call is on a part of the expression, which the host wrote.
  op: Op = match expr {
    :get(_) | :int(_) | :text(_) | :value(_) => :move(to, @one_operand(expr))
    :own_pid => :own_pid(to)
    :new_ref => :new_ref(to)
    :tuple(items) => :tuple(to, @operands(items))
    :add(left, right) => @binary(left, right, (a, b) => :add(to, a, b))
    :subtract(left, right) => @binary(left, right, (a, b) => :subtract(to, a, b))
    :multiply(left, right) => @binary(left, right, (a, b) => :multiply(to, a, b))
    :divide(left, right) => @binary(left, right, (a, b) => :divide(to, a, b))
    :remainder(left, right) => @binary(left, right, (a, b) => :remainder(to, a, b))
  }

  @emit(op)
}

fn Builder.binary(edit self, left: Expr, right: Expr, make: fn(Operand, Operand) -> Op) -> Op {
  // allow(may-not-terminate): these are parts of the expression that `compute` was given.
  (a, b) = @two_operands(left, right)
  make(a, b)
}

// These three return the operands of the next instruction, after which their temporaries are free.
fn Builder.one_operand(edit self, expr: Expr) -> Operand {
  operand = @hold(expr)
  @release([operand])
  operand
}

fn Builder.two_operands(edit self, left: Expr, right: Expr) -> (Operand, Operand) {
  a = @hold(left)
  b = @hold(right)
  @release([a, b])
  (a, b)
}

fn Builder.operands(edit self, exprs: [Expr]) -> List<Operand> {
  operands = exprs.map(expr => @hold(expr))
  @release(operands)
  operands
}

// Returns an operand that has the expression's value until it's released.
fn Builder.hold(edit self, expr: Expr) -> Operand {
  match expr {
    :get(register) => :register(@checked(register))
    :int(number) => @constant(:int(number))
    :text(text) => @constant(Value.of_text(text))
    :value(value) => @constant(value)
    else => {
      temporary = @spare_temporaries.pop() else @register()
      @temporaries.add(temporary.index)
      @compute(temporary, expr)
      :spent(temporary)
    }
  }
}

fn Builder.release(edit self, operands: [Operand]) {
  for operand in operands {
    if operand is :spent(register) { @spare_temporaries.push(register) }
  }
}

fn Builder.constant(edit self, take value: Value) -> Operand {
  @code.constants.push(value)
  :constant(u32(@code.constants.size - 1))
}
