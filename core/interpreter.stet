// Runs any one instruction, on any values.

part of scheduler

// What a program can do wrong. It ends that process, with the case's name as the reason.
type Crash = not_an_int | not_a_pid | overflow | division_by_zero

// What a process does after an instruction.
type Next = go_to(Address) | wait | dead

// `fuel` is the steps that are left in this turn, after the instruction's first. One that uses it
// up before it's done is run again in the next turn, and carries on where it stopped.
fn Scheduler.step(
  edit self,
  pid: Pid,
  edit frames: Frames,
  program: Program,
  at: Address,
  edit fuel: Int,
) -> Next {
  proved require @is_alive(pid)
  claim @is_alive(pid) == (result != :dead)
  claim @spares_mail(old self, pid.slot)

  @interpret(pid, edit frames, program, at, edit fuel) catch crash {
    @end(edit frames, pid, @store.word_of(Value.of_text(crash.name)))
    Next.dead
  }
}

inline fn Scheduler.interpret(
  edit self,
  pid: Pid,
  edit frames: Frames,
  program: Program,
  at: Address,
  edit fuel: Int,
) -> Next fails Crash {
  proved require @is_alive(pid)
  claim @is_alive(pid) == (fails or result != :dead)
  claim @spares_mail(old self, pid.slot)

  (slot, start) = (pid.slot, @processes[pid.slot].frame)
  code = program.code.value
  edit frame = frames.words[start..]
  for register in code.leftovers[at] { @set(edit frame, register, Word(0)) }
  match code.ops[at] {
    :move(to, from) => @set(edit frame, to, @fetch(edit frame, code, from))
    :add(to, a, b) =>
      @set_int(edit frame, to, @int(frame, code, a).checked_add(@int(frame, code, b)))
    :subtract(to, a, b) =>
      @set_int(edit frame, to, @int(frame, code, a).checked_sub(@int(frame, code, b)))
    :multiply(to, a, b) =>
      @set_int(edit frame, to, @int(frame, code, a).checked_mul(@int(frame, code, b)))
    :divide(to, a, b) =>
      @set_int(edit frame, to, quotient(@int(frame, code, a), @int(frame, code, b)))
    :remainder(to, a, b) =>
      @set_int(edit frame, to, remainder(@int(frame, code, a), @int(frame, code, b)))
    :tuple(to, items) => @set(edit frame, to, @tuple(edit frame, code, items))
    :own_pid(to) => @set(edit frame, to, @store.item_of(:pid(pid)))
    :new_ref(to) => @set(edit frame, to, Word.of_ref(@new_ref()))
    :jump(target) => return :go_to(target)
    :jump_if(a, relation, b, target) => {
      holds = @test(slot, frame, code, a, relation, b, edit fuel) else return :go_to(at)
      if holds { return :go_to(target) }
    }
    :branch(subject, cases) => {
      word = @copy_of(frame, code, subject)
      choice = @chooser.choose(slot, frame, cases, word, @store, edit fuel)
      if choice is :case(index) {
        return :go_to(enter(cases[index], word, edit frame, edit @store))
      }

      @store.release(word)
      if choice == :out_of_steps { return :go_to(at) }
    }
    :send(to, message) => @deliver(@pid(frame, code, to), @fetch(edit frame, code, message))
    :receive(cases) => return @receive(slot, edit frame, code, at, cases, none, edit fuel)
    :receive_within(cases, milliseconds) => {
      limit = Duration.from_ms(@int(frame, code, milliseconds))
      return @receive(slot, edit frame, code, at, cases, limit, edit fuel)
    }
    :spawn(to, spawn) => {
      child_program = spawn.program else program
      child = @start(edit frames, child_program)
      for index, parameter in child_program.code.parameters {
        argument = @fetch(edit frames.words[start..], code, spawn.arguments[index])
        frames.words[@processes[child.slot].frame + parameter.index] = argument
      }

      if spawn.owned { @families.give(child.slot, slot) }
      if spawn.watch { @add_watch(pid, child) }
      @set(edit frames.words[start..], to, @store.item_of(:pid(child)))
    }
    :watch(target) => @add_watch(pid, @pid(frame, code, target))
    :unwatch(target) => @remove_watch(pid, @pid(frame, code, target))
    :give(who, owner) => {
      @give(edit frames, @pid(frame, code, who), @pid(frame, code, owner))
      if not @is_alive(pid) { return :dead }
    }
    :free(who) => @free(@pid(frame, code, who))
    :dismiss(who, why) => {
      (owner, reason) = (@pid(frame, code, who), @fetch(edit frame, code, why))
      @dismiss(edit frames, owner, @store.into_value(reason))
      if not @is_alive(pid) { return :dead }
    }
    :kill(who, why) => {
      (victim, reason) = (@pid(frame, code, who), @fetch(edit frame, code, why))
      if @is_alive(victim) { @end(edit frames, victim, reason) } else { @store.release(reason) }
      if not @is_alive(pid) { return :dead }
    }
    :exit(reason) => {
      @end(edit frames, pid, @fetch(edit frame, code, reason))
      return :dead
    }
  }

  :go_to(at + 1)
}

inline fn Scheduler.set(edit self, edit frame: [Word], register: Register, word: Word) {
  @store.assign(edit frame[register.index], word)
}

fn Scheduler.set_int(edit self, edit frame: [Word], register: Register, number: Int?) {
  @set(edit frame, register, @store.item_of(:int(number else fail Crash.overflow)))
}

// Returns an operand's value to keep, and empties a spent register. `moved_by` in leftovers.stet
// lists the instructions that are counted on to do that.
inline fn Scheduler.fetch(edit self, edit frame: [Word], code: Code, operand: Operand) -> Word {
  :spent(register) = operand else return @copy_of(frame, code, operand)
  replace(edit frame[register.index], Word(0))
}

// This is for an instruction that may be run again, and so can't empty a register.
fn Scheduler.copy_of(edit self, frame: [Word], code: Code, operand: Operand) -> Word {
  match operand {
    :register(register) | :spent(register) => @store.duplicate(frame[register.index])
    :constant(index) => @store.word_of(code.constants[index])
  }
}

inline fn Scheduler.int(self, frame: [Word], code: Code, operand: Operand) -> Int {
  match operand {
    :register(register) | :spent(register) => {
      word = frame[register.index]
      if word.is_int() { return word.int() }
      if word.is_box() and @store.boxed(word) is :int(number) { return number }
    }
    :constant(index) => if code.constants[index] is :int(number) { return number }
  }

  fail Crash.not_an_int
}

fn Scheduler.pid(self, frame: [Word], code: Code, operand: Operand) -> Pid {
  pid_of(operand, frame, code, @store) else fail Crash.not_a_pid
}

fn Scheduler.tuple(edit self, edit frame: [Word], code: Code, items: [Operand]) -> Word {
  if not (1 <= items.size <= max_block_size) {
    values = items.map(item => @store.into_value(@fetch(edit frame, code, item)))
    return @store.item_of(Value.of_items(values))
  }

  block = @store.new_block(items.size)
  for index, item in items {
    @store.cells[block + index] = @store.into_item(@fetch(edit frame, code, item))
  }

  Word.of_tuple(block, items.size)
}

// Returns whether a relation holds, or none if the fuel ran out first.
fn Scheduler.test(
  edit self,
  slot: u32,
  frame: [Word],
  code: Code,
  left: Operand,
  relation: Relation,
  right: Operand,
  edit fuel: Int,
) -> Bool? {
  match relation {
    :equal | :unequal => {
      (a, b) = (@copy_of(frame, code, left), @copy_of(frame, code, right))
      answer = @chooser.is_equal(slot, a, b, @store, edit fuel)
      @store.release(a)
      @store.release(b)
      (try answer) == (relation == :equal)
    }
    :less => @int(frame, code, left) < @int(frame, code, right)
    :at_most => @int(frame, code, left) <= @int(frame, code, right)
    :greater => @int(frame, code, left) > @int(frame, code, right)
    :at_least => @int(frame, code, left) >= @int(frame, code, right)
  }
}

fn quotient(dividend: Int, divisor: Int) -> Int? {
  claim fails == (divisor == 0)
  claim if succeeds {
    if result is some(number) {
      number == dividend / divisor
    } else {
      dividend / divisor >= 1 << 63
    }
  }

  if divisor == 0 { fail Crash.division_by_zero }
  dividend.checked_div(divisor)
}

fn remainder(dividend: Int, divisor: Int) -> Int? {
  claim fails == (divisor == 0)
  claim if succeeds { result is some(number) and number == dividend % divisor }

  if divisor == 0 { fail Crash.division_by_zero }

  // The least Int over -1 overflows, though its remainder doesn't.
  if divisor == -1 { 0 } else { dividend % divisor }
}
