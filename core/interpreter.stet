// Runs one turn of one process.

part of scheduler

type TurnEnd = out_of_steps | waiting | exited(Value)

// Returns how many steps it took.
fn Scheduler.take_turn(edit self, pid: Pid, budget: Int) -> Int {
  program = copy @processes[pid.slot].program else panic("a ready process has a program")

  // The frame leaves the table for the turn, since the turn changes other parts of the table.
  var frame = replace(edit @processes[pid.slot].frame, Frame {}), fuel = budget
  end = @interpret(pid, program, edit frame, edit fuel) catch crash {
    TurnEnd.exited(Value.of_text(crash.name))
  }

  @processes[pid.slot].frame = frame
  match take end {
    :out_of_steps => @ready.push_back(pid)
    :waiting => @processes[pid.slot].state = :waiting
    :exited(reason) => @end(pid, reason)
  }

  budget - fuel
}

// `fuel` is the steps that are left in this turn. An instruction that uses it up before it's done
// is run again in the next turn, and carries on where it stopped.
inline fn Scheduler.interpret(
  edit self,
  pid: Pid,
  program: Program,
  edit frame: Frame,
  edit fuel: Int,
) -> TurnEnd fails Crash {
  code = program.code.value
  while fuel > 0 {
    fuel -= 1
    at = frame.next
    frame.next = at + 1
    match code.ops[at] {
      :move(to, from) => frame.store(to, frame.fetch(code, from))
      :add(to, a, b) => frame.calculate(code, to, a, b, (x, y) => x.checked_add(y))
      :subtract(to, a, b) => frame.calculate(code, to, a, b, (x, y) => x.checked_sub(y))
      :multiply(to, a, b) => frame.calculate(code, to, a, b, (x, y) => x.checked_mul(y))
      :divide(to, a, b) => frame.calculate(code, to, a, b, quotient)
      :remainder(to, a, b) => frame.calculate(code, to, a, b, remainder)
      :tuple(to, items) => {
        frame.store(to, Value.of_items(items.map(item => frame.fetch(code, item))))
      }
      :own_pid(to) => frame.store(to, :pid(pid))
      :new_ref(to) => frame.store(to, :ref(@new_ref()))
      :jump(target) => frame.next = target
      :jump_if(a, relation, b, target) => {
        match frame.test(code, a, relation, b, edit fuel) {
          some(true) => frame.next = target
          some(false) => {}
          none => frame.next = at
        }
      }
      :branch(subject, cases) => {
        letter = Letter.message(frame.peek(code, subject))
        match frame.choose(cases, letter, edit fuel) {
          :case(index) => frame.enter(cases[index], letter.value)
          :no_match => {}
          :out_of_steps => frame.next = at
        }
      }
      :send(to, message) => @send(frame.pid(code, to), frame.fetch(code, message))
      :receive(cases) => {
        search = @processes[pid.slot].receive(code, cases, edit frame, edit fuel)
        if search != :finished { frame.next = at }
        if search == :nothing_yet { return :waiting }
      }
      :receive_within(cases, milliseconds) => {
        limit = Duration.from_ms(frame.int(code, milliseconds))
        search = @receive_within(pid, code, cases, limit, edit frame, edit fuel)
        if search != :finished { frame.next = at }
        if search == :nothing_yet { return :waiting }
      }
      :spawn(to, spawn) => {
        arguments = spawn.arguments.map(argument => frame.fetch(code, argument))
        child = @start(spawn.program else program, arguments)
        if spawn.watch { @add_watch(pid, child) }
        frame.store(to, :pid(child))
      }
      :watch(target) => @add_watch(pid, frame.pid(code, target))
      :unwatch(target) => @remove_watch(pid, frame.pid(code, target))
      :kill(who, reason) => {
        victim = frame.pid(code, who)
        if victim == pid { return :exited(frame.fetch(code, reason)) }
        why = frame.fetch(code, reason)
        if @is_alive(victim) { @end(victim, why) }
      }
      :exit(reason) => return :exited(frame.fetch(code, reason))
    }
  }

  :out_of_steps
}
