// The host's calls.

import ./bytecode { Program }
import ./frames { Frames }
import ./scheduler { Scheduler }
import ./values { Pid, Ref, Value }

// How many steps a process may take in one turn.
pub type Budget = Int where it >= 1

// What the host finds in an inbox. A notice has the pid of a process that died, and its reason.
pub type Mail = message(Value) | notice(Pid, Value)

pub data WrongArgumentCount { expected: Int, given: Int }

pub WrongArgumentCount is Shown {
  fn text(self) -> Text {
    "the program takes {@expected.with_noun("argument", "arguments")}, but was given {@given}"
  }
}

pub type Runtime {
  budget: Budget,
  internal readonly scheduler: Scheduler = Scheduler.new(),

  // These are kept apart, so that a turn can hold its registers while it changes the scheduler.
  frames: Frames = Frames.new(),

  // How many processes are alive, counting inboxes.
  pub readonly process_count: Size = 0,

  // How many steps all the processes have taken.
  pub readonly steps: Int = 0,
}

pub fn Runtime.new(budget: Budget = 2000) -> Runtime { Runtime { budget } }

// Starts a process, which does nothing until the runtime is run.
pub fn Runtime.spawn(edit self, program: Program, take arguments: List<Value> = []) -> Pid
    fails WrongArgumentCount {
  expected = program.code.parameters.size
  if arguments.size != expected { fail WrongArgumentCount { expected, given: arguments.size } }
  @scheduler.flush()
  @process_count += 1
  @scheduler.spawn(edit @frames, program, arguments)
}

// Makes a process that has no program, and whose mail the host reads. The calls that take an inbox
// panic if they're given a live process that isn't one.
pub fn Runtime.open_inbox(edit self) -> Pid {
  @scheduler.flush()
  @process_count += 1
  @scheduler.open_inbox()
}

// Makes a tag for a request, as `:new_ref` does in a program.
pub fn Runtime.new_ref(edit self) -> Ref { @scheduler.new_ref() }

// Sends a message from the host. If the receiver is dead, the message is dropped.
pub fn Runtime.send(edit self, to: Pid, take message: Value) { @scheduler.send(to, message) }

// Takes the oldest mail from an inbox. Returns none if it's empty or dead.
pub fn Runtime.read(edit self, inbox: Pid) -> Mail? {
  @scheduler.flush()
  if @scheduler.is_open(inbox) { @scheduler.read(inbox.slot) } else { none }
}

// Has an inbox watch a process, as `Builder.watch` has a process do.
pub fn Runtime.watch(edit self, inbox: Pid, target: Pid) {
  @scheduler.flush()
  if @scheduler.is_open(inbox) { @scheduler.add_watch(inbox, target) }
}

// Ends an inbox's watch, as `Builder.unwatch` ends a process's.
pub fn Runtime.unwatch(edit self, inbox: Pid, target: Pid) {
  @scheduler.flush()
  if @scheduler.is_open(inbox) { @scheduler.remove_watch(inbox, target) }
}

// Ends a process or an inbox at once, with all that it owns, unless it's already dead.
pub fn Runtime.kill(edit self, pid: Pid, take reason: Value) {
  if not @is_alive(pid) { return }
  @scheduler.flush()
  @scheduler.kill(edit @frames, pid, reason)
  @process_count = @scheduler.process_count
}

// Gives a process to a new owner, with all that it owns. Either may be an inbox. If the owner is
// dead, they end at once, with the reason ("owner_died", "no_process").
pub fn Runtime.give(edit self, pid: Pid, owner: Pid) {
  @scheduler.flush()
  @scheduler.give(edit @frames, pid, owner)
  @process_count = @scheduler.process_count
}

// Frees a process from its owner, if it has one. It keeps all that it owns.
pub fn Runtime.free(edit self, pid: Pid) { @scheduler.free(pid) }

// Ends all that a process or an inbox owns, at once, and lets it carry on. Those that it owns
// directly have this reason, and the rest have ("owner_died", reason). In a ring its own owner is
// among them, so it ends too.
pub fn Runtime.dismiss(edit self, pid: Pid, take reason: Value) {
  @scheduler.flush()
  @scheduler.dismiss(edit @frames, pid, reason)
  @process_count = @scheduler.process_count
}

// Who owns a process, or none if nobody does or it's dead.
pub fn Runtime.owner_of(self, pid: Pid) -> Pid? { @scheduler.owner_of(pid) }

pub fn Runtime.is_alive(self, pid: Pid) -> Bool { @scheduler.is_alive(pid) }

// How much mail a process has yet to receive, or none if it's dead.
pub fn Runtime.mail_count(self, pid: Pid) -> Size? {
  if @is_alive(pid) { @scheduler.mail_count(pid) } else { none }
}

// Gives one turn to the process that has been ready longest. Returns false if none is ready.
pub fn Runtime.run_turn(edit self) -> ignorable Bool { @run_turns(is_just_one: true) > 0 }

// Runs until no process is ready. If one might never stop, call `run_turn` in a loop of your own.
pub fn Runtime.run(edit self) { _ = @run_turns(is_just_one: false) }

// Lets time pass. Each process whose receive runs out of time becomes ready, earliest first.
pub fn Runtime.advance(edit self, elapsed: Duration) {
  require elapsed >= 0s

  @scheduler.flush()
  @scheduler.advance(elapsed)
}

// How long it is until a receive runs out of time, or none if none has a limit.
pub fn Runtime.next_timeout(edit self) -> Duration? { @scheduler.next_timeout() }

// Returns how many steps were taken. Every turn takes at least one.
fn Runtime.run_turns(edit self, is_just_one: Bool) -> Int {
  @scheduler.flush()
  steps = @scheduler.run(edit @frames, @budget, is_just_one)
  @steps += steps
  @process_count = @scheduler.process_count
  steps
}
