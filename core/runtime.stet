// The table of processes, the queue of those that are ready, and the host's calls.

part interpreter, receiving, timeouts, watching

import ./bookmarks { Bookmarks }
import ./bytecode { Case, Code, Program }
import ./deadlines { Deadlines, no_deadline }
import ./frame { Crash, Frame, quotient, remainder }
import ./letters { Letter }
import ./mailbox { Mailbox }
import ./values { Pid, Ref, Value }

// A slot that reaches this generation is never used again, since starting over would revive pids.
const last_generation: u32 = 0xffff_ffff

const no_slot: u32 = 0xffff_ffff

// How many steps a process may take in one turn.
pub type Budget = Int where it >= 1

// What the host finds in an inbox. A notice has the pid of a process that died, and its reason.
pub type Mail = message(Value) | notice(Pid, Value)

pub data WrongArgumentCount { expected: Int, given: Int }

pub WrongArgumentCount is Shown {
  fn text(self) -> Text {
    "the program takes {@expected.with_noun("argument", "arguments")}, but was given {@given}"
  }
}

// A process is ready while it's in the queue or having its turn.
type State = vacant | inbox | ready | waiting

// One slot of the table. Its generation counts the processes that have died in it.
type Process {
  generation: u32 = 0,
  state: State = :vacant,
  program: Program? = none,
  frame: Frame = Frame {},
  mailbox: Mailbox = Mailbox.new(),

  // During a receive, the position in the mailbox before which nothing matches.
  searched_to: Size? = none,

  // Of two alarms with the same deadline, the one with the lower serial number rings first.
  alarm: Alarm = :off,
  deadline: Duration = 0s,
  alarm_serial: Int = 0,
  is_unfiled: Bool = false,

  // Where the mailbox ended when the alarm rang. The search goes no further, so that a flood of
  // other mail can't put off a timeout for ever.
  end_in_time: Size = 0,
  bookmarks: Box<Bookmarks>? = none,
  newest_listing: Listing = Listing {},
  has_older_listings: Bool = false,

  // The arrival number of each notice in the mailbox, by the pid that it's about.
  notices: Box<Map<Pid, Int>>? = none,
}

pub type Runtime {
  budget: Budget,
  processes: List<Process> = [],
  vacant_slots: List<u32> = [],
  ready: Deque<Pid> = Deque(),
  timers: Timers = Timers {},
  watches: Watches = Watches {},
  refs_made: Int = 0,

  // How many processes are alive, counting inboxes.
  pub readonly process_count: Size = 0,

  // How many steps all the processes have taken.
  pub readonly steps: Int = 0,
}

pub fn Runtime.new(budget: Budget = 2000) -> Runtime { Runtime { budget } }

// Starts a process, which does nothing until the runtime is run.
pub fn Runtime.spawn(edit self, program: Program, take arguments: List<Value> = []) -> Pid
    fails WrongArgumentCount {
  expected = program.code.parameters.size
  if arguments.size != expected { fail WrongArgumentCount { expected, given: arguments.size } }
  @start(program, arguments)
}

// Makes a process that has no program, and whose mail the host reads. The calls that take an inbox
// panic if they're given a live process that isn't one.
pub fn Runtime.open_inbox(edit self) -> Pid { @occupy_slot(:inbox) }

// Makes a tag for a request, as `:new_ref` does in a program.
pub fn Runtime.new_ref(edit self) -> Ref {
  @refs_made += 1
  Ref { serial: @refs_made }
}

// Sends a message from the host. If the receiver is dead, the message is dropped.
pub fn Runtime.send(edit self, to: Pid, take message: Value) {
  @deliver(to, Letter.message(message))
}

// Takes the oldest mail from an inbox. Returns none if it's empty or dead.
pub fn Runtime.read(edit self, inbox: Pid) -> Mail? {
  if not @is_open(inbox) { return none }
  edit process = @processes[inbox.slot]
  if process.mailbox.size == 0 { return none }
  letter = process.accept(process.mailbox.seek(0))
  if letter.kind == :message { return :message(letter.value) }
  (dead, reason) = letter.death()
  :notice(dead, reason)
}

// Ends a process or an inbox at once, unless it's already dead.
pub fn Runtime.kill(edit self, pid: Pid, take reason: Value) {
  if @is_alive(pid) { @end(pid, reason) }
}

pub fn Runtime.is_alive(self, pid: Pid) -> Bool {
  process = @processes.get(pid.slot) else return false
  process.generation == pid.generation and process.state != :vacant
}

// How much mail a process has yet to receive, or none if it's dead.
pub fn Runtime.mail_count(self, pid: Pid) -> Size? {
  if @is_alive(pid) { @processes[pid.slot].mailbox.size } else { none }
}

// Gives one turn to the process that has been ready longest. Returns false if none is ready.
pub fn Runtime.run_turn(edit self) -> ignorable Bool {
  while @ready.pop_front() is some(pid) {
    // A process that's killed stays in the queue until it gets here.
    if not @is_alive(pid) { continue }
    @take_turn(pid)
    return true
  }

  false
}

// Runs until no process is ready. If one might never stop, call `run_turn` in a loop of your own.
pub fn Runtime.run(edit self) {
  while @run_turn() {}
}

// The host can't take mail from a process, since that could upset a receive that's under way.
fn Runtime.is_open(self, inbox: Pid) -> Bool {
  if not @is_alive(inbox) { return false }
  if @processes[inbox.slot].state != :inbox { panic("the pid has to come from open_inbox") }
  true
}

fn Runtime.start(edit self, program: Program, take arguments: List<Value>) -> Pid {
  pid = @occupy_slot(:ready)
  edit process = @processes[pid.slot]
  process.frame = Frame.new(program.code.value, arguments)
  process.program = program
  @ready.push_back(pid)
  pid
}

fn Runtime.occupy_slot(edit self, state: State) -> Pid {
  slot = @vacant_slots.pop() else {
    @processes.push(Process {})
    @watches.watchers.push(:nobody)
    (u32.of(@processes.size) else panic("memory runs out before 2^32 processes")) - 1
  }

  @processes[slot].state = state
  @process_count += 1
  @pid_in(slot)
}

fn Runtime.pid_in(self, slot: u32) -> Pid { Pid { slot, generation: @processes[slot].generation } }

fn Runtime.vacate_slot(edit self, pid: Pid) {
  generation = pid.generation + 1
  if generation < last_generation { @vacant_slots.push(pid.slot) }
  @process_count -= 1
  @processes[pid.slot] = Process { generation, is_unfiled: @processes[pid.slot].is_unfiled }
}

fn Runtime.deliver(edit self, to: Pid, take letter: Letter) {
  if not @is_alive(to) { return }
  @processes[to.slot].mailbox.push(letter)
  @wake(to)
}

fn Runtime.wake(edit self, pid: Pid) {
  if @processes[pid.slot].state != :waiting { return }
  @processes[pid.slot].state = :ready
  @ready.push_back(pid)
}
