// The table of processes, and the queue of those that are ready.

part interpreter, receiving, timeouts, watching

import ./bookmarks { Bookmarks }
import ./bytecode { Case, Code, Program }
import ./deadlines { Deadlines, no_deadline }
import ./frame { Crash, Frame, quotient, remainder }
import ./letters { Letter }
import ./mailbox { Mailbox }
import ./runtime { Mail }
import ./values { Pid, Ref, Value }

// A slot that reaches this generation is never used again, since starting over would revive pids.
const last_generation: u32 = 0xffff_ffff

const no_slot: u32 = 0xffff_ffff

// A process is ready while it's in the queue or having its turn.
type State = vacant | inbox | ready | waiting

// One slot of the table. Its generation counts the processes that have died in it.
type Process {
  generation: u32 = 0,
  state: State = :vacant,
  program: Program? = none,
  frame: Frame = Frame {},
  mailbox: Mailbox = Mailbox.new(),

  // During a receive, the position in the mailbox before which nothing matches.
  searched_to: Size? = none,

  // Of two alarms with the same deadline, the one with the lower serial number rings first.
  alarm: Alarm = :off,
  deadline: Duration = 0s,
  alarm_serial: Int = 0,
  is_unfiled: Bool = false,

  // Where the mailbox ended when the alarm rang. The search goes no further, so that a flood of
  // other mail can't put off a timeout for ever.
  end_in_time: Size = 0,
  bookmarks: Box<Bookmarks>? = none,
  newest_listing: Listing = Listing {},
  has_older_listings: Bool = false,

  // The arrival number of each notice in the mailbox, by the pid that it's about.
  notices: Box<Map<Pid, Int>>? = none,
}

internal type Scheduler {
  processes: List<Process> = [],
  vacant_slots: List<u32> = [],
  ready: Deque<Pid> = Deque(),
  timers: Timers = Timers {},
  watches: Watches = Watches {},
  refs_made: Int = 0,
  internal readonly process_count: Size = 0,
}

internal fn Scheduler.new() -> Scheduler { Scheduler {} }

internal fn Scheduler.open_inbox(edit self) -> Pid { @occupy_slot(:inbox) }

internal fn Scheduler.new_ref(edit self) -> Ref {
  @refs_made += 1
  Ref { serial: @refs_made }
}

internal fn Scheduler.send(edit self, to: Pid, take message: Value) {
  @deliver(to, Letter.message(message))
}

internal fn Scheduler.read(edit self, inbox: u32) -> Mail? {
  edit process = @processes[inbox]
  if process.mailbox.size == 0 { return none }
  letter = process.accept(process.mailbox.seek(0))
  if letter.kind == :message { return :message(letter.value) }
  (dead, reason) = letter.death()
  :notice(dead, reason)
}

internal inline fn Scheduler.is_alive(self, pid: Pid) -> Bool {
  process = @processes.get(pid.slot) else return false
  process.generation == pid.generation and process.state != :vacant
}

internal fn Scheduler.mail_count(self, pid: Pid) -> Size { @processes[pid.slot].mailbox.size }

// Gives turns to the processes that are ready, and returns how many steps they took.
internal fn Scheduler.run(edit self, budget: Int, is_just_one: Bool) -> Int {
  var steps = 0
  while @ready.pop_front() is some(pid) {
    // A process that's killed stays in the queue until it gets here.
    if not @is_alive(pid) { continue }
    steps += @take_turn(pid, budget)
    if is_just_one { break }
  }

  steps
}

// The host can't take mail from a process, since that could upset a receive that's under way.
internal fn Scheduler.is_open(self, inbox: Pid) -> Bool {
  if not @is_alive(inbox) { return false }
  if @processes[inbox.slot].state != :inbox { panic("the pid has to come from open_inbox") }
  true
}

internal fn Scheduler.start(edit self, program: Program, take arguments: List<Value>) -> Pid {
  pid = @occupy_slot(:ready)
  edit process = @processes[pid.slot]
  process.frame = Frame.new(program.code.value, arguments)
  process.program = program
  @ready.push_back(pid)
  pid
}

fn Scheduler.occupy_slot(edit self, state: State) -> Pid {
  slot = @vacant_slots.pop() else {
    @processes.push(Process {})
    @watches.watchers.push(:nobody)
    (u32.of(@processes.size) else panic("memory runs out before 2^32 processes")) - 1
  }

  @processes[slot].state = state
  @process_count += 1
  @pid_in(slot)
}

fn Scheduler.pid_in(self, slot: u32) -> Pid {
  Pid { slot, generation: @processes[slot].generation }
}

fn Scheduler.vacate_slot(edit self, pid: Pid) {
  generation = pid.generation + 1
  if generation < last_generation { @vacant_slots.push(pid.slot) }
  @process_count -= 1
  @processes[pid.slot] = Process { generation, is_unfiled: @processes[pid.slot].is_unfiled }
}

fn Scheduler.deliver(edit self, to: Pid, take letter: Letter) {
  if not @is_alive(to) { return }
  @processes[to.slot].mailbox.push(letter)
  @wake(to)
}

fn Scheduler.wake(edit self, pid: Pid) {
  if @processes[pid.slot].state != :waiting { return }
  @processes[pid.slot].state = :ready
  @ready.push_back(pid)
}
