// The table of processes, and the queue of those that are ready.

part choosing, interpreter, receiving, timeouts, watching

import hint
import ./bookmarks { Bookmarks }
import ./bytecode { Address, Case, Code, Operand, Program, Register, Relation }
import ./comparison { Comparison }
import ./deadlines { Deadlines, no_deadline }
import ./frames { Frames }
import ./mailbox { Mailbox }
import ./matching { bind_word, compare_words, glance_at_word, unsure_parts }
import ./runtime { Mail }
import ./store { Store, max_block_size }
import ./values { Pid, Ref, Value }
import ./words { Word }

// A slot that reaches this generation is never used again, since starting over would revive pids.
const last_generation: u32 = 0xffff_ffff

const no_slot: u32 = 0xffff_ffff

// A process is ready while it's in the queue or having its turn.
type State = vacant | inbox | ready | waiting

// One slot of the table. Its generation counts the processes that have died in it.
type Process {
  generation: u32 = 0,
  state: State = :vacant,
  program: Program? = none,
  next: Address = 0,
  frame: Size = 0,
  mailbox: Mailbox = Mailbox.new(),

  // During a receive, the position in the mailbox before which nothing matches.
  searched_to: Size = 0,

  // Of two alarms with the same deadline, the one with the lower serial number rings first.
  alarm: Alarm = :off,
  deadline: Duration = 0s,
  alarm_serial: Int = 0,
  is_unfiled: Bool = false,

  // Where the mailbox ended when the alarm rang. The search goes no further, so that a flood of
  // other mail can't put off a timeout for ever.
  end_in_time: Size = 0,
  bookmarks: Bookmarks = Bookmarks.new(),
  newest_listing: Listing = Listing {},
  has_older_listings: Bool = false,

  // The arrival number of each notice in the mailbox, by the pid that it's about.
  notices: Box<Map<Pid, Int>>? = none,
}

internal type Scheduler {
  processes: List<Process> = [],
  vacant_slots: List<u32> = [],
  ready: Deque<Pid> = Deque(),
  store: Store = Store.new(),

  // The comparisons that are waiting for another turn, by slot.
  paused: Map<u32, Paused> = Map(),
  timers: Timers = Timers {},
  watches: Watches = Watches {},
  refs_made: Int = 0,
  internal readonly process_count: Size = 0,
}

internal fn Scheduler.new() -> Scheduler { Scheduler {} }

internal fn Scheduler.open_inbox(edit self) -> Pid { @occupy_slot(:inbox) }

internal fn Scheduler.new_ref(edit self) -> Ref {
  @refs_made += 1
  Ref { serial: @refs_made }
}

internal fn Scheduler.spawn(
  edit self,
  edit frames: Frames,
  program: Program,
  arguments: [Value],
) -> Pid {
  pid = @start(edit frames, program)
  for index, parameter in program.code.parameters {
    frames.words[@processes[pid.slot].frame + parameter.index] = @store.word_of(arguments[index])
  }

  pid
}

internal fn Scheduler.kill(edit self, edit frames: Frames, pid: Pid, reason: Value) {
  @end(edit frames, pid, @store.word_of(reason))
}

internal fn Scheduler.send(edit self, to: Pid, message: Value) {
  @deliver(to, @store.word_of(message))
}

internal fn Scheduler.read(edit self, inbox: u32) -> Mail? {
  if @processes[inbox].mailbox.size == 0 { return none }
  letter = @accept(inbox, @processes[inbox].mailbox.seek(0))
  value = @store.into_value(letter)
  if not letter.is_notice() { return :message(value) }
  [:pid(dead), reason] = value.items() else panic("a notice has a pid and a reason")
  :notice(dead, reason)
}

// Whether any value is still held. Once every process has ended, that would be a leak.
internal fn Scheduler.holds_values(self) -> Bool { not @store.is_empty() or not @paused.is_empty() }

internal inline fn Scheduler.is_alive(self, pid: Pid) -> Bool {
  process = @processes.get(pid.slot) else return false
  process.generation == pid.generation and process.state != :vacant
}

internal fn Scheduler.mail_count(self, pid: Pid) -> Size { @processes[pid.slot].mailbox.size }

// Gives turns to the processes that are ready, and returns how many steps they took.
internal fn Scheduler.run(edit self, edit frames: Frames, budget: Int, is_just_one: Bool) -> Int {
  var steps = 0
  while @ready.pop_front() is some(pid) {
    // A process that's killed stays in the queue until it gets here.
    if not @is_alive(pid) { continue }
    steps += @take_turn(pid, edit frames, budget)
    if is_just_one { break }
  }

  steps
}

// The host can't take mail from a process, since that could upset a receive that's under way.
internal fn Scheduler.is_open(self, inbox: Pid) -> Bool {
  if not @is_alive(inbox) { return false }
  if @processes[inbox.slot].state != :inbox { panic("the pid has to come from open_inbox") }
  true
}

// The caller has to set the parameters.
fn Scheduler.start(edit self, edit frames: Frames, program: Program) -> Pid {
  pid = @occupy_slot(:ready)
  edit process = @processes[pid.slot]
  process.frame = frames.add(program.code.register_count)
  process.program = program
  @ready.push_back(pid)
  pid
}

fn Scheduler.occupy_slot(edit self, state: State) -> Pid {
  slot = @vacant_slots.pop() else {
    @processes.push(Process {})
    @watches.watchers.push(:nobody)
    (u32.of(@processes.size) else panic("memory runs out before 2^32 processes")) - 1
  }

  @processes[slot].state = state
  @process_count += 1
  @pid_in(slot)
}

fn Scheduler.pid_in(self, slot: u32) -> Pid {
  Pid { slot, generation: @processes[slot].generation }
}

fn Scheduler.vacate_slot(edit self, edit frames: Frames, pid: Pid) {
  generation = pid.generation + 1
  if generation < last_generation { @vacant_slots.push(pid.slot) }
  @process_count -= 1
  if not @paused.is_empty() { @paused.swap_remove(pid.slot) }
  edit process = @processes[pid.slot]
  frames.remove(
    process.frame,
    process.program?.code.register_count else 0,
    word => @store.release(word),
  )
  while process.mailbox.size > 0 {
    @store.release(process.mailbox.remove(process.mailbox.seek(0)))
  }

  process.bookmarks.clear(edit @store)
  process = Process { generation, is_unfiled: process.is_unfiled }
}

fn Scheduler.deliver(edit self, to: Pid, letter: Word) {
  if not @is_alive(to) { return @store.release(letter) }
  @processes[to.slot].mailbox.push(letter, @store.newest_ref(letter))
  @wake(to)
}

fn Scheduler.wake(edit self, pid: Pid) {
  if @processes[pid.slot].state != :waiting { return }
  @processes[pid.slot].state = :ready
  @ready.push_back(pid)
}
