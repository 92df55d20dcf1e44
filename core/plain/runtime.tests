// The runtime as it was before it was tuned. It runs a builder's instructions just as they were
// written, and ../twins.tests checks that the real one does the same, step for step.

import ./bookmarks { Bookmarks }
import ../bytecode { Case, Code, Pattern, Program }
import ./frame { Crash, Frame, quotient, remainder }
import ./letters { Letter }
import ./mailbox { Mailbox }
import ../outlines { Outline, digest_of }
import ../values { Pid, Ref, Value }

// A slot that reaches this generation is never used again, since starting over would revive pids.
const last_generation: u32 = 0xffff_ffff

// How many steps a process may take in one turn.
pub type Budget = Int where it >= 1

// What the host finds in an inbox. A notice has the pid of a process that died, and its reason.
pub type Mail = message(Value) | notice(Pid, Value)

pub data WrongArgumentCount { expected: Int, given: Int }

pub WrongArgumentCount is Shown {
  fn text(self) -> Text {
    "the program takes {@expected.with_noun("argument", "arguments")}, but was given {@given}"
  }
}

// A process is ready while it's in the queue or having its turn.
type State = vacant | inbox | ready | waiting

// One slot of the table. Its generation counts the processes that have died in it.
type Process {
  generation: u32 = 0,
  state: State = :vacant,
  program: Program? = none,
  frame: Frame = Frame {},
  mailbox: Mailbox = Mailbox.new(),

  // During a receive, the position in the mailbox before which nothing matches.
  searched_to: Size? = none,
  alarm: Alarm = :off,
  bookmarks: Box<Bookmarks>? = none,
  watches: Box<Watches>? = none,
  owner: Pid? = none,

  // These are in the order that it got them.
  owned: List<Pid> = [],
}

pub type Runtime {
  budget: Budget,
  processes: List<Process> = [],
  vacant_slots: List<u32> = [],
  ready: Deque<Pid> = Deque(),
  timers: Timers = Timers {},
  refs_made: Int = 0,

  // How many processes are alive, counting inboxes.
  pub readonly process_count: Size = 0,

  // How many steps all the processes have taken.
  pub readonly steps: Int = 0,
}

pub fn Runtime.new(budget: Budget = 2000) -> Runtime { Runtime { budget } }

// Starts a process, which does nothing until the runtime is run.
pub fn Runtime.spawn(edit self, program: Program, take arguments: List<Value> = []) -> Pid
    fails WrongArgumentCount {
  expected = program.code.parameters.size
  if arguments.size != expected { fail WrongArgumentCount { expected, given: arguments.size } }
  @start(program, arguments)
}

// Makes a process that has no program, and whose mail the host reads. The calls that take an inbox
// panic if they're given a live process that isn't one.
pub fn Runtime.open_inbox(edit self) -> Pid { @occupy_slot(:inbox) }

// Makes a tag for a request, as `:new_ref` does in a program.
pub fn Runtime.new_ref(edit self) -> Ref {
  @refs_made += 1
  Ref { serial: @refs_made }
}

// Sends a message from the host. If the receiver is dead, the message is dropped.
pub fn Runtime.send(edit self, to: Pid, take message: Value) {
  @deliver(to, Letter.message(message))
}

// Takes the oldest mail from an inbox. Returns none if it's empty or dead.
pub fn Runtime.read(edit self, inbox: Pid) -> Mail? {
  if not @is_open(inbox) { return none }
  edit process = @processes[inbox.slot]
  if process.mailbox.size == 0 { return none }
  letter = process.accept(process.mailbox.seek(0))
  if letter.kind == :message { return :message(letter.value) }
  (dead, reason) = letter.death()
  :notice(dead, reason)
}

// Ends a process or an inbox at once, unless it's already dead.
pub fn Runtime.kill(edit self, pid: Pid, take reason: Value) {
  if @is_alive(pid) { @end(pid, reason) }
}

pub fn Runtime.is_alive(self, pid: Pid) -> Bool {
  process = @processes.get(pid.slot) else return false
  process.generation == pid.generation and process.state != :vacant
}

// How much mail a process has yet to receive, or none if it's dead.
pub fn Runtime.mail_count(self, pid: Pid) -> Size? {
  if @is_alive(pid) { @processes[pid.slot].mailbox.size } else { none }
}

// Gives one turn to the process that has been ready longest. Returns false if none is ready.
pub fn Runtime.run_turn(edit self) -> ignorable Bool {
  while @ready.pop_front() is some(pid) {
    // A process that's killed stays in the queue until it gets here.
    if not @is_alive(pid) { continue }
    @take_turn(pid)
    return true
  }

  false
}

// Runs until no process is ready. If one might never stop, call `run_turn` in a loop of your own.
pub fn Runtime.run(edit self) {
  while @run_turn() {}
}

// The host can't take mail from a process, since that could upset a receive that's under way.
fn Runtime.is_open(self, inbox: Pid) -> Bool {
  if not @is_alive(inbox) { return false }
  if @processes[inbox.slot].state != :inbox { panic("the pid has to come from open_inbox") }
  true
}

fn Runtime.start(edit self, program: Program, take arguments: List<Value>) -> Pid {
  pid = @occupy_slot(:ready)
  edit process = @processes[pid.slot]
  process.frame = Frame.new(program.code.value, arguments)
  process.program = program
  @ready.push_back(pid)
  pid
}

fn Runtime.occupy_slot(edit self, state: State) -> Pid {
  slot = @vacant_slots.pop() else {
    @processes.push(Process {})
    u32.of(@processes.size - 1) else panic("memory runs out before 2^32 processes")
  }

  @processes[slot].state = state
  @process_count += 1
  Pid { slot, generation: @processes[slot].generation }
}

// Returns what the slot held.
fn Runtime.vacate_slot(edit self, pid: Pid) -> Process {
  generation = pid.generation + 1
  if generation < last_generation { @vacant_slots.push(pid.slot) }
  @process_count -= 1
  replace(edit @processes[pid.slot], Process { generation })
}

fn Runtime.deliver(edit self, to: Pid, take letter: Letter) {
  if not @is_alive(to) { return }
  @processes[to.slot].mailbox.push(letter)
  @wake(to)
}

fn Runtime.wake(edit self, pid: Pid) {
  if @processes[pid.slot].state != :waiting { return }
  @processes[pid.slot].state = :ready
  @ready.push_back(pid)
}

// Runs one turn of one process.

type TurnEnd = out_of_steps | waiting | exited(Value) | ended

fn Runtime.take_turn(edit self, pid: Pid) {
  program = copy @processes[pid.slot].program else panic("a ready process has a program")

  // The frame leaves the table for the turn, since the turn changes other parts of the table.
  var frame = replace(edit @processes[pid.slot].frame, Frame {}), fuel = @budget
  end = @interpret(pid, program, edit frame, edit fuel) catch crash {
    TurnEnd.exited(Value.of_text(crash.name))
  }

  @steps += @budget - fuel
  if @is_alive(pid) { @processes[pid.slot].frame = frame }
  match take end {
    :out_of_steps => @ready.push_back(pid)
    :waiting => @processes[pid.slot].state = :waiting
    :exited(reason) => @end(pid, reason)
    :ended => {}
  }
}

// `fuel` is the steps that are left in this turn. An instruction that uses it up before it's done
// is run again in the next turn, and carries on where it stopped.
inline fn Runtime.interpret(
  edit self,
  pid: Pid,
  program: Program,
  edit frame: Frame,
  edit fuel: Int,
) -> TurnEnd fails Crash {
  code = program.code.value
  while fuel > 0 {
    fuel -= 1
    at = frame.next
    frame.next = at + 1
    match code.ops[at] {
      :move(to, from) => frame.store(to, frame.fetch(code, from))
      :add(to, a, b) => frame.calculate(code, to, a, b, (x, y) => x.checked_add(y))
      :subtract(to, a, b) => frame.calculate(code, to, a, b, (x, y) => x.checked_sub(y))
      :multiply(to, a, b) => frame.calculate(code, to, a, b, (x, y) => x.checked_mul(y))
      :divide(to, a, b) => frame.calculate(code, to, a, b, quotient)
      :remainder(to, a, b) => frame.calculate(code, to, a, b, remainder)
      :tuple(to, items) => {
        frame.store(to, Value.of_items(items.map(item => frame.fetch(code, item))))
      }
      :own_pid(to) => frame.store(to, :pid(pid))
      :new_ref(to) => frame.store(to, :ref(@new_ref()))
      :jump(target) => frame.next = target
      :jump_if(a, relation, b, target) => {
        match frame.test(code, a, relation, b, edit fuel) {
          some(true) => frame.next = target
          some(false) => {}
          none => frame.next = at
        }
      }
      :branch(subject, cases) => {
        letter = Letter.message(frame.peek(code, subject))
        match frame.choose(cases, letter, edit fuel) {
          :case(index) => frame.enter(cases[index], letter.value)
          :no_match => {}
          :out_of_steps => frame.next = at
        }
      }
      :send(to, message) => @send(frame.pid(code, to), frame.fetch(code, message))
      :receive(cases) => {
        search = @processes[pid.slot].receive(code, cases, edit frame, edit fuel)
        if search != :finished { frame.next = at }
        if search == :nothing_yet { return :waiting }
      }
      :receive_within(cases, milliseconds) => {
        limit = Duration.from_ms(frame.int(code, milliseconds))
        search = @receive_within(pid, code, cases, limit, edit frame, edit fuel)
        if search != :finished { frame.next = at }
        if search == :nothing_yet { return :waiting }
      }
      :spawn(to, spawn) => {
        arguments = spawn.arguments.map(argument => frame.fetch(code, argument))
        child = @start(spawn.program else program, arguments)
        if spawn.owned { @give(child, pid) }
        if spawn.watch { @add_watch(pid, child) }
        frame.store(to, :pid(child))
      }
      :watch(target) => @add_watch(pid, frame.pid(code, target))
      :unwatch(target) => @remove_watch(pid, frame.pid(code, target))
      :give(who, owner) => {
        @give(frame.pid(code, who), frame.pid(code, owner))
        if not @is_alive(pid) { return :ended }
      }
      :free(who) => @free(frame.pid(code, who))
      :dismiss(who, reason) => {
        @dismiss(frame.pid(code, who), frame.fetch(code, reason))
        if not @is_alive(pid) { return :ended }
      }
      :kill(who, reason) => {
        victim = frame.pid(code, who)
        if victim == pid { return :exited(frame.fetch(code, reason)) }
        @kill(victim, frame.fetch(code, reason))
        if not @is_alive(pid) { return :ended }
      }
      :exit(reason) => return :exited(frame.fetch(code, reason))
    }
  }

  :out_of_steps
}

// Searches a process's mailbox for the oldest letter that it wants.

// Searching this many letters again is cheaper than keeping bookmarks.
const short_mailbox = 4

// A mailbox with no more slots than this is searched without its index.
const unindexed_slots = 32

// A search finishes when it takes a letter or runs out of time.
type Search = finished | nothing_yet | out_of_steps

// Each letter that's looked at costs a step, and the caller has paid for the first. If the search
// doesn't finish, the next call carries on from the same place.
fn Process.receive(
  edit self,
  code: Code,
  cases: [Case],
  edit frame: Frame,
  edit fuel: Int,
) -> Search {
  end = if @alarm is :rang(end_in_time) { end_in_time } else { @mailbox.end() }
  from = @searched_to else 0
  var at = @mailbox.seek(
    if frame.paused is none { @first_candidate(from, code, cases, frame) } else { from }
  )
  outlines = cases
    .filter(case => case.pinned.any(operand => frame.peek(code, operand).newest_ref() > 0))
    .map(case => Outline.of(case.pattern))
  uses_index = @mailbox.end() > unindexed_slots and not outlines.is_empty()

  // After a jump of 4 or less, it walks 1 slot before the next, then 3, then 7, and so on up to 63.
  var next_jump = 0, walk = 0, has_passed_notice = false
  while at < end {
    match frame.choose(cases, @mailbox.letter(at), edit fuel) {
      :case(index) => {
        @finish_search(code, cases, frame, at)
        frame.enter(cases[index], @accept(at).value)
        return :finished
      }
      :no_match => {
        is_indexed = uses_index and at < @mailbox.indexed_to
        if is_indexed { @mailbox.count_false_lead(outlines) }
        if uses_index and not is_indexed { @mailbox.count_miss() }
        if @mailbox.letter(at).kind == :notice { has_passed_notice = true }
        var next = at + 1
        if (is_indexed or has_passed_notice) and at >= next_jump {
          next = @first_candidate(next, code, cases, frame)
          walk = if next - at <= 4 { min(2 * walk + 1, 63) } else { 0 }
          next_jump = next + walk
        }

        at = @mailbox.seek(next)
      }
      :out_of_steps => break
    }

    if fuel == 0 { break }
    if at < end { fuel -= 1 }
  }

  if at >= end and @alarm is :rang(_) {
    @finish_search(code, cases, frame, at)
    return :finished
  }

  @searched_to = at
  if at < end { :out_of_steps } else { :nothing_yet }
}

// Nothing before `at` matched any of the cases.
fn Process.finish_search(edit self, code: Code, cases: [Case], frame: Frame, at: Size) {
  @searched_to = none
  @alarm = :off
  if @mailbox.size <= short_mailbox or @mailbox.seek(0) == at { return }
  if @bookmarks is none { @bookmarks = Box.of(Bookmarks.new()) }
  if edit @bookmarks is some(bookmarks) {
    for case in cases { bookmarks.set(code, case, frame, @mailbox.arrival_at(at)) }
  }
}

// Returns a position before which no letter matches, without looking at any letter.
fn Process.first_candidate(self, from: Size, code: Code, cases: [Case], frame: Frame) -> Size {
  var first = @mailbox.end()
  for case in cases { first = min(first, @earliest_match(from, code, case, frame)) }

  first
}

fn Process.earliest_match(self, from: Size, code: Code, case: Case, frame: Frame) -> Size {
  turned_down = @mailbox.position_of(@bookmarks?.get(code, case, frame) else 0)

  // The watch on a process says where its notice is.
  if case.kind == :notice and case.pattern is :tuple([:same(_) | :value(_), _]) {
    :pid(dead) = frame.peek(code, case.pinned[0]) else return @mailbox.end()
    position = @notice_position(dead) else return @mailbox.end()
    return if position >= max(from, turned_down) { position } else { @mailbox.end() }
  }

  by_kind = if case.kind == :notice { @earliest_notice() else @mailbox.end() } else { 0 }
  var newest_ref = 0
  for operand in case.pinned {
    newest_ref = max(newest_ref, frame.peek(code, operand).newest_ref())
  }

  by_ref = if newest_ref == 0 { 0 } else { @mailbox.earliest_with_ref(newest_ref) }
  var at = max(max(from, turned_down), max(by_kind, by_ref))
  if case.kind == :notice { at = @mailbox.skip(at, letter => letter.kind == :notice) }
  for operand in case.pinned {
    key = frame.peek(code, operand)
    for serial in key.refs() else [key.newest_ref()] {
      at = @mailbox.skip(at, letter => letter.value.refs()?.has(serial) else true)
    }
  }

  if not @mailbox.outlines.has(Outline.of(case.pattern)) { return at }
  @mailbox.skip(at, letter => resembles(case.pattern, letter.value, frame))
}

// Whether it would match, if values with the same digest were equal.
fn resembles(pattern: Pattern, value: Value, frame: Frame) -> Bool {
  match pattern {
    :any | :bind(_) => true
    :same(register) => digest_of(value) == digest_of(frame.registers[register.index])
    :int(number) => value == :int(number)
    :text(text) => digest_of(value) == digest_of(Value.of_text(text))
    :value(expected) => digest_of(value) == digest_of(expected)
    :tuple(parts) => {
      if value is not :tuple(_) or value.items().size != parts.size { return false }
      every at, part in parts { resembles(part, value.items()[at], frame) }
    }
  }
}

// Time limits on receives. The runtime reads no clock: time passes when the host says so.

// The heap isn't swept until it has this many timers.
const least_sweep = 64

// The time limit of the receive that a process is in. `set` has its timer's serial number. `rang`
// has the position where the mailbox then ended, and the search goes no further, so that a flood of
// other mail can't put off a timeout for ever.
type Alarm = off | set(Int) | rang(Size)

// Times are in microseconds.
type Timer { deadline: i128, serial: Int, pid: Pid }

// A receive that ends in time leaves its timer in the heap. Those are swept out whenever the heap
// has doubled.
type Timers {
  now: i128 = 0,
  heap: Heap<Timer> = Heap(),
  count_made: Int = 0,
  sweep_at: Size = least_sweep,
}

// Lets time pass. Each process whose receive runs out of time becomes ready, earliest first.
pub fn Runtime.advance(edit self, elapsed: Duration) {
  require elapsed >= 0s

  @timers.now += elapsed.micros()
  while @next_timer() is some(timer) and timer.deadline <= @timers.now {
    edit process = @processes[timer.pid.slot]
    process.alarm = :rang(process.mailbox.end())
    @wake(timer.pid)
  }
}

// How long it is until a receive runs out of time, or none if none has a limit.
pub fn Runtime.next_timeout(edit self) -> Duration? {
  Int((try @next_timer()).deadline - @timers.now) * 1us
}

fn Runtime.receive_within(
  edit self,
  pid: Pid,
  code: Code,
  cases: [Case],
  limit: Duration,
  edit frame: Frame,
  edit fuel: Int,
) -> Search {
  edit process = @processes[pid.slot]
  if process.alarm == :off and limit <= 0s { process.alarm = :rang(process.mailbox.end()) }
  search = process.receive(code, cases, edit frame, edit fuel)

  // No time passes during a turn, so a receive that ends in its first needs no timer.
  if search != :finished and process.alarm == :off { @set_alarm(pid, limit) }
  search
}

fn Runtime.set_alarm(edit self, pid: Pid, limit: Duration) {
  if @timers.heap.size >= @timers.sweep_at {
    @timers.heap.retain(timer => timer.is_wanted(@processes), is_sooner)
    @timers.sweep_at = max(2 * @timers.heap.size, least_sweep)
  }

  @timers.count_made += 1
  serial = @timers.count_made
  @timers.heap.push(Timer { deadline: @timers.now + limit.micros(), serial, pid }, is_sooner)
  @processes[pid.slot].alarm = :set(serial)
}

// Returns the earliest timer that's still wanted, and drops those before it.
fn Runtime.next_timer(edit self) -> Timer? {
  loop {
    timer = copy try @timers.heap.peek()
    if timer.is_wanted(@processes) { return timer }
    @timers.heap.pop(is_sooner)
  }
}

fn Timer.is_wanted(self, processes: [Process]) -> Bool {
  processes[@pid.slot].alarm == :set(@serial)
}

fn is_sooner(a: Timer, b: Timer) -> Bool {
  a.deadline < b.deadline or (a.deadline == b.deadline and a.serial < b.serial)
}

// Who watches whom, and what happens when a process dies.

// A watch lasts until its notice is received, so that watching again meanwhile adds no second one.
// `notified` has the notice's arrival number in the watcher's mailbox.
type Watch = alive | notified(Int)

// A process's watchers are exactly those whose watch on it is `:alive`.
type Watches {
  watchers: Set<Pid> = Set(),
  watched: Map<Pid, Watch> = Map(),

  // The arrival number of the first notice that came after there were last none.
  notices_since: Int = 0,
}

// Has an inbox watch a process, as `Builder.watch` has a process do.
pub fn Runtime.watch(edit self, inbox: Pid, target: Pid) {
  if @is_open(inbox) { @add_watch(inbox, target) }
}

// Ends an inbox's watch, as `Builder.unwatch` ends a process's.
pub fn Runtime.unwatch(edit self, inbox: Pid, target: Pid) {
  if @is_open(inbox) { @remove_watch(inbox, target) }
}

fn Runtime.add_watch(edit self, watcher: Pid, target: Pid) {
  if @processes[watcher.slot].edit_watches().watched.has(target) { return }
  if @is_alive(target) {
    @processes[watcher.slot].edit_watches().watched[target] = :alive
    @processes[target.slot].edit_watches().watchers.add(watcher)
  } else {
    @notify(watcher, target, Letter.notice(target, Value.of_text("no_process")))
  }
}

// This may remove a letter, so the watcher mustn't be in the middle of a receive.
fn Runtime.remove_watch(edit self, watcher: Pid, target: Pid) {
  edit watches = @processes[watcher.slot].watches else return
  watch = watches.watched.swap_remove(target) else return
  match watch {
    :alive => @processes[target.slot].edit_watches().watchers.swap_remove(watcher)
    :notified(arrival) => {
      edit mailbox = @processes[watcher.slot].mailbox
      _ = mailbox.remove(mailbox.position_of(arrival))
    }
  }
}

// Every send is delivered at once, so the notices come after all that the process has sent.
fn Runtime.end_alone(edit self, pid: Pid, take reason: Value) {
  watches = @vacate_slot(pid).watches else return

  // A process may have been watching itself.
  for target, watch in watches.watched {
    if watch == :alive and target != pid {
      @processes[target.slot].edit_watches().watchers.swap_remove(pid)
    }
  }

  notice = Letter.notice(pid, reason)
  for watcher in watches.watchers {
    if watcher != pid { @notify(watcher, pid, notice) }
  }
}

fn Runtime.notify(edit self, watcher: Pid, dead: Pid, take notice: Letter) {
  edit process = @processes[watcher.slot]
  arrival = process.mailbox.next_arrival
  if process.earliest_notice() is none { process.edit_watches().notices_since = arrival }
  process.edit_watches().watched[dead] = :notified(arrival)
  @deliver(watcher, notice)
}

fn Process.earliest_notice(self) -> Size? {
  watches = try @watches
  if watches.watched.all((_, watch) => watch == :alive) { return none }
  @mailbox.position_of(watches.notices_since)
}

fn Process.notice_position(self, dead: Pid) -> Size? {
  watches = try @watches
  :notified(arrival) = try watches.watched.get(dead) else return none
  @mailbox.position_of(arrival)
}

// Takes a letter out of the mailbox. If it's a notice, that ends its watch.
fn Process.accept(edit self, position: Size) -> Letter {
  letter = @mailbox.remove(position)
  if letter.kind == :notice { @edit_watches().watched.swap_remove(letter.death().0) }
  letter
}

// Most processes have nothing to do with watches, so theirs are made when first needed.
fn Process.edit_watches(edit self) -> edit Watches {
  if @watches is none { @watches = Box.of(Watches {}) }
  edit watches = @watches else panic("it has just been set")
  watches.value
}

// Who owns whom.

pub fn Runtime.give(edit self, pid: Pid, owner: Pid) {
  if not @is_alive(pid) or @owner_of(pid) == owner { return }
  @free(pid)
  if @is_alive(owner) {
    @processes[pid.slot].owner = owner
    @processes[owner.slot].owned.push(pid)
  } else {
    reason = Value.of_items([Value.of_text("owner_died"), Value.of_text("no_process")])
    @end_family(pid, reason, reason)
  }
}

pub fn Runtime.free(edit self, pid: Pid) {
  owner = @owner_of(pid) else return
  @processes[pid.slot].owner = none
  @processes[owner.slot].owned.retain(other => other != pid)
}

pub fn Runtime.owner_of(self, pid: Pid) -> Pid? {
  if @is_alive(pid) { @processes[pid.slot].owner } else { none }
}

fn Runtime.end(edit self, pid: Pid, reason: Value) {
  @end_family(pid, reason, Value.of_items([Value.of_text("owner_died"), reason]))
}

fn Runtime.end_family(edit self, pid: Pid, reason: Value, others_reason: Value) {
  @free(pid)
  for owned in @processes[pid.slot].owned.reversed() {
    @end_family(owned, others_reason, others_reason)
  }

  @end_alone(pid, reason)
}

pub fn Runtime.dismiss(edit self, pid: Pid, reason: Value) {
  if not @is_alive(pid) { return }
  helpers = @processes[pid.slot].owned.filter(owned => owned != pid)
  for helper in reverse helpers {
    if @is_alive(helper) { @end_dismissed(helper, helpers, reason) }
  }
}

fn Runtime.end_dismissed(edit self, pid: Pid, helpers: [Pid], reason: Value) {
  @free(pid)
  for owned in @processes[pid.slot].owned.reversed() { @end_dismissed(owned, helpers, reason) }
  wrapped = Value.of_items([Value.of_text("owner_died"), reason])
  @end_alone(pid, if helpers.has(pid) { reason } else { wrapped })
}

// A pid for each slot, which includes all that are alive.
pub fn Runtime.pids(self) -> List<Pid> {
  List.filled_by(@processes.size, slot => Pid {
    slot: u32(slot),
    generation: @processes[slot].generation,
  })
}

// Makes the vacant slots look as if this many processes had died in each.
pub fn Runtime.age(edit self, generation: u32) {
  for slot in @vacant_slots { @processes[slot].generation = generation }
}
