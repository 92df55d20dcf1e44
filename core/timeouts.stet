// Time limits on receives. The runtime reads no clock: time passes when the host says so.

part of runtime

// The heap isn't swept until it has this many timers.
const least_sweep = 64

// The time limit of the receive that a process is in. `set` has its timer's serial number. `rang`
// has the position where the mailbox then ended, and the search goes no further, so that a flood of
// other mail can't put off a timeout for ever.
type Alarm = off | set(Int) | rang(Size)

type Timer { deadline: Duration, serial: Int, pid: Pid }

// A receive that ends in time leaves its timer in the heap. Those are swept out whenever the heap
// has doubled.
type Timers {
  now: Duration = 0s,
  heap: Heap<Timer> = Heap(),
  count_made: Int = 0,
  sweep_at: Size = least_sweep,
}

// Lets time pass. Each process whose receive runs out of time becomes ready, earliest first.
pub fn Runtime.advance(edit self, elapsed: Duration) {
  require elapsed >= 0s

  @timers.now += elapsed
  while @next_timer() is some(timer) and timer.deadline <= @timers.now {
    edit process = @processes[timer.pid.slot]
    process.alarm = :rang(process.mailbox.end())
    @wake(timer.pid)
  }
}

// How long it is until a receive runs out of time, or none if none has a limit.
pub fn Runtime.next_timeout(edit self) -> Duration? { (try @next_timer()).deadline - @timers.now }

fn Runtime.receive_within(
  edit self,
  pid: Pid,
  code: Code,
  cases: [Case],
  limit: Duration,
  edit frame: Frame,
  edit fuel: Int,
) -> Search {
  edit process = @processes[pid.slot]
  if process.alarm == :off and limit <= 0s { process.alarm = :rang(process.mailbox.end()) }
  search = process.receive(code, cases, edit frame, edit fuel)

  // No time passes during a turn, so a receive that ends in its first needs no timer.
  if search != :finished and process.alarm == :off { @set_alarm(pid, limit) }
  search
}

fn Runtime.set_alarm(edit self, pid: Pid, limit: Duration) {
  if @timers.heap.size >= @timers.sweep_at {
    @timers.heap.retain(timer => timer.is_wanted(@processes), is_sooner)
    @timers.sweep_at = max(2 * @timers.heap.size, least_sweep)
  }

  @timers.count_made += 1
  serial = @timers.count_made
  @timers.heap.push(Timer { deadline: @timers.now + limit, serial, pid }, is_sooner)
  @processes[pid.slot].alarm = :set(serial)
}

// Returns the earliest timer that's still wanted, and drops those before it.
fn Runtime.next_timer(edit self) -> Timer? {
  loop {
    timer = copy try @timers.heap.peek()
    if timer.is_wanted(@processes) { return timer }
    @timers.heap.pop(is_sooner)
  }
}

fn Timer.is_wanted(self, processes: [Process]) -> Bool {
  processes[@pid.slot].alarm == :set(@serial)
}

fn is_sooner(a: Timer, b: Timer) -> Bool {
  a.deadline < b.deadline or (a.deadline == b.deadline and a.serial < b.serial)
}
