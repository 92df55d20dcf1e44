// Time limits on receives. The runtime reads no clock: time passes when the host says so.
//
// Times are Ints that count microseconds, since a sum of Durations is silently clamped.

part of scheduler

// The clock is wound back to 0 once it's past this. No Duration is longer, so no sum overflows.
const latest_time = 1 << 60

// The state of the time limit on the receive that a process is in.
type Alarm = off | set | rang

type Timers {
  now: Int = 0,
  alarms_set: Int = 0,
  deadlines: Deadlines = Deadlines.new(),

  // The slots that have set an alarm since the host last asked about time. Most of those alarms are
  // off again by then, and are never added to `deadlines`.
  unfiled: List<u32> = [],
}

internal fn Scheduler.advance(edit self, elapsed: Duration) {
  proved require @outbox.is_empty()

  @timers.now += elapsed.micros()
  @file_alarms()
  now = @timers.now
  var late = List<(Int, Int, Pid)>()
  while @timers.deadlines.bound() <= now {
    @timers.deadlines.revise_first(slot => {
      deadline = deadline_of(@processes, slot)
      if deadline > now { return deadline }
      process = @processes[slot]
      late.push(
        (deadline, process.alarm_serial, Pid { slot: u32(slot), generation: process.generation })
      )
      no_deadline
    })
  }

  late.sort_by(((deadline, serial, _)) => (deadline, serial))
  for (_, _, pid) in late {
    @ring(pid.slot)
    @wake(pid)
  }

  if now > latest_time { @wind_back() }
}

internal fn Scheduler.next_timeout(edit self) -> Duration? {
  @file_alarms()
  loop {
    bound = @timers.deadlines.bound()
    if bound == no_deadline { return none }
    if @timers.deadlines.revise_first(slot => deadline_of(@processes, slot)) == bound {
      return (bound - @timers.now) * 1us
    }
  }
}

fn Scheduler.ring(edit self, slot: u32) {
  claim @keeps_lives(old self) and @keeps_mail(old self)
  claim identical(@store, old @store)

  edit process = @processes[slot]
  process.alarm = :rang
  if process.mailbox == no_mailbox and process.letter == nothing { return }
  edit mailbox = @mailboxes[@need_mailbox(slot)]
  mailbox.end_in_time = mailbox.end()
}

inline fn Timers.set_alarm(edit self, edit process: Process, slot: u32, limit: Duration) {
  // It gets the whole of its limit.
  claim process.deadline - @now == limit.micros()

  @alarms_set += 1
  process.alarm = :set
  process.alarm_serial = @alarms_set
  process.deadline = @now + limit.micros()
  if not process.is_unfiled {
    process.is_unfiled = true
    @unfiled.push(slot)
  }
}

fn Scheduler.file_alarms(edit self) {
  for slot in @timers.unfiled {
    edit process = @processes[slot]
    process.is_unfiled = false
    if process.alarm == :set { @timers.deadlines.add(slot, process.deadline) }
  }

  @timers.unfiled.clear()
}

// Sets the clock to 0, and leaves each alarm as much time as it had.
fn Scheduler.wind_back(edit self) {
  now = replace(edit @timers.now, 0)
  @timers.deadlines = Deadlines.new()
  for slot, edit process in @processes {
    if process.alarm != :set { continue }
    process.deadline -= now
    @timers.deadlines.add(u32(slot), process.deadline)
  }
}

// The last group of slots may reach past the table's end.
fn deadline_of(processes: [Process], slot: Int) -> Int {
  process = processes.get(slot) else return no_deadline
  if process.alarm == :set { process.deadline } else { no_deadline }
}
