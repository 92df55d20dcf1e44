// Starts, moves, dismisses and ends very large families, checks what's left, and prints the times.

import actors { Builder, Label, Pid, Program, Register, Runtime, Value }
import tasks
import ./helpers { built, million }

fn repeat(edit code: Builder, times: Int, body: fn(edit Builder)) {
  count = code.register()
  top = code.here()
  body(edit code)
  code.set(count, :add(:get(count), :int(1)))
  code.jump_if(:get(count), :less, :int(times), top)
}

// Anything that took time in proportion to a family's size for each member would take hours.
fn timed(name: Str, job: fn()) {
  start = Clock.monotonic()
  job()
  time = Clock.monotonic() - start
  Console.print("{"{time.ms()}".pad_start(5)} ms to {name}")
  if time > 20s { panic("that's too slow") }
}

fn helper_that_answers() -> Program {
  built((edit code) => {
    code.send(:get(code.parameter()), :text("ready"))
    code.select_within([], milliseconds: :int(1h.ms()))
  })
}

fn ask_three(edit code: Builder, helper: Program) {
  for _ in 0..3 { code.spawn(code.register(), helper, [:own_pid], owned: true) }
  for _ in 0..3 { code.receive(:text("ready")) }
}

fn hang_up() {
  helper = helper_that_answers()
  conversation = built((edit code) => {
    boss = code.parameter()
    ask_three(edit code, helper)
    code.send(:get(boss), :text("ready"))
    code.select([])
  })

  boss = built((edit code) => repeat(edit code, 100_000, (edit body) => {
    child = body.register()
    body.spawn(child, conversation, [:own_pid])
    body.receive(:text("ready"))
    body.kill(:get(child), :text("hung up"))
  }))

  var runtime = Runtime.new()
  _ = runtime.spawn(boss)
  timed("start and kill 100,000 conversations with three helpers each", () => runtime.run())
  if runtime.process_count != 0 { panic("a process is left over") }
  if runtime.next_timeout() is not none { panic("a time limit is left over") }
}

// Its parameter is the length of the chain that it heads. The last owns and watches a million more.
fn chain() -> Program {
  sleeper = built((edit code) => code.select([]))
  built((edit code) => {
    (length, child, last) = (code.parameter(), code.register(), code.label())
    code.jump_if(:get(length), :equal, :int(1), last)
    code.spawn_copy(child, [:subtract(:get(length), :int(1))], owned: true)
    code.select([])
    code.place(last)
    repeat(edit code, million, (edit body) => body.spawn(child, sleeper, watch: true, owned: true))
    code.select([])
  })
}

fn close_a_chain() {
  var runtime = Runtime.new()
  inbox = runtime.open_inbox()
  runtime.give(runtime.spawn(chain(), [:int(million)]), inbox)
  timed("start a chain of a million, whose last has a million more", () => runtime.run())
  if runtime.process_count != 2 * million + 1 { panic("a process is missing") }
  timed("end them all", () => runtime.kill(inbox, Value.of_text("closed")))
  if runtime.process_count != 0 { panic("a process is left over") }
}

// Each member watches its owner and what it owns, and two outsiders watch them all.
fn end_a_ring() {
  var runtime = Runtime.new()
  logs = [runtime.open_inbox(), runtime.open_inbox()]
  pids = List.filled_by(million, _ => runtime.open_inbox())
  timed("give a million to one owner, then each to the last, in a ring", () => {
    for pid in pids { runtime.give(pid, logs[0]) }
    for index in 0..million by 2 { runtime.free(pids[index]) }
    for index, pid in pids { runtime.give(pid, pids[(index - 1).floor_mod(million)]) }
  })

  for pid in pids {
    owner = runtime.owner_of(pid) else panic("an owner is missing")
    for watcher in [owner, logs[0], logs[1]] { runtime.watch(watcher, pid) }
    runtime.watch(pid, owner)
    runtime.send(pid, :int(0))
  }

  timed("end the ring, with four million watches", () => runtime.kill(pids[0], :int(0)))
  for log in logs {
    for pid in reverse pids {
      if not (runtime.read(log) is some(:notice(dead, _)) and dead == pid) {
        panic("a notice is missing or out of order")
      }
    }
  }

  if runtime.process_count != 2 { panic("a process is left over") }
}

fn dismiss_in_rounds() {
  var runtime = Runtime.new()
  (inbox, helper) = (runtime.open_inbox(), helper_that_answers())
  conversation = runtime.spawn(built((edit code) => {
    repeat(edit code, 100_000, (edit body) => {
      ask_three(edit body, helper)
      body.dismiss(:own_pid, :text("answered"))
    })

    code.send(:value(:pid(inbox)), :text("done"))
    code.select([])
  }))

  timed("start and dismiss three helpers, 100,000 times", () => runtime.run())
  if runtime.read(inbox) is none { panic("a round is missing") }
  if not runtime.is_alive(conversation) { panic("the conversation has ended") }
  if runtime.process_count != 2 { panic("a process is left over") }
  if runtime.next_timeout() is not none { panic("a time limit is left over") }
}

// Each of the chain owns the next.
fn start_chain(edit runtime: Runtime, owner: Pid) -> List<Pid> {
  sleeper = built((edit code) => code.select([]))
  pids = List.filled_by(million, _ => runtime.spawn(sleeper))
  for index, pid in pids {
    runtime.give(pid, if index == 0 { owner } else { pids[index - 1] })
  }

  pids
}

fn dismiss_two_million(is_ring: Bool) {
  var runtime = Runtime.new()
  (log, inbox) = (runtime.open_inbox(), runtime.open_inbox())
  runtime.send(inbox, :int(1))
  sleeper = built((edit code) => code.select([]))
  helpers = List.filled_by(million, _ => runtime.spawn(sleeper))
  for pid in helpers { runtime.give(pid, inbox) }
  links = start_chain(edit runtime, inbox)
  if is_ring { runtime.give(inbox, links[million - 1]) }
  runtime.watch(log, helpers[0])
  runtime.run()
  shape = if is_ring { "ring" } else { "chain" }
  timed("dismiss a million, and a {shape} of a million", () => runtime.dismiss(inbox, :int(0)))

  if runtime.read(log) != :notice(helpers[0], :int(0)) { panic("the oldest has the wrong notice") }
  if runtime.process_count != 2 - Int(is_ring) { panic("the wrong processes are left") }
  if not is_ring and runtime.read(inbox) != :message(:int(1)) { panic("the message is lost") }
}

// A dismissal mustn't look at the process's own owners.
fn dismiss_from_the_bottom() {
  var runtime = Runtime.new()
  links = start_chain(edit runtime, runtime.open_inbox())
  timed("dismiss a chain of a million one by one, from its end", () => {
    for pid in reverse links { runtime.dismiss(pid, :int(0)) }
  })

  if runtime.process_count != 2 { panic("the wrong processes are left") }
}

// A byte for every ten children would go over the limit.
fn outlive_children() {
  tasks.isolated(limits: tasks.Limits { memory: million }, () => {
    child = Builder.new().finish()
    owner = built((edit code) => repeat(edit code, 10 * million, (edit body) => {
      next = body.label()
      body.spawn(body.register(), child, watch: true, owned: true)
      body.select([:notice(:any, :text("normal"), next)])
      body.place(next)
    }))

    var runtime = Runtime.new()
    _ = runtime.spawn(owner)
    runtime.run()
    if runtime.process_count != 0 { panic("a notice is missing") }
  }) catch _ {
    panic("the runtime's memory grew, or the owner didn't finish")
  }
}

fn main() {
  hang_up()
  close_a_chain()
  end_a_ring()
  dismiss_in_rounds()
  for is_ring in [false, true] { dismiss_two_million(is_ring) }
  dismiss_from_the_bottom()
  timed("outlive 10 million children, in 1 MB", () => outlive_children())
}
