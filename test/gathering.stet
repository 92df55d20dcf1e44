// Asks many workers at once and gathers their replies, at full size. It checks the answers, the
// steps and the mail that's left, and prints the times.

import actors { Builder, Clause, Expr, Pattern, Pid, Program, Runtime, Value }

const million = 1_000_000

// Every worker has ended by then.
const start_ms = 2000

// A supervised worker is watched, and every tenth one ends without answering.
type Crew = plain | supervised | with_own_refs | reporting | silent

table Job     | crew: Crew     | workers: Int | calls: Int | sum: Int      | step_limit: Int {
  scrambled   | :plain         | 100_000      | 0          | 4_999_950_000 | 3_000_000
  supervised  | :supervised    | 30_000       | 0          | 405_000_000   | 2_000_000
  newer_refs  | :with_own_refs | 30_000       | 0          | 449_985_000   | 1_000_000
  after_calls | :plain         | 1000         | million    | 499_500       | 5_000_000
  reported    | :reporting     | 1000         | million    | 499_500       | 5_000_000
  unanswered  | :silent        | 1000         | million    | 0             | 5_000_000
}

// Worker i answers ("reply", tag, i) after (7919 i mod 1009) + 1 ms.
fn worker(crew: Crew) -> Program {
  var code = Builder.new()
  (caller, tag, i, end) = (code.parameter(), code.parameter(), code.parameter(), code.label())
  if crew == :reporting {
    code.send(:get(caller), :tuple([:text("progress"), :get(tag)]))
  }

  code.select_within([], :add(:remainder(:multiply(:get(i), :int(7919)), :int(1009)), :int(1)))
  if crew == :supervised {
    code.jump_if(:remainder(:get(i), :int(10)), :equal, :int(0), end)
  }

  var reply: List<Expr> = [:text("reply"), :get(tag), :get(i)]
  if crew == :with_own_refs { reply.push(:new_ref) }
  if crew != :silent { code.send(:get(caller), :tuple(reply)) }
  code.place(end)
  code.finish()
}

// Reports (the replies' sum, notices, timeouts). After 1 ms more, it hands on the mail that's left.
fn gatherer(job: Job, inbox: Pid) -> Program {
  var code = Builder.new()
  (tag, pid, x) = (code.register(), code.register(), code.register())
  (stack, queue) = (code.register(), code.register())
  (sum, notices, timeouts) = (code.register(), code.register(), code.register())
  (answered, died, done) = (code.label(), code.label(), code.label())
  (push, gather, wait) = (code.label(), code.label(), code.label())
  ask = code.here()
  code.set(tag, :new_ref)
  code.spawn(pid, worker(job.crew), [:own_pid, :get(tag), :get(x)], watch: job.crew == :supervised)
  code.set(stack, :tuple([:get(tag), :get(pid), :get(stack)]))
  code.set(x, :add(:get(x), :int(1)))
  code.jump_if(:get(x), :less, :int(job.workers), ask)

  // The stack has the newest request on top, so it's turned over.
  turn = code.here()
  code.branch(:get(stack), [(:tuple([:bind(tag), :bind(pid), :bind(stack)]), push)])
  code.select_within([], :int(start_ms))
  code.jump(gather)
  code.place(push)
  code.set(queue, :tuple([:get(tag), :get(pid), :get(queue)]))
  code.jump(turn)

  code.place(answered)
  code.set(sum, :add(:get(sum), :get(x)))
  if job.crew == :supervised { code.unwatch(:get(pid)) }
  code.place(gather)
  code.branch(:get(queue), [(:tuple([:bind(tag), :bind(pid), :bind(queue)]), wait)])
  code.jump(done)
  code.place(wait)
  var parts: List<Pattern> = [:text("reply"), :same(tag), :bind(x)]
  if job.crew == :with_own_refs { parts.push(:any) }
  reply = Clause.message(:tuple(parts), answered)
  match job.crew {
    :supervised => code.select_within(
      [reply, :notice(:same(pid), :any, died), :message(:text("stop"), done)],
      :int(60_000),
    )
    :silent => code.select_within([reply], :int(0))
    :plain | :with_own_refs | :reporting => code.select([reply])
  }

  code.set(timeouts, :add(:get(timeouts), :int(1)))
  code.jump(gather)
  code.place(died)
  code.set(notices, :add(:get(notices), :int(1)))
  code.jump(gather)

  code.place(done)
  code.send(:value(:pid(inbox)), :tuple([:get(sum), :get(notices), :get(timeouts)]))
  code.select_within([], :int(1))
  forward = code.here()
  code.receive(:bind(x))
  code.send(:value(:pid(inbox)), :get(x))
  code.jump(forward)
  code.finish()
}

fn check(job: Job) {
  var runtime = Runtime.new()
  inbox = runtime.open_inbox()
  pid = runtime.spawn(gatherer(job, inbox))
  runtime.run()
  for n in 0..job.calls {
    runtime.send(pid, Value.of_items([Value.of_text("call"), :ref(runtime.new_ref()), :int(n)]))
  }

  for _ in 0..start_ms {
    runtime.run()
    runtime.advance(1ms)
  }

  if runtime.process_count != 2 { panic("a worker hasn't ended") }
  (start, steps_before) = (Clock.monotonic(), runtime.steps)
  while runtime.run_turn() {
    if runtime.steps - steps_before >= job.step_limit { panic("it takes too many steps") }
  }

  Console.print("{job.name}: {runtime.steps - steps_before} steps in {Clock.monotonic() - start}")
  notices = if job.crew == :supervised { job.workers / 10 } else { 0 }
  timeouts = if job.crew == :silent { job.workers } else { 0 }
  report = Value.of_items([:int(job.sum), :int(notices), :int(timeouts)])
  if runtime.read(inbox) != :message(report) { panic("the report is wrong") }
  check_leftovers(job, edit runtime, inbox)
}

fn check_leftovers(job: Job, edit runtime: Runtime, inbox: Pid) {
  runtime.advance(1ms)
  runtime.run()
  reports = if job.crew == :reporting { job.workers } else { 0 }
  for n in 0..reports {
    expect_message(edit runtime, inbox, `("progress", #` + "{n + 1})")
  }

  for n in 0..job.calls {
    expect_message(edit runtime, inbox, `("call", #` + "{job.workers + n + 1}, {n})")
  }

  if runtime.read(inbox) is not none { panic("too much mail is left") }
}

fn expect_message(edit runtime: Runtime, inbox: Pid, text: Str) {
  :message(message) = runtime.read(inbox) else panic("some mail is missing")
  if "{message}" != text { panic("the mail that's left is out of order") }
}

fn main() {
  for job in Job.all { check(job) }
}
