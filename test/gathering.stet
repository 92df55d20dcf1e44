// Asks many workers at once and gathers their replies, at full size. It checks the answers, the
// steps and the mail that's left, and prints the times.

import actors { Builder, Clause, Expr, Pattern, Pid, Program, Runtime, Value }
import ./helpers {
  answered_by_ms, expect_left, expect_message, forward_the_rest, let_workers_answer, million,
  run_within, scrambled_worker,
}

// A supervised worker is watched, and every tenth one ends without answering.
type Crew = plain | supervised | with_own_refs | reporting | silent

table Job     | crew: Crew     | workers: Int | calls: Int | sum: Int      | step_limit: Int {
  scrambled   | :plain         | 100_000      | 0          | 4_999_950_000 | 3_000_000
  supervised  | :supervised    | 30_000       | 0          | 405_000_000   | 2_000_000
  newer_refs  | :with_own_refs | 30_000       | 0          | 449_985_000   | 1_000_000
  after_calls | :plain         | 1000         | million    | 499_500       | 5_000_000
  reported    | :reporting     | 1000         | million    | 499_500       | 5_000_000
  unanswered  | :silent        | 1000         | million    | 0             | 5_000_000
}

// Worker i answers ("reply", tag, i).
fn worker(crew: Crew) -> Program {
  scrambled_worker(reports_progress: crew == :reporting, answer: (edit code, request) => {
    end = code.label()
    if crew == :supervised {
      code.jump_if(:remainder(:get(request.i), :int(10)), :equal, :int(0), end)
    }

    var reply: List<Expr> = [:text("reply"), :get(request.tag), :get(request.i)]
    if crew == :with_own_refs { reply.push(:new_ref) }
    if crew != :silent { code.send(:get(request.caller), :tuple(reply)) }
    code.place(end)
  })
}

// Reports (the replies' sum, notices, timeouts). After 1 ms more, it hands on the mail that's left.
fn gatherer(job: Job, inbox: Pid) -> Program {
  var code = Builder.new()
  (tag, pid, x) = (code.register(), code.register(), code.register())
  (stack, queue) = (code.register(), code.register())
  (sum, notices, timeouts) = (code.register(), code.register(), code.register())
  (answered, died, done) = (code.label(), code.label(), code.label())
  (push, gather, wait) = (code.label(), code.label(), code.label())
  ask = code.here()
  code.set(tag, :new_ref)
  code.spawn(pid, worker(job.crew), [:own_pid, :get(tag), :get(x)], watch: job.crew == :supervised)
  code.set(stack, :tuple([:get(tag), :get(pid), :get(stack)]))
  code.set(x, :add(:get(x), :int(1)))
  code.jump_if(:get(x), :less, :int(job.workers), ask)

  // The stack has the newest request on top, so it's turned over.
  turn = code.here()
  code.branch(:get(stack), [(:tuple([:bind(tag), :bind(pid), :bind(stack)]), push)])
  code.select_within([], :int(answered_by_ms))
  code.jump(gather)
  code.place(push)
  code.set(queue, :tuple([:get(tag), :get(pid), :get(queue)]))
  code.jump(turn)

  code.place(answered)
  code.set(sum, :add(:get(sum), :get(x)))
  if job.crew == :supervised { code.unwatch(:get(pid)) }
  code.place(gather)
  code.branch(:get(queue), [(:tuple([:bind(tag), :bind(pid), :bind(queue)]), wait)])
  code.jump(done)
  code.place(wait)
  var parts: List<Pattern> = [:text("reply"), :same(tag), :bind(x)]
  if job.crew == :with_own_refs { parts.push(:any) }
  reply = Clause.message(:tuple(parts), answered)
  match job.crew {
    :supervised => code.select_within(
      [reply, :notice(:same(pid), :any, died), :message(:text("stop"), done)],
      :int(60_000),
    )
    :silent => code.select_within([reply], :int(0))
    :plain | :with_own_refs | :reporting => code.select([reply])
  }

  code.set(timeouts, :add(:get(timeouts), :int(1)))
  code.jump(gather)
  code.place(died)
  code.set(notices, :add(:get(notices), :int(1)))
  code.jump(gather)

  code.place(done)
  code.send(:value(:pid(inbox)), :tuple([:get(sum), :get(notices), :get(timeouts)]))
  forward_the_rest(edit code, :value(:pid(inbox)))
  code.finish()
}

fn call(edit runtime: Runtime, n: Int) -> Value {
  Value.of_items([Value.of_text("call"), :ref(runtime.new_ref()), :int(n)])
}

fn check(job: Job) {
  var runtime = Runtime.new()
  inbox = runtime.open_inbox()
  pid = runtime.spawn(gatherer(job, inbox))
  runtime.run()
  for n in 0..job.calls { runtime.send(pid, call(edit runtime, n)) }
  let_workers_answer(edit runtime)
  if runtime.process_count != 2 { panic("a worker hasn't ended") }
  run_within(job.name, edit runtime, job.step_limit)
  notices = if job.crew == :supervised { job.workers / 10 } else { 0 }
  timeouts = if job.crew == :silent { job.workers } else { 0 }
  report = Value.of_items([:int(job.sum), :int(notices), :int(timeouts)])
  expect_message(edit runtime, inbox, report)
  expect_left(edit runtime, inbox, mail_left(job))
}

// A new runtime makes the same refs again: first the workers' tags, and then the calls'.
fn mail_left(job: Job) -> List<Value> {
  var runtime = Runtime.new(), mail = List<Value>()
  for _ in 0..job.workers {
    progress = Value.of_items([Value.of_text("progress"), :ref(runtime.new_ref())])
    if job.crew == :reporting { mail.push(progress) }
  }

  for n in 0..job.calls { mail.push(call(edit runtime, n)) }
  mail
}

fn main() {
  for job in Job.all { check(job) }
}
