// Searches that have to pass over a great deal of mail, at full size. It checks the answers, the
// steps and the mail that's left, and prints the times.

import actors { Builder, Pid, Program, Runtime, Value }
import ./helpers {
  answered_by_ms, built, delay_ms, echo_service, expect_left, expect_message, forward_the_rest,
  let_workers_answer, million, run_within, scrambled_worker,
}

const worker_count = 100_000

// Worker i answers ("reply", job, i, i), and then perhaps ("reply", job, i, -1).
fn worker(answers_twice: Bool) -> Program {
  scrambled_worker(reports_progress: false, answer: (edit code, request) => {
    (caller, job, i) = (request.caller, request.tag, request.i)
    code.send(:get(caller), :tuple([:text("reply"), :get(job), :get(i), :get(i)]))
    if answers_twice {
      code.send(:get(caller), :tuple([:text("reply"), :get(job), :get(i), :int(-1)]))
    }
  })
}

// Reports its job's ref, and then the sum of the replies.
fn gatherer(child: Program) -> Program {
  built((edit code) => {
    (out, job, i) = (code.parameter(), code.register(), code.register())
    (x, sum) = (code.register(), code.register())
    code.set(job, :new_ref)
    code.send(:get(out), :get(job))
    ask = code.here()
    code.spawn(x, child, [:own_pid, :get(job), :get(i)])
    code.set(i, :add(:get(i), :int(1)))
    code.jump_if(:get(i), :less, :int(worker_count), ask)
    code.select_within([], :int(answered_by_ms))
    gather = code.here()
    code.set(i, :subtract(:get(i), :int(1)))
    code.receive(:tuple([:text("reply"), :same(job), :same(i), :bind(x)]))
    code.set(sum, :add(:get(sum), :get(x)))
    code.jump_if(:get(i), :greater, :int(0), gather)
    code.send(:get(out), :get(sum))
    forward_the_rest(edit code, :get(out))
  })
}

fn gather_by_number(name: Str, answers_twice: Bool, step_limit: Int) {
  var runtime = Runtime.new()
  inbox = runtime.open_inbox()
  _ = runtime.spawn(gatherer(worker(answers_twice)), [:pid(inbox)])
  let_workers_answer(edit runtime)
  :message(job) = runtime.read(inbox) else panic("the job's ref is missing")
  run_within(name, edit runtime, step_limit)
  expect_message(edit runtime, inbox, :int(4_999_950_000))
  arrivals =
    List.filled_by(if answers_twice { worker_count } else { 0 }, i => i).sorted_by(delay_ms)
  seconds = arrivals.map(i => Value.of_items([Value.of_text("reply"), job, :int(i), :int(-1)]))
  expect_left(edit runtime, inbox, seconds)
}

// Reports the sum of the answers to 1,000 calls.
fn caller(echo: Pid) -> Program {
  built((edit code) => {
    (out, session, tag) = (code.parameter(), code.parameter(), code.register())
    (i, x, sum) = (code.register(), code.register(), code.register())
    (answered, canceled) = (code.label(), code.label())
    call = code.here()
    code.set(tag, :new_ref)
    code.send(:value(:pid(echo)), :tuple([:own_pid, :get(tag), :get(i)]))
    code.select([
      :message(:tuple([:same(tag), :bind(x)]), answered),
      :message(:tuple([:text("cancel"), :same(session), :same(i)]), canceled),
    ])

    code.place(answered)
    code.set(sum, :add(:get(sum), :get(x)))
    code.set(i, :add(:get(i), :int(1)))
    code.jump_if(:get(i), :less, :int(1000), call)
    code.place(canceled)
    code.send(:get(out), :get(sum))
    forward_the_rest(edit code, :get(out))
  })
}

fn call_behind_a_session() {
  var runtime = Runtime.new()
  (inbox, session) = (runtime.open_inbox(), Value.ref(runtime.new_ref()))
  echo = runtime.spawn(echo_service())
  pid = runtime.spawn(caller(echo), [:pid(inbox), session])
  unread = List.filled_by(million, n => Value.of_items([Value.of_text("data"), session, :int(n)]))
  for message in unread { runtime.send(pid, message) }
  run_within("calls that a session's mail might cancel", edit runtime, 20 * million)
  expect_message(edit runtime, inbox, :int(499_500))
  expect_left(edit runtime, inbox, unread)
}

// Reports how much work came in order, and then why its helper ended.
fn picky_loop(helper: Program) -> Program {
  built((edit code) => {
    (out, pid, x, count) = (code.parameter(), code.register(), code.register(), code.register())
    (work, done, ended) = (code.label(), code.label(), code.label())
    code.spawn(pid, helper, watch: true)
    code.select_within([], :int(1))
    top = code.here()
    code.select([
      :message(:tuple([:text("work"), :bind(x)]), work),
      :notice(:same(pid), :tuple([:text("error"), :any]), done),
    ])

    code.place(work)
    code.jump_if(:get(x), :unequal, :get(count), done)
    code.set(count, :add(:get(count), :int(1)))
    code.jump_if(:get(count), :less, :int(million), top)
    code.place(done)
    code.send(:get(out), :get(count))
    code.select([:notice(:same(pid), :bind(x), ended)])
    code.place(ended)
    code.send(:get(out), :get(x))
    forward_the_rest(edit code, :get(out))
  })
}

fn loop_past_a_notice(budget: Int) {
  var runtime = Runtime.new(budget)
  inbox = runtime.open_inbox()
  pid = runtime.spawn(picky_loop(Builder.new().finish()), [:pid(inbox)])
  runtime.run()
  unread = List.filled_by(million, n => Value.of_items([Value.of_text("data"), :int(n)]))
  for message in unread { runtime.send(pid, message) }
  for n in 0..million {
    runtime.send(pid, Value.of_items([Value.of_text("work"), :int(n)]))
  }

  runtime.advance(1ms)
  run_within("a loop past a notice, with a budget of {budget}", edit runtime, 10 * million)
  expect_message(edit runtime, inbox, :int(million))
  expect_message(edit runtime, inbox, Value.of_text("normal"))
  expect_left(edit runtime, inbox, unread)
}

fn main() {
  gather_by_number("replies that share a ref", answers_twice: false, step_limit: 10 * million)
  gather_by_number("the same, with second answers", answers_twice: true, step_limit: 20 * million)
  call_behind_a_session()
  for budget in [2000, million] { loop_past_a_notice(budget) }
}
